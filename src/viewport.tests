import ./samples { span }

const year = span(0, 365 * day)

test "it zooms from the year to single minutes and back, around the cursor" {
  var viewport = Viewport(year, 60)
  expect viewport.scale == 7 * day
  viewport.move_cursor(20)
  for _ in 0..20 { viewport.zoom_in() }
  expect viewport.visible() == span(140 * day - 30, 140 * day + 30)
  for _ in 0..20 { viewport.zoom_out() }
  expect viewport.visible() == span(0, 420 * day) and viewport.cursor == 140 * day
}

test "the cursor stops at the ends" {
  var viewport = Viewport(year, 60)
  viewport.show_length(day)
  viewport.turn_page(-1)
  expect viewport.cursor == 0
  viewport.move_cursor(1_000_000)
  expect viewport.cursor == year.end - 1 and viewport.visible().end == year.end
}

test "a resize still shows the whole year" {
  var viewport = Viewport(year, 200)
  viewport.resize(40)
  expect viewport.visible() == span(0, 400 * day)
}

type Step =
  | move(i8)
  | turn(i8)
  | zoom_in
  | zoom_out
  | show_all
  | show(u16)
  | frame(i16, u16)
  | resize(u8)

test "the cursor stays on the screen, zooms go the right way, and what's framed is all there" (
  length: u16,
  steps: List<Step>,
) {
  bounds = span(-77, Int(length) * 10)
  var viewport = Viewport(bounds, 60)
  for step in steps {
    var wanted: Span? = none
    before = viewport.scale
    match step {
      :move(columns) => viewport.move_cursor(columns)
      :turn(pages) => viewport.turn_page(pages)
      :zoom_in => {
        viewport.zoom_in()
        expect viewport.scale < before or viewport.scale == 1
      }
      :zoom_out => {
        viewport.zoom_out()
        expect viewport.scale >= before
        if viewport.scale == before { wanted = bounds }
      }
      :show_all => {
        viewport.show_all()
        wanted = bounds
      }
      :show(minutes) => viewport.show_length(minutes)
      :frame(start, extra) => {
        framed = span(start, Int(start) + extra + 1)
        viewport.frame(framed, framed.end - 1)
        wanted = framed
      }
      :resize(columns) => viewport.resize(Int(columns) + 2)
    }

    visible = viewport.visible()
    expect visible.has(viewport.cursor) and viewport.cursor_span().has(viewport.cursor)
    if wanted is some(all) { expect visible.start <= all.start and all.end <= visible.end }
  }
}
