import ./agreement { OnCall }
import ./checks { Breach }
import ./lengths { hour }
import ./samples { audit_of, duty, rolling_limit }
import ./scenes { Rota, Row, Scene, expect_shading, rows_of }
import ./schedule { Duty }
import ./timeline { Span }

fn drawn(app: App) -> List<Row> {
  var frame = Frame.new((gutter + app.viewport.columns, height))
  draw(edit frame, app)
  rows_of(frame)
}

fn row_named(app: App, name: Str) -> Row {
  drawn(app).first_where(row => row.name == name) else panic("there's no row {name}")
}

fn minutes_of(span: Span) -> List<Int> { List.filled_by(span.length(), at => span.start + at) }

// A run's own duties are all outside the window of the rest after it.
fn is_behind_window(duty: Duty, breach: Breach) -> Bool {
  (breach is :rolling(found) and found.limit.measure is :rest)
    or duty.span.overlaps(breach.window())
}

test "a lane shows each duty of its kind, and highlights just those behind the breach" (
  scene: Scene,
  rota: Rota,
) {
  (kind, name) = each((Kind.shift, "Shifts"), (:on_call, "On call"), (:call_out, "Call-outs"))
  for app in scene.views() + rota.views() {
    row = row_named(app, name)
    expect_shading(row, app)

    duties = app.audit.duties.filter(each => each.kind == kind)
    blamed = app.selected_breach().map(breach => app.audit.contributors(breach)) else []
    worst = blamed.filter(
      each => app.selected_breach() is some(breach) and is_behind_window(each, breach)
    )
    for column, cell in row.cells {
      minutes = minutes_of(app.viewport.span_of(column))
      here = duties.filter(each => minutes.any(minute => each.span.has(minute)))
      if here.any(each => blamed.has(each)) {
        mark = if here.any(each => worst.has(each)) { "▓" } else { "░" }
        expect cell.text == mark and cell.style.color == plot.highlight.color
      } else {
        busy = minutes.count(minute => here.any(each => each.span.has(minute)))
        expect cell.eighths() == (8 * busy).ceil_div(minutes.size)
        if here.last() is some(last) {
          expect cell.style.color == plot.department_color(app, last.department)
        }
      }
    }
  }
}

test "each breach is marked, and the selected one's window is bracketed" (
  scene: Scene,
  rota: Rota,
) {
  for app in scene.views() + rota.views() {
    row = row_named(app, "Breaches")
    expect_shading(row, app)

    window = app.selected_breach()?.window()
    for column, cell in row.cells {
      span = app.viewport.span_of(column)
      expect cell.text
        == if app.audit.breaches.any(each => span.has(each.window().end - 1)) {
          "!"
        } else if window is some(range) and minutes_of(span).any(minute => range.has(minute)) {
          if span.has(range.start) { "╞" } else { "═" }
        } else {
          " "
        }
    }
  }
}

test "each break has its whole length in the columns that it fills, if there's room" (
  scene: Scene,
) {
  for app in scene.views() {
    row = row_named(app, "Unbroken rest")
    expect_shading(row, app)

    var unmarked = List.filled(row.cells.size, true)
    for gap in app.audit.breaks() {
      columns = List
        .filled_by(row.cells.size, at => at)
        .filter(at => minutes_of(app.viewport.span_of(at)).all(minute => gap.has(minute)))
      label = lengths.in_hours(gap.length())
      if columns.size < label.size { continue }
      text = columns.map(at => row.cells[at].text).join("")
      expect text.replace("·", "") == label
      for at in columns { unmarked[at] = false }
    }

    expect row.cells.map(cell => cell.text == " ") == unmarked
  }
}

test "the rotation is that of the latest duty to start, and the axis marks the cursor" (
  scene: Scene,
) {
  for app in scene.views() {
    rows = drawn(app)
    for column, cell in row_named(app, "Rotation").cells {
      span = app.viewport.span_of(column)
      expect (rows[1].cells[column].text == "▼") == span.has(app.viewport.cursor)

      latest = app.audit.duties.last_where(each => each.span.start < span.end)
      if latest is some(duty) and span.start < app.audit.extent.end {
        expect cell.style.reverse
          and cell.style.color == plot.department_color(app, duty.department)
      } else {
        expect not cell.style.reverse
      }
    }
  }
}

test "on-call is highlighted, and breaks her rest, just as the agreement says" {
  (on_call, is_work, rests) = each(
    (OnCall.work, true, "4h 3h"),
    (OnCall.neither, false, "4h 3h"),
    (OnCall.rest, false, "10h"),
  )
  is_work_limit = each(true, false)
  limit = if is_work_limit {
    rolling_limit(:work, 14 * hour, 26 * hour)
  } else {
    :rolling(samples.daily_rest)
  }

  duties = [duty(:shift, 0, 14), duty(:on_call, 18, 21), duty(:shift, 24, 26)]
  var app = App(audit_of(duties, [limit], on_call))
  app.jump_to(0)
  expect row_named(app, "On call").text().contains("▓")
    == if is_work_limit { is_work } else { on_call is not :rest }
  expect row_named(app, "Unbroken rest").text().replace("·", "").words().list().join(" ") == rests
}

test "the axis has each time over its own column, by the agreement's clocks" {
  // London was an hour ahead of UTC all through 1970.
  duties = [duty(:shift, 8, 16, "Ward"), duty(:shift, 18, 19, "Clinic")]
  var app = App(audit_of(duties, [:rolling(samples.daily_rest)]))
  app.resize(41)
  rows = drawn(app)
  expect rows[1].name == "30m a column"
  expect rows[..4].map(row => row.text()) == [
    "Thu 1       06:00       12:00       18:00",
    "▼───────────┴───────────┴───────────┴────",
    "                  ▏Ward               ▏… ",
    "                  ████████████████    ██ ",
  ]
  expect rows[3].cells[18].style.color != rows[3].cells[38].style.color
}
