import ./agreement { RollingLimit }
import ./lengths { hour }
import ./samples { audit_of, daily_rest, duty, rolling_check }
import ./scenes { Rota, Row, Scene, expect_shading, rows_of }
import ./workload

fn drawn(app: App, rows: Int) -> List<Row> {
  var frame = Frame.new((plot.gutter + app.viewport.columns, rows))
  draw(edit frame, app)
  rows_of(frame)
}

// Goes by the limit's own words, and not by its cap.
fn breaks(minutes: Int, limit: RollingLimit) -> Bool {
  if limit.measure is :work { minutes > limit.amount } else { minutes < limit.amount }
}

fn expect_chart(rows: [Row], app: App, checked: RollingCheck) {
  limit = checked.limit
  bound = if limit.measure is :work { "≤" } else { "≥" }
  (amount, window) = (lengths.in_hours(limit.amount), lengths.in_hours(limit.window))
  expect rows[0].name == "{bound}{amount} {limit.measure.name}/{window}"
  expect (rows[0].name_style == plot.highlight)
    == (app.selected_breach()?.limit() == :rolling(limit))
  for row in rows { expect_shading(row, app) }

  peak = checked.worst_in(samples.span(-1000, 1000)).load
  scale = scale_for(checked.cap(), peak, rows.size)
  for column in 0..app.viewport.columns {
    span = app.viewport.span_of(column)
    worst = checked.worst_in(span)
    is_broken = breaks(worst.minutes, limit)
    cells = rows.reversed().map(row => row.cells[column])
    on_line = cells[scale.rows_below]
    if is_broken {
      expect on_line.eighths() is some(eighths) and eighths > 0
    } else {
      expect on_line.text == "_"
    }

    expect cells.sum(cell => cell.eighths() else 0) == scale.bar_height(worst.load)
    if worst.load > 0 {
      expect (cells[0].style.color == plot.alarm.color) == is_broken
    }

    if span.has(app.viewport.cursor) {
      expect rows[1].name == "{lengths.in_hours(worst.minutes)} at cursor"
      expect (rows[1].name_style == plot.alarm) == is_broken
    }
  }
}

type Height = Int where least_height <= it <= most_height

test "a bar crosses the line in just the columns where a window breaks the limit" (
  scene: Scene,
  height: Height,
) {
  for app in scene.views() {
    rows = drawn(app, height * app.audit.checks.size)
    for at, checked in app.audit.checks {
      expect_chart(rows[at * height..(at + 1) * height], app, rolling_check(checked))
    }
  }
}

test "with room for one chart, it's the selected breach's" (scene: Scene) {
  for app in scene.views() {
    breach = app.selected_breach() else continue
    checked = app.audit.checks.first_where(each => each.limit() == breach.limit())
      else panic("each limit has a chart")
    expect_chart(drawn(app, least_height), app, rolling_check(checked))
  }
}

test "bars are in proportion, for work and for lack of rest" {
  limit = each(daily_rest, RollingLimit { measure: :work, amount: 13 * hour, window: 24 * hour })
  var app = App(audit_of([duty(:shift, 0, 20)], [:rolling(limit)]))
  app.resize(41)
  app.viewport.frame(samples.hours(0, 40), 0)

  // A column is an hour. Two rows hold the 13 hours that are allowed, and the third holds 7 more.
  expect drawn(app, 3).map(row => row.text()) == [
    "_____________▂▃▄▅▆▇██████▇▆▅▄▃▂__________",
    "      ▁▂▄▅▆▇████████████████████▇▆▅▄▂▁   ",
    "▂▃▄▅▇██████████████████████████████████▇▅",
  ]
}

// Counts along the dates, and returns the period and the place of each one that counts.
fn places_by_hand(app: App, checked: RunCheck) -> List<(Span, Int)> {
  work = workload.merge(app.audit.duties, :work, app.audit.agreement.on_call)
  var places = List<(Span, Int)>(), place = 0
  for period in checked.calendar.periods {
    has_enough = work.minutes_in(period.span()) >= checked.limit.kind.work
    place = if has_enough or work.gaps_in(period.span()).is_empty() { place + 1 } else { 0 }
    if place > 0 { places.push((period.span(), place)) }
  }

  places
}

fn expect_places(rows: [Row], app: App, checked: RunCheck, most: Int) {
  expect rows[0].name == "≤{most} lates in a row"
  is_selected = app.selected_breach()?.limit() == :runs(checked.limit)
  expect (rows[0].name_style == plot.highlight) == is_selected
  for row in rows { expect_shading(row, app) }

  places = places_by_hand(app, checked)
  scale = scale_for(most, places.map(each => each.1).max() else 0, rows.size)
  for column in 0..app.viewport.columns {
    span = app.viewport.span_of(column)
    highest = places.filter(each => each.0.overlaps(span)).map(each => each.1).max() else 0
    cells = rows.reversed().map(row => row.cells[column])
    expect (cells[scale.rows_below].text == "_") == (highest <= most)
    expect cells.sum(cell => cell.eighths() else 0) == scale.bar_height(highest)
    if span.has(app.viewport.cursor) {
      expect rows[1].name == "{highest} at cursor"
      expect (rows[1].name_style == plot.alarm) == (highest > most)
    }
  }
}

test "a column shows its highest place in a run, and rest after a run has no chart" (
  rota: Rota,
  height: Height,
) {
  for app in rota.views() {
    var rows = drawn(app, height * count(app))
    for each in reverse app.audit.checks {
      match each {
        :rolling(_) => expect rows.split_off(rows.size - height)[0].name.contains("rest/24h")
        :runs(checked) => if checked.limit.rule is :in_a_row(most) {
          expect_places(rows.split_off(rows.size - height), app, checked, most)
        }
      }
    }

    expect rows.is_empty()
    if app.selected_breach() is some(:runs(breach)) and breach.limit.rule is :in_a_row(_) {
      expect drawn(app, least_height)[0].name_style == plot.highlight
    }
  }
}
