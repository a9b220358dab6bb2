// A chart of each limit's rolling total, or of each date's place in its run. A column shows the
// worst of the windows that end in it, or its highest place, so no zoom can hide a breach. Taller
// is always worse, which for rest means less of it.
import extra/tui { Frame, Style }
import ./agreement { Limit }
import ./app { App }
import ./lengths
import ./plot { faint }
import ./rolling { RollingCheck }
import ./runs { RunCheck }
import ./timeline { Span }

// A chart needs a row on each side of its limit.
const least_height = 2
const most_height = 8

const within_limit = Style { color: :numbered(67) }

pub fn count(app: App) -> Int { app.audit.agreement.charted().size }

// Returns how many of the charts fit in these rows.
pub fn count_shown(app: App, rows: Int) -> Int { min(count(app), rows / least_height) }

// Returns how many of these rows the charts fill, since they're all the same height.
pub fn rows_used(app: App, rows: Int) -> Int {
  shown = count_shown(app, rows)
  if shown == 0 { 0 } else { shown * min(rows / shown, most_height) }
}

pub fn draw(edit frame: Frame, app: App) {
  charted = app.audit.agreement.charted()
  shown = count_shown(app, frame.rows)
  first = if shown == charted.size { 0 } else { app.first_chart }
  for at in 0..shown {
    height = frame.rows / shown
    match app.audit.check_of(charted[(first + at) % charted.size]) {
      :rolling(checked) => draw_totals(edit frame, app, checked, at * height, height)
      :runs(checked) => draw_places(edit frame, app, checked, at * height, height)
    }
  }
}

// The rows below the limit's line stand for `cap` minutes or dates, and those above it for `excess`
// more.
data Scale { rows_below: Int, cap: Int, rows_above: Int, excess: Int }
  where rows_below > 0 and cap > 0 and rows_above > 0 and excess > 0

// The line falls between two rows, so that a breach can be seen without color. The rows above it
// have the same scale as those below, unless the peak wouldn't fit.
fn scale_for(cap: Int, peak: Int, height: Int) -> Scale {
  most_excess = max(peak - cap, 0)
  rows_above = max(height * most_excess / (cap + most_excess), 1)
  rows_below = height - rows_above
  excess = max(most_excess, (cap * rows_above).ceil_div(rows_below))
  Scale { rows_below, cap, rows_above, excess }
}

fn Scale.bar_height(self, load: Int) -> Int {
  // However small the excess, it shows above the line, and nothing else does.
  claim (result > @rows_below * 8) == (load > @cap)

  if load <= @cap { return plot.eighths(load, @cap, @rows_below) }
  @rows_below * 8 + plot.eighths(load - @cap, @excess, @rows_above)
}

fn draw_bars(
  edit frame: Frame,
  app: App,
  top: Int,
  height: Int,
  cap: Int,
  load_in: fn(Span) -> Int,
) {
  scale = scale_for(cap, load_in(app.audit.extent), height)
  for column in 0..app.viewport.columns {
    load = load_in(app.viewport.span_of(column))
    bar = scale.bar_height(load)
    for level in 0..height {
      row = top + height - 1 - level
      if level == scale.rows_below and load <= scale.cap {
        plot.put(edit frame, app, column, row, "_", faint)
      } else {
        style = if load > scale.cap { plot.alarm } else { within_limit }
        plot.put(edit frame, app, column, row, plot.block(bar, level), style)
      }
    }
  }
}

fn put_limit(edit frame: Frame, app: App, row: Int, limit: Limit, name: Str) {
  is_selected = app.selected_breach()?.limit() == limit
  plot.put_name(edit frame, row, name, if is_selected { plot.highlight } else { Style {} })
}

fn put_reading(edit frame: Frame, row: Int, reading: Str, is_over: Bool) {
  plot.put_name(edit frame, row, " {reading} at cursor", if is_over { plot.alarm } else { faint })
}

fn draw_totals(edit frame: Frame, app: App, checked: RollingCheck, top: Int, height: Int) {
  limit = checked.limit
  bound = match limit.measure {
    :work => "≤"
    :rest => "≥"
  }

  window = lengths.in_natural_units(limit.window)
  name = "{bound}{lengths.in_hours(limit.amount)} {limit.measure.name}/{window}"
  put_limit(edit frame, app, top, :rolling(limit), name)

  here = checked.worst_in(app.viewport.cursor_span())
  put_reading(edit frame, top + 1, lengths.in_hours(here.minutes), here.load > checked.cap())
  if limit.measure is :rest and height > least_height {
    plot.put_name(edit frame, top + 2, " taller is less", faint)
  }

  draw_bars(edit frame, app, top, height, checked.cap(), span => checked.worst_in(span).load)
}

fn draw_places(edit frame: Frame, app: App, checked: RunCheck, top: Int, height: Int) {
  limit = checked.limit
  :in_a_row(most) = limit.rule else panic("rest after a run has no chart")
  put_limit(edit frame, app, top, :runs(limit), "≤{most} {limit.kind.name} in a row")

  here = checked.highest_place_in(app.viewport.cursor_span())
  put_reading(edit frame, top + 1, "{here}", here > most)
  draw_bars(edit frame, app, top, height, most, span => checked.highest_place_in(span))
}

test "a bar crosses the line exactly when its window breaks the limit, and always fits" (
  drawn_cap: u16,
  a: u16,
  b: u16,
) {
  (cap, height) = (Int(drawn_cap) + 1, each(least_height..most_height + 1))
  scale = scale_for(cap, max(a, b), height)
  bar = scale.bar_height(a)
  expect (bar > scale.rows_below * 8) == (a > cap) and bar <= height * 8
}
