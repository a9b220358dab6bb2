// A chart of each limit's rolling total. A column shows the worst of the windows that end in it, so
// no zoom can hide a breach. Taller is always worse, which for rest means less of it.
import extra/tui { Frame, Style }
import ./app { App }
import ./check { RollingCheck }
import ./lengths
import ./plot { faint }

// A chart needs a row on each side of its limit.
const least_height = 2
const most_height = 8

const within_limit = Style { color: :numbered(67) }

pub fn count(app: App) -> Int { app.audit.agreement.charted().size }

// Returns how many of the charts fit in these rows.
pub fn count_shown(app: App, rows: Int) -> Int { min(count(app), rows / least_height) }

// Returns how many of these rows the charts fill, since they're all the same height.
pub fn rows_used(app: App, rows: Int) -> Int {
  shown = count_shown(app, rows)
  if shown == 0 { 0 } else { shown * min(rows / shown, most_height) }
}

pub fn draw(edit frame: Frame, app: App) {
  charted = app.audit.agreement.charted()
  shown = count_shown(app, frame.rows)
  first = if shown == charted.size { 0 } else { app.first_chart }
  for at in 0..shown {
    height = frame.rows / shown
    match app.audit.check_of(charted[(first + at) % charted.size]) {
      :rolling(checked) => draw_chart(edit frame, app, checked, at * height, height)
      :runs(_) => {}
    }
  }
}

// The rows below the limit's line stand for `cap` minutes, and those above it for `excess` more.
data Scale { rows_below: Int, cap: Int, rows_above: Int, excess: Int }
  where rows_below > 0 and cap > 0 and rows_above > 0 and excess > 0

// The line falls between two rows, so that a breach can be seen without color. The rows above it
// have the same scale as those below, unless the peak wouldn't fit.
fn scale_for(cap: Int, peak: Int, height: Int) -> Scale {
  most_excess = max(peak - cap, 0)
  rows_above = max(height * most_excess / (cap + most_excess), 1)
  rows_below = height - rows_above
  excess = max(most_excess, (cap * rows_above).ceil_div(rows_below))
  Scale { rows_below, cap, rows_above, excess }
}

fn Scale.bar_height(self, load: Int) -> Int {
  // However small the excess, it shows above the line, and nothing else does.
  claim (result > @rows_below * 8) == (load > @cap)

  if load <= @cap { return plot.eighths(load, @cap, @rows_below) }
  @rows_below * 8 + plot.eighths(load - @cap, @excess, @rows_above)
}

fn draw_chart(edit frame: Frame, app: App, checked: RollingCheck, top: Int, height: Int) {
  draw_names(edit frame, app, checked, top, height)
  scale = scale_for(checked.cap(), checked.worst_in(app.audit.extent).load, height)
  for column in 0..app.viewport.columns {
    load = checked.worst_in(app.viewport.span_of(column)).load
    bar = scale.bar_height(load)
    for level in 0..height {
      row = top + height - 1 - level
      if level == scale.rows_below and load <= scale.cap {
        plot.put(edit frame, app, column, row, "_", faint)
      } else {
        style = if load > scale.cap { plot.alarm } else { within_limit }
        plot.put(edit frame, app, column, row, plot.block(bar, level), style)
      }
    }
  }
}

fn draw_names(edit frame: Frame, app: App, checked: RollingCheck, top: Int, height: Int) {
  limit = checked.limit
  bound = match limit.measure {
    :work => "≤"
    :rest => "≥"
  }

  window = lengths.in_natural_units(limit.window)
  plot.put_name(
    edit frame,
    top,
    "{bound}{lengths.in_hours(limit.amount)} {limit.measure.name}/{window}",
    if app.selected_breach()?.limit() == :rolling(limit) { plot.highlight } else { Style {} },
  )

  here = checked.worst_in(app.viewport.cursor_span())
  style = if here.load > checked.cap() { plot.alarm } else { faint }
  plot.put_name(edit frame, top + 1, " {lengths.in_hours(here.minutes)} at cursor", style)
  if limit.measure is :rest and height > least_height {
    plot.put_name(edit frame, top + 2, " taller is less", faint)
  }
}

test "a bar crosses the line exactly when its window breaks the limit, and always fits" (
  drawn_cap: u16,
  a: u16,
  b: u16,
) {
  (cap, height) = (Int(drawn_cap) + 1, each(least_height..most_height + 1))
  scale = scale_for(cap, max(a, b), height)
  bar = scale.bar_height(a)
  expect (bar > scale.rows_below * 8) == (a > cap) and bar <= height * 8
}
