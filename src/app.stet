// What the user is looking at, and what she can do. This module knows nothing about the screen.
import zone { Zone }
import ./audit { Audit }
import ./clock
import ./lengths { hour }
import ./timeline { Span }
import ./viewport { Columns, Viewport }

// A night is shown from 15:00 to 10:00, so that the shifts on both sides of it are in sight.
const before_midnight = 9 * hour
const after_midnight = 10 * hour

pub type App {
  pub readonly audit: Frozen<Audit>,  // shared, since the app is copied for each key
  pub viewport: Viewport,
  pub readonly first_chart: Size = 0,  // the one at the top, if they don't all fit
}

pub fn App.new(take audit: Audit) -> App {
  first_midnight = clock.start_of_day(audit.agreement.zone, audit.extent.start)
  bounds = Span { start: first_midnight, end: audit.extent.end }

  // The first frame gives the real number of columns.
  App { audit: Frozen.of(audit), viewport: Viewport(bounds, 60) }
}

pub fn App.clocks(self) -> read Zone { @audit.agreement.zone }

pub fn App.resize(edit self, columns: Columns) {
  if columns != @viewport.columns { @viewport.resize(columns) }
}

pub fn App.turn_charts(edit self) { @first_chart = (@first_chart + 1) % @audit.checks.size }

// Zooms to the night around the midnight that's nearest to the cursor.
pub fn App.show_night(edit self) {
  midnight = clock.start_of_day(@clocks(), @viewport.cursor + 12 * hour)
  night = Span { start: midnight - before_midnight, end: midnight + after_midnight }
  @viewport.frame(night, if night.has(@viewport.cursor) { @viewport.cursor } else { midnight })
}
