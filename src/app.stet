// What the user is looking at, and what she can do. This module knows nothing about the screen.
import zone { Zone }
import ./audit { Audit }
import ./checks { Breach }
import ./clock
import ./lengths { day, hour }
import ./rolling { RollingBreach }
import ./timeline { Span }
import ./viewport { Columns, Viewport }

// A night is shown from 15:00 to 10:00, so that the shifts on both sides of it are in sight.
const before_midnight = 9 * hour
const after_midnight = 10 * hour

pub type Dialog = closed | help | breaches(row: Size)

// Her place among the breaches. `at` is the position of the one that she last jumped to. Esc only
// takes away its highlight, so the next jump still goes on from it.
data Place { at: Size, is_selected: Bool }

pub type App {
  pub readonly audit: Frozen<Audit>,  // shared, since the app is copied for each key
  pub viewport: Viewport,
  pub dialog: Dialog = :closed,
  pub readonly first_chart: Size = 0,  // the one at the top, if they don't all fit
  place: Place? = none,
}

pub fn App.new(take audit: Audit) -> App {
  first_midnight = clock.start_of_day(audit.agreement.zone, audit.extent.start)
  var bounds = Span { start: first_midnight, end: audit.extent.end }

  // The rest that's owed after a run may end after her last duty.
  if audit.breaches.last() is some(last) { bounds.end = max(bounds.end, last.window().end) }

  // The first frame gives the real number of columns.
  App { audit: Frozen.of(audit), viewport: Viewport(bounds, 60) }
}

pub fn App.clocks(self) -> read Zone { @audit.agreement.zone }

pub fn App.resize(edit self, columns: Columns) {
  if columns == @viewport.columns { return }
  @viewport.resize(columns)
  if @selected() is not none and @breach_at_cursor() is some(at) { @jump_to(at) }
}

pub fn App.turn_charts(edit self) {
  count = @audit.agreement.charted().size
  if count > 0 { @first_chart = (@first_chart + 1) % count }
}

// Zooms to the night around the midnight that's nearest to the cursor. At a breach the cursor stays
// put, so the night is stretched to hold it, or in the middle of the day is the one before.
pub fn App.show_night(edit self) {
  claim (old self).keeps_place(self)

  cursor = @viewport.cursor
  midnight = clock.start_of_day(@clocks(), cursor + 12 * hour)
  night = Span { start: midnight - before_midnight, end: midnight + after_midnight }
  if @breach_at_cursor() is none {
    @viewport.frame(night, if night.has(cursor) { cursor } else { midnight })
  } else {
    here = Span { start: cursor, end: cursor + 1 }
    @viewport.frame(night_before(@clocks(), cursor) else night.hull(here), cursor)
  }
}

// If `minute` is between two nights by her clocks, returns the earlier one, stretched to hold it.
fn night_before(clocks: Zone, minute: Int) -> Span? {
  wall = clock.wall_at(clocks, minute)
  time = wall.floor_mod(day)
  if time < after_midnight or time >= day - before_midnight { return none }
  Span { start: clock.first_showing(clocks, wall - time - before_midnight), end: minute + 1 }
}

// Returns the position of the breach that's highlighted.
pub fn App.selected(self) -> Size? {
  place = try @place
  if place.is_selected { place.at } else { none }
}

pub fn App.selected_breach(self) -> read Breach? { @audit.breaches[try @selected()] }

pub fn App.clear_selection(edit self) {
  if edit @place is some(place) { place.is_selected = false }
}

spec fn App.shows_windows_of(self, breach: RollingBreach) -> Bool {
  every last in breach.lasts.start..breach.lasts.end {
    @viewport.shows_between(last + 1 - breach.limit.window, last + 1)
  }
}

// Whether the cursor is where a jump to this breach left it.
spec fn App.is_at(self, at: Int) -> Bool {
  breach = @audit.breaches.get(at) else return false
  @place is some(place) and place.at == at and @viewport.cursor == breach.window().end - 1
}

spec fn App.keeps_place(self, after: App) -> Bool {
  identical(after.audit, @audit) and every at in 0..@audit.breaches.size {
    if @is_at(at) { after.is_at(at) }
  }
}

// Whether this breach is selected, with the cursor on it, and with its window, any chart
// and the whole stretch that has its duties in sight.
spec fn App.is_showing(self, at: Int) -> Bool {
  breach = @audit.breaches.get(at) else return false
  is_rest_after = breach is :runs(owed) and owed.limit.rule is :rest_after(_, _)
  @selected() is some(selected)
    and selected == at
    and @is_at(at)
    and @viewport.shows(breach.window())
    and (is_rest_after or @audit.agreement.charted().get(@first_chart) == breach.limit())
    and match breach {
      :rolling(found) => match found.limit.measure {
        :work => @shows_windows_of(found)
        :rest => @viewport.shows(found.cause)
      }
      :runs(found) => @viewport.shows(found.run.span)
    }
}

// Selects a breach, and brings its window, its duties and any chart into sight.
pub fn App.jump_to(edit self, at: Size) {
  claim @is_showing(at) and identical(@audit, old @audit)

  breach = @audit.breaches[at]
  @place = Place { at, is_selected: true }
  @viewport.frame(breach.window().hull(breach.reach()), breach.minute())
  limit = breach.limit()
  if limit.has_chart() {
    @first_chart = @audit.agreement.charted().find(limit) else panic("it breaks an agreed limit")
  }
}

// Returns the position of the last jump's breach, unless she has moved the cursor away from it.
fn App.breach_at_cursor(self) -> Size? {
  at = try @place?.at
  if @audit.breaches[at].minute() == @viewport.cursor { at } else { none }
}

// A jump always lands on a breach, if there are any, and from one breach it goes to its neighbor.
// So pressing the same key again and again visits them all, even those that end in the same minute,
// whatever is in sight in between.
spec fn App.has_jumped_by(self, step: Int, after: App) -> Bool {
  count = @audit.breaches.size
  identical(after.audit, @audit)
    and (count == 0 or (after.selected() is some(at) and after.is_showing(at)))
    and every at in 0..count {
      if @is_at(at) { after.is_showing((at + step).floor_mod(count)) }
    }
}

// Both directions go on from the breach at the cursor, or else from its column, and wrap around.
pub fn App.jump_to_next(edit self) {
  claim (old self).has_jumped_by(1, self)

  here = @viewport.cursor_span()
  next = @breach_at_cursor().map(at => at + 1) else @breaches_before(here.start)
  @jump_around_to(next)
}

pub fn App.jump_to_previous(edit self) {
  claim (old self).has_jumped_by(-1, self)

  here = @viewport.cursor_span()
  after = @breach_at_cursor() else @breaches_before(here.end)
  @jump_around_to(after - 1)
}

pub fn App.breaches_before(self, minute: Int) -> Size {
  @audit.breaches.partition_point(breach => breach.minute() < minute)
}

fn App.jump_around_to(edit self, at: Int) {
  if not @audit.breaches.is_empty() { @jump_to(at.floor_mod(@audit.breaches.size)) }
}
