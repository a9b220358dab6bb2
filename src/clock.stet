// Converts between real minutes and what a clock on the wall shows.
import time
import zone { Zone }
import ./lengths { day }

pub const ms_per_minute = 60_000

// Minutes after midnight, by her clocks.
pub type TimeOfDay = Int where 0 <= it < day

pub fn moment(minute: Int) -> Moment { Moment.from_ms(minute * ms_per_minute) }

// Returns the first minute of the local day that `minute` is in.
pub fn start_of_day(clocks: Zone, minute: Int) -> Int {
  (alike, _) = dated(clocks, minute)
  since_midnight = alike - clocks.start_of_day(clocks.to_local(alike).date)
  minute - since_midnight.ms().ceil_div(ms_per_minute)
}

// Returns what the clocks show at `minute`, in minutes since they showed the start of 1970.
pub fn wall_at(clocks: Zone, minute: Int) -> Int {
  minute + clocks.offset_at(moment(minute)).seconds.floor_div(60)
}

// Returns the first minute at which the clocks show `wall` or later, whether they show it once,
// twice or never. `wall` is in minutes since they showed the start of 1970.
pub fn first_showing(clocks: Zone, wall: Int) -> Int {
  var from = moment(wall - day)  // No clocks are a day ahead of UTC.
  loop {
    reached = max(from, moment(wall) - Duration.from_seconds(clocks.offset_at(from).seconds))
    if clocks.next_change(from) is some(change) and change <= reached {
      from = change
    } else {
      return reached.ms().ceil_div(ms_per_minute)
    }
  }
}

// Returns the first reading after `wall` whose time of day is `until`. Both readings are in minutes
// since the clocks showed the start of 1970.
pub fn next_wall(wall: Int, until: TimeOfDay) -> Int {
  claim wall < result <= wall + day and result.floor_mod(day) == until

  same_date = wall.floor_div(day) * day + until
  if same_date > wall { same_date } else { same_date + day }
}

// Returns when the clocks show `wall`, which may be once, twice or never.
pub fn showings_of(clocks: Zone, wall: Int) -> zone.LocalResult {
  shown = moment(wall)
  local = zone.LocalTime { date: time.date(shown), time: time.time_of_day(shown) }
  if local.date.at(local.time) == shown { return clocks.to_moment(local) }

  // It's outside the years 0 to 9999, where a zone has no dates and no changes.
  :unique(shown - Duration.from_seconds(clocks.offset_at(shown).seconds))
}

const four_centuries = 146_097 * day

// A zone can only date the years 0 to 9999, and a window may reach beyond them. The calendar
// repeats every 400 years, so this returns a moment that differs in nothing else, and the real
// year.
pub fn dated(clocks: Zone, minute: Int) -> (Moment, Int) {
  cycles = match clocks.to_local(moment(minute)).date.year {
    0 => -1
    9999 => 1
    else => 0
  }

  alike = moment(minute - cycles * four_centuries)
  (alike, clocks.to_local(alike).date.year + cycles * 400)
}
