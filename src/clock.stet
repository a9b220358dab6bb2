// Converts between real minutes and what a clock on the wall shows.
import time
import zone { Zone }
import ./lengths { day, hour }
import ./problem { Problem }
import ./timeline { Span }

const ms_per_minute = 60_000

// Minutes after midnight, by her clocks.
pub type TimeOfDay = Int where 0 <= it < day

pub fn moment(minute: Int) -> Moment { Moment.from_ms(minute * ms_per_minute) }

// Returns the first minute of the local day that `minute` is in.
pub fn start_of_day(clocks: Zone, minute: Int) -> Int {
  (alike, _) = dated(clocks, minute)
  since_midnight = alike - clocks.start_of_day(clocks.to_local(alike).date)
  minute - since_midnight.ms().ceil_div(ms_per_minute)
}

// Returns what the clocks show at `minute`, in minutes since they showed the start of 1970.
pub fn wall_at(clocks: Zone, minute: Int) -> Int {
  minute + clocks.offset_at(moment(minute)).seconds.floor_div(60)
}

// Returns the first minute at which the clocks show `wall` or later, whether they show it once,
// twice or never. `wall` is in minutes since they showed the start of 1970.
pub fn first_showing(clocks: Zone, wall: Int) -> Int {
  var from = moment(wall - day)  // No clocks are a day ahead of UTC.
  loop {
    reached = max(from, moment(wall) - Duration.from_seconds(clocks.offset_at(from).seconds))
    if clocks.next_change(from) is some(change) and change <= reached {
      from = change
    } else {
      return reached.ms().ceil_div(ms_per_minute)
    }
  }
}

// Reads HH:MM, from 00:00 to 23:59.
pub fn parse_time_of_day(text: Str) -> TimeOfDay? {
  if text.cut(':') is (left, some(right))
      and left.size == 2
      and right.size == 2
      and left.parse_digits(10) is some(hours)
      and hours < 24
      and right.parse_digits(10) is some(minutes)
      and minutes < 60 {
    return Int(hours) * hour + Int(minutes)
  }

  none
}

// Reads a time such as 2026-10-25 08:00, or 2026-10-25 01:30+01:00 with its offset from UTC.
pub fn parse(text: Str, clocks: Zone) -> Int {
  parsed = parse_date_and_time(text) else fail Problem { message: "`{text}` isn't {full_form}" }
  real_minute(text, parsed, clocks)
}

const full_form = "a date and time, such as 2026-10-25 08:00"

fn parse_date_and_time(text: Str) -> zone.ParsedTime? {
  // ISO 8601 also allows a date alone, but nobody could say when such a duty starts or ends.
  has_time = text.get("2026-10-25 08".size) == ':'
  if has_time { zone.parse_iso8601(text) } else { none }
}

fn real_minute(text: Str, parsed: zone.ParsedTime, clocks: Zone) -> Int {
  instant = only_moment(text, parsed.moment_in(clocks), clocks)

  // 18:00-08:00 is more likely to be a night than a time in California, unless that's where she is.
  if text["2026-10-25".size..].has('-') and parsed.offset != clocks.offset_at(instant).seconds {
    fail Problem {
      message: "{text} has to be one time, and an offset after a minus has to be your clocks' own",
    }
  }

  whole_minute(text, instant)
}

fn only_moment(text: Str, showings: zone.LocalResult, clocks: Zone) -> Moment {
  match showings {
    :unique(only) => only
    :skipped(_, _) => fail Problem { message: "{text} doesn't exist, as the clocks skip it" }
    :ambiguous(first, second) => {
      choices = [first, second].map(each => clocks.format("%F %R%:z", each)).join(" or ")
      fail Problem { message: "{text} happens twice, as the clocks go back: write {choices}" }
    }
  }
}

fn whole_minute(text: Str, instant: Moment) -> Int {
  minute = instant.ms().floor_div(ms_per_minute)
  is_leap_second = text.contains(":60")  // which is read as the start of the next minute
  if moment(minute) != instant or is_leap_second {
    fail Problem { message: "{text} isn't on a whole minute" }
  }

  minute
}

// Reads an end that has no date.
pub fn parse_time_alone(text: Str) -> TimeOfDay? {
  parse_time_of_day(if text == "24:00" { "00:00" } else { text })
}

// Reads a duty's start and its end, which may be a time alone, such as 08:30.
pub fn parse_span(start_text: Str, end_text: Str, clocks: Zone) -> Span {
  start = parse(start_text, clocks)
  end = if parse_date_and_time(end_text) is some(parsed) {
    real_minute(end_text, parsed, clocks)
  } else {
    until = parse_time_alone(end_text)
      else fail Problem { message: "`{end_text}` isn't {full_form}, or a time, such as 08:00" }

    // She might mean the end by her own clocks, or by the start's.
    if parse_date_and_time(start_text)?.offset is some(offset)
        and offset != clocks.offset_at(moment(start)).seconds {
      fail Problem {
        message: "{start_text} isn't by your clocks, so write the full end, with its date",
      }
    }

    whole_minute(end_text, next_showing(end_text, until, start, clocks))
  }

  if end <= start {
    fail Problem { message: "a duty has to end after it starts" }
  }

  Span { start, end }
}

// Returns the next moment after `start` at which the clocks show `until`. If they're about to skip
// it or show it twice, it's refused as it would be with its date, since any answer is a guess.
fn next_showing(text: Str, until: TimeOfDay, start: Int, clocks: Zone) -> Moment {
  from = moment(start)
  wall = next_wall(wall_at(clocks, start), until)

  // Where the clocks go back, a time that they've already shown comes once more, even if it reads
  // as earlier than the start.
  for each in [wall - day, wall] {
    if showings_of(clocks, each) is :ambiguous(first, second) and first <= from < second {
      return second
    }
  }

  only_moment(text, showings_of(clocks, wall), clocks)
}

// `wall` and the result are in minutes since the clocks showed the start of 1970.
fn next_wall(wall: Int, until: TimeOfDay) -> Int {
  claim wall < result <= wall + day and result.floor_mod(day) == until

  same_date = wall.floor_div(day) * day + until
  if same_date > wall { same_date } else { same_date + day }
}

fn showings_of(clocks: Zone, wall: Int) -> zone.LocalResult {
  shown = moment(wall)
  local = zone.LocalTime { date: time.date(shown), time: time.time_of_day(shown) }
  if local.date.at(local.time) == shown { return clocks.to_moment(local) }

  // It's outside the years 0 to 9999, where a zone has no dates and no changes.
  :unique(shown - Duration.from_seconds(clocks.offset_at(shown).seconds))
}

pub fn format(clocks: Zone, pattern: Str, minute: Int) -> Text {
  (alike, year) = dated(clocks, minute)
  clocks.format(pattern.replace("%Y", year.zero_pad(4)), alike)
}

const four_centuries = 146_097 * day

// A zone can only date the years 0 to 9999, and a window may reach beyond them. The calendar
// repeats every 400 years, so this returns a moment that differs in nothing else, and the real
// year.
fn dated(clocks: Zone, minute: Int) -> (Moment, Int) {
  cycles = match clocks.to_local(moment(minute)).date.year {
    0 => -1
    9999 => 1
    else => 0
  }

  alike = moment(minute - cycles * four_centuries)
  (alike, clocks.to_local(alike).date.year + cycles * 400)
}

// Names the offsets only if they differ, to explain why the clock's times don't give the length.
pub fn format_span(clocks: Zone, span: Span) -> Text {
  (start, start_year) = dated(clocks, span.start)
  (end, end_year) = dated(clocks, span.end)
  offset = if clocks.offset_at(start).seconds == clocks.offset_at(end).seconds { "" } else { " %Z" }
  is_one_day = start_year == end_year and clocks.to_local(start).date == clocks.to_local(end).date
  end_date = if is_one_day { "" } else { date_pattern(span, end_year) }
  clocks.format("{date_pattern(span, start_year)}%R{offset} – ", start)
    + clocks.format("{end_date}%R{offset}", end)
}

// After half a year, the same date in another year would be nearer.
fn date_pattern(span: Span, year: Int) -> Text {
  if span.length() > 365 * day / 2 { "%a %-d %b {year.zero_pad(4)} " } else { "%a %-d %b " }
}
