// Reads the times in her files. One that could mean two different minutes, or none, is refused.
import zone { Zone }
import ./clock { TimeOfDay, moment, ms_per_minute, next_wall, showings_of, wall_at }
import ./lengths { day, hour }
import ./problem { Problem }
import ./timeline { Span }

const full_form = "a date and time, such as 2026-10-25 08:00"

// Reads HH:MM, from 00:00 to 23:59. An agreement's periods are read this way, and one that started
// at 24:00 wouldn't start on its own date.
pub fn parse_time_of_day(text: Str) -> TimeOfDay? {
  if text.cut(':') is (left, some(right))
      and left.size == 2
      and right.size == 2
      and left.parse_digits(10) is some(hours)
      and hours < 24
      and right.parse_digits(10) is some(minutes)
      and minutes < 60 {
    return Int(hours) * hour + Int(minutes)
  }

  none
}

// Reads an end that has no date. A rota often writes midnight as 24:00, and here that can only mean
// what 00:00 does: the next midnight after the start.
fn parse_time_alone(text: Str) -> TimeOfDay? {
  parse_time_of_day(if text == "24:00" { "00:00" } else { text })
}

// A duty's end, as it's written. One that's unreadable isn't refused until the start has been read,
// so that she's told of a mistake there first.
pub type End { text: Str, form: EndForm }
type EndForm = full(zone.ParsedTime) | time_alone(TimeOfDay) | unreadable

pub fn End.new(text: Str) -> End {
  if parse_date_and_time(text) is some(parsed) { return End { text, form: :full(parsed) } }
  if parse_time_alone(text) is some(until) { return End { text, form: :time_alone(until) } }
  End { text, form: :unreadable }
}

pub fn End.is_time_alone(self) -> Bool { @form is :time_alone(_) }

// Reads a duty's start and its end, which may be a time alone, such as 08:30.
pub fn parse_span(start_text: Str, written_end: End, clocks: Zone) -> Span {
  (start, start_offset) = parse_start(start_text, clocks)
  end_text = written_end.text
  end = match written_end.form {
    :full(parsed) => real_minute(end_text, parsed, clocks)
    :time_alone(until) => {
      // She might mean the end by her own clocks, or by the start's.
      if start_offset is some(offset) and offset != clocks.offset_at(moment(start)).seconds {
        fail Problem {
          message: "{start_text} isn't by your clocks, so write the full end, with its date",
        }
      }

      whole_minute(end_text, next_showing(end_text, until, start, clocks))
    }
    :unreadable => fail Problem {
      message: "`{end_text}` isn't {full_form}, or a time, such as 08:00",
    }
  }

  if end <= start {
    fail Problem { message: "a duty has to end after it starts" }
  }

  Span { start, end }
}

// Reads a time such as 2026-10-25 08:00, or 2026-10-25 01:30+01:00 with its offset from UTC.
// Returns its real minute, and the seconds of any offset that it's written with.
fn parse_start(text: Str, clocks: Zone) -> (Int, Int?) {
  parsed = parse_date_and_time(text) else fail Problem { message: "`{text}` isn't {full_form}" }
  (real_minute(text, parsed, clocks), parsed.offset)
}

fn parse_date_and_time(text: Str) -> zone.ParsedTime? {
  // ISO 8601 also allows a date alone, but nobody could say when such a duty starts or ends.
  has_time = text.get("2026-10-25 08".size) == ':'
  if has_time { zone.parse_iso8601(text) } else { none }
}

fn real_minute(text: Str, parsed: zone.ParsedTime, clocks: Zone) -> Int {
  instant = only_moment(text, parsed.moment_in(clocks), clocks)

  // 18:00-08:00 is more likely to be a night than a time in California, unless that's where she is.
  if text["2026-10-25".size..].has('-') and parsed.offset != clocks.offset_at(instant).seconds {
    fail Problem {
      message: "{text} has to be one time, and an offset after a minus has to be your clocks' own",
    }
  }

  whole_minute(text, instant)
}

// Returns the next moment after `start` at which the clocks show `until`. If they're about to skip
// it or show it twice, it's refused as it would be with its date, since any answer is a guess.
fn next_showing(text: Str, until: TimeOfDay, start: Int, clocks: Zone) -> Moment {
  from = moment(start)
  wall = next_wall(wall_at(clocks, start), until)

  // Where the clocks go back, a time that they've already shown comes once more, even if it reads
  // as earlier than the start.
  for each in [wall - day, wall] {
    if showings_of(clocks, each) is :ambiguous(first, second) and first <= from < second {
      return second
    }
  }

  only_moment(text, showings_of(clocks, wall), clocks)
}

fn only_moment(text: Str, showings: zone.LocalResult, clocks: Zone) -> Moment {
  match showings {
    :unique(only) => only
    :skipped(_, _) => fail Problem { message: "{text} doesn't exist, as the clocks skip it" }
    :ambiguous(first, second) => {
      choices = [first, second].map(each => clocks.format("%F %R%:z", each)).join(" or ")
      fail Problem { message: "{text} happens twice, as the clocks go back: write {choices}" }
    }
  }
}

fn whole_minute(text: Str, instant: Moment) -> Int {
  minute = instant.ms().floor_div(ms_per_minute)
  is_leap_second = text.contains(":60")  // which is read as the start of the next minute
  if moment(minute) != instant or is_leap_second {
    fail Problem { message: "{text} isn't on a whole minute" }
  }

  minute
}
