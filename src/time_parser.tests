import time
import tzdata
import ./samples { clock_changes, london, zone_named }
import ./time_format { format }

// The offsets are in minutes, and are written out here so as not to come from the zone's own data.
data Change { zone: Str, utc: Str, before: Int, after: Int }

const changes = [
  Change { zone: "Europe/London", utc: "2026-10-25T01:00:00Z", before: 60, after: 0 },
  Change { zone: "Europe/London", utc: "2027-03-28T01:00:00Z", before: 0, after: 60 },
  Change { zone: "Europe/London", utc: "2099-10-25T01:00:00Z", before: 60, after: 0 },
  Change { zone: "America/New_York", utc: "2026-11-01T06:00:00Z", before: -240, after: -300 },
  Change { zone: "America/New_York", utc: "2027-03-14T07:00:00Z", before: -300, after: -240 },
  Change { zone: "America/Santiago", utc: "2026-09-06T04:00:00Z", before: -240, after: -180 },
  Change { zone: "Australia/Lord_Howe", utc: "2027-04-03T15:00:00Z", before: 660, after: 630 },
  Change { zone: "Australia/Lord_Howe", utc: "2026-10-03T15:30:00Z", before: 630, after: 660 },
]

pub fn parse(text: Str, clocks: Zone) -> Int { parse_start(text, clocks).0 }

fn written(wall: Int) -> Text {
  time.format(Moment.from_seconds(wall * 60))[..16].replace("T", " ")
}

fn written_offset(minutes: Int) -> Text {
  sign = if minutes < 0 { "-" } else { "+" }
  "{sign}{(minutes.abs() / 60).zero_pad(2)}:{(minutes.abs() % 60).zero_pad(2)}"
}

fn problem_in(text: Str, clocks: Zone) -> Text {
  _ = parse(text, clocks) catch e { return e.message }
  "none"
}

test "each time around a change of the clocks is its one real minute, or else is refused" {
  change = changes[each(0..changes.size)]
  clocks = zone_named(change.zone)
  at = (time.parse(change.utc) else panic("it's a real time")).seconds() / 60
  for wall in at + change.before - 150..at + change.before + 150 {
    // The offsets under which a clock really shows this time.
    var offsets = List<Int>()
    if wall - change.before < at { offsets.push(change.before) }
    if wall - change.after >= at { offsets.push(change.after) }

    text = written(wall)
    match offsets[..] {
      [] => expect problem_in(text, clocks).contains("the clocks skip it")
      [only] => expect parse(text, clocks) == wall - only
      else => expect problem_in(text, clocks).contains("happens twice")
    }

    for offset in offsets {
      expect parse(text + written_offset(offset), clocks) == wall - offset
      expect format(clocks, "%F %R", wall - offset) == text
    }
  }
}

test "a range of two times is refused, unless it reads as the first by her own clocks" {
  name = each("Europe/London", "America/Los_Angeles", "America/St_Johns", "Asia/Kolkata")
  clocks = zone_named(name)
  (date, dash) = (each("2027-01-04", "2027-07-05"), each("-", " -"))
  times = List.filled_by(48, at => written_offset(at * 30).replace("+", ""))
  for first in times {
    for second in times.flat_map(time => [time, time.replace(":", ""), copy time[..2]]) {
      minute = parse("{date} {first}{dash}{second}", clocks) catch _ { continue }
      expect format(clocks, "%F %R", minute) == "{date} {first}"
    }
  }
}

test "a time that's exported in UTC, or ahead of it, is read in any zone" {
  clocks = zone_named(each("Europe/London", "America/New_York"))
  text = each("1970-01-02 08:00Z", "1970-01-02T08:00:00+00:00", "1970-01-02 13:30+05:30")
  expect parse(text, clocks) == 32 * 60
}

test "a time is read as the very digits that it's written with, or else is refused" {
  for number in 0..100 {
    digits = number.zero_pad(2)
    for text in [
      "2027-{digits}-04 08:00:00",
      "2027-02-{digits} 08:00:00",
      "2027-02-04 {digits}:01:00",
      "2027-02-04 08:{digits}:00",
      "2027-02-04 08:00:{digits}",
      "2027-02-04 23:59:{digits}",
    ] {
      minute = parse(text, london()) catch _ { continue }
      expect format(london(), "%F %T", minute) == text
    }
  }
}

fn shown_at(clocks: Zone, minute: Int) -> Int {
  shown = clocks.to_local(moment(minute))
  shown.date.day_number() * day + shown.time.hour * hour + shown.time.minute
}

// Watches the clocks for three days after `start`. Returns the minute at which each time of day
// first comes up, or none if they jump over it, show it again on that date, or are between minutes.
fn watched_ends(clocks: Zone, start: Int) -> Map<Int, Int?> {
  walls = List.filled_by(3 * day, after => shown_at(clocks, start + after))
  var showings = Map<Int, Int>(), ends = Map<Int, Int?>()
  for wall in walls[1..] { showings.increment(wall) }
  for after in 1..walls.size {
    for skipped in walls[after - 1] + 1..walls[after] {
      _ = ends.get_or_insert(skipped.floor_mod(day), none)
    }

    is_clear =
      showings.get(walls[after]) == 1 and clocks.to_local(moment(start + after)).time.second == 0
    _ = ends.get_or_insert(walls[after].floor_mod(day), if is_clear { start + after } else { none })
  }

  ends
}

fn span_of(start: Str, end: Str, clocks: Zone) -> Span? {
  parse_span(start, End(end), clocks) catch _ { none }
}

test "every time alone ends a duty when a watcher of the clocks would, as its full end does" {
  (clocks, midnight) = each(clock_changes())
  change = (clocks.next_change(moment(midnight - day)) else panic("they change")).seconds() / 60
  for distance in [0, 1, 15, 30, 59, 60, 61, 5 * hour, 23 * hour, day - 1, day, 25 * hour] {
    for start in [change - distance, change + distance] {
      start_text = format(clocks, "%F %T%:z", start)

      // An offset can't be written with seconds.
      has_seconds = clocks.offset_at(moment(start)).seconds % 60 != 0
      from = if has_seconds { start_text[..19] } else { start_text[..] }
      is_readable = problem_in(from, clocks) == "none"
      expect is_readable or (has_seconds and problem_in(from, clocks).contains("happens twice"))

      ends = watched_ends(clocks, start)
      expect ends.size == day
      for until, end in ends {
        found = span_of(from, written(until)[11..], clocks)
        expect found == if is_readable { end.map(at => Span { start, end: at }) } else { none }
        if found is some(span) {
          expect parse_span(from, End(format(clocks, "%F %R%:z", span.end)), clocks) == span
        }
      }
    }
  }
}

test "a time alone works on the first and the last dates that can be written, in any zone" {
  for name in tzdata.names() {
    clocks = zone_named(name)
    for date in ["0000-01-01", "9999-12-31"] {
      start = "{date} 20:00"
      is_readable = problem_in(start, clocks) == "none"
      expect is_readable or problem_in(start, clocks).contains("isn't on a whole minute")
      for (end, length) in [("20:01", 1), ("24:00", 240), ("08:30", 750), ("20:00", day)] {
        expect span_of(start, end, clocks)?.length() == if is_readable { length } else { none }
      }
    }
  }
}
