import tzdata
import ./clock { TimeOfDay }
import ./lengths { hour }
import ./samples { clock_changes, london, span, zone_named }
import ./time_format
import ./time_parser

fn kind_between(from: TimeOfDay, until: TimeOfDay) -> DateKind {
  DateKind { name: "nights", work: 1, from, until }
}

// Returns the periods that start in the 48 hours from this time.
fn periods_from(start: Str, kind: DateKind, clocks: Zone = london()) -> List<Text> {
  from = time_parser.parse(start, clocks)
  range = span(from, from + 2 * day)
  Calendar(clocks, kind, range).periods.filter(period => range.has(period.start)).map(period => {
    "{time_format.format(clocks, "%-d %R %Z", period.start)} + {period.end - period.start}"
  })
}

test "a period ends on the next date, unless its second time is later than its first" {
  (until, length) = each((7 * hour + 1, 1), (7 * hour, 1440), (7 * hour - 1, 1439))
  expect periods_from("2027-02-01 00:00", kind_between(7 * hour, until))
    == ["1 07:00 GMT + {length}", "2 07:00 GMT + {length}"]
}

test "a night is an hour longer or shorter when the clocks change in it" {
  nights = kind_between(23 * hour, 6 * hour)
  expect periods_from("2026-10-23 12:00", nights) == ["23 23:00 BST + 420", "24 23:00 BST + 480"]
  expect periods_from("2027-03-26 12:00", nights) == ["26 23:00 GMT + 420", "27 23:00 GMT + 360"]
}

test "a time that happens twice is the first, and one that's skipped is when the clocks jump" {
  earlies = kind_between(90, 6 * hour)
  expect periods_from("2026-10-24 00:00", earlies) == ["24 01:30 BST + 270", "25 01:30 BST + 330"]
  expect periods_from("2027-03-27 00:00", earlies) == ["27 01:30 GMT + 270", "28 02:00 BST + 240"]
  expect periods_from("2027-03-27 00:00", kind_between(75, 105))
    == ["27 01:15 GMT + 30", "28 02:00 BST + 0"]
}

test "each minute is in the period that a watcher of the clocks would say" (
  from: TimeOfDay,
  until: TimeOfDay,
) {
  (clocks, change) = each(clock_changes())
  range = span(change - 2 * day, change + 2 * day)
  periods = Calendar(clocks, kind_between(from, until), range).periods

  // She goes by the latest time that the clocks have shown so far.
  var latest = Int.min_value(), positions = Set<Int>()
  for minute in range.start..range.end {
    shown = clocks.to_local(clock.moment(minute))
    latest = max(latest, shown.date.day_number() * day + shown.time.hour * hour + shown.time.minute)
    time = latest.floor_mod(day)
    is_inside = if from < until { from <= time < until } else { from <= time or time < until }
    found = periods.find_where(period => period.start <= minute < period.end)
    expect (found is not none) == is_inside
    if found is some(at) { positions.add(at - (latest - from).floor_div(day)) }
  }

  expect positions.size == 1  // Consecutive dates have consecutive positions.
}

test "there are periods in the first and the last years that can be written, in any zone" {
  for name in tzdata.names() {
    clocks = zone_named(name)
    for text in ["0000-01-01 00:00Z", "9999-12-31 23:59Z"] {
      minute = time_parser.parse(text, clocks)
      periods = Calendar(clocks, kind_between(day - 1, day - 1), span(minute, minute + 1)).periods
      expect periods.all(period => period.end - period.start == day)
    }
  }
}
