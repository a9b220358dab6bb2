// The made-up year in example/, for tests that need a realistic one.
import ./agreement
import ./audit { Audit }
import ./clock { TimeOfDay }
import ./lengths { day, hour }
import ./samples { rolling_breach, span }
import ./schedule { Duty }
import ./time_format

const files = embed "../example/"

pub fn text_of(name: Str) -> Str {
  (_, bytes) = files.first_where(file => file.0 == name) else panic("there's no such example")
  bytes.utf8() else panic("the examples are text")
}

fn audit_of_files(names: [Str], more_lines: Str = "") -> Audit {
  {
    agreed = agreement.parse(text_of("agreement.txt") + more_lines)
    duties = names.flat_map(name => schedule.parse(text_of("{name}.csv"), name, agreed.zone))
    Audit(duties, agreed)
  } catch _ {
    panic("the examples can be read")
  }
}

const schedules: [Str] = ["Emergency", "Surgery", "Medicine", "Paediatrics", "call-outs"]

pub fn year(more_lines: Str = "") -> Audit { audit_of_files(schedules, more_lines) }

pub const night_lines = "nights have 3h of work between 23:00 and 06:00\n"
  + "at most 4 nights in a row\n"
  + "at least 46h of rest after 1 or more nights\n"

pub fn year_with_runs() -> Audit {
  long_days = "long-days have 10h01 of work between 07:00 and 07:00\nat most 4 long-days in a row"
  year(night_lines + long_days)
}

const readme_bytes: [u8] = embed "../README.md"

pub fn readme() -> Str { readme_bytes.utf8() else panic("the README is text") }

// The line that the README suggests for long days, which she's likely to copy.
pub fn long_days_line() -> Text {
  readme().split('`').first_where(part => part.starts_with("long-days have "))
    else panic("the README defines long-days")
}

fn summary(audit: Audit) -> List<Text> {
  audit.breaches.map(each => {
    breach = rolling_breach(each)
    end = time_format.format(audit.agreement.zone, "%F %R", breach.worst.window.end)
    window = lengths.in_natural_units(breach.limit.window)
    "{lengths.in_hours(breach.worst.minutes)} of {breach.limit.measure.name} in {window} to {end}"
  })
}

// Takes the date off every end, which is each row's third cell.
fn with_short_ends(text: Str) -> Text {
  rows = text.lines()[1..].map(row => {
    var cells = row.split(',').list()
    cells[2] = cells[2]["2026-10-25 ".size..]
    cells.join(",")
  })

  "{text.lines()[0]}\n{rows.join("\n")}"
}

test "by itself, each department's schedule is within the limits, but for the clocks going back" {
  expect summary(audit_of_files(["Emergency"])) == ["10h30 of rest in 24h to 2026-10-25 08:30"]
  expect summary(audit_of_files([each("Surgery", "Medicine", "Paediatrics")])) == []
}

// A separate program, which counts every minute and has its own time zones, gave the same list.
test "the schedules together break the limits at each join and after three of the call-outs" {
  expect summary(year()) == [
    "10h30 of rest in 24h to 2026-10-25 08:30",
    "3h of rest in 24h to 2026-11-04 17:00",
    "80h of work in 7d to 2026-11-06 20:30",
    "23h30 of rest in 7d to 2026-11-06 20:30",
    "0h of rest in 24h to 2026-11-27 08:00",
    "0h of rest in 7d to 2026-12-21 08:00",
    "87h30 of work in 7d to 2027-02-05 20:30",
    "11h30 of rest in 7d to 2027-02-05 20:30",
    "238h of work in 28d to 2027-02-10 20:30",
    "225h of work in 28d to 2027-02-23 08:00",
    "228h30 of work in 28d to 2027-02-24 08:00",
    "232h of work in 28d to 2027-02-25 08:00",
    "236h of work in 28d to 2027-02-26 08:30",
    "15h of rest in 7d to 2027-05-08 17:00",
    "0h of rest in 24h to 2027-05-28 08:00",
  ]
}

test "with no date on any end, the year has the same duties and the same 15 breaches" {
  full = year()
  duties = schedules.flat_map(name => {
    schedule.parse(with_short_ends(text_of("{name}.csv")), name, full.agreement.zone)
  })

  short = Audit(duties, full.agreement)
  expect short.duties == full.duties
  expect short.breaches == full.breaches and short.breaches.size == 15
}

test "by the README's line, any day of over ten hours is owed rest, and the next day's work cuts it" (
  one: TimeOfDay,
  other: TimeOfDay,
  next_start: TimeOfDay,
) {
  limit = "at least 46h of rest after 1 or more long-days"
  agreed = agreement.parse("clocks: UTC\non-call: rest\n{long_days_line()}\n{limit}")
  shift = span(min(one, other), max(one, other) + 1)
  next = span(day + next_start, day + next_start + 1)
  audit =
    Audit([shift, next].map(each => Duty { kind: :shift, span: each, department: "Ward" }), agreed)

  // Work that goes straight on is part of the run.
  is_cut_short = shift.length() > 10 * hour and shift.end < next.start
  expect audit.breaches.map(breach => breach.window().start)
    == if is_cut_short { [shift.end] } else { [] }
}
