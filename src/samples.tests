// Values that several modules' tests share.
import tzdata
import zone { Zone }
import ./agreement { Agreement, DateKind, Limit, Measure, OnCall, RollingLimit, RunLimit }
import ./audit { Audit }
import ./checks { Breach, Check }
import ./lengths { hour }
import ./rolling { RollingBreach, RollingCheck }
import ./schedule { Duty, Kind }
import ./time_parser
import ./timeline { Span }

pub fn span(start: Int, end: Int) -> Span { Span { start, end } }

// Generated spans are kept close together, so that they often overlap and touch.
pub data SmallSpan { start: SmallMinute, length: SmallLength }
pub type SmallMinute = Int where -20 <= it <= 120
pub type SmallLength = Int where 1 <= it <= 30

pub fn SmallSpan.span(self) -> Span { span(@start, @start + @length) }

pub data SmallDuty { kind: Kind, span: SmallSpan }
pub data SmallLimit { measure: Measure, amount: SmallLength, slack: SmallLength }

pub fn SmallDuty.duty(self) -> Duty { Duty { kind: @kind, span: @span.span(), department: "Ward" } }

pub fn SmallLimit.limit(self) -> RollingLimit {
  RollingLimit { measure: @measure, amount: @amount, window: @amount + @slack }
}

pub fn zone_named(name: Str) -> Zone { tzdata.load(name) else panic("it's a real zone") }

pub fn london() -> Zone { zone_named("Europe/London") }

pub fn audit_of(
  duties: [Duty],
  take limits: List<Limit>,
  on_call: OnCall = :rest,
  clocks: Zone = london(),
) -> Audit {
  Audit(duties, Agreement { zone: clocks, on_call, limits })
}

// The limits begin on line 3.
pub fn agreement_text(limits: Str, on_call: Str = "rest", clocks: Str = "Europe/London") -> Text {
  "clocks: {clocks}\non-call: {on_call}\n{limits}"
}

// Reads limits, and rows of a schedule, by London's clocks.
pub fn audit_from(limits: Str, rows: Str, on_call: Str = "rest") -> Audit {
  agreed = agreement.parse(agreement_text(limits, on_call))
  Audit(schedule.parse("kind,start,end,department\n{rows}", "", agreed.zone), agreed)
}

// The rows are under `kind,start,end`.
pub fn audit_of_rows(rows: [Str], limits: Str = "at most 12h of work in any 24h") -> Audit {
  audit_from(limits, rows.map(row => "{row},Ward").join("\n"))
}

// A row for the night in which London's clocks go back, which lasts 13h30.
pub const long_night = "shift,2026-10-24 20:00,2026-10-25 08:30,Ward"

// From 20:00 on each of these dates in February 2027 to 08:30 on the next.
pub fn nights(dates: [Int], department: Str = "ED") -> Text {
  dates.map(date => "shift,2027-02-0{date} 20:00,2027-02-0{date + 1} 08:30,{department}\n").join("")
}

// Its breaches are of work, of rest, of nights in a row and of the rest after them, in that order.
pub fn one_breach_of_each_kind() -> Audit {
  limits = """
    at most 13h of work in any 24h
    at least 11h of rest in any 24h
    nights have 3h of work between 23:00 and 06:00
    at most 1 nights in a row
    at least 46h of rest after 1 or more nights
    """
  rows: [Str] = [
    "shift,2027-02-01 22:00,08:00",
    "shift,2027-02-02 18:00,06:00",
    "shift,2027-02-04 09:00,17:00",
  ]
  audit_of_rows(rows, limits)
}

// These include a change at midnight, one back across it, one of half an hour, a date that was
// skipped, a date that was repeated, and an offset that isn't whole minutes.
const change_dates = [
  ("Europe/London", "2026-10-25"),
  ("Europe/London", "2027-03-28"),
  ("America/Santiago", "2026-09-06"),
  ("America/Santiago", "2027-04-04"),
  ("America/St_Johns", "2006-10-29"),
  ("Australia/Lord_Howe", "2027-04-03"),
  ("Pacific/Apia", "2011-12-30"),
  ("America/Sitka", "1867-10-19"),
  ("Europe/London", "1847-12-01"),
]

// Returns zones, each with a midnight in UTC that's within a day of a change of its clocks.
pub fn clock_changes() -> List<(Zone, Int)> {
  change_dates.map(
    ((name, date)) => (zone_named(name), time_parser.parse("{date} 00:00Z", london()))
  )
}

pub fn hours(start: Int, end: Int) -> Span { span(start * hour, end * hour) }

// A duty between two hours, counted from the start of 1970.
pub fn duty(kind: Kind, start: Int, end: Int, department: Str = "Ward") -> Duty {
  Duty { kind, span: hours(start, end), department }
}

pub const daily_rest = RollingLimit { measure: :rest, amount: 11 * hour, window: 24 * hour }

pub fn rolling_limit(measure: Measure, amount: Int, window: Int) -> Limit {
  :rolling(RollingLimit { measure, amount, window })
}

// These are for tests whose limits are all rolling ones.
pub fn rolling_breach(breach: Breach) -> RollingBreach {
  :rolling(found) = breach else panic("it's of a rolling limit")
  found
}

pub fn rolling_check(each: Check) -> RollingCheck {
  :rolling(checked) = each else panic("it's of a rolling limit")
  checked
}

// Generated rotas keep to whole hours of about ten days, so that dates often count in a row, and
// duties often start or end just where a period does.
pub data RotaDuty { kind: Kind, date: RotaDate, start: Hour, hours: RotaHours }
pub type RotaDate = Int where 0 <= it <= 6
pub type Hour = Int where 0 <= it <= 23
pub type RotaHours = Int where 1 <= it <= 60

pub fn RotaDuty.duty(self) -> Duty {
  start = 24 * @date + @start
  duty(@kind, start, start + @hours)
}

pub data RotaLimit { work: Few, from: Hour, until: Hour, dates: Few, rest: RotaHours? }
pub type Few = Int where 1 <= it <= 3

pub fn RotaLimit.limit(self) -> RunLimit {
  RunLimit {
    kind: DateKind { name: "lates", work: @work * hour, from: @from * hour, until: @until * hour },
    rule: if @rest is some(rest) { :rest_after(@dates, rest * hour) } else { :in_a_row(@dates) },
  }
}
