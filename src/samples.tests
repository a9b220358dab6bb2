// Values that several modules' tests share.
import tzdata
import zone { Zone }
import ./agreement { RollingLimit, Measure }
import ./lengths { hour }
import ./schedule { Duty, Kind }
import ./timeline { Span }

pub fn span(start: Int, end: Int) -> Span { Span { start, end } }

// Generated spans are kept close together, so that they often overlap and touch.
pub data SmallSpan { start: SmallMinute, length: SmallLength }
pub type SmallMinute = Int where -20 <= it <= 120
pub type SmallLength = Int where 1 <= it <= 30

pub fn SmallSpan.span(self) -> Span { span(@start, @start + @length) }

pub data SmallDuty { kind: Kind, span: SmallSpan }
pub data SmallLimit { measure: Measure, amount: SmallLength, slack: SmallLength }

pub fn SmallDuty.duty(self) -> Duty { Duty { kind: @kind, span: @span.span(), department: "Ward" } }

pub fn SmallLimit.limit(self) -> RollingLimit {
  RollingLimit { measure: @measure, amount: @amount, window: @amount + @slack }
}

pub fn london() -> Zone {
  tzdata.load("Europe/London") else panic("London has a time zone")
}

pub fn hours(start: Int, end: Int) -> Span { span(start * hour, end * hour) }

// A duty between two hours, counted from the start of 1970.
pub fn duty(kind: Kind, start: Int, end: Int, department: Str = "Ward") -> Duty {
  Duty { kind, span: hours(start, end), department }
}

pub const daily_rest = RollingLimit { measure: :rest, amount: 11 * hour, window: 24 * hour }
