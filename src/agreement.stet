// The worker's own agreement: her clocks, what being on call counts as, and her limits.
import tzdata
import zone { Zone }
import ./lengths { day }
import ./problem { Problem }

pub table OnCall | is_work: Bool | breaks_rest: Bool | wording: Str {
  work           | true          | true              | "counts as work"
  neither        | false         | true              | "counts as neither work nor rest"
  rest           | false         | false             | "counts as rest"
}

pub type Measure = work | rest

// At most `amount` minutes of work, or at least `amount` minutes of continuous rest, in any
// `window` minutes.
pub data RollingLimit { measure: Measure, amount: Int, window: Int } where 0 < amount < window

// Minutes after midnight, by her clocks.
pub type TimeOfDay = Int where 0 <= it < day

// A kind of date, such as "nights". A date counts as one if its period, between the times `from`
// and `until`, holds at least `work` real minutes of work.
pub data DateKind { name: Text, work: Int, from: TimeOfDay, until: TimeOfDay } where work > 0

// How long a period lasts on an ordinary day.
pub fn DateKind.usual_length(self) -> Int {
  if @until > @from { @until - @from } else { @until + day - @from }
}

pub type DateCount = Int where 1 <= it <= 1000
pub type RestLength = Int where it > 0

// A run may have at most `most` dates, or else one of `least` or more is owed `rest` minutes.
pub type RunRule = in_a_row(most: DateCount) | rest_after(least: DateCount, rest: RestLength)

// A limit on runs of consecutive dates of one kind.
pub data RunLimit { kind: DateKind, rule: RunRule }

pub type Limit = rolling(RollingLimit) | runs(RunLimit)

pub data Agreement { zone: Zone, on_call: OnCall, limits: List<Limit> }
  // A limit that was listed twice would have each of its breaches listed twice.
  where every later in 0..limits.size { not limits[..later].has(limits[later]) }

pub fn Limit.wording(self) -> Text {
  match self {
    :rolling(limit) => limit.wording()
    :runs(limit) => match limit.rule {
      :in_a_row(most) => "at most {most} {limit.kind.name} in a row"
      :rest_after(least, rest) =>
        "at least {lengths.in_hours(rest)} of rest after {least} or more {limit.kind.name}"
    }
  }
}

// The limits that have charts.
pub fn Agreement.charted(self) -> List<Limit> { @limits.filter(limit => limit is :rolling(_)) }

fn RollingLimit.wording(self) -> Text {
  bound = match @measure {
    :work => "at most"
    :rest => "at least"
  }

  amount = lengths.in_hours(@amount)
  "{bound} {amount} of {@measure.name} in any {lengths.in_natural_units(@window)}"
}

// What the lines so far have said.
type Draft { zone: Zone? = none, on_call: OnCall? = none, limits: List<Limit> = [] }

pub fn parse(text: Str) -> Agreement {
  // A CR by itself ends a line too, or a comment would swallow the limit after it.
  plain = text.trim_prefix("\u{feff}").replace("\r\n", "\n").replace("\r", "\n")
  var draft = Draft {}
  for index, line in plain.lines() {
    for part in split_at_soft_breaks(line) {
      (before_comment, _) = part.cut('#')
      words = before_comment.words().list()
      draft.add_line(words) catch e { fail Problem { ..e, line: index + 1 } }
    }
  }

  clocks = draft.zone else fail Problem { message: "add a line such as `clocks: Europe/London`" }
  on_call = draft.on_call
    else fail Problem { message: "add `on-call: work`, `on-call: rest` or `on-call: neither`" }
  if draft.limits.is_empty() { fail Problem { message: "add a limit, {limit_examples}" } }
  Agreement { zone: clocks, on_call, limits: draft.limits }
}

// An editor may show any of these as a new line, though it doesn't give that line a number.
const soft_breaks = ["\u{b}", "\u{c}", "\u{85}", "\u{2028}", "\u{2029}"]

fn split_at_soft_breaks(line: Str) -> List<Str> {
  var parts: List<Str> = [line]
  for mark in soft_breaks { parts = parts.flat_map(part => part.split_text(mark)) }
  parts
}

const limit_examples =
  "such as `at most 72h of work in any 7d` or `at least 11h of rest in any 24h`"

fn Draft.add_line(edit self, words: [Str]) {
  match words {
    [] => {}
    ["clocks:", name] => {
      if @zone is not none { fail Problem { message: "the clocks are given twice" } }
      @zone = parse_zone(name)
    }
    ["on-call:", name] => {
      if @on_call is not none { fail Problem { message: "on-call is given twice" } }
      @on_call = OnCall.from_name(name)
        else fail Problem { message: "on-call has to be work, rest or neither" }
    }
    ["at", "most", amount, "of", "work", "in", "any", window] =>
      @limits.push_unique(parse_limit(:work, amount, window))
    ["at", "least", amount, "of", "rest", "in", "any", window] =>
      @limits.push_unique(parse_limit(:rest, amount, window))
    else => fail Problem {
      message: "expected `clocks: ZONE`, `on-call: KIND` or a limit, {limit_examples}",
    }
  }
}

// A name such as GMT or EST sounds like her clocks, but leaves out their summer time.
fn parse_zone(name: Str) -> Zone {
  advice = "name your city's zone, such as Europe/London"
  clocks = tzdata.load(name) else fail Problem { message: "`{name}` isn't a time zone: {advice}" }
  is_place = name.has('/') and not name.starts_with("Etc/")
  if not (is_place or name == "UTC" or name == "Etc/UTC") {
    fail Problem { message: "`{name}` may not follow your clocks: {advice}" }
  }

  clocks
}

fn parse_limit(measure: Measure, amount_text: Str, window_text: Str) -> Limit {
  amount = parse_length(amount_text)
  window = parse_length(window_text)
  if amount >= window {
    fail Problem { message: "{amount_text} has to be less than its window, {window_text}" }
  }

  :rolling(RollingLimit { measure, amount, window })
}

fn parse_length(text: Str) -> Int {
  lengths.parse(text) else fail Problem {
    message: "`{text}` isn't a length from a minute to 100 years, such as 45m, 12h30, 7d or 17w",
  }
}
