// The worker's own agreement: her clocks, what being on call counts as, and her limits.
import tzdata
import zone { Zone }
import ./clock { TimeOfDay }
import ./lengths { day }
import ./problem { Problem }
import ./time_parser

pub table OnCall | is_work: Bool | breaks_rest: Bool | wording: Str {
  work           | true          | true              | "counts as work"
  neither        | false         | true              | "counts as neither work nor rest"
  rest           | false         | false             | "counts as rest"
}

pub type Measure = work | rest

// At most `amount` minutes of work, or at least `amount` minutes of continuous rest, in any
// `window` minutes.
pub data RollingLimit { measure: Measure, amount: Int, window: Int } where 0 < amount < window

// A kind of date, such as "nights". A date counts as one if its period, between the times `from`
// and `until`, holds at least `work` real minutes of work.
pub data DateKind { name: Text, work: Int, from: TimeOfDay, until: TimeOfDay } where work > 0

// How long a period lasts on an ordinary day.
pub fn DateKind.usual_length(self) -> Int {
  if @until > @from { @until - @from } else { @until + day - @from }
}

pub type DateCount = Int where 1 <= it <= 1000
pub type RestLength = Int where it > 0

// A run may have at most `most` dates, or else one of `least` or more is owed `rest` minutes.
pub type RunRule = in_a_row(most: DateCount) | rest_after(least: DateCount, rest: RestLength)

// A limit on runs of consecutive dates of one kind.
pub data RunLimit { kind: DateKind, rule: RunRule }

pub type Limit = rolling(RollingLimit) | runs(RunLimit)

pub data Agreement { zone: Zone, on_call: OnCall, limits: List<Limit> }
  // A limit that was listed twice would have each of its breaches listed twice.
  where every later in 0..limits.size { not limits[..later].has(limits[later]) }

pub fn Limit.wording(self) -> Text {
  match self {
    :rolling(limit) => limit.wording()
    :runs(limit) => match limit.rule {
      :in_a_row(most) => "at most {most} {limit.kind.name} in a row"
      :rest_after(least, rest) =>
        "at least {lengths.in_hours(rest)} of rest after {least} or more {limit.kind.name}"
    }
  }
}

pub fn Limit.has_chart(self) -> Bool {
  match self {
    :rolling(_) => true
    :runs(limit) => limit.rule is :in_a_row(_)
  }
}

pub fn Agreement.charted(self) -> List<Limit> { @limits.filter(limit => limit.has_chart()) }

fn RollingLimit.wording(self) -> Text {
  bound = match @measure {
    :work => "at most"
    :rest => "at least"
  }

  amount = lengths.in_hours(@amount)
  "{bound} {amount} of {@measure.name} in any {lengths.in_natural_units(@window)}"
}

// What the lines so far have said.
type Draft {
  zone: Zone? = none,
  on_call: OnCall? = none,
  kinds: Map<Text, DateKind> = Map(),
  limits: List<DraftLimit> = [],
}

// A name may be defined after the line that uses it.
type DraftLimit = whole(Limit) | named(name: Text, rule: RunRule, line: Int)

// Makes each line that has a number end in LF. A CR by itself ends one too, or a comment would
// swallow the limit after it. It takes bytes, so that main can give a line that isn't UTF-8 the
// number that any other mistake there would have.
pub fn with_lf_endings(bytes: [u8]) -> List<u8> { bytes.replace("\r\n", "\n").replace("\r", "\n") }

pub fn parse(text: Str) -> Agreement {
  plain = with_lf_endings(text.trim_prefix("\u{feff}")).into_text()
    else panic("a line break is never inside a character")
  var draft = Draft {}
  for index, line in plain.lines() {
    for part in split_at_soft_breaks(line) {
      (before_comment, _) = part.cut('#')
      words = before_comment.words().list()
      draft.add_line(words, index + 1) catch e { fail Problem { ..e, line: index + 1 } }
    }
  }

  limits = draft.resolved_limits()
  clocks = draft.zone else fail Problem { message: "add a line such as `clocks: Europe/London`" }
  on_call = draft.on_call
    else fail Problem { message: "add `on-call: work`, `on-call: rest` or `on-call: neither`" }
  if limits.is_empty() { fail Problem { message: "add a limit, {limit_examples}" } }
  Agreement { zone: clocks, on_call, limits }
}

fn Draft.resolved_limits(self) -> List<Limit> {
  var limits = List<Limit>()
  for each in @limits {
    match each {
      :whole(limit) => limits.push_unique(limit)
      :named(name, rule, line) => {
        kind = @kinds.get(name) else fail Problem {
          line,
          message: "`{name}` isn't defined: add a line such as `{name} {kind_example}`",
        }

        limits.push_unique(:runs(RunLimit { kind, rule }))
      }
    }
  }

  limits
}

// An editor may show any of these as a new line, though it doesn't give that line a number.
const soft_breaks = ["\u{b}", "\u{c}", "\u{85}", "\u{2028}", "\u{2029}"]

fn split_at_soft_breaks(line: Str) -> List<Str> {
  var parts: List<Str> = [line]
  for mark in soft_breaks { parts = parts.flat_map(part => part.split_text(mark)) }
  parts
}

const limit_examples =
  "such as `at most 72h of work in any 7d`, `at least 11h of rest in any 24h`, "
    + "`at most 4 nights in a row` or `at least 46h of rest after 1 or more nights`"

const kind_example = "have 3h of work between 23:00 and 06:00"

fn Draft.add_line(edit self, words: [Str], line: Int) {
  match words {
    [] => {}
    ["clocks:", name] => {
      if @zone is not none { fail Problem { message: "the clocks are given twice" } }
      @zone = parse_zone(name)
    }
    ["on-call:", name] => {
      if @on_call is not none { fail Problem { message: "on-call is given twice" } }
      @on_call = OnCall.from_name(name)
        else fail Problem { message: "on-call has to be work, rest or neither" }
    }
    ["at", "most", amount, "of", "work", "in", "any", window] =>
      @limits.push(:whole(parse_limit(:work, amount, window)))
    ["at", "least", amount, "of", "rest", "in", "any", window] =>
      @limits.push(:whole(parse_limit(:rest, amount, window)))
    [name, "have", work, "of", "work", "between", from, "and", until] => {
      if @kinds.has(name) { fail Problem { message: "`{name}` is defined twice" } }
      @kinds[name] = parse_kind(name, work, from, until)
    }
    ["at", "most", most, name, "in", "a", "row"] =>
      @limits.push(:named(name, :in_a_row(parse_count(most)), line))
    ["at", "least", rest, "of", "rest", "after", least, "or", "more", name] =>
      @limits.push(:named(name, :rest_after(parse_count(least), parse_length(rest)), line))
    else => fail Problem {
      message: "expected `clocks: ZONE`, `on-call: KIND`, `NAME {kind_example}` or a limit, "
        + limit_examples,
    }
  }
}

// A name such as GMT or EST sounds like her clocks, but leaves out their summer time.
fn parse_zone(name: Str) -> Zone {
  advice = "name your city's zone, such as Europe/London"
  clocks = tzdata.load(name) else fail Problem { message: "`{name}` isn't a time zone: {advice}" }
  is_place = name.has('/') and not name.starts_with("Etc/")
  if not (is_place or name == "UTC" or name == "Etc/UTC") {
    fail Problem { message: "`{name}` may not follow your clocks: {advice}" }
  }

  clocks
}

fn parse_limit(measure: Measure, amount_text: Str, window_text: Str) -> Limit {
  amount = parse_length(amount_text)
  window = parse_length(window_text)
  if amount >= window {
    fail Problem { message: "{amount_text} has to be less than its window, {window_text}" }
  }

  :rolling(RollingLimit { measure, amount, window })
}

fn parse_kind(name: Str, work: Str, from: Str, until: Str) -> DateKind {
  kind = DateKind {
    name,
    work: parse_length(work),
    from: parse_time(from),
    until: parse_time(until),
  }

  if kind.work > kind.usual_length() {
    length = lengths.in_hours(kind.usual_length())
    fail Problem { message: "{work} of work can't fit in the {length} between {from} and {until}" }
  }

  kind
}

fn parse_time(text: Str) -> TimeOfDay {
  time_parser.parse_time_of_day(text)
    else fail Problem { message: "`{text}` isn't a time from 00:00 to 23:59, such as 06:00" }
}

fn parse_count(text: Str) -> DateCount {
  if text.parse_digits(10) is some(number) and DateCount.of(number) is some(count) { return count }
  fail Problem { message: "`{text}` isn't a whole number from 1 to 1000" }
}

fn parse_length(text: Str) -> Int {
  lengths.parse(text) else fail Problem {
    message: "`{text}` isn't a length from a minute to 100 years, such as 45m, 12h30, 7d or 17w",
  }
}
