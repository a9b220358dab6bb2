import ./samples { agreement_text, rolling_limit }

const settings = agreement_text("")

// Returns the line at fault, or 0, and the message.
fn problem_in(text: Str) -> Text {
  _ = parse(text) catch e { return "{e.line else 0}: {e.message}" }
  "none"
}

test "an agreement is read, past comments, blank lines and a byte-order mark" {
  text = "\u{feff}# Mine\r\n{settings}\r\n  at most 12h30 of work in any 24h # clause 4\r\n"
  agreed = parse(text + "at least 35h of rest in any 7d")
  expect agreed.zone.name() == "Europe/London" and agreed.on_call == :rest
  expect agreed.limits == [rolling_limit(:work, 750, 1440), rolling_limit(:rest, 2100, 10_080)]
}

test "a limit is shown in the words that it's read from, and once" {
  line = each("at most 816h of work in any 17w", "at least 11h of rest in any 24h")
  expect parse("{settings}{line}\n{line}").limits.map(limit => limit.wording()) == [line]
}

test "nothing is assumed" {
  limit = "at most 1h of work in any 2h"
  expect problem_in("on-call: work\n{limit}").starts_with("0: add a line such as `clocks:")
  expect problem_in("clocks: UTC\n{limit}").starts_with("0: add `on-call: work`")
  expect problem_in(settings).starts_with("0: add a limit")
}

test "a line that can't be read is refused, and not skipped" {
  (line, message) = each(
    ("at most 11h of rest in any 24h", "expected `clocks: ZONE`"),
    ("at most 72 of work in any 7d", "`72` isn't a length"),
    ("at most 7d of work in any 72h", "7d has to be less than its window, 72h"),
    ("clocks: UTC", "the clocks are given twice"),
    ("on-call: work", "on-call is given twice"),
  )
  expect problem_in("{settings}{line}").starts_with("3: {message}")
  expect problem_in("clocks: Europe/Lundon").starts_with("1: `Europe/Lundon` isn't a time zone")
  expect problem_in("on-call: maybe") == "1: on-call has to be work, rest or neither"
}

test "any line is read or refused, with no panic" (line: Text) { _ = problem_in(settings + line) }

test "the clocks and on-call are the ones that the agreement names" {
  name = each("America/New_York", "Australia/Lord_Howe", "Europe/London", "UTC")
  (word, on_call) = each(("work", OnCall.work), ("neither", :neither), ("rest", :rest))
  agreed = parse("at most 1h of work in any 2h\non-call: {word}\nclocks: {name}")
  expect agreed.zone.name() == name and agreed.on_call == on_call
}

// With so few lengths, limits often repeat, or differ in just one part.
type Choice = Int where 0 <= it <= 2
data LimitLine { measure: Measure, amount: Choice, window: Choice, has_comment: Bool }

test "every limit is read, in order, and only an exact repeat is left out" (
  first: LimitLine,
  others: List<LimitLine>,
) {
  var text = copy settings, expected = List<Limit>()
  for line in [first] + others {
    (amount_text, amount) = [("1m", 1), ("11h", 660), ("11h01", 661)][line.amount]
    (window_text, window) = [("24h", 1440), ("1d", 1440), ("17w", 171_360)][line.window]
    bound = if line.measure is :work { "at most" } else { "at least" }
    text.add("{bound} {amount_text} of {line.measure.name} in any {window_text}")
    text.add(if line.has_comment { "# at most 1h of work in any 2h\n\n" } else { "\n" })

    limit = rolling_limit(line.measure, amount, window)
    if not expected.has(limit) { expected.push(limit) }
  }

  expect parse(text).limits == expected
}

test "a line with a word missing, wrong or added is refused" {
  line = each("at most 72h of work in any 7d", "at least 11h of rest in any 24h", "clocks: UTC")
  words = line.words().list()
  for at in 0..words.size {
    (before, after) = (words[..at].join(" "), words[at + 1..].join(" "))
    for changed in ["", "x", "{words[at]} x", "x {words[at]}"] {
      expect problem_in("on-call: rest\n{before} {changed} {after}").starts_with("2: ")
    }
  }
}

test "a limit as long as its window is refused" {
  line = each("at most 24h of work in any 1d", "at least 24h of rest in any 1d")
  expect problem_in("{settings}{line}") == "3: 24h has to be less than its window, 1d"
}

test "a comment ends with its line, however lines end, and doesn't swallow the next limit" {
  ending = each("\n", "\r\n", "\r")
  limits = "at most 72h of work in any 7d # clause 4{ending}at least 11h of rest in any 24h"
  expect parse(settings + limits).limits.size == 2
  expect problem_in("{settings}{limits}{ending}nonsense").starts_with("5: ")
}

test "a limit isn't lost after a comment that ends in a word processor's line break" {
  limits = "at most 72h of work in any 7d # clause 4\u{2028}at least 11h of rest in any 24h"
  expect parse(settings + limits).limits.size == 2
}

test "a comment ends at just the characters that Unicode says end a line" {
  for code in 0..0x3000 {
    char = Char.of(u32(code)) else panic("the surrogates come later")
    ends_line = code is 0x0a..=0x0d | 0x85 | 0x2028 | 0x2029  // the mandatory breaks of UAX #14
    limits = "at most 1h of work in any 2h # a{char}at most 2h of work in any 3h"
    expect parse("clocks: UTC\non-call: rest\n{limits}").limits.size
      == if ends_line { 2 } else { 1 }
  }
}

test "75 minutes aren't carried into the next hour" {
  expect problem_in("{settings}at most 12h75 of work in any 24h").starts_with("3: `12h75` isn't")
}

// The continents, oceans and countries that the database files its places under.
const areas = "Africa America Antarctica Arctic Asia Atlantic Australia Europe Indian Pacific "
  + "Brazil Canada Chile Mexico US"

test "of all the known zones, just UTC and those of places can be her clocks" {
  for name in tzdata.names() {
    (area, place) = name.cut('/')
    is_place = areas.words().has(area) and place is not none
    problem = problem_in("on-call: rest\nclocks: {name}\nat most 1h of work in any 2h")
    if is_place or name == "UTC" or name == "Etc/UTC" {
      expect problem == "none"
    } else {
      expect problem.starts_with("2: `{name}`") and problem.contains("name your city's zone")
    }
  }
}

test "if a zone isn't known, she's told to name her city's" {
  name = each("BST", "utc", "London", "Europe/", "Etc/London", "europe/london")
  expect problem_in("clocks: {name}")
    == "1: `{name}` isn't a time zone: name your city's zone, such as Europe/London"
}

const nights = "nights have 3h of work between 23:00 and 06:00"
const in_a_row = "at most 4 nights in a row"
const rest_after = "at least 46h of rest after 2 or more nights"

test "limits on runs keep their places among the others, wherever their name is defined" {
  weekly = "at most 72h of work in any 7d"
  var lines: List<Str> = [rest_after, weekly, in_a_row]
  lines.insert(each(0..4), nights)
  limits = parse(settings + lines.join("\n")).limits

  kind = DateKind { name: "nights", work: 180, from: 1380, until: 360 }
  expect limits == [
    :runs(RunLimit { kind, rule: :rest_after(2, 2760) }),
    rolling_limit(:work, 4320, 10_080),
    :runs(RunLimit { kind, rule: :in_a_row(4) }),
  ]
  expect limits.map(limit => limit.wording()) == [rest_after, weekly, in_a_row]
}

test "a limit on runs counts once if it's repeated, but not if it differs in any part" {
  (line, count) = each(
    (in_a_row, 2),
    ("at least 1d22h of rest after 02 or more nights", 2),
    ("at most 1000 nights in a row", 3),
    ("at most 4 Nights in a row", 3),
    ("at least 46h of rest after 1 or more nights", 3),
    ("at least 46h01 of rest after 2 or more nights", 3),
  )
  lines = [nights, nights.replace("nights", "Nights")[..], in_a_row, rest_after, line]
  expect parse(settings + lines.join("\n")).limits.size == count
}

test "a name is any one word" {
  name = each("long-days", "夜勤", "at", "work", "have", "4", "clocks:")
  text = "{nights}\n{in_a_row}\n{rest_after}".replace("nights", name)
  expect parse(settings + text).limits.map(limit => limit.wording())
    == ["at most 4 {name} in a row", "at least 46h of rest after 2 or more {name}"]
}

test "a name has to be defined just once, and isn't a limit by itself" {
  expect problem_in("{settings}{in_a_row}\n{rest_after}").starts_with("3: `nights` isn't defined")
  expect problem_in("{settings}{nights}\n{in_a_row}\n{nights}") == "5: `nights` is defined twice"
  expect problem_in(settings + nights).starts_with("0: add a limit")
}

test "a time is read only as HH:MM, from 00:00 to 23:59" {
  for hours in 0..100 {
    for minutes in 0..100 {
      text = "{hours.zero_pad(2)}:{minutes.zero_pad(2)}"
      time: Int = parse_time(text) catch _ { -1 }
      expect time == if hours < 24 and minutes < 60 { 60 * hours + minutes } else { -1 }
    }
  }

  for text in ["6:00", "06:0", "006:00", "06:00:00", "0600", "06.00", "+6:00", "06:-0", ":"] {
    for line in [nights.replace("23:00", text), nights.replace("06:00", text)] {
      expect problem_in(settings + line).starts_with("3: `{text}` isn't a time")
    }
  }
}

test "a number of dates is whole, and from 1 to 1000" {
  text = each(
    "0",
    "1001",
    "-1",
    "+4",
    "4.0",
    "2.5",
    "four",
    "4h",
    "18446744073709551615",
    "9".repeat(30),
  )
  line = each("at most {text} nights in a row", "at least 46h of rest after {text} or more nights")
  expect problem_in("{settings}{nights}\n{line}")
    == "4: `{text}` isn't a whole number from 1 to 1000"
}

test "the work may fill its period, and no more" {
  (length, until) = each(("3h", "23:00"), ("10h", "06:00"), ("24h", "20:00"))
  text = "{settings}nights have {length} of work between 20:00 and {until}\n{in_a_row}"
  expect problem_in(text) == "none"
  expect problem_in(text.replace(length, "{length}01"))
    == "3: {length}01 of work can't fit in the {length} between 20:00 and {until}"
}

test "a line about runs with a word missing, wrong or added is refused" {
  words = each(nights.replace("nights", "lates")[..], in_a_row, rest_after).words().list()
  for at in 0..words.size {
    (before, after) = (words[..at].join(" "), words[at + 1..].join(" "))
    for changed in ["", "x", "{words[at]} x", "x {words[at]}"] {
      if words[at] == "lates" and changed == "x" { continue }  // That's just another name.
      expect problem_in("{settings}{nights}\n{before} {changed} {after}").starts_with("4: ")
    }
  }
}
