// Lengths of real time, in minutes, and how they're written.

pub const hour = 60
pub const day = 24 * hour
pub const week = 7 * day

// Some bound is needed to keep every window within the dates that can be worked out.
const longest = 100 * 366 * day

const units: [(u8, Int)] = [('w', week), ('d', day), ('h', hour)]

// Reads a length such as 17w, 7d, 11h, 45m, 12h30 or 1d12h. It's from a minute to a hundred years.
pub fn parse(text: Str) -> Int? {
  var rest = text, total = 0
  for (letter, minutes) in units {
    if rest.cut(letter) is (digits, some(after)) {
      total += minutes * try parse_count(digits)
      rest = after
    }
  }

  if not rest.is_empty() {
    // A bare number is minutes only in a form such as 12h30. By itself, it could mean anything.
    is_after_hours = text.has('h') and rest.size == 2 and rest < "60"
    digits = rest.strip_suffix("m") else if is_after_hours { rest } else { return none }
    total += try parse_count(digits)
  }

  if 0 < total <= longest { total } else { none }
}

fn parse_count(digits: Str) -> Int? {
  count = try digits.parse_digits(10)
  if count <= longest { Int(count) } else { none }
}

// Writes a total, as in 72h, 12h30 or 45m.
pub fn in_hours(minutes: Int) -> Text {
  if minutes % hour == 0 { return "{minutes / hour}h" }
  if minutes < hour { "{minutes}m" } else { "{minutes / hour}h{(minutes % hour).zero_pad(2)}" }
}

// Writes a window's length in the unit that an agreement would use, as in 24h, 7d or 17w.
pub fn in_natural_units(minutes: Int) -> Text {
  if minutes > 4 * week and minutes % week == 0 { return "{minutes / week}w" }
  if minutes > 2 * day and minutes % day == 0 { "{minutes / day}d" } else { in_hours(minutes) }
}

test "lengths are read in weeks, days, hours and minutes" {
  expect parse("17w") == 171_360 and parse("1d12h") == 2160 and parse("45m") == 45
  expect parse("12h30") == 750 and parse("12h30m") == 750
}

test "a length that's unclear or out of range is refused" {
  text = each("", "11", "0h", "h", "-1h", "12.5h", "12h5", "1d12", "2h1d", "1h1h", "9999w", "11 h")
  expect parse(text) is none
  expect parse("9223372036854775807w") is none
}

test "a length reads back as it's written" (minutes: u16, unit: u8) {
  length = (Int(minutes) % 5000 + 1) * [1, hour, day, week][unit % 4]
  expect parse(in_hours(length)) == length and parse(in_natural_units(length)) == length
}

test "hours and minutes are read only as a total would be written" {
  for minutes in 1..100 {
    text = "12h{minutes.zero_pad(2)}"
    expect parse(text).map(length => in_hours(length)) == if minutes < 60 { text } else { none }
  }
}
