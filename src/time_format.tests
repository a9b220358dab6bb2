import ./samples { london }
import ./time_parser { parse }

test "a span gives the date of its end, unless that's the very same day" {
  (end, expected) = each(
    ("2027-01-04 17:00", "Mon 4 Jan 09:00 – 17:00"),
    ("2027-02-04 17:00", "Mon 4 Jan 09:00 – Thu 4 Feb 17:00"),
  )
  span = Span { start: parse("2027-01-04 09:00", london()), end: parse(end, london()) }
  expect format_span(london(), span) == expected
}

test "a span gives its years, unless the nearest date like its end is the right one" {
  start = parse(each("2027-01-04 09:00", "2027-12-20 09:00"), london())
  for days in 1..800 {
    span = Span { start, end: start + days * 24 * 60 }
    (from, to) = format_span(london(), span).cut_text(" – ")
    has_years = from.contains("2027") and (to else "").contains(format(london(), "%Y", span.end))
    days_to_last_years = (days - 365).abs()
    expect has_years == (days_to_last_years < days)
  }
}

test "a span is dated up to a century before the year 0 or after 9999" {
  (utc, week) = (Zone.new_utc(), ["Sat", "Sun", "Mon", "Tue", "Wed", "Thu", "Fri"])

  // 1 January of the year 0 was a Saturday, and the hundred years before it had 24 leap days.
  first_day = parse("0000-01-01 09:30", utc)
  var days = -36_524
  for year in -100..10_101 {
    is_leap = year % 4 == 0 and (year % 100 != 0 or year % 400 == 0)
    next = days + if is_leap { 366 } else { 365 }
    expect format_span(utc, Span { start: first_day + days * day, end: first_day + next * day })
      == "{week[days.floor_mod(7)]} 1 Jan {year.zero_pad(4)} 09:30 – "
        + "{week[next.floor_mod(7)]} 1 Jan {(year + 1).zero_pad(4)} 09:30"
    days = next
  }
}

test "a time is written with its real year, even outside the years 0 to 9999" {
  (text, days, expected) = each(
    ("0000-01-01 09:30", -1, "Fri 31 Dec -001"),
    ("0000-01-01 09:30", 0, "Sat 1 Jan 0000"),
    ("9999-12-31 09:30", 0, "Fri 31 Dec 9999"),
    ("9999-12-31 09:30", 1, "Sat 1 Jan 10000"),
  )
  utc = Zone.new_utc()
  expect format(utc, "%a %-d %b %Y %R", parse(text, utc) + days * day) == "{expected} 09:30"
}
