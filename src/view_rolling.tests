// What the screen says about the breaches of rolling limits.
import time
import ./audit { Audit }
import ./lengths { hour, week }
import ./samples { audit_from, audit_of, duty, long_night, rolling_limit, span }
import ./schedule { Duty }
import ./screens { down, escape, has_no_breach, listed_duties, marks_of, row_named, screen_after }

// She works 91 hours a week, for two weeks in each of two departments.
fn four_long_weeks() -> Audit {
  var rows = ""
  for number in 4..=31 {
    date = "2027-01-{number.zero_pad(2)}"
    department = if number <= 17 { "Ward" } else { "ICU" }
    rows.add("shift,{date} 08:00,{date} 21:00,{department}\n")
  }

  audit_from("at most 72h of work in any 7d", rows)
}

fn one_minute_over() -> Audit {
  audit_from(
    "at most 13h of work in any 24h",
    "shift,2027-01-04 08:00,2027-01-04 15:00,Ward\nshift,2027-01-05 01:59,2027-01-05 08:00,Ward",
  )
}

// She works 60 hours a week, from Monday 5 April 2027, and may average 48 over 17 weeks.
fn weeks_of_60_hours(weeks: Int) -> Audit {
  monday = time.Date { year: 2027, month: 4, day: 5 }
  rows = List.filled_by(5 * weeks, at => {
    date = time.Date.from_day_number(monday.day_number() + at / 5 * 7 + at % 5)
    "shift,{date} 08:00,20:00,Ward"
  })

  audit_from("at most 816h of work in any 17w", rows.join("\n"))
}

// The worst window, and the duties behind it

test "a breach of one minute crosses the line, even with the whole year on the screen" {
  limit = rolling_limit(:work, 13 * hour, 24 * hour)
  extra = each(0, 1)
  long_day = Duty { ..duty(:shift, 0, 1), span: span(4000 * hour, 4013 * hour + extra) }
  screen =
    screen_after("", audit_of([duty(:shift, 0, 8), long_day, duty(:shift, 8700, 8708)], [limit]))
  expect row_named(screen, "≤13h work/24h").replace("_", "") == "▁".repeat(extra)
  expect screen.contains(" 8h at cursor")
}

test "a jump highlights the window and the duties that broke the rest, until Esc" {
  screen = screen_after("nnnnn")
  expect screen.contains("Fri 27 Nov 2026 07:59 GMT")
  expect row_named(screen, "Breaches") == "╞" + "═".repeat(22) + "!"
  expect row_named(screen, "Call-outs") == "▓▓"
  expect row_named(screen, "Shifts").count("▓") == 18    // both days, at an hour a column
  expect not row_named(screen, "On call").contains("▓")  // since this agreement counts it as rest
  expect not screen_after("nnnnn" + escape).contains("▓")
}

test "a breach at a join names both departments, and its duties can be scrolled" {
  screen = screen_after("nnn")
  expect screen.contains("Breach 3 of 15: at most 72h of work in any 7d")
  expect screen.contains("80h of work, 8h over: Fri 30 Oct 20:30 – Fri 6 Nov 20:30")
  expect screen.contains("7 duties in Emergency + Surgery")
  expect screen.contains("Sat 31 Oct 20:00 – Sun 1 Nov 08:30") and not screen.contains("long day")
  expect screen_after("nnn" + down.repeat(5)).contains("long day")
}

test "a breach of rest gives the longest break, and a night's real length" {
  expect screen_after("nnnnn").contains("33h between full rests, longest break 8h10. 3 duties")
  expect screen_after("n").contains("13h30  Sat 24 Oct 20:00 BST – Sun 25 Oct 08:30 GMT")
}

test "a shift that's partly in the window says how much counts" {
  limit = rolling_limit(:work, 13 * hour, 24 * hour)
  screen = screen_after("n", audit_of([duty(:shift, 0, 10), duty(:shift, 20, 30)], [limit]))
  expect screen.contains("14h of work, 1h over") and screen.contains("4h of 10h")
}

test "a window of a year doesn't seem to end before it starts" {
  limit = rolling_limit(:work, 7 * hour, 52 * week)
  screen = screen_after("n", audit_of([duty(:shift, 8000, 8008)], [limit]))
  expect screen.contains("Mon 1 Dec 1969 17:00 – Mon 30 Nov 1970 17:00")
}

test "time that she hasn't loaded counts as time off, even in a window of 17 weeks" {
  expect has_no_breach(weeks_of_60_hours(13))

  screen = screen_after("n", weeks_of_60_hours(14))
  expect screen.contains("Breach 1 of 1: ") and screen.contains("\n70 duties in Ward,")
  expect screen.contains("\n840h of work, 24h over: Fri 12 Mar 19:00 GMT – Fri 9 Jul 20:00 BST")
}

// How long a limit is broken, and the duties in its other windows

test "four weeks of overload are one breach, which says how long it lasts" {
  screen = screen_after("n", four_long_weeks())
  expect screen.contains("Breach 1 of 1")
  expect screen.contains("91h of work, 19h over: Sun 3 Jan 21:00 – Sun 10 Jan 21:00")
  expect screen.contains("Broken for 574h59: Sat 9 Jan 15:01 – Tue 2 Feb 14:00")
}

test "four weeks of overload show every shift, and name both departments" {
  audit = four_long_weeks()
  screen = screen_after("n", audit, (each(60, 80), 60))
  expect row_named(screen, "Shifts") == "▓".repeat(7) + "░".repeat(21)  // at a day a column
  expect screen.contains("Sun 10 Jan 2027 20:59 GMT")
  expect screen.contains("7 duties in Ward, and 21 others in Ward + ICU")
  expect marks_of(listed_duties(screen)) == "▓".repeat(7) + "░".repeat(21)
  expect screen_after("b", audit).contains("Ward + ICU")
}

test "a breach of one window is broken for a minute" {
  screen = screen_after("n", one_minute_over())
  expect screen.contains("Breach 1 of 1") and screen.contains("13h01 of work")
  expect screen.contains("Broken for 1m: Tue 5 Jan 08:00 – 08:01")
  expect row_named(screen, "Shifts").words().map(shift => shift.replace("▓", "")) == ["", ""]
  expect marks_of(listed_duties(screen)) == "▓▓"
}

test "a limit stays broken after the work has ended" {
  expect screen_after("n", audit_from("at most 13h of work in any 24h", long_night))
    .contains("Broken for 11h29: Sun 25 Oct 08:01 – 19:30")
}

test "a long lack of rest says how long it lasts" {
  days = [4, 5, 6, 7, 8].map(date => "shift,2027-01-0{date} 08:00,2027-01-0{date} 22:00,Ward")
  screen = screen_after("n", audit_from("at least 11h of rest in any 24h", days.join("\n")))
  expect screen.contains("Breach 1 of 1") and screen.contains("5 duties in Ward:")
  expect screen.contains("Broken for 107h59: Mon 4 Jan 21:01 – Sat 9 Jan 09:00")
}

test "the example's longest overload shows all of itself" {
  screen = screen_after("n".repeat(9))
  expect screen.contains("Breach 9 of 15") and screen.contains("238h of work")
  expect screen.contains("Broken for 424h29: Thu 4 Feb 17:01 – Mon 22 Feb 09:30")
  expect screen.contains("21 duties in Surgery + Medicine, and 10 others in Surgery + Medicine")

  rows = listed_duties(screen_after("n".repeat(9), size: (80, 80)))
  expect marks_of(rows) == "▓".repeat(21) + "░".repeat(10)
  expect rows[21].contains("Fri 8 Jan 08:00 – 17:00")
}

test "a breach that outlasts the year 9999 has its real end" {
  audit =
    audit_from("at most 13h of work in any 24h", "shift,9999-12-31 08:00,9999-12-31 22:00,Ward")
  expect screen_after("n", audit).contains("Broken for 11h59: Fri 31 Dec 21:01 – Sat 1 Jan 09:00")
}
