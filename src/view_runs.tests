// Limits on runs, from the text of her files to what the screen says.
import ./audit { Audit }
import ./details
import ./example { night_lines, year_with_runs }
import ./plot
import ./samples { audit_from, audit_of_rows, london, nights }
import ./screens {
  Viewer, has_no_breach, listed_duties, marks_of, only_run_breach, row_named, screen_after,
}
import ./time_parser

const march_night = "shift,2027-03-26 20:00,2027-03-27 08:30,ED\n"

fn lines_without(words: Str) -> Text {
  night_lines.lines().filter(line => not line.contains(words)).join("\n")
}

fn five_nights() -> Audit {
  audit_from(night_lines, nights([1, 2]) + nights([3, 4, 5], "ICU"))
}

fn two_nights_then(start: Str, limits: Str = night_lines) -> Audit {
  audit_from(limits, nights([1, 2]) + "shift,2027-02-{start},2027-02-{start[..2]} 17:00,ICU")
}

// Seven nights from 24 March 2027, with these rows for the one in which the clocks go forward.
fn spring_nights(short_night: [Str]) -> Audit {
  others = [24, 25, 26, 28, 29, 30].map(date => "shift,2027-03-{date} 20:00,08:30")
  audit_of_rows(others.map(row => row[..]) + short_night, night_lines.replace("3h", "7h"))
}

fn long_days(rows: [Str]) -> Audit {
  limits = "at most 4 long-days in a row\nat least 46h of rest after 1 or more long-days"
  audit_of_rows(rows, "{example.long_days_line()}\n{limits}")
}

// Which dates count, and which runs break a limit

test "two nights in one department and three in the next are five in a row" {
  screen = only_run_breach(five_nights())
  expect screen.contains("Breach 1 of 1: at most 4 nights in a row")
  expect screen.contains("5 in a row, 1 over: Mon 1 Feb 20:00 – Sat 6 Feb 08:30")
  expect screen.contains("5 duties in ED + ICU") and marks_of(listed_duties(screen)) == "▓▓▓▓▓"
  expect screen.contains("Sat 6 Feb 2027 08:29 GMT")
  expect has_no_breach(audit_from(night_lines, nights([1, 2]) + nights([3, 4], "ICU")))
}

test "a shift in the next department cuts short the rest after nights" {
  limits = each(copy night_lines, lines_without("in a row"))
  screen = only_run_breach(two_nights_then("04 08:00", limits))
  expect screen.contains("Breach 1 of 1: at least 46h of rest after 1 or more nights")
  expect screen.contains("23h30 of rest, 22h30 short: Wed 3 Feb 08:30 – Fri 5 Feb 06:30")
  expect screen.contains("1 duty in ICU, and 2 others in ED")
  expect marks_of(listed_duties(screen)) == "▓░░" and listed_duties(screen)[0].contains("ICU")
  expect screen.contains("Fri 5 Feb 2027 06:29 GMT")

  expect has_no_breach(two_nights_then("05 06:30", limits))
  expect only_run_breach(two_nights_then("05 06:29", limits)).contains("45h59 of rest, 1m short")
}

test "a shift straight after a night is part of the run, and one a minute later cuts the rest" {
  night = "shift,2027-02-01 20:00,08:00"
  expect has_no_breach(audit_of_rows([night, "shift,2027-02-02 08:00,17:00"], night_lines))
  expect only_run_breach(audit_of_rows([night, "shift,2027-02-02 08:01,17:00"], night_lines))
    .contains("\n1m of rest, 45h59 short: Tue 2 Feb 08:00 – Thu 4 Feb 06:00")
}

test "on-call after a night is rest, a disturbance or more nights, as the agreement says" {
  rows = nights([1])
    + "on-call,2027-02-02 08:30,2027-02-05 08:00,ED\n"
    + "call-out,2027-02-04 02:00,2027-02-04 02:20,ED"
  (on_call, finding, marked) = each(
    ("rest", "41h30 of rest, 4h30 short", "▓ call-out, ░ shift"),
    ("neither", "0h of rest, 46h short", "▓ on-call, ▓ call-out, ░ shift"),
  )
  screen = only_run_breach(audit_from(night_lines, rows, on_call))
  expect screen.contains("\n{finding}: Tue 2 Feb 08:30 – Thu 4 Feb 06:30")
  expect listed_duties(screen).map(row => row.words().list()[..2].join(" ")).join(", ") == marked

  expect has_no_breach(audit_from(night_lines, rows, "work"))
  expect only_run_breach(audit_from(night_lines.replace("most 4", "most 3"), rows, "work"))
    .contains("4 in a row, 1 over")
}

test "a period's overlapping shifts count once, and a call-out can make it a night" {
  rows = nights([1, 2, 4, 5])
    + "shift,2027-02-03 23:00,2027-02-04 01:00,ED\n"
    + "shift,2027-02-03 23:30,2027-02-04 01:30,ED\n"
  limits = lines_without("rest after")
  expect has_no_breach(audit_from(limits, rows))

  screen =
    only_run_breach(audit_from(limits, rows + "call-out,2027-02-04 05:30,2027-02-04 06:10,ED"))
  expect screen.contains("5 in a row, 1 over: Mon 1 Feb 20:00 – Sat 6 Feb 08:30")
  expect screen.contains("7 duties in ED")
}

test "the README's long days count shifts that start early" {
  rows = [1, 2, 3, 4, 5].map(date => "shift,2027-02-0{date} 06:00,17:00")
  expect only_run_breach(long_days(rows.map(row => row[..])))
    .contains("5 in a row, 1 over: Mon 1 Feb 06:00 – Fri 5 Feb 17:00")
}

test "an early shift or a call-out cuts short the rest after one of the README's long days" {
  (row, finding) = each(
    ("shift,2027-02-02 06:30,15:00", "10h30 of rest, 35h30 short"),
    ("call-out,2027-02-02 02:00,03:00", "6h of rest, 40h short"),
  )
  expect only_run_breach(long_days(["shift,2027-02-01 08:00,20:00", row]))
    .contains("\n{finding}: Mon 1 Feb 20:00 – Wed 3 Feb 18:00")
}

test "the example has two more breaches with limits on runs, and keeps its others" {
  audit = year_with_runs()
  expect audit.breaches.filter(breach => breach is :rolling(_)) == example.year().breaches

  third = screen_after("nnn", audit, (100, 60))
  expect third.contains("Breach 3 of 17")
  expect third.contains("15h of rest, 31h short: Wed 4 Nov 17:00 – Fri 6 Nov 15:00")
  expect marks_of(listed_duties(third)) == "▓▓░░░░"

  tenth = screen_after("n".repeat(10), audit)
  expect tenth.contains("7 in a row, 3 over: Sat 30 Jan 08:00 – Fri 5 Feb 20:30")
  expect tenth.contains("7 duties in Surgery + Medicine")
  expect audit.breaches[7..9].all(breach => breach.minute() == audit.breaches[9].minute())
}

// When the clocks change

test "a night's work is in real minutes when the clocks change" {
  limits = lines_without("rest after").replace("most 4", "most 1")
  autumn = "shift,2026-10-23 20:00,2026-10-24 08:30,ED\nshift,2026-10-25 00:00,2026-10-25 02:00,ED"
  expect only_run_breach(audit_from(limits, autumn))
    .contains("2 in a row, 1 over: Fri 23 Oct 20:00 BST – Sun 25 Oct 02:00 GMT")
  expect has_no_breach(
    audit_from(limits, march_night + "shift,2027-03-28 00:00,2027-03-28 03:00,ED")
  )
}

test "the rest after a night is in real minutes, and can all be read on the smallest screen" {
  audit = audit_from(night_lines, march_night + "shift,2027-03-29 07:00,2027-03-29 14:00,ED")
  screen = screen_after("n", audit, (60, 18))
  expect screen.contains("45h30 of rest, 30m short:\nSat 27 Mar 08:30 GMT – Mon 29 Mar 07:30 BST\n")
  expect listed_duties(screen)[0].starts_with("▓ shift")
}

test "a period may start at a time that's skipped, or that happens twice" {
  limits = "at most 1 earlies in a row\nearlies have 1h of work between 01:30 and 06:00"
  (first, second, window) = each(
    (
      "2027-03-27",
      "2027-03-28 02:00,2027-03-28 03:00",
      "Sat 27 Mar 01:30 GMT – Sun 28 Mar 03:00 BST",
    ),
    (
      "2026-10-24",
      "2026-10-25 01:30+01:00,2026-10-25 01:30+00:00",
      "Sat 24 Oct 01:30 BST – Sun 25 Oct 01:30 GMT",
    ),
  )
  rows = "shift,{first} 01:30,{first} 02:30,ED\nshift,{second},ED"
  expect only_run_breach(audit_from(limits, rows)).contains("2 in a row, 1 over: {window}")
}

test "a night that the clocks shorten counts if she works right through it" {
  rows: List<Str> = if each(true, false) {
    ["shift,2027-03-27 20:00,08:30"]
  } else {
    ["shift,2027-03-27 20:00,03:00", "shift,2027-03-28 03:00,08:30"]
  }

  screen = only_run_breach(spring_nights(rows))
  expect screen.contains("7 in a row, 3 over: Wed 24 Mar 20:00 GMT – Wed 31 Mar 08:30 BST")
  expect screen.contains("\n{6 + rows.size} duties in Ward")
}

test "with a minute off, a night that the clocks shorten needs the full amount of work" {
  audit = spring_nights(["shift,2027-03-27 20:00,03:00", "shift,2027-03-28 03:01,08:30"])
  expect only_run_breach(audit)
    .contains("11h30 of rest, 34h30 short: Sat 27 Mar 08:30 GMT – Mon 29 Mar 07:30 BST")
}

test "one stretch of work is two runs if the clocks skip a period, but not if they shorten it" {
  (definition, outcomes) = each(
    ("30m of work between 01:15 and 01:45", "2 in a row, 1 over; 3 in a row, 2 over"),
    ("7h of work between 23:00 and 06:00", "6 in a row, 5 over"),
  )
  limits = "nights have {definition}\nat most 1 nights in a row"
  audit = audit_from(limits, "shift,2027-03-25 20:00,2027-03-31 08:00,ED")
  expect audit.breaches.map(breach => details.outcome(breach)).join("; ") == outcomes
}

// The charts and the timeline

test "the chart reads 1 to 5 over five nights, and only the last crosses the line" {
  var viewer = Viewer(five_nights())
  for date in 2..=6 {
    two_in_the_morning = time_parser.parse("2027-02-0{date} 02:00", london())
    viewer.app.viewport.frame(viewer.app.audit.extent, two_in_the_morning)
    viewer.draw()
    screen = viewer.screen
    expect screen.contains("≤4 nights in a row") and screen.contains(" {date - 1} at cursor")

    line = screen.lines().first_where(each => each.contains("___")) else panic("it has its line")
    cell = line.char_list()[plot.gutter + viewer.app.viewport.column_of(two_in_the_morning)]
    expect (cell == '_') == (date < 6)
  }
}

test "with only rest after a run there's no chart, and none to turn to" {
  audit = two_nights_then("04 08:00", lines_without("in a row"))
  screen = screen_after("n", audit, (60, 18))
  expect not screen.contains("at cursor") and not screen.contains("more chart")
  expect screen_after("nc", audit, (60, 18)) == screen
}

test "turning the charts passes over rest after a run" {
  names = [
    "≤72h work/7d", "≤224h work/28d", "≥11h rest/24h", "≥35h rest/7d", "≤4 nights", "≤4 long-days",
  ]
  for turns in 0..=names.size {
    screen = screen_after("c".repeat(turns), year_with_runs(), (60, 18))
    expect screen.contains(names[turns % names.size]) and screen.contains("c: 5 more charts")
  }
}

test "a breach is marked even if its window ends long after her last duty" {
  audit = audit_from(
    night_lines.replace("46h", "7d"),
    nights([1]) + "shift,2027-02-03 08:00,2027-02-03 17:00,ICU",
  )
  expect row_named(screen_after(each("", "ny"), audit), "Breaches").ends_with("!")
}

test "rest that's owed past the year 9999 has its real end" {
  rows = "shift,9999-12-29 20:00,9999-12-30 08:00,ED\nshift,9999-12-31 08:00,9999-12-31 17:00,ED"
  audit = audit_from(night_lines.replace("46h", "14d"), rows)
  expect screen_after("n", audit).contains("Thu 13 Jan 10000 07:59 GMT")
  expect screen_after("b", audit).contains("13 Jan 10000 08:00 nights 24h of rest")
}
