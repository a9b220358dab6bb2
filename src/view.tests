import ./agreement { Measure }
import ./audit { Audit }
import ./example { night_lines }
import ./lengths { hour }
import ./samples {
  agreement_text, audit_from, audit_of, audit_of_rows, duty, london, nights, rolling_breach,
  rolling_limit, span, zone_named,
}
import ./scenes { Rota }
import ./schedule { Duty }
import ./screens {
  Spare, Viewer, down, escape, has_no_breach, listed_duties, marks_of, row_named, screen_after,
}

test "it opens on the whole year, with every rotation on one timeline" {
  screen = screen_after("")
  expect screen.contains("Wed 5 Aug 2026 00:00 BST") and screen.contains("15 breaches")
  expect row_named(screen, "Rotation") == "▏Emergency   ▏Surgery     ▏Medicine    ▏Paediatrics"
  expect row_named(screen, "Call-outs").count("▁") == 5  // even the one of 15 minutes
}

test "it zooms to one night, where a call-out splits the rest, and back to the year" {
  to_the_night = "l".repeat(16) + "m" + "ll" + "d"
  screen = screen_after(to_the_night)
  expect screen.contains("20m a column") and screen.contains("Fri 27")
  expect row_named(screen, "Call-outs") == "▄████"
  expect row_named(screen, "Unbroken rest").replace("·", "") == "8h10     5h20"
  expect screen_after(to_the_night + each("y", "-".repeat(12))).contains("7d a column")
}

test "a terminal that's too small says so" {
  expect screen_after("", size: each((59, 24), (80, 17))).contains("at least 60 by 18")
}

test "a breach of one minute crosses the line, even with the whole year on the screen" {
  limit = rolling_limit(:work, 13 * hour, 24 * hour)
  extra = each(0, 1)
  long_day = Duty { ..duty(:shift, 0, 1), span: span(4000 * hour, 4013 * hour + extra) }
  screen =
    screen_after("", audit_of([duty(:shift, 0, 8), long_day, duty(:shift, 8700, 8708)], [limit]))
  expect row_named(screen, "≤13h work/24h").replace("_", "") == "▁".repeat(extra)
  expect screen.contains(" 8h at cursor")
}

test "charts that don't fit can be turned to" {
  limits = List.filled_by(9, at => rolling_limit(:work, (at + 1) * hour, 24 * hour))

  audit = audit_of([duty(:shift, 0, 1)], limits)
  expect screen_after("", audit).contains("more charts")
    and not screen_after("", audit).contains("≤9h")
  expect screen_after("c".repeat(8), audit).contains("≤9h work/24h")
}

test "a jump highlights the window and the duties that broke the rest, until Esc" {
  screen = screen_after("nnnnn")
  expect screen.contains("Fri 27 Nov 2026 07:59 GMT")
  expect row_named(screen, "Breaches") == "╞" + "═".repeat(22) + "!"
  expect row_named(screen, "Call-outs") == "▓▓"
  expect row_named(screen, "Shifts").count("▓") == 18    // both days, at an hour a column
  expect not row_named(screen, "On call").contains("▓")  // since this agreement counts it as rest
  expect not screen_after("nnnnn" + escape).contains("▓")
}

test "a breach at a join names both departments, and its duties can be scrolled" {
  screen = screen_after("nnn")
  expect screen.contains("Breach 3 of 15: at most 72h of work in any 7d")
  expect screen.contains("80h of work, 8h over: Fri 30 Oct 20:30 – Fri 6 Nov 20:30")
  expect screen.contains("7 duties in Emergency + Surgery")
  expect screen.contains("Sat 31 Oct 20:00 – Sun 1 Nov 08:30") and not screen.contains("long day")
  expect screen_after("nnn" + down.repeat(5)).contains("long day")
}

test "a breach of rest gives the longest break, and a night's real length" {
  expect screen_after("nnnnn").contains("33h between full rests, longest break 8h10. 3 duties")
  expect screen_after("n").contains("13h30  Sat 24 Oct 20:00 BST – Sun 25 Oct 08:30 GMT")
}

test "a shift that's partly in the window says how much counts" {
  limit = rolling_limit(:work, 13 * hour, 24 * hour)
  screen = screen_after("n", audit_of([duty(:shift, 0, 10), duty(:shift, 20, 30)], [limit]))
  expect screen.contains("14h of work, 1h over") and screen.contains("4h of 10h")
}

test "with no breach selected, it says what's at the cursor" {
  expect screen_after("").contains("Wed 5 Aug 08:00 – 17:00")
  expect screen_after("nnnnn" + escape).contains("from home")
  expect screen_after("nd" + "l".repeat(9) + escape)
    .contains("No duties. Rest of 95h30: Sun 25 Oct 08:30")
}

test "a long list of duties scrolls to its end, and the next breach's starts at its top" {
  limit = rolling_limit(:work, 59 * hour, 28 * day)
  departments = ["Ward", "Clinic", "Theatre"]
  duties = List.filled_by(120, at => {
    start = 2 * at + at / 60 * 2000
    Duty { ..duty(:shift, start, start + 1, departments[at % 3]), note: "<{at}>" }
  })

  audit = audit_of(duties, [limit])
  expect screen_after("n", audit).contains("60 duties in Ward + Clinic + Theatre")
  expect screen_after("n" + down.repeat(60), audit).contains("<59>")
  expect screen_after("n" + down.repeat(60) + "n", audit).contains("<60>")
}

test "each key moves or zooms as the help says" {
  (keys, expected) = each(
    ("p", "Breach 15 of 15"),
    ("nnnp", "Breach 2 of 15"),
    ("lll\x1b[Dh", "Wed 12 Aug 2026 00:00 BST"),
    ("\x1b[C", "Wed 12 Aug 2026 00:00 BST"),
    ("+", "4d a column"),
    ("=", "4d a column"),
    ("m", "24h a column"),
    ("w", "3h a column"),
    ("w]]", "Thu 20 Aug 2026 06:00 BST"),
    ("w]][", "Wed 12 Aug 2026 15:00 BST"),
  )
  expect screen_after(keys).contains(expected)
}

// The years are the first and the last that can be written, and the offset in one isn't whole
// minutes.
fn odd_audit() -> Audit {
  rows = "kind,start,end,department\n"
    + "shift,0000-01-01 00:00+23:59,0000-01-03 00:00Z,救急\n"
    + "on-call,1800-01-01 00:00Z,2027-01-01 00:00,\x1b[2J\n"
    + "call-out,9999-12-31 00:00,9999-12-31 23:59Z,\n"
  century = rolling_limit(:work, 1, 36_600 * day)
  var duties = schedule.parse(rows, "", london()) catch _ { panic("those are real times") }

  // This is later than any zone's last time.
  duties[2].span = span(duties[2].span.start, duties[2].span.end + day - 1)
  audit_of(duties, [century, :rolling(samples.daily_rest)])
}

test "any keys at any size draw a screen" (choices: List<(u8, u8)>, is_odd: Bool) {
  press_any_keys(if is_odd { odd_audit() } else { example.year() }, choices)
}

fn press_any_keys(take audit: Audit, choices: [(u8, u8)]) {
  var viewer = Viewer(audit)
  for (choice, size) in choices.first_items(30) {
    if choice % 8 == 7 { viewer.session.resize((size, choice / 4)) }
    events = viewer.session.active_events()
    if not events.is_empty() { viewer.session.send_event(events[choice % events.size]) }
    viewer.draw()
    expect viewer.app.viewport.visible().has(viewer.app.viewport.cursor)
  }
}

test "the smallest screen still has the cursor's time and the selected breach's chart" {
  screen = screen_after("nn", size: (60, 18))
  expect screen.contains("Wed 4 Nov 2026 16:59 GMT") and screen.contains("c: 3 more charts")
  expect screen.contains("≥11h rest/24h") and screen.contains("3h of full rest, 8h short")
}

test "a rest that began before the first duty isn't given as a short one" {
  screen = screen_after(
    "",
    audit_of([duty(:on_call, 22, 32), duty(:shift, 32, 41)], [:rolling(samples.daily_rest)]),
  )
  expect screen.contains("0 breaches") and row_named(screen, "Unbroken rest") == ""
}

test "minus doesn't zoom in when the screen already has more than the whole schedule" {
  audit = audit_of([duty(:shift, 9, 17), duty(:shift, 105, 113)], [:rolling(samples.daily_rest)])
  expect screen_after(each("m", "m-"), audit).contains("24h a column")
}

test "a window of a year doesn't seem to end before it starts" {
  limit = rolling_limit(:work, 7 * hour, 52 * week)
  screen = screen_after("n", audit_of([duty(:shift, 8000, 8008)], [limit]))
  expect screen.contains("Mon 1 Dec 1969 17:00 – Mon 30 Nov 1970 17:00")
}

// She works 91 hours a week, for two weeks in each of two departments.
fn four_long_weeks() -> Audit {
  var rows = ""
  for number in 4..=31 {
    date = "2027-01-{number.zero_pad(2)}"
    department = if number <= 17 { "Ward" } else { "ICU" }
    rows.add("shift,{date} 08:00,{date} 21:00,{department}\n")
  }

  audit_from("at most 72h of work in any 7d", rows)
}

fn one_minute_over() -> Audit {
  audit_from(
    "at most 13h of work in any 24h",
    "shift,2027-01-04 08:00,2027-01-04 15:00,Ward\nshift,2027-01-05 01:59,2027-01-05 08:00,Ward",
  )
}

const long_night = "shift,2026-10-24 20:00,2026-10-25 08:30,Ward"

test "four weeks of overload are one breach, which says how long it lasts" {
  screen = screen_after("n", four_long_weeks())
  expect screen.contains("Breach 1 of 1")
  expect screen.contains("91h of work, 19h over: Sun 3 Jan 21:00 – Sun 10 Jan 21:00")
  expect screen.contains("Broken for 574h59: Sat 9 Jan 15:01 – Tue 2 Feb 14:00")
}

test "four weeks of overload show every shift, and name both departments" {
  audit = four_long_weeks()
  screen = screen_after("n", audit, (each(60, 80), 60))
  expect row_named(screen, "Shifts") == "▓".repeat(7) + "░".repeat(21)  // at a day a column
  expect screen.contains("Sun 10 Jan 2027 20:59 GMT")
  expect screen.contains("7 duties in Ward, and 21 others in Ward + ICU")
  expect marks_of(listed_duties(screen)) == "▓".repeat(7) + "░".repeat(21)
  expect screen_after("b", audit).contains("Ward + ICU")
}

test "a breach of one window is broken for a minute" {
  screen = screen_after("n", one_minute_over())
  expect screen.contains("Breach 1 of 1") and screen.contains("13h01 of work")
  expect screen.contains("Broken for 1m: Tue 5 Jan 08:00 – 08:01")
  expect row_named(screen, "Shifts").words().map(run => run.replace("▓", "")) == ["", ""]
  expect marks_of(listed_duties(screen)) == "▓▓"
}

test "a limit stays broken after the work has ended" {
  expect screen_after("n", audit_from("at most 13h of work in any 24h", long_night))
    .contains("Broken for 11h29: Sun 25 Oct 08:01 – 19:30")
}

test "a long lack of rest says how long it lasts too" {
  days = [4, 5, 6, 7, 8].map(date => "shift,2027-01-0{date} 08:00,2027-01-0{date} 22:00,Ward")
  screen = screen_after("n", audit_from("at least 11h of rest in any 24h", days.join("\n")))
  expect screen.contains("Breach 1 of 1") and screen.contains("5 duties in Ward:")
  expect screen.contains("Broken for 107h59: Mon 4 Jan 21:01 – Sat 9 Jan 09:00")
}

test "the example's longest overload shows all of itself" {
  screen = screen_after("n".repeat(9))
  expect screen.contains("Breach 9 of 15") and screen.contains("238h of work")
  expect screen.contains("Broken for 424h29: Thu 4 Feb 17:01 – Mon 22 Feb 09:30")
  expect screen.contains("21 duties in Surgery + Medicine, and 10 others in Surgery + Medicine")

  rows = listed_duties(screen_after("n".repeat(9), size: (80, 80)))
  expect marks_of(rows) == "▓".repeat(21) + "░".repeat(10)
  expect rows[21].contains("Fri 8 Jan 08:00 – 17:00")
}

test "the smallest screen has all of a window in which the clocks change" {
  screen = screen_after("n", audit_from("at least 11h of rest in any 24h", long_night), (60, 18))
  expect screen.contains("10h30 of full rest, 30m short")
  expect screen.contains("Sat 24 Oct 09:30 BST – Sun 25 Oct 08:30 GMT")
  expect screen.contains("Broken for 11h29: Sun 25 Oct 08:01 – 19:30")
  expect screen.contains("shift    13h30  Sat 24 Oct 20:00")
}

// From a minute to 50 years, so that a span may need its years, its offsets or both.
data AnyLength { count: u16, unit: u8 }

fn AnyLength.minutes(self) -> Int { (Int(@count) + 1) * [1, 31, 401][@unit % 3] }

test "at any size, a breach's hours and times are all there, with a duty in sight" (
  measure: Measure,
  amount: AnyLength,
  slack: AnyLength,
  extra: AnyLength,
  spare: (Spare, Spare),
) {
  // No offset has a longer name than Chatham's +1245.
  clocks = zone_named(each("Europe/London", "Pacific/Chatham"))
  window = amount.minutes() + slack.minutes()
  limit = rolling_limit(measure, amount.minutes(), window)

  start = clock.parse("2026-10-24 20:00", clocks)
  length = max(amount.minutes(), slack.minutes()) + extra.minutes()
  shift = Duty { kind: :shift, span: span(start, start + length), department: "Ward" }
  audit = audit_of([shift], [limit], clocks: clocks)
  [breach] = audit.breaches else panic("the shift is too long")
  broken = rolling_breach(breach).broken_span()

  for size in [(60, 18), (60 + spare.0, 18), (60 + spare.0, 18 + spare.1)] {
    screen = screen_after("n", audit, size).words().list().join(" ")
    expect screen.contains(
      "{details.outcome(breach)}: {clock.format_span(clocks, breach.window())} "
        + "Broken for {lengths.in_hours(broken.length())}: {clock.format_span(clocks, broken)} "
    )
    expect screen.contains(" shift ")
    expect screen.contains(if measure is :work { "1 duty in Ward" } else { "between full rests" })

    end = clock.format(clocks, "%-d %b %Y %R", breach.window().end)
    listed = screen_after("b", audit, size).words().list().join(" ")
    expect listed.contains("{end} {lengths.in_natural_units(window)} ")
  }
}

test "if both spans need lines of their own, the keys make way on a short screen, and not the chart" {
  audit =
    audit_from("at most 900h01 of work in any 30w", "shift,2026-06-20 08:00,2027-10-20 08:00,Ward")
  rows = each(18, 40)
  screen = screen_after("n", audit, (60, rows))
  expect screen.contains("over:\nSat 20 Jun 2026 08:00 BST – Sat 16 Jan 2027 07:00 GMT\n")
  expect screen.contains(":\nMon 27 Jul 2026 20:02 – Sun 9 Apr 2028 19:59\n")
  expect screen.contains("≤900h01 work/30w") and listed_duties(screen).size == 1
  expect screen.contains("? help") == (rows == 40)
}

test "a breach that outlasts the year 9999 has its real end" {
  audit =
    audit_from("at most 13h of work in any 24h", "shift,9999-12-31 08:00,9999-12-31 22:00,Ward")
  expect screen_after("n", audit).contains("Broken for 11h59: Fri 31 Dec 21:01 – Sat 1 Jan 09:00")
}

test "at any size, a run's limit, finding and window are all there, with a duty in sight" (
  length: AnyLength,
  rest: AnyLength,
  spare: (Spare, Spare),
) {
  zone = each("Europe/London", "Pacific/Chatham")
  owed = "at least {lengths.in_hours(rest.minutes() + 1)} of rest after 1 or more nights"
  limits = ["at most 1 nights in a row", owed[..]]
  definition = night_lines.lines()[0]
  agreed = agreement.parse(agreement_text("{definition}\n{limits.join("\n")}", clocks: zone))

  // One shift makes a run of up to three years, and a call-out comes just before her rest is over.
  start = clock.parse("2026-10-24 20:00", agreed.zone)
  end = start + 2 * day + length.minutes() % (1000 * day)
  call_out = span(end + rest.minutes(), end + rest.minutes() + 1)
  duties = [
    Duty { kind: :shift, span: span(start, end), department: "Ward" },
    Duty { kind: :call_out, span: call_out, department: "ICU" },
  ]

  audit = Audit(duties, agreed)

  // If the call-out is in the run's last period, it ends the run, and nothing disturbs her after.
  is_in_run = audit.breaches[0].window().end == call_out.end
  who = if is_in_run { "2 duties in Ward + ICU" } else { "1 duty in " }
  expect audit.breaches.size == if is_in_run { 1 } else { 2 }
  for size in [(60, 18), (60 + spare.0, 18), (60 + spare.0, 18 + spare.1)] {
    for at, breach in audit.breaches {
      screen = screen_after("n".repeat(at + 1), audit, size).words().list().join(" ")
      when = clock.format_span(agreed.zone, breach.window())
      expect screen.contains(limits[at])
        and screen.contains("{details.outcome(breach)}: {when} {who}")
      expect screen.contains(["▓ shift ", "▓ call-out "][at])
    }
  }
}

test "any keys at any size draw a screen with limits on runs" (
  choices: List<(u8, u8)>,
  rota: Rota,
) {
  press_any_keys(rota.audit(), choices)
}

test "a shift whose end is a time alone has its breach" {
  (cells, finding) = each(
    ("2027-02-01 08:00,20:30", "12h30 of work, 30m over: Sun 31 Jan 20:30 – Mon 1 Feb 20:30"),
    ("2027-02-01 08:00,08:00", "24h of work, 12h over: Mon 1 Feb 08:00 – Tue 2 Feb 08:00"),
    ("2027-02-01 11:00,00:00", "13h of work, 1h over: Mon 1 Feb 00:00 – Tue 2 Feb 00:00"),
    ("2027-02-01 11:00,24:00", "13h of work, 1h over: Mon 1 Feb 00:00 – Tue 2 Feb 00:00"),
    ("2027-07-01 20:00+01:00,08:30", "12h30 of work, 30m over: Thu 1 Jul 08:30 – Fri 2 Jul 08:30"),
    (
      "2027-07-01 19:00Z,2027-07-02 08:30",
      "12h30 of work, 30m over: Thu 1 Jul 08:30 – Fri 2 Jul 08:30",
    ),
  )
  screen = screen_after("n", audit_of_rows(["shift,{cells}"]))
  expect screen.contains("Breach 1 of 1: ") and screen.contains("\n{finding}")
}

test "a time alone that's later on the same date doesn't make a shift a day too long" {
  end = each("20:00", "08:01")
  expect has_no_breach(audit_of_rows(["shift,2027-02-01 08:00,{end}"]))
}

test "a night is listed with both of its dates, into a new year or a leap day" {
  (cells, listed) = each(
    ("2026-12-31 20:00,08:30", "12h30  Thu 31 Dec 20:00 – Fri 1 Jan 08:30"),
    ("2028-02-28 20:00, 08:30", "12h30  Mon 28 Feb 20:00 – Tue 29 Feb 08:30"),
  )
  expect listed_duties(screen_after("n", audit_of_rows(["shift,{cells}"])))[0].contains(listed)
}

test "one file may mix the two forms of end" {
  rows: [Str] = [
    "shift,2027-02-05 08:00,17:00",
    "on-call,2027-02-05 17:00,2027-02-08 08:00",
    "call-out,2027-02-05 23:40,00:20",
    "shift,2027-02-06 08:00,2027-02-06 12:00",
  ]
  screen = screen_after("n", audit_of_rows(rows, "at least 11h of rest in any 24h"), (100, 40))
  expect screen.contains("Breach 1 of 1: ") and screen.contains(" 3 duties")
  expect screen.contains("\n0h of full rest, 11h short: Fri 5 Feb 08:00 – Sat 6 Feb 08:00")
  expect screen.contains(" call-out   40m  Fri 5 Feb 23:40 – Sat 6 Feb 00:20")
}

// Two nights, each of which breaks two limits.
fn two_long_nights(end: Str) -> Audit {
  audit_of_rows(
    ["shift,2027-02-01 20:00,{end}", "shift,2027-02-08 20:00,{end}"],
    "at most 12h of work in any 24h\nat least 11h of rest in any 24h",
  )
}

test "looking at each breach's night doesn't change which one comes next" {
  audit = two_long_nights(each("13:00", "10:01", "12:00", "12:01", "15:00"))
  for zoom in ["", "y", "m", "w", "+", "-"] {
    for look in ["{zoom}d", "d{zoom}"] {
      for at, number in [1, 2, 3, 4, 1] {
        expect screen_after("n{look}".repeat(at + 1), audit).contains("Breach {number} of 4")
      }

      expect screen_after("nn{look}p", audit).contains("Breach 1 of 4")
    }
  }
}

test "a breach that ends around midday is shown with the night before it" {
  var viewer = Viewer(two_long_nights("13:00"), (each(60, 120), 24))
  viewer.press("nd")
  expect viewer.screen.contains("Tue 2 Feb 2027 12:59 GMT")

  night = clock.parse_span("2027-02-01 15:00", "13:00", london())
  visible = viewer.app.viewport.visible()
  expect visible.hull(night) == visible and visible.length() < 2 * day
}

test "no zooms, Esc or resizing move the cursor from a breach, or change its neighbors" (
  rota: Rota,
  jumps: u8,
  looks: List<(u8, Spare)>,
  is_forward: Bool,
) {
  var viewer = Viewer(rota.audit(), (plot.gutter + rota.columns, 24))
  count = viewer.app.audit.breaches.size
  if count == 0 { return }
  at = Int(jumps) % count
  viewer.app.jump_to(at)

  keys = ["d", "y", "m", "w", "+", "-", escape]
  for (choice, spare) in looks.first_items(8) {
    if keys.get(choice % 8) is some(key) {
      viewer.press(key)
    } else {
      viewer.resize((60 + spare, 24))
    }

    expect viewer.app.viewport.cursor == viewer.app.audit.breaches[at].window().end - 1
  }

  viewer.press(if is_forward { "n" } else { "p" })
  expect viewer.app.selected == (if is_forward { at + 1 } else { at - 1 }).floor_mod(count)
}

test "other rows beside a column for the end's date are read by their `end`" {
  (heading, cells, is_whole_weekend) = each(
    ("end date", "08:00,", false),
    ("end date", "2027-02-08 08:00,2027-02-08", true),
    ("weekend date", "08:00,2027-02-08", false),
  )
  text = "kind,start,end,{heading}\nshift,2027-02-05 20:00,{cells}"
  audit = audit_of(schedule.parse(text, "Ward", london()), [:rolling(samples.daily_rest)])
  if is_whole_weekend {
    expect screen_after("n", audit).contains("Breach 1 of 1: ")
    expect screen_after("n", audit)
      .contains("\n0h of full rest, 11h short: Fri 5 Feb 20:00 – Sat 6 Feb 20:00")
  } else {
    expect has_no_breach(audit)
  }
}
