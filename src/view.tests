// The layout and the keys. The view_*.tests files have the screen's other subjects.
import ./audit { Audit }
import ./example
import ./lengths { hour }
import ./samples { audit_of, duty, london, one_breach_of_each_kind, rolling_limit, span }
import ./scenes { Rota }
import ./schedule { Duty }
import ./screens { Viewer, down, escape, row_named, screen_after }

// The years are the first and the last that can be written, and the offset in one isn't whole
// minutes.
fn odd_audit() -> Audit {
  rows = "kind,start,end,department\n"
    + "shift,0000-01-01 00:00+23:59,0000-01-03 00:00Z,救急\n"
    + "on-call,1800-01-01 00:00Z,2027-01-01 00:00,\x1b[2J\n"
    + "call-out,9999-12-31 00:00,9999-12-31 23:59Z,\n"
  century = rolling_limit(:work, 1, 36_600 * day)
  var duties = schedule.parse(rows, "", london()) catch _ { panic("those are real times") }

  // This is later than any zone's last time.
  duties[2].span = span(duties[2].span.start, duties[2].span.end + day - 1)
  audit_of(duties, [century, :rolling(samples.daily_rest)])
}

fn press_any_keys(take audit: Audit, choices: [(u8, u8)]) {
  var viewer = Viewer(audit)
  for (choice, size) in choices.first_items(30) {
    if choice % 8 == 7 { viewer.session.resize((size, choice / 4)) }
    events = viewer.session.active_events()
    if not events.is_empty() { viewer.session.send_event(events[choice % events.size]) }
    viewer.draw()
    expect viewer.app.viewport.visible().has(viewer.app.viewport.cursor)
  }
}

test "it opens on the whole year, with every rotation on one timeline" {
  screen = screen_after("")
  expect screen.contains("Wed 5 Aug 2026 00:00 BST") and screen.contains("15 breaches")
  expect row_named(screen, "Rotation") == "▏Emergency   ▏Surgery     ▏Medicine    ▏Paediatrics"
  expect row_named(screen, "Call-outs").count("▁") == 5  // even the one of 15 minutes
}

test "the README's screen is the one that its example shows" {
  indented = screen_after("nnn").lines().map(line => "    {line.trim_end()}\n").join("")
  expect example.readme().contains("\n\n{indented}\n")
}

test "it zooms to one night, where a call-out splits the rest, and back to the year" {
  to_the_night = "l".repeat(16) + "m" + "ll" + "d"
  screen = screen_after(to_the_night)
  expect screen.contains("20m a column") and screen.contains("Fri 27")
  expect row_named(screen, "Call-outs") == "▄████"
  expect row_named(screen, "Unbroken rest").replace("·", "") == "8h10     5h20"
  expect screen_after(to_the_night + each("y", "-".repeat(12))).contains("7d a column")
}

test "charts that don't fit can be turned to" {
  limits = List.filled_by(9, at => rolling_limit(:work, (at + 1) * hour, 24 * hour))

  audit = audit_of([duty(:shift, 0, 1)], limits)
  expect screen_after("", audit).contains("more charts")
    and not screen_after("", audit).contains("≤9h")
  expect screen_after("c".repeat(8), audit).contains("≤9h work/24h")
}

test "with no breach selected, it says what's at the cursor" {
  expect screen_after("").contains("Wed 5 Aug 08:00 – 17:00")
  expect screen_after("nnnnn" + escape).contains("from home")
  expect screen_after("nd" + "l".repeat(9) + escape)
    .contains("No duties. Rest of 95h30: Sun 25 Oct 08:30")
}

test "each kind of breach has its own finding, marks and lengths" {
  audit = one_breach_of_each_kind()
  (number, finding, listed) = each(
    (1, "14h of work, 1h over: Mon 1 Feb 22:00 – Tue 2 Feb 22:00", "▓10h, ▓4h of 12h"),
    (2, "0h of full rest, 11h short: Mon 1 Feb 22:00 – Tue 2 Feb 22:00", "10h, 12h"),
    (3, "2 in a row, 1 over: Mon 1 Feb 22:00 – Wed 3 Feb 06:00", "▓10h, ▓12h"),
    (4, "27h of rest, 19h short: Wed 3 Feb 06:00 – Fri 5 Feb 04:00", "▓8h, ░10h, ░12h"),
  )
  screen = screen_after("n".repeat(number), audit, (120, 40))
  expect screen.contains("Breach {number} of 4: ") and screen.contains("\n{finding}\n")
  expect screen.contains("Broken for") == (number <= 2)

  marks_and_lengths = screen.lines().filter_map(line => {
    (mark, rest) = line.cut_text(" shift ")
    (length, _) = (try rest).trim().cut_text("  ")
    "{mark}{length}"
  })

  expect marks_and_lengths.join(", ") == listed
}

test "a long list of duties scrolls to its end, and the next breach's starts at its top" {
  limit = rolling_limit(:work, 59 * hour, 28 * day)
  departments = ["Ward", "Clinic", "Theatre"]
  duties = List.filled_by(120, at => {
    start = 2 * at + at / 60 * 2000
    Duty { ..duty(:shift, start, start + 1, departments[at % 3]), note: "<{at}>" }
  })

  audit = audit_of(duties, [limit])
  expect screen_after("n", audit).contains("60 duties in Ward + Clinic + Theatre")
  expect screen_after("n" + down.repeat(60), audit).contains("<59>")
  expect screen_after("n" + down.repeat(60) + "n", audit).contains("<60>")
}

test "each key moves or zooms as the help says" {
  (keys, expected) = each(
    ("p", "Breach 15 of 15"),
    ("nnnp", "Breach 2 of 15"),
    ("lll\x1b[Dh", "Wed 12 Aug 2026 00:00 BST"),
    ("\x1b[C", "Wed 12 Aug 2026 00:00 BST"),
    ("+", "4d a column"),
    ("=", "4d a column"),
    ("m", "24h a column"),
    ("w", "3h a column"),
    ("w]]", "Thu 20 Aug 2026 06:00 BST"),
    ("w]][", "Wed 12 Aug 2026 15:00 BST"),
  )
  expect screen_after(keys).contains(expected)
}

test "a rest that began before the first duty isn't given as a short one" {
  screen = screen_after(
    "",
    audit_of([duty(:on_call, 22, 32), duty(:shift, 32, 41)], [:rolling(samples.daily_rest)]),
  )
  expect screen.contains("0 breaches") and row_named(screen, "Unbroken rest") == ""
}

test "minus doesn't zoom in when the screen already has more than the whole schedule" {
  audit = audit_of([duty(:shift, 9, 17), duty(:shift, 105, 113)], [:rolling(samples.daily_rest)])
  expect screen_after(each("m", "m-"), audit).contains("24h a column")
}

test "any keys at any size draw a screen" (choices: List<(u8, u8)>, is_odd: Bool) {
  press_any_keys(if is_odd { odd_audit() } else { example.year() }, choices)
}

test "any keys at any size draw a screen with limits on runs" (
  choices: List<(u8, u8)>,
  rota: Rota,
) {
  press_any_keys(rota.audit(), choices)
}
