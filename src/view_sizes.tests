// What has to stay in sight, however small the terminal is.
import ./agreement { Measure }
import ./audit { Audit }
import ./details
import ./example { night_lines }
import ./lengths { day }
import ./samples {
  agreement_text, audit_from, audit_of, long_night, rolling_breach, rolling_limit, span, zone_named,
}
import ./schedule { Duty }
import ./screens { Spare, listed_duties, screen_after }
import ./time_format { format_span }
import ./time_parser

// From a minute to 50 years, so that a span may need its years, its offsets or both.
data AnyLength { count: u16, unit: u8 }

fn AnyLength.minutes(self) -> Int { (Int(@count) + 1) * [1, 31, 401][@unit % 3] }

test "a terminal that's too small says so" {
  expect screen_after("", size: each((59, 24), (80, 17))).contains("at least 60 by 18")
}

test "the smallest screen still has the cursor's time and the selected breach's chart" {
  screen = screen_after("nn", size: (60, 18))
  expect screen.contains("Wed 4 Nov 2026 16:59 GMT") and screen.contains("c: 3 more charts")
  expect screen.contains("≥11h rest/24h") and screen.contains("3h of full rest, 8h short")
}

test "the smallest screen has all of a window in which the clocks change" {
  screen = screen_after("n", audit_from("at least 11h of rest in any 24h", long_night), (60, 18))
  expect screen.contains("10h30 of full rest, 30m short")
  expect screen.contains("Sat 24 Oct 09:30 BST – Sun 25 Oct 08:30 GMT")
  expect screen.contains("Broken for 11h29: Sun 25 Oct 08:01 – 19:30")
  expect screen.contains("shift    13h30  Sat 24 Oct 20:00")
}

test "if both spans need lines of their own, the keys make way on a short screen, and not the chart" {
  audit =
    audit_from("at most 900h01 of work in any 30w", "shift,2026-06-20 08:00,2027-10-20 08:00,Ward")
  rows = each(18, 40)
  screen = screen_after("n", audit, (60, rows))
  expect screen.contains("over:\nSat 20 Jun 2026 08:00 BST – Sat 16 Jan 2027 07:00 GMT\n")
  expect screen.contains(":\nMon 27 Jul 2026 20:02 – Sun 9 Apr 2028 19:59\n")
  expect screen.contains("≤900h01 work/30w") and listed_duties(screen).size == 1
  expect screen.contains("? help") == (rows == 40)
}

test "at any size, a breach's hours and times are all there, with a duty in sight" (
  measure: Measure,
  amount: AnyLength,
  slack: AnyLength,
  extra: AnyLength,
  spare: (Spare, Spare),
) {
  // No offset has a longer name than Chatham's +1245.
  clocks = zone_named(each("Europe/London", "Pacific/Chatham"))
  window = amount.minutes() + slack.minutes()
  limit = rolling_limit(measure, amount.minutes(), window)

  start = time_parser.parse("2026-10-24 20:00", clocks)
  length = max(amount.minutes(), slack.minutes()) + extra.minutes()
  shift = Duty { kind: :shift, span: span(start, start + length), department: "Ward" }
  audit = audit_of([shift], [limit], clocks: clocks)
  [breach] = audit.breaches else panic("the shift is too long")
  broken = rolling_breach(breach).broken_span()

  for size in [(60, 18), (60 + spare.0, 18), (60 + spare.0, 18 + spare.1)] {
    screen = screen_after("n", audit, size).words().list().join(" ")
    expect screen.contains(
      "{details.outcome(breach)}: {format_span(clocks, breach.window())} "
        + "Broken for {lengths.in_hours(broken.length())}: {format_span(clocks, broken)} "
    )
    expect screen.contains(" shift ")
    expect screen.contains(if measure is :work { "1 duty in Ward" } else { "between full rests" })

    end = time_format.format(clocks, "%-d %b %Y %R", breach.window().end)
    listed = screen_after("b", audit, size).words().list().join(" ")
    expect listed.contains("{end} {lengths.in_natural_units(window)} ")
  }
}

test "at any size, a run's limit, finding and window are all there, with a duty in sight" (
  length: AnyLength,
  rest: AnyLength,
  spare: (Spare, Spare),
) {
  zone = each("Europe/London", "Pacific/Chatham")
  owed = "at least {lengths.in_hours(rest.minutes() + 1)} of rest after 1 or more nights"
  limits = ["at most 1 nights in a row", owed[..]]
  definition = night_lines.lines()[0]
  agreed = agreement.parse(agreement_text("{definition}\n{limits.join("\n")}", clocks: zone))

  // One shift makes a run of up to three years, and a call-out comes just before her rest is over.
  start = time_parser.parse("2026-10-24 20:00", agreed.zone)
  end = start + 2 * day + length.minutes() % (1000 * day)
  call_out = span(end + rest.minutes(), end + rest.minutes() + 1)
  duties = [
    Duty { kind: :shift, span: span(start, end), department: "Ward" },
    Duty { kind: :call_out, span: call_out, department: "ICU" },
  ]

  audit = Audit(duties, agreed)

  // If the call-out is in the run's last period, it ends the run, and nothing disturbs her after.
  is_in_run = audit.breaches[0].window().end == call_out.end
  who = if is_in_run { "2 duties in Ward + ICU" } else { "1 duty in " }
  expect audit.breaches.size == if is_in_run { 1 } else { 2 }
  for size in [(60, 18), (60 + spare.0, 18), (60 + spare.0, 18 + spare.1)] {
    for at, breach in audit.breaches {
      screen = screen_after("n".repeat(at + 1), audit, size).words().list().join(" ")
      when = format_span(agreed.zone, breach.window())
      expect screen.contains(limits[at])
        and screen.contains("{details.outcome(breach)}: {when} {who}")
      expect screen.contains(["▓ shift ", "▓ call-out "][at])
    }
  }
}
