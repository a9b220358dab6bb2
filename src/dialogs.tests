// The list of breaches, and then the help.
import ./example { night_lines, year_with_runs }
import ./samples { audit_from, audit_of, duty, london, nights, rolling_breach }
import ./screens { down, escape, screen_after }

test "the list has every breach, and Enter jumps to one" {
  listed = screen_after("b")
  expect listed.contains("87h30 of work, 15h30 over") and listed.contains("Surgery + Medicine")
  expect listed.contains("25 Oct 2026 08:30") and listed.contains("28 May 2027 08:00")
  expect screen_after("b" + down.repeat(6) + "\r").contains("Breach 7 of 15")
}

test "each row of the list is its own breach, and Enter shows that one" {
  audit = example.year()
  rows = screen_after("b", size: (100, 40))
    .lines()
    .filter(line => line.contains("h of ") or line.contains("h30 of "))
    .map(line => line.words().list().join(" "))
  expect rows.size == audit.breaches.size
  for at, breach in audit.breaches {
    end = time_format.format(london(), "%-d %b %Y %R", breach.window().end)
    window = lengths.in_natural_units(rolling_breach(breach).limit.window)
    who = details.departments(audit.contributors(breach))
    expect rows[at].contains("{end} {window} {details.outcome(breach)} {who}")
    expect screen_after("b" + down.repeat(at) + "\r", audit).contains("Breach {at + 1} of 15")
  }
}

test "the last of hundreds of breaches is counted, listed and reached" {
  nights = List.filled_by(300, at => duty(:shift, 48 * at, 48 * at + 14))
  audit = audit_of(nights, [:rolling(samples.daily_rest)])
  screen = screen_after(each("np", "b" + down.repeat(299) + "\r"), audit)
  expect screen.contains("300 breaches") and screen.contains("Breach 300 of 300")
}

test "the list opens at the selected breach, and b closes it" {
  expect screen_after("nnnb\r").contains("Breach 3 of 15")
  expect screen_after("nnnbb") == screen_after("nnn")
}

test "the list says so if there are no breaches" {
  screen = screen_after("b\r", audit_of([duty(:shift, 9, 17)], [:rolling(samples.daily_rest)]))
  expect screen.contains("No limit is broken")
}

test "the list gives a window of 12h30 in full" {
  rows = "shift,2026-10-01 08:00,2026-10-01 22:00,Ward"
  audit = audit_from("at most 10h30 of work in any 12h30", rows)
  expect screen_after("b", audit, (each(60, 80), 24)).contains("1 Oct 2026 20:30 12h30 ")
}

test "the list gives a run's name in place of a window's length" {
  listed = screen_after("b", year_with_runs(), (each(60, 80), 40)).words().list().join(" ")
  expect listed.contains("6 Nov 2026 15:00 nights 15h of rest, 31h short")
  expect listed.contains("5 Feb 2027 20:30 long-days 7 in a row, 3 over")
}

test "a name that's too long for the list doesn't push a window's length out of it" {
  name = "nights-".repeat(12)
  limits = night_lines.replace("nights", name) + "at most 60h of work in any 7d"
  listed = screen_after("b", audit_from(limits, nights([1, 2, 3, 4, 5])), (each(60, 80), 18))
  expect listed.contains("6 Feb 2027 08:30 {name[..30]}") and listed.contains(" 7d ")
}

test "the help opens and closes" {
  expect screen_after("?").contains("one night") and screen_after("?").contains("Taller is worse")
  expect screen_after("?" + each("?", escape)) == screen_after("")
}

test "the help explains both marks, and fits on the smallest screen" {
  screen = screen_after("?", size: (60, 18))
  expect screen.contains(each("move the cursor", "▓  ", "░  ", "as the limit asks.", "q quit"))
}

test "the help explains runs, and scrolls to them on a short screen" {
  (keys, size) = each(("?", (80, 24)), ("?" + down.repeat(6), (60, 18)))
  screen = screen_after(keys, size: size)
  for line in night_lines.lines() { expect screen.contains(line) }
  expect screen.contains("the run's unbroken work ends.") and screen.contains("or its run")
  expect screen_after("?", size: size).contains("↓ for nights") == (size.1 == 18)
}
