// An end that's a time alone, from the row that gives it to what the screen says.
import ./samples { audit_of, audit_of_rows, london }
import ./schedule { header, only_span, parse, problem_in }
import ./screens { has_no_breach, listed_duties, screen_after }

// Each letter may be a capital, and may have a mark before it.
fn spelled(word: Str, choices: [(Bool, u8)]) -> Text {
  var heading = ""
  for at, letter in word.char_list() {
    (is_capital, mark) = choices.get(at) else (false, 0)
    heading.add(["", " ", "-", "_", " - ", "\n", "\u{a0}"][mark % 7])
    heading.add(if is_capital { "{letter}".upper_ascii() } else { "{letter}" })
  }

  heading
}

// Reading it

test "an end that's a time alone is the next time that her clocks show it" {
  (start, short, full) = each(
    ("2027-02-01 08:00", "17:00", "2027-02-01 17:00"),
    ("2027-02-01 08:00", "08:01", "2027-02-01 08:01"),
    ("2027-02-01 08:00", "08:00", "2027-02-02 08:00"),
    ("2027-02-02 20:00", " 08:30 ", "2027-02-03 08:30"),
    ("2027-02-01 00:00", "00:00", "2027-02-02 00:00"),
    ("2027-02-01 00:00", "24:00", "2027-02-02 00:00"),
    ("2027-02-01 24:00", "08:00", "2027-02-02 08:00"),
    ("2027-02-01 24:00", "24:00", "2027-02-03 00:00"),
    ("2027-07-01 00:30", "00:45", "2027-07-01 00:45"),
    ("2026-10-24 20:00", "08:30", "2026-10-25 08:30"),
    ("2026-10-24 08:00", "08:00", "2026-10-25 08:00"),
    ("2026-10-25 01:15+00:00", "01:30", "2026-10-25 01:30+00:00"),
    ("2026-10-25 01:30+01:00", "01:30", "2026-10-25 01:30+00:00"),
    ("2026-10-25 01:45+01:00", "01:30", "2026-10-25 01:30+00:00"),
    ("2026-10-25 01:45+00:00", "01:30", "2026-10-26 01:30"),
    ("2027-03-27 20:00", "08:30", "2027-03-28 08:30"),
    ("2027-03-28 02:00", "01:30", "2027-03-29 01:30"),
  )
  expect only_span(start, short) == only_span(start, full)
}

test "a time alone isn't guessed at if the clocks are about to skip it or show it twice" {
  expect problem_in("{header}shift,2027-03-27 20:00,01:30")
    == "2: 01:30 doesn't exist, as the clocks skip it"

  start = each("2026-10-24 20:00", "2026-10-25 01:15+01:00")
  expect problem_in("{header}shift,{start},01:30")
    == "2: 01:30 happens twice, as the clocks go back: "
      + "write 2026-10-25 01:30+01:00 or 2026-10-25 01:30+00:00"
}

test "a time alone may follow a start with her clocks' own offset" {
  start = each("2027-07-01 20:00+01:00", "2027-02-01 20:00Z", "2027-02-01T20:00:00+00:00")
  expect only_span(start, "08:30").length() == 750
}

test "after a start whose offset isn't her clocks' own, she's asked for the full end" {
  start = each("2027-07-01 19:00Z", "2027-02-01 20:00+01:00", "2027-03-28 01:00+00:00")
  expect problem_in("{header}shift,{start},08:30")
    == "2: {start} isn't by your clocks, so write the full end, with its date"
}

test "an end that can't be read is given an example of both forms, and a start only of its own" {
  text = each("", "8:30", "+8:30", "25:00", "08:30Z", "24:00:00", "2027-02-02", "2027-02-30 08:30")
  message = "2: `{text}` isn't a date and time, such as 2026-10-25 08:00"
  expect problem_in("{header}shift,2027-02-01 20:00,{text}")
    == "{message}, or a time, such as 08:00"
  expect problem_in("{header}shift,{text},08:30") == message
}

test "any end is read or refused, with no panic" (text: Text) {
  for end in [text, "08:{text}", "{text}:30"] {
    _ = problem_in("{header}shift,2027-01-01 08:00,{end}")
  }
}

// Its duty and its breaches

test "a shift whose end is a time alone has its breach" {
  (cells, finding) = each(
    ("2027-02-01 08:00,20:30", "12h30 of work, 30m over: Sun 31 Jan 20:30 – Mon 1 Feb 20:30"),
    ("2027-02-01 08:00,08:00", "24h of work, 12h over: Mon 1 Feb 08:00 – Tue 2 Feb 08:00"),
    ("2027-02-01 11:00,00:00", "13h of work, 1h over: Mon 1 Feb 00:00 – Tue 2 Feb 00:00"),
    ("2027-02-01 11:00,24:00", "13h of work, 1h over: Mon 1 Feb 00:00 – Tue 2 Feb 00:00"),
    ("2027-07-01 20:00+01:00,08:30", "12h30 of work, 30m over: Thu 1 Jul 08:30 – Fri 2 Jul 08:30"),
    (
      "2027-07-01 19:00Z,2027-07-02 08:30",
      "12h30 of work, 30m over: Thu 1 Jul 08:30 – Fri 2 Jul 08:30",
    ),
  )
  screen = screen_after("n", audit_of_rows(["shift,{cells}"]))
  expect screen.contains("Breach 1 of 1: ") and screen.contains("\n{finding}")
}

test "a time alone that's later on the same date doesn't make a shift a day too long" {
  end = each("20:00", "08:01")
  expect has_no_breach(audit_of_rows(["shift,2027-02-01 08:00,{end}"]))
}

test "a night is listed with both of its dates, into a new year or a leap day" {
  (cells, listed) = each(
    ("2026-12-31 20:00,08:30", "12h30  Thu 31 Dec 20:00 – Fri 1 Jan 08:30"),
    ("2028-02-28 20:00, 08:30", "12h30  Mon 28 Feb 20:00 – Tue 29 Feb 08:30"),
  )
  expect listed_duties(screen_after("n", audit_of_rows(["shift,{cells}"])))[0].contains(listed)
}

test "one file may mix the two forms of end" {
  rows: [Str] = [
    "shift,2027-02-05 08:00,17:00",
    "on-call,2027-02-05 17:00,2027-02-08 08:00",
    "call-out,2027-02-05 23:40,00:20",
    "shift,2027-02-06 08:00,2027-02-06 12:00",
  ]
  screen = screen_after("n", audit_of_rows(rows, "at least 11h of rest in any 24h"), (100, 40))
  expect screen.contains("Breach 1 of 1: ") and screen.contains(" 3 duties")
  expect screen.contains("\n0h of full rest, 11h short: Fri 5 Feb 08:00 – Sat 6 Feb 08:00")
  expect screen.contains(" call-out   40m  Fri 5 Feb 23:40 – Sat 6 Feb 00:20")
}

// The `end date` column

test "an end's date is never passed over for a time alone, however its column is headed or placed" (
  spelling: List<(Bool, u8)>,
  date: Text,
  position: u8,
) {
  word = each("enddate", "weekenddate", "enddates", "date")
  end = each("08:00", " 24:00", "2027-02-08 08:00")

  // Another column of the same kind, which is empty, doesn't hide it.
  var names: List<Text> = ["kind", "start", "end", "end__date"]
  var cells: List<Text> = ["shift", "2027-02-05 20:00", end, " "]
  names.insert(position % 5, "\"{spelled(word, spelling)}\"")
  written = date.replace("\"", "").replace(",", "")
  cells.insert(position % 5, "\"{written}\"")
  text = "{names.join(",")}\n{cells.join(",")}"

  if word == "enddate" and not end.starts_with("2027") and not written.is_blank() {
    found = problem_in(text)
    expect found.starts_with("{names.join("").count("\n") + 2}: ") and found.contains("under `end`")
  } else {
    expect parse(text, "Ward", london()).map(duty => duty.span)
      == [only_span("2027-02-05 20:00", end)]
  }
}

test "a row is read by its `end` if that's a full one, or nothing is under `end date`" {
  (heading, cells, is_whole_weekend) = each(
    ("end date", "08:00,", false),
    ("end date", "2027-02-08 08:00,2027-02-08", true),
    ("weekend date", "08:00,2027-02-08", false),
    ("until", "08:00,2027-02-08", false),
  )
  text = "kind,start,end,{heading}\nshift,2027-02-05 20:00,{cells}"
  audit = audit_of(schedule.parse(text, "Ward", london()), [:rolling(samples.daily_rest)])
  if is_whole_weekend {
    expect screen_after("n", audit).contains("Breach 1 of 1: ")
    expect screen_after("n", audit)
      .contains("\n0h of full rest, 11h short: Fri 5 Feb 20:00 – Sat 6 Feb 20:00")
  } else {
    expect has_no_breach(audit)
  }
}
