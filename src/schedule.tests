import ./samples { london }

const header = "kind,start,end\n"

fn only_span(start: Str, end: Str) -> Span {
  parse("{header}shift,{start},{end}", "Ward", london())[0].span
}

fn problem_in(text: Str) -> Text {
  _ = parse(text, "Ward", london()) catch e { return "{e.line else 0}: {e.message}" }
  "none"
}

test "columns are found by name, as a spreadsheet saves them" {
  text = "\u{feff}Note;End;Start; Kind;Bleep;Department\r\n"
    + "\"a; b\";1970-01-01 03:00;1970-01-01 02:00;Call-out ;7;Surgery\r\n"
    + ";;;;;\r\n"
    + ";1970-01-01 24:00;1970-01-01T01:00Z;on-call;;\r\n"
  expect parse(text, "Ward", Zone.new_utc()) == [
    Duty {
      kind: :call_out,
      span: Span { start: 120, end: 180 },
      department: "Surgery",
      note: "a; b",
    },
    Duty { kind: :on_call, span: Span { start: 60, end: 1440 }, department: "Ward" },
  ]
}

test "a night is an hour longer when the clocks go back, and shorter when they go forward" {
  autumn = only_span("2026-10-24 20:00", "2026-10-25 08:00")
  expect autumn.length() == 13 * 60
  expect clock.format_span(london(), autumn) == "Sat 24 Oct 20:00 BST – Sun 25 Oct 08:00 GMT"
  expect only_span("2027-03-27 20:00", "2027-03-28 08:00").length() == 11 * 60
}

test "an offset says which of two times is meant" {
  span = only_span("2026-10-25 01:45+01:00", "2026-10-25 01:15+00:00")
  expect span.length() == 30
  expect clock.format_span(london(), span) == "Sun 25 Oct 01:45 BST – 01:15 GMT"
}

test "a row that can't be read is refused by its line, and not guessed at" {
  (row, message) = each(
    (
      "shift,2026-10-25 01:30,2026-10-25 08:00",
      "write 2026-10-25 01:30+01:00 or 2026-10-25 01:30+00:00",
    ),
    ("shift,2027-03-28 01:30,2027-03-28 08:00", "doesn't exist, as the clocks skip it"),
    ("shift,2027-02-29 08:00,2027-03-01 08:00", "isn't a date and time"),
    ("shift,2027-01-01,2027-01-02", "isn't a date and time"),
    ("shift,2027-01-01 08:00,", "isn't a date and time"),
    ("shift,2027-01-01 08:00:30,2027-01-01 09:00", "isn't on a whole minute"),
    ("shift,2027-01-01 20:00,2027-01-01 08:00", "has to end after it starts"),
    ("shift,2027-01-01 08:00,2027-01-01 08:00", "has to end after it starts"),
    ("leave,2027-01-01 08:00,2027-01-01 09:00", "`leave` has to be shift, on-call or call-out"),
    ("shift,2027-01-01 08:00", "cell"),
  )
  found = problem_in("{header}shift,2026-01-01 08:00,2026-01-01 09:00\n{row}\n")
  expect found.starts_with("3: ") and found.contains(message)
}

test "a file needs its header" {
  text = each("", "shift,2026-01-01 08:00,2026-01-01 09:00")
  expect problem_in(text) == "0: the first row has to name a column `kind`"
}

test "any cell is read or refused, with no panic" (text: Text) {
  _ = problem_in("{header}shift,2027-01-01 08:{text},{text}")
}
