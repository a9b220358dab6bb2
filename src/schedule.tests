import ./samples { london }

pub const header = "kind,start,end\n"

pub fn only_span(start: Str, end: Str) -> Span {
  parse("{header}shift,{start},{end}", "Ward", london())[0].span
}

// Returns the line at fault, or 0, and the message.
pub fn problem_in(text: Str) -> Text {
  _ = parse(text, "Ward", london()) catch e { return "{e.line else 0}: {e.message}" }
  "none"
}

// With so few times, rows often repeat or overlap. A duty may last for months.
pub type Choice = Int where 0 <= it <= 3
data Row { kind: Kind, start_hour: Choice, length: Choice, department: Choice, note: Choice }

test "columns are found by name, as a spreadsheet saves them" {
  text = "\u{feff}Note;End;Start; Kind;Bleep;Department\r\n"
    + "\"a; b\";1970-01-01 03:00;1970-01-01 02:00;Call-out ;7;Surgery\r\n"
    + ";;;;;\r\n"
    + ";1970-01-01 24:00;1970-01-01T01:00Z;on-call;;\r\n"
  expect parse(text, "Ward", Zone.new_utc()) == [
    Duty {
      kind: :call_out,
      span: Span { start: 120, end: 180 },
      department: "Surgery",
      note: "a; b",
    },
    Duty { kind: :on_call, span: Span { start: 60, end: 1440 }, department: "Ward" },
  ]
}

test "a night is an hour longer when the clocks go back, and shorter when they go forward" {
  autumn = only_span("2026-10-24 20:00", "2026-10-25 08:00")
  expect autumn.length() == 13 * 60
  expect clock.format_span(london(), autumn) == "Sat 24 Oct 20:00 BST – Sun 25 Oct 08:00 GMT"
  expect only_span("2027-03-27 20:00", "2027-03-28 08:00").length() == 11 * 60
}

test "an offset says which of two times is meant" {
  span = only_span("2026-10-25 01:45+01:00", "2026-10-25 01:15+00:00")
  expect span.length() == 30
  expect clock.format_span(london(), span) == "Sun 25 Oct 01:45 BST – 01:15 GMT"
}

test "a row that can't be read is refused by its line, and not guessed at" {
  (row, message) = each(
    (
      "shift,2026-10-25 01:30,2026-10-25 08:00",
      "write 2026-10-25 01:30+01:00 or 2026-10-25 01:30+00:00",
    ),
    ("shift,2027-03-28 01:30,2027-03-28 08:00", "doesn't exist, as the clocks skip it"),
    ("shift,2027-02-29 08:00,2027-03-01 08:00", "isn't a date and time"),
    ("shift,2027-01-01,2027-01-02", "isn't a date and time"),
    ("shift,2027-01-01 08:00,", "isn't a date and time"),
    ("shift,2027-01-01 08:00:30,2027-01-01 09:00", "isn't on a whole minute"),
    ("shift,2027-01-01 20:00,2027-01-01 08:00", "has to end after it starts"),
    ("shift,2027-01-01 08:00,2027-01-01 08:00", "has to end after it starts"),
    ("leave,2027-01-01 08:00,2027-01-01 09:00", "`leave` has to be shift, on-call or call-out"),
    ("shift,2027-01-01 08:00", "cell"),
  )
  found = problem_in("{header}shift,2026-01-01 08:00,2026-01-01 09:00\n{row}\n")
  expect found.starts_with("3: ") and found.contains(message)
}

test "a file needs its header" {
  text = each("", "shift,2026-01-01 08:00,2026-01-01 09:00")
  expect problem_in(text) == "0: the first row has to name a column `kind`"
}

test "any cell is read or refused, with no panic" (text: Text) {
  _ = problem_in("{header}shift,2027-01-01 08:{text},{text}")
}

test "a row is left out only if it's wholly blank, and is otherwise a duty or refused by its line" {
  kind = each("shift", "", " ", "leave")
  (start, end) = (each("1970-01-01 01:00Z", "", "soon"), each("1970-01-01 02:00Z", "", "late"))
  others = each(",,", "Surgery,,", ",a note,", ",,7")
  good = "shift,1970-01-02 01:00Z,1970-01-02 02:00Z,,,\n"
  text = "kind,start,end,department,note,bleep\n{good}{kind},{start},{end},{others}\n{good}"
  if kind == "shift" and start.ends_with("Z") and end.ends_with("Z") {
    expect parse(text, "Ward", london()).map(duty => duty.span.start) == [1500, 60, 1500]
  } else if kind.is_blank() and start == "" and end == "" and others == ",," {
    expect parse(text, "Ward", london()).size == 2
  } else {
    expect problem_in(text).starts_with("3: ")
  }
}

test "a line's number counts blank lines, and the breaks inside a note" {
  text = "kind,start,end,note\nshift,2027-01-01 08:00,2027-01-01 09:00,\"a\nb\"\n\nleave,,,\n"
  expect problem_in(text).starts_with("5: ")
}

test "each of the three columns is needed" {
  (names, missing) = each(("start,end", "kind"), ("kind,end", "start"), ("kind,start", "end"))
  expect problem_in("{names},note\n") == "0: the first row has to name a column `{missing}`"
}

test "every row becomes its duty, whatever the separator and the order of the columns" (
  rows: List<Row>,
  separator_choice: Choice,
  first_column: u8,
) {
  separator = [",", ";", "\t", "|"][separator_choice]
  var lines: List<List<Text>> = [["kind", "start", "end", "department", "note"]]
  var expected = List<Duty>()
  for row in rows {
    start = row.start_hour * 60
    (end_text, end) = [
      ("1970-01-01 0{row.start_hour}:01", start + 1),
      ("1970-01-01 12:30", 750),
      ("1970-01-03 00:00", 2880),
      ("1971-01-01 00:00", 525_600),
    ][row.length]
    (department_text, department) =
      [("", "Ward"), (" ", "Ward"), ("Surgery", "Surgery"), ("救急", "救急")][row.department]
    note = ["", "canceled", "# a,b;c|d", "two\nlines"][row.note]
    word = ["shift", "on-call", "call-out"][Int(row.kind)]
    lines.push([word, "1970-01-01 0{row.start_hour}:00", end_text, department_text, "\"{note}\""])
    expected.push(Duty { kind: row.kind, span: Span { start, end }, department, note })
  }

  split = Int(first_column) % 5
  text = lines.map(cells => (cells[split..] + cells[..split]).join(separator)).join("\n")
  expect parse(text, "Ward", Zone.new_utc()) == expected
}

test "a night that's written as a range isn't read as a time with an offset" {
  found = problem_in("{header}shift,2027-01-04 18:00-08:00,2027-01-05 08:00")
  expect found.starts_with("2: ") and found.contains("one time")
}

test "60 seconds aren't carried into the next minute" {
  found = problem_in("{header}shift,2027-01-04 08:00:60,2027-01-04 17:00")
  expect found.starts_with("2: ") and found.contains("isn't on a whole minute")
}

test "an end that's a time alone is the next time that her clocks show it" {
  (start, short, full) = each(
    ("2027-02-01 08:00", "17:00", "2027-02-01 17:00"),
    ("2027-02-01 08:00", "08:01", "2027-02-01 08:01"),
    ("2027-02-01 08:00", "08:00", "2027-02-02 08:00"),
    ("2027-02-02 20:00", " 08:30 ", "2027-02-03 08:30"),
    ("2027-02-01 00:00", "00:00", "2027-02-02 00:00"),
    ("2027-02-01 00:00", "24:00", "2027-02-02 00:00"),
    ("2027-02-01 24:00", "08:00", "2027-02-02 08:00"),
    ("2027-02-01 24:00", "24:00", "2027-02-03 00:00"),
    ("2027-07-01 00:30", "00:45", "2027-07-01 00:45"),
    ("2026-10-24 20:00", "08:30", "2026-10-25 08:30"),
    ("2026-10-24 08:00", "08:00", "2026-10-25 08:00"),
    ("2026-10-25 01:15+00:00", "01:30", "2026-10-25 01:30+00:00"),
    ("2026-10-25 01:30+01:00", "01:30", "2026-10-25 01:30+00:00"),
    ("2026-10-25 01:45+01:00", "01:30", "2026-10-25 01:30+00:00"),
    ("2026-10-25 01:45+00:00", "01:30", "2026-10-26 01:30"),
    ("2027-03-27 20:00", "08:30", "2027-03-28 08:30"),
    ("2027-03-28 02:00", "01:30", "2027-03-29 01:30"),
  )
  expect only_span(start, short) == only_span(start, full)
}

test "a time alone isn't guessed at if the clocks are about to skip it or show it twice" {
  expect problem_in("{header}shift,2027-03-27 20:00,01:30")
    == "2: 01:30 doesn't exist, as the clocks skip it"

  start = each("2026-10-24 20:00", "2026-10-25 01:15+01:00")
  expect problem_in("{header}shift,{start},01:30")
    == "2: 01:30 happens twice, as the clocks go back: "
      + "write 2026-10-25 01:30+01:00 or 2026-10-25 01:30+00:00"
}

test "a time alone may follow a start with her clocks' own offset" {
  start = each("2027-07-01 20:00+01:00", "2027-02-01 20:00Z", "2027-02-01T20:00:00+00:00")
  expect only_span(start, "08:30").length() == 750
}

test "after any other offset, she's asked for the full end" {
  start = each("2027-07-01 19:00Z", "2027-02-01 20:00+01:00", "2027-03-28 01:00+00:00")
  expect problem_in("{header}shift,{start},08:30")
    == "2: {start} isn't by your clocks, so write the full end, with its date"
}

test "an end that can't be read is given an example of both forms, and a start only of its own" {
  text = each("", "8:30", "+8:30", "25:00", "08:30Z", "24:00:00", "2027-02-02", "2027-02-30 08:30")
  message = "2: `{text}` isn't a date and time, such as 2026-10-25 08:00"
  expect problem_in("{header}shift,2027-02-01 20:00,{text}")
    == "{message}, or a time, such as 08:00"
  expect problem_in("{header}shift,{text},08:30") == message
}

test "any end is read or refused, with no panic" (text: Text) {
  for end in [text, "08:{text}", "{text}:30"] {
    _ = problem_in("{header}shift,2027-01-01 08:00,{end}")
  }
}

// Each letter may be a capital, and may have a mark before it.
fn spelled(word: Str, choices: [(Bool, u8)]) -> Text {
  var heading = ""
  for at, letter in word.char_list() {
    (is_capital, mark) = choices.get(at) else (false, 0)
    heading.add(["", " ", "-", "_", " - ", "\n", "\u{a0}"][mark % 7])
    heading.add(if is_capital { "{letter}".upper_ascii() } else { "{letter}" })
  }

  heading
}

test "an end's date is never passed over for a time alone, however its column is headed or placed" (
  spelling: List<(Bool, u8)>,
  date: Text,
  position: u8,
) {
  word = each("enddate", "weekenddate", "enddates", "date")
  end = each("08:00", " 24:00", "2027-02-08 08:00")

  // Another column of the same kind, which is empty, doesn't hide it.
  var names: List<Text> = ["kind", "start", "end", "end__date"]
  var cells: List<Text> = ["shift", "2027-02-05 20:00", end, " "]
  names.insert(position % 5, "\"{spelled(word, spelling)}\"")
  written = date.replace("\"", "").replace(",", "")
  cells.insert(position % 5, "\"{written}\"")
  text = "{names.join(",")}\n{cells.join(",")}"

  if word == "enddate" and not end.starts_with("2027") and not written.is_blank() {
    found = problem_in(text)
    expect found.starts_with("{names.join("").count("\n") + 2}: ") and found.contains("under `end`")
  } else {
    expect parse(text, "Ward", london()).map(duty => duty.span)
      == [only_span("2027-02-05 20:00", end)]
  }
}
