import ./samples { london }
import ./time_format { format_span }

pub const header = "kind,start,end\n"

pub fn only_span(start: Str, end: Str) -> Span {
  parse("{header}shift,{start},{end}", "Ward", london())[0].span
}

// Returns the line at fault, or 0, and the message.
pub fn problem_in(text: Str) -> Text {
  _ = parse(text, "Ward", london()) catch e { return "{e.line else 0}: {e.message}" }
  "none"
}

// With so few times, rows often repeat or overlap. A duty may last for months.
pub type Choice = Int where 0 <= it <= 3
data Row { kind: Kind, start_hour: Choice, length: Choice, department: Choice, note: Choice }

test "columns are found by name, as a spreadsheet saves them" {
  text = "\u{feff}Note;End;Start; Kind;Bleep;Department\r\n"
    + "\"a; b\";1970-01-01 03:00;1970-01-01 02:00;Call-out ;7;Surgery\r\n"
    + ";;;;;\r\n"
    + ";1970-01-01 24:00;1970-01-01T01:00Z;on-call;;\r\n"
  expect parse(text, "Ward", Zone.new_utc()) == [
    Duty {
      kind: :call_out,
      span: Span { start: 120, end: 180 },
      department: "Surgery",
      note: "a; b",
    },
    Duty { kind: :on_call, span: Span { start: 60, end: 1440 }, department: "Ward" },
  ]
}

test "a night is an hour longer when the clocks go back, and shorter when they go forward" {
  autumn = only_span("2026-10-24 20:00", "2026-10-25 08:00")
  expect autumn.length() == 13 * 60
  expect format_span(london(), autumn) == "Sat 24 Oct 20:00 BST – Sun 25 Oct 08:00 GMT"
  expect only_span("2027-03-27 20:00", "2027-03-28 08:00").length() == 11 * 60
}

test "an offset says which of two times is meant" {
  span = only_span("2026-10-25 01:45+01:00", "2026-10-25 01:15+00:00")
  expect span.length() == 30
  expect format_span(london(), span) == "Sun 25 Oct 01:45 BST – 01:15 GMT"
}

test "a row that can't be read is refused by its line, and not guessed at" {
  (row, message) = each(
    (
      "shift,2026-10-25 01:30,2026-10-25 08:00",
      "write 2026-10-25 01:30+01:00 or 2026-10-25 01:30+00:00",
    ),
    ("shift,2027-03-28 01:30,2027-03-28 08:00", "doesn't exist, as the clocks skip it"),
    ("shift,2027-02-29 08:00,2027-03-01 08:00", "isn't a date and time"),
    ("shift,2027-01-01,2027-01-02", "isn't a date and time"),
    ("shift,2027-01-01 08:00,", "isn't a date and time"),
    ("shift,2027-01-01 08:00:30,2027-01-01 09:00", "isn't on a whole minute"),
    ("shift,2027-01-01 20:00,2027-01-01 08:00", "has to end after it starts"),
    ("shift,2027-01-01 08:00,2027-01-01 08:00", "has to end after it starts"),
    ("leave,2027-01-01 08:00,2027-01-01 09:00", "`leave` has to be shift, on-call or call-out"),
    ("shift,2027-01-01 08:00", "cell"),
  )
  found = problem_in("{header}shift,2026-01-01 08:00,2026-01-01 09:00\n{row}\n")
  expect found.starts_with("3: ") and found.contains(message)
}

test "a file needs its header" {
  text = each("", "shift,2026-01-01 08:00,2026-01-01 09:00")
  expect problem_in(text) == "0: the first row has to name a column `kind`"
}

test "any cell is read or refused, with no panic" (text: Text) {
  _ = problem_in("{header}shift,2027-01-01 08:{text},{text}")
}

test "a row is left out only if it's wholly blank, and is otherwise a duty or refused by its line" {
  kind = each("shift", "", " ", "leave")
  (start, end) = (each("1970-01-01 01:00Z", "", "soon"), each("1970-01-01 02:00Z", "", "late"))
  others = each(",,", "Surgery,,", ",a note,", ",,7")
  good = "shift,1970-01-02 01:00Z,1970-01-02 02:00Z,,,\n"
  text = "kind,start,end,department,note,bleep\n{good}{kind},{start},{end},{others}\n{good}"
  if kind == "shift" and start.ends_with("Z") and end.ends_with("Z") {
    expect parse(text, "Ward", london()).map(duty => duty.span.start) == [1500, 60, 1500]
  } else if kind.is_blank() and start == "" and end == "" and others == ",," {
    expect parse(text, "Ward", london()).size == 2
  } else {
    expect problem_in(text).starts_with("3: ")
  }
}

test "a line's number counts blank lines, and the breaks inside a note" {
  text = "kind,start,end,note\nshift,2027-01-01 08:00,2027-01-01 09:00,\"a\nb\"\n\nleave,,,\n"
  expect problem_in(text).starts_with("5: ")
}

test "each of the three columns is needed" {
  (names, missing) = each(("start,end", "kind"), ("kind,end", "start"), ("kind,start", "end"))
  expect problem_in("{names},note\n") == "0: the first row has to name a column `{missing}`"
}

test "every row becomes its duty, whatever the separator and the order of the columns" (
  rows: List<Row>,
  separator_choice: Choice,
  first_column: u8,
) {
  separator = [",", ";", "\t", "|"][separator_choice]
  var lines: List<List<Text>> = [["kind", "start", "end", "department", "note"]]
  var expected = List<Duty>()
  for row in rows {
    start = row.start_hour * 60
    (end_text, end) = [
      ("1970-01-01 0{row.start_hour}:01", start + 1),
      ("1970-01-01 12:30", 750),
      ("1970-01-03 00:00", 2880),
      ("1971-01-01 00:00", 525_600),
    ][row.length]
    (department_text, department) =
      [("", "Ward"), (" ", "Ward"), ("Surgery", "Surgery"), ("救急", "救急")][row.department]
    note = ["", "canceled", "# a,b;c|d", "two\nlines"][row.note]
    word = ["shift", "on-call", "call-out"][Int(row.kind)]
    lines.push([word, "1970-01-01 0{row.start_hour}:00", end_text, department_text, "\"{note}\""])
    expected.push(Duty { kind: row.kind, span: Span { start, end }, department, note })
  }

  split = Int(first_column) % 5
  text = lines.map(cells => (cells[split..] + cells[..split]).join(separator)).join("\n")
  expect parse(text, "Ward", Zone.new_utc()) == expected
}

test "a night that's written as a range isn't read as a time with an offset" {
  found = problem_in("{header}shift,2027-01-04 18:00-08:00,2027-01-05 08:00")
  expect found.starts_with("2: ") and found.contains("one time")
}

test "60 seconds aren't carried into the next minute" {
  found = problem_in("{header}shift,2027-01-04 08:00:60,2027-01-04 17:00")
  expect found.starts_with("2: ") and found.contains("isn't on a whole minute")
}
