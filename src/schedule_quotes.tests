// No row may vanish between stray quotes, though a note may have several lines.
import ./problem { Problem }
import ./samples { london }
import ./schedule { Choice, header, parse, problem_in }

fn is_stray_quote_at(line: Int, text: Str) -> Bool {
  found = problem_in(text)
  found.starts_with("{line}: ") and found.contains("remove the stray quote")
}

// Stray quotes

test "a call-out isn't lost between two ditto marks" {
  text = "kind,start,end,note\n"
    + "shift,2027-01-04 08:00,2027-01-04 17:00,ward\n"
    + "shift,2027-01-05 08:00,2027-01-05 17:00,\"\n"
    + "call-out,2027-01-06 01:00,2027-01-06 02:00,\"\n"
  expect problem_in(text).starts_with("3: a quote")
}

test "a row whose end is a time alone isn't lost, whichever cells have the ditto marks" {
  rows = each(
    "shift,2027-01-05 08:00,17:00,\"\ncall-out,2027-01-06 01:00,02:00,\"",
    "shift,2027-01-05 08:00,\",\ncall-out,2027-01-06 01:00,\",",
    "shift,\",17:00,\ncall-out,\",02:00,",
  )
  expect problem_in("kind,start,end,note\n{rows}\n").starts_with("2: ")
}

test "two quotes are refused wherever they are, unless they're around one cell" {
  separator = each(",", ";", "\t", "|")
  names = ["kind", "start", "end", "department", "note", "bleep"]
  cells = ["call-out", "2027-01-04 08:00", each("2027-01-04 09:00", "09:00"), "Ward", "x", "7"]
  for split in 0..names.size {
    table_cells: List<Text> = [names, cells, cells, cells].flat_map(
      row => (row[split..] + row[..split]).map(each => copy each)
    )
    for closes in 0..table_cells.size {
      for opens in 0..=closes {
        var typed = copy table_cells
        typed[opens] = "\"{typed[opens]}"
        typed[closes] = "{typed[closes]}\""
        text = typed.chunks(names.size).map(row => row.join(separator)).join("\n")
        if opens == closes {
          expect parse(text, "Ward", london()).size == 3
        } else {
          expect parse(text, "Ward", london()) fails Problem { .. }
        }
      }
    }
  }
}

test "whatever a row says, it can't vanish between a stray quote above it and one of its own" (
  typed: (Text, Text, Text, Text),
  good_rows: Choice,
  rows_between: Choice,
  opens: Choice,
  closes: Choice,
) {
  (separator, line_end) = (each(",", ";", "\t", "|"), each("\n", "\r\n", "\r"))
  good: List<Text> = ["shift", "2027-01-04 08:00", "17:00", ""]
  var lost: List<Text> = [typed.0, typed.1, typed.2, typed.3]
  for edit each in lost { each = each.replace("\"", "").replace(separator, "") }

  // The quotes needn't be in one column, so long as they have three cells between them.
  var above = copy good, last = copy lost
  above[opens] = "\"{above[opens]}"
  last[closes] = "{last[closes]}\""
  if rows_between == 0 and closes + 1 < opens { return }

  before = [["kind", "start", "end", "note"].join(separator)]
    + List.filled(good_rows, good.join(separator))
  quoted = [above] + List.filled(rows_between, lost) + [last]
  text = before.join("\n") + "\n" + quoted.map(row => row.join(separator)).join(line_end)
  expect is_stray_quote_at(good_rows + 2, text)
}

test "a row between stray quotes can't vanish into a heading, or into a row that looks blank" {
  (line, text) = each(
    (1, "kind,start,end,\"\nx,y,z,\"\n"),
    (3, "\n\nkind;start;end;\"\nx;y;z;\"\n"),
    (1, "kind,start,end,end,\"\nx,y,z,,\"\n"),
    (2, "kind\tstart\tend\n\t\t\"\n\t\t\"\n"),
  )
  expect is_stray_quote_at(line, text)
}

test "a stray quote is named even if the row that it runs into has another mistake" {
  ending = each("\",a\rb", "\"theatre\"", "\",7")
  expect is_stray_quote_at(
    2,
    "kind,start,end,note\nshift,2027-02-01 08:00,17:00,\"\nx,y,z,{ending}",
  )
}

test "a quote that's never closed is refused by its line" {
  expect problem_in("kind,start,end,note\nshift,2027-02-01 08:00,17:00,\"\nx,y,z,\n")
    == "2: a quote isn't closed"
}

test "a mistake above two stray quotes is still the one that's reported" {
  row = each("leave,2027-02-01 08:00,17:00", "shift,2027-02-01 08:00")
  expect problem_in("{header}{row}\nshift,\",\nx,y,\"\n") == problem_in("{header}{row}\n")
}

// Notes of several lines

test "a note of several lines may mention a duty or a time" {
  note = each(
    "swapped with\nshift",
    "call-out\n03:00",
    "bleeped\n2027-01-04 03:00\nleft\n2027-01-04 04:00",
    "shift,\n2027-01-04 03:00",
    "was shift,2027-01-04 08:00,2027-01-04 09:00",
  )
  text = "kind,start,end,note\nshift,2027-01-04 08:00,2027-01-04 09:00,\"{note}\""
  expect parse(text, "Ward", london()).map(duty => duty.note) == [note]
}

test "a note is refused if it has several lines and two of the file's separators" {
  (separator, note, is_accepted) = each(
    (",", "Busy day,\nleft on time", true),
    (",", "Ward, clinic, theatre", true),
    (",", "Ward, clinic,\ntheatre", false),
    (";", "Ward, clinic,\ntheatre", true),
    (",", "a, b, c\nshift, d, e", false),
  )
  text = "kind,start,end,note\nshift,2027-02-01 08:00,17:00,".replace(",", separator) + "\"{note}\""
  if is_accepted {
    expect parse(text, "Ward", london()).map(duty => duty.note) == [note]
  } else {
    expect is_stray_quote_at(2, text)
  }
}

test "a note with a semicolon on each of its lines doesn't change the separator" {
  note = "three patients:\nbed 1; review\nbed 2; bloods\nbed 3; theatre\nhome at four"
  text = "kind,start,end,note\ncall-out,2027-01-04 02:00,2027-01-04 04:00,\"{note}\"\n"
  expect parse(text, "Ward", london()).map(duty => duty.note) == [note]
}

test "whatever separators a note has on its lines, the header decides which one is used" (
  lines: List<(Choice, Choice)>,
) {
  marks: List<Text> = [",", ";", "\t", "|"]
  note = lines.map(((which, count)) => "a" + "{marks[which]}b".repeat(count)).join("\n")
  separator = marks[each(0..marks.size)]
  header_row = ["kind", "start", "end", "note"].join(separator)
  row = ["shift", "2027-01-04 08:00", "2027-01-04 09:00", "\"{note}\""].join(separator)
  text = "{header_row}\n{row}\n"
  if lines.size > 1 and note.count(separator) >= 2 {
    expect is_stray_quote_at(2, text)
  } else {
    expect parse(text, "Ward", london()).map(duty => duty.note) == [note]
  }
}
