// Duties, and the CSV files that list them.
import csv
import zone { Zone }
import ./problem { Problem }
import ./time_parser { End }
import ./timeline { Span }

pub table Kind | wording: Str {
  shift        | "shift"
  on_call      | "on-call"
  call_out     | "call-out"
}

pub data Duty { kind: Kind, span: Span, department: Text, note: Text = "" }

// Reads rows with a kind, a start and an end, and perhaps a department and a note. A row that names
// no department belongs to `usual_department`.
pub fn parse(text: Str, usual_department: Str, clocks: Zone) -> List<Duty> {
  // If none of them fits, the guess just decides which mistake is reported.
  separator =
    separators.first_where(each => has_kind_column(text, each)) else csv.guess_separator(text)
  parse_rows(text, separator, usual_department, clocks) catch csv.ParseError(e) {
    refuse_quoted_rows_up_to(e.line, text, separator)
    fail Problem { line: e.line, message: "{e.kind.message()}" }
  }
}

const separators: [csv.Separator] = [',', ';', '\t', '|']

fn column_name(heading: Str) -> Text { heading.trim().lower_ascii() }

fn is_end_date(column: Str) -> Bool {
  column.char_list().filter(char => not (char.is_space() or char is '-' | '_'))
    == "enddate".char_list()
}

fn has_kind_column(text: Str, separator: csv.Separator) -> Bool {
  reader = csv.named_reader(text, separator) catch _ { return false }
  reader.names.any(heading => column_name(heading) == "kind")
}

fn parse_rows(
  text: Str,
  separator: csv.Separator,
  usual_department: Str,
  clocks: Zone,
) -> List<Duty> {
  var reader = csv.named_reader(text, separator)
  refuse_quoted_rows(reader.names, separator, reader.line)
  reader.rename_columns(column_name)
  for name in ["kind", "start", "end"] {
    if not reader.names.has(name) {
      fail Problem { message: "the first row has to name a column `{name}`" }
    }
  }

  end_dates = reader.names.filter(name => is_end_date(name))
  var duties = List<Duty>()
  while reader.next() {
    refuse_quoted_rows(reader.row, separator, reader.line)
    if reader.row.all(each => each.is_blank()) { continue }  // as a spreadsheet saves an empty row
    duty = parse_duty(reader, end_dates, usual_department, clocks) catch e {
      fail Problem { ..e, line: reader.line }
    }

    duties.push(duty)
  }

  duties
}

// Two stray quotes, such as ditto marks, make one cell of all that's between them. That's valid
// CSV, but a duty would be lost in it. A row has at least three cells, and so two separators.
fn refuse_quoted_rows(cells: [Text], separator: csv.Separator, line: Int) {
  for text in cells {
    if (text.has('\n') or text.has('\r')) and text.bytes.count(byte => byte == separator) >= 2 {
      fail Problem {
        line,
        message: "a quote in this row runs on over what may be another row: "
          + "remove the stray quote, or put the cell on one line",
      }
    }
  }
}

// Stray quotes may be why a row isn't valid CSV. A reader with no names gives its cells, however
// many it has, as far as they can be read.
fn refuse_quoted_rows_up_to(last_line: Int, text: Str, separator: csv.Separator) {
  var reader = csv.reader(text, separator), is_whole = true
  while is_whole {
    is_whole = reader.next() catch _ { false }
    if reader.line > last_line { return }
    refuse_quoted_rows(reader.row, separator, reader.line)
  }
}

// `end_dates` names the columns in which she may have put the end's date.
fn parse_duty(reader: csv.Reader, end_dates: [Text], usual_department: Str, clocks: Zone) -> Duty {
  word = cell(reader, "kind")
  kind = Kind.all.first_where(each => word.equals_no_case_ascii(each.wording))
    else fail Problem { message: "`{word}` has to be shift, on-call or call-out" }
  end = End(cell(reader, "end"))
  has_end_date = end_dates.any(column => not cell(reader, column).is_blank())
  if has_end_date and end.is_time_alone() {
    fail Problem {
      message: "an end's date isn't read from a column of its own: "
        + "write the full end, with its date, under `end`",
    }
  }

  span = time_parser.parse_span(cell(reader, "start"), end, clocks)
  named = cell(reader, "department")
  department = if named.is_empty() { usual_department } else { named }
  Duty { kind, span, department, note: cell(reader, "note") }
}

// An optional column that's left out reads as empty.
fn cell(reader: csv.Reader, column: Str) -> Str { (reader.get(column) else "").trim() }
