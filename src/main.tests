// These tests run the real main on a fake terminal. Time is simulated, so waiting takes no time.
import sockets { FakeSignals }
import system { FakeDisk, FakeEnv, FakeLog, FakeStdin, FakeStdout }
import unix { FakeTerminal }
import extra/tui
import ./example
import ./samples { agreement_text }

const schedule_header = "kind,start,end\n"

fn disk_with_files() -> FakeDisk {
  var disk = FakeDisk.new()
  disk.files["mine.txt"] = agreement_text("at least 11h of rest in any 24h\n").into_bytes()
  disk.files["Ward.csv"] = concat([schedule_header, "shift,2027-01-04 20:00,2027-01-05 08:00\n"])
  disk.files["Clinic.csv"] = concat([schedule_header, "shift,2027-01-05 13:00,2027-01-05 17:00\n"])
  disk
}

with Env = FakeEnv { vars: Map(), arguments: ["mine.txt", "Ward.csv", "Clinic.csv"] },
  Fs, Disk = disk_with_files(),
  Log = FakeLog.new(),
  Signals = FakeSignals.new(),
  Stdin = FakeStdin { input: [], stays_open: true },
  Stdout, Console = FakeStdout.new(),
  Terminal = FakeTerminal.new()

// Plays the output on a terminal emulator, up to where the program gives the screen back.
fn last_screen() -> Text {
  var screen = tui.Pane.new(80, 24, 0)
  (shown, _) = Stdout.out.cut_bytes("\x1b[?1049l")
  _ = screen.push(shown)
  screen.frame(0).text()
}

// Runs the program, which has to exit with 1 before it shows anything, and returns its message.
fn refusal() -> Text {
  Stdin.after(1s, "q")
  expect main() == 1 and Stdout.out.is_empty() and Log.lines.size == 1
  Log.lines[0]
}

// Makes this a schedule's only row, which has to be refused by its line, and returns the reason.
fn refusal_of_row(row: Str, header: Str = schedule_header) -> Text {
  Fs.files["Ward.csv"] = concat([header, row])
  (message, place) = (refusal(), "rest: Ward.csv:2: ")
  expect message.starts_with(place)
  message.trim_prefix(place)
}

// This night lasts 13h30 in London, and 12h30 where the clocks don't change in it.
fn write_long_night(clocks: Str) {
  limits = agreement_text("at most 13h of work in any 24h\n", clocks: clocks)
  Fs.files["mine.txt"] = copy limits.bytes
  Fs.files["Ward.csv"] = concat([schedule_header, "shift,2026-10-24 20:00,2026-10-25 08:30\n"])
  Env.arguments = ["mine.txt", "Ward.csv"]
}

type Ending = Int where 0 <= it <= 3

// The terminal

test "q quits, and the terminal is put back" {
  // If the q were lost, the program would rightly keep running.
  run_as_written()
  Stdin.after(2s, "q")
  expect main() == 0 and Terminal.mode is :normal
  expect last_screen().contains("1 breach")
}

test "Ctrl-C isn't a success" {
  run_as_written()
  Stdin.after(1s, "\x03")
  expect main() == 130
}

test "the terminal is put back after SIGTERM" {
  run_as_written()  // If the signal were lost, the program would rightly keep running.
  Signals.after(1s, :term)
  _ = main()
  expect Terminal.mode is :normal and Signals.exit_signal == :term
}

test "it says so if there's no terminal" {
  Terminal.attached = false
  expect main() == 1 and Log.lines.any(line => line.contains("can't use the terminal"))
}

// Loading the files

test "schedules are read and shown by the agreement's clocks" {
  run_as_written()
  limits = agreement_text("at most 12h of work in any 24h\n", clocks: "America/New_York")
  Fs.files["mine.txt"] = copy limits.bytes

  // This night has an extra hour in New York, and not in London.
  Fs.files["Ward.csv"] = concat([schedule_header, "shift,2026-10-31 20:00,2026-11-01 08:00\n"])
  Stdin.after(1s, "n")
  Stdin.after(2s, "q")
  expect main() == 0
  expect last_screen().contains("13h of work, 1h over: Sat 31 Oct 09:00 EDT – Sun 1 Nov 08:00 EST")
  expect last_screen().contains("Sun 1 Nov 2026 07:59 EST")
}

test "every schedule's duties are loaded, under its file's name, even after an empty one" {
  Fs.files["Leave.csv"] = copy schedule_header.bytes
  Env.arguments = ["mine.txt", "Clinic.csv", "Leave.csv", "Ward.csv"]
  audit = load(cli.read<Options>("rest"))
  expect audit.duties.map(duty => (duty.department, duty.span.length()))
    == [("Ward", 720), ("Clinic", 240)]
}

test "every kind of duty and every limit reaches the audit" {
  Env.arguments = ["agreement.txt"]
  for name in ["Emergency", "Surgery", "Medicine", "Paediatrics", "call-outs"] {
    Env.arguments.push("{name}.csv")
  }

  for name in Env.arguments { Fs.files[name] = copy example.text_of(name).bytes }
  (loaded, expected) = (load(cli.read<Options>("rest")), example.year())
  expect loaded.duties == expected.duties and loaded.breaches == expected.breaches
  expect loaded.agreement.limits == expected.agreement.limits
}

test "a department is named after its file" {
  expect department_of(each("Surgery", "Surgery.csv", "../2026.27/Surgery.csv")) == "Surgery"
}

test "a missing schedule isn't skipped" {
  _ = Fs.files.swap_remove("Clinic.csv")
  expect refusal() == "rest: Clinic.csv: no such file or folder"
}

test "it says so if there are no duties" {
  for name in ["Ward.csv", "Clinic.csv"] { Fs.files[name] = copy schedule_header.bytes }
  expect refusal() == "rest: the schedules don't list any duties"
}

test "a line that isn't UTF-8 is named" {
  // A spreadsheet may save an accent as this one byte.
  row = "shift,2027-01-05 13:00,2027-01-05 17:00"
  accent: [u8] = [0xe9]
  Fs.files["Clinic.csv"] = concat(["kind,start,end,note\r\n{row},é\r\n{row},caf", accent, "\r\n"])
  expect refusal() == "rest: Clinic.csv:3: this line isn't UTF-8 text"
}

test "a line that isn't UTF-8 is named in an agreement whose lines end in CR" {
  accent: [u8] = [0xe9]
  Fs.files["mine.txt"] = concat(["clocks: UTC\ron-call: rest\r# caf", accent, "\r"])
  expect refusal() == "rest: mine.txt:3: this line isn't UTF-8 text"
}

test "a bad byte is given the same line as any other mistake there" (endings: List<Ending>) {
  before = endings.map(ending => ["\n", "\r\n", "\r", "# é\n"][ending]).join("")
  bad: [u8] = [0xe9]
  _ = agreement.parse("{before}nonsense") catch mistake {
    expect as_text(concat([before, bad, "\n"])) fails Problem { line: mistake.line, .. }
    return
  }

  panic("nonsense is refused")
}

// Mistakes in the agreement

test "a mistake in the agreement is reported, with its line if it has one" {
  (text, message) = each(
    ("clocks: UTC\non-call: maybe", "mine.txt:2: on-call has to be work, rest or neither"),
    ("on-call: rest", "mine.txt: add a line such as `clocks: Europe/London`"),
  )
  Fs.files["mine.txt"] = copy text.bytes
  expect refusal() == "rest: {message}"
}

test "clocks such as GMT are refused, and can't hide a long night" {
  name = each("GMT", "GMT0", "EST", "MST", "Etc/GMT", "Etc/GMT+1", "Greenwich", "CET", "Japan")
  write_long_night(name)
  advice = "name your city's zone, such as Europe/London"
  expect refusal() == "rest: mine.txt:1: `{name}` may not follow your clocks: {advice}"
}

test "UTC and the zone of a place are accepted, and the night is too long only in London" {
  run_as_written()
  name = each("UTC", "Etc/UTC", "Atlantic/Reykjavik", "US/Eastern", "Europe/London")
  write_long_night(name)
  Stdin.after(1s, "n")
  Stdin.after(2s, "q")
  expect main() == 0
  if name == "Europe/London" {
    expect last_screen().contains("1 breach") and last_screen().contains("13h30 of work")
  } else {
    expect last_screen().contains("0 breaches")
  }
}

test "a mistake about runs is refused by its line" {
  line = each(
    "at most 4 lates in a row",
    "nights have 2h of work between 22:00 and 06:00",
    "lates have 1h of work between 20:00 and 24:00",
    "lates have 3h01 of work between 20:00 and 23:00",
    "at most 0 nights in a row",
    "at least 46h of rest after 1001 or more nights",
  )
  Fs.files["mine.txt"] = agreement_text(example.night_lines + line).into_bytes()
  expect refusal().starts_with("rest: mine.txt:6: ")
}

test "an agreement with a definition and no limit is refused" {
  definition = example.night_lines.lines()[0]
  Fs.files["mine.txt"] = agreement_text(definition).into_bytes()
  expect refusal().starts_with("rest: mine.txt: add a limit")
}

// Mistakes in a schedule, as she meets them. The schedule*.tests files try each rule in full.

test "a mistake is reported with its file and line, and nothing is shown" {
  Fs.files["Clinic.csv"] = concat([schedule_header, "shift,2027-01-05 13:00,2027-01-05 12:00\n"])
  expect refusal() == "rest: Clinic.csv:2: a duty has to end after it starts"
}

test "an end that isn't HH:MM or a full one is refused by its line" {
  end = each("8:30", "0830", "08:60", "24:01", "08:30:00", "08:30+00:00", "20:00-08:30", "")
  expect refusal_of_row("shift,2027-02-01 20:00,{end}").starts_with("`{end}` isn't a date and time")
}

test "a start still needs its date, and a full end isn't moved to the next day" {
  (row, reason) = each(
    ("shift,20:00,2027-02-02 08:30", "isn't a date and time"),
    ("shift,2027-02-01 20:00,2027-02-01 08:30", "has to end after it starts"),
  )
  expect refusal_of_row(row).contains(reason)
}

test "a time alone is refused after a start in UTC, in summer" {
  expect refusal_of_row("shift,2027-07-01 19:00Z,08:30").contains("write the full end")
}

test "a time alone is refused beside a column with the end's date" {
  heading = each("end date", "End_Date", "end-date", "EndDate")
  expect refusal_of_row("shift,2027-02-05 20:00,08:00,2027-02-08\n", "kind,start,end,{heading}\n")
    == "an end's date isn't read from a column of its own: "
      + "write the full end, with its date, under `end`"
}

test "a row's mistakes are looked for in its kind, its `end date`, its start and then its end" {
  (cells, reason) = each(
    ("leave,soon,08:00", "`leave` has to be shift, on-call or call-out"),
    ("shift,soon,08:00", "an end's date isn't read from a column of its own"),
    ("shift,soon,8:00", "`soon` isn't a date and time"),
    (
      "shift,2027-07-01 19:00Z,8:00",
      "`8:00` isn't a date and time, such as 2026-10-25 08:00, or a time",
    ),
  )
  expect refusal_of_row("{cells},2027-07-04", "kind,start,end,end date\n").starts_with(reason)
}

test "a mistyped row between two ditto marks is refused, by the line of the first" {
  row = each(
    "call-out,2027-02-02 1:00,02:00",
    "callout,2027-02-02 01:00,2027-02-02 02:00",
    "call-out,02/02/2027 01:00,02:00",
    "x,y,z",
  )
  text = "kind,start,end,note\n"
    + "shift,2027-02-01 08:00,17:00,\"\n"
    + "{row},\"\n"
    + "shift,2027-02-02 08:00,17:00,\n"
  Fs.files["Ward.csv"] = copy text.replace(",", each(",", ";")).bytes
  expect refusal()
    == "rest: Ward.csv:2: a quote in this row runs on over what may be another row: "
      + "remove the stray quote, or put the cell on one line"
}
