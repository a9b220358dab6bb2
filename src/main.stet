// rest AGREEMENT SCHEDULE...
//
// Loads a worker's agreement and schedules, and shows them on one timeline until she quits.
import cli
import io
import screen_io { ScreenIo }
import system
import terminal
import extra/term_ui as ui
import ./agreement
import ./app { App }
import ./audit { Audit }
import ./problem { Problem }
import ./schedule { Duty }
import ./view

// Shows a year of rotations on one timeline, and finds each breach of your rest limits.
data Options {
  agreement: cli.File,   // your time zone, what on-call counts as, and your limits
  schedules: Schedules,  // CSV files of shifts, on-call periods and call-outs
}

type Schedules = List<cli.File> where it.size > 0

Options is cli.Cli { agreement as "AGREEMENT", schedules as "SCHEDULE" }

type LoadError { message: Text }

// How long the program has to finish after a signal such as SIGTERM.
const time_to_stop = 5s

fn as_text(bytes: [u8]) -> Str {
  if bytes.utf8() is some(text) { return text }
  plain = agreement.with_lf_endings(bytes)
  index = plain.split('\n').list().find_where(line => line.utf8() is none)
    else panic("a line break is never inside a character")
  fail Problem { line: index + 1, message: "this line isn't UTF-8 text" }
}

fn parse_file<T: Owned>(file: cli.File, parse: fn(Str) -> T fails Problem) -> T {
  bytes = io.read(file.path()) catch e { fail LoadError { message: "{e.unquoted()}" } }
  parse(as_text(bytes)) catch problem {
    line = if problem.line is some(number) { ":{number}" } else { "" }
    fail LoadError { message: "{file.text()}{line}: {problem.message}" }
  }
}

// A schedule's department is the name of its file, such as Surgery for rotas/Surgery.csv.
fn department_of(path: Str) -> Str {
  (_, after_folders) = path.cut_last('/')
  (stem, _) = (after_folders else path).cut_last('.')
  stem
}

fn load(options: Options) -> Audit {
  agreed = parse_file(options.agreement, text => agreement.parse(text))
  var duties = List<Duty>()
  for file in options.schedules {
    department = department_of(file.text())
    duties.append(parse_file(file, text => schedule.parse(text, department, agreed.zone)))
  }

  if duties.is_empty() {
    fail LoadError { message: "the schedules don't list any duties" }
  }

  Audit(duties, agreed)
}

// Takes over the terminal, runs the view until it ends, and then puts the terminal back.
fn run_on_screen(audit: Audit) -> ui.Ending {
  var app = App(audit)
  (ending, received) = terminal.full_screen(time_to_stop, screen => with ScreenIo = screen.io() {
    options = ui.Options { uses_mouse: false }
    ui.run(edit app, options, (edit draft, edit provider) => with ui.View = edit provider {
      view.show(edit draft)
    })
  })

  // If a signal stopped the program, it exits by that signal once main has returned.
  if received is some(signal) { Signals.exit_with_signal(signal) }
  ending
}

fn main() -> u8 {
  options = cli.read<Options>("rest") catch e { return cli.report(e) }
  audit = load(options) catch e {
    return io.report(1, "rest: {system.unquoted_line(e.message)}")
  }

  ending = run_on_screen(audit) catch e { return io.report(1, "rest: can't use the terminal: {e}") }
  match ending {
    :quit => 0
    :interrupted => 130  // as a shell reports Ctrl-C
  }
}
