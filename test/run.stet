// Types into the built program, PROGRAM, on a terminal of its own, and checks what it draws.
import exec
import io
import net
import settings
import tasks
import time
import extra/tui

// Plays the program's output on `screen`, which is a terminal emulator, until that shows `text`.
fn wait_for(terminal: net.Conn, edit screen: tui.Pane, text: Str) {
  while not screen.frame(0).text().contains(text) {
    output = tasks.limit_waits(30s, () => terminal.next()) catch _ { none }
    _ = screen.push(output else panic("it didn't show {text}, but {screen.frame(0).text()}"))
  }
}

// Runs the program on these limits and this schedule. Each step has keys to type, and what they
// should bring up.
fn play(limits: Str, schedule: Str, steps: [(Str, Str)]) {
  io.save("mine.txt", "clocks: Europe/London\non-call: rest\n{limits}\n")
  io.save("Ward.csv", "kind,start,end\n{schedule}")
  program = settings.program("PROGRAM") else panic("PROGRAM isn't set")
  options = exec.Start {
    input: :terminal,
    output: :terminal,
    rows: 24,
    columns: 80,
    input_permit: exec.any_input(),
  }

  :started(child) = exec.start("{program} mine.txt Ward.csv", options) else panic("it didn't start")
  terminal = Exec.stream(child, :input) else panic("it has no terminal")
  var screen = tui.Pane.new(80, 24, 0)
  wait_for(terminal, edit screen, "1 breach")
  for (keys, expected) in steps {
    terminal.add(keys.bytes)
    wait_for(terminal, edit screen, expected)
  }

  terminal.add("q".bytes)

  // Read to the end, since it can't end while the terminal's buffer is full.
  while tasks.limit_waits(10s, () => terminal.next()) is not none {}
  if not exec.wait_for_end(child) is :exited(0) { panic("it didn't end cleanly") }
}

// Far more than a career: 200,000 working days, with one broken night among them.
fn huge_schedule(has_short_ends: Bool = false) -> Text {
  var rows = "call-out,2300-01-10 01:00,2300-01-10 01:01\n"
  for day in 0..200_000 {
    date = time.Date.from_day_number(day)
    end = if has_short_ends { "17:00" } else { "{date} 17:00" }
    rows.add("shift,{date} 09:00,{end}\n")
  }

  rows
}

fn main() {
  daily_rest = "at least 11h of rest in any 24h"
  long_night = "shift,2026-10-24 20:00,2026-10-25 08:30\n"
  play(daily_rest, long_night, [("n", "30m short"), ("d", "01:00 GMT")])

  huge = huge_schedule()
  for schedule in [huge, huge_schedule(has_short_ends: true)] {
    play(daily_rest, schedule, [
      ("n", "longest break 8h"),
      ("y", "3334d a column"),
      ("b", "10 Jan 2300 09:00"),
    ])
  }

  // Every duty is part of this one breach. The End key scrolls to the last of them.
  play("at most 40h of work in any 7d", huge, [
    ("n", "others in Ward"),
    ("\x1b[F", "░ shift"),
    ("b", "Window ends"),
  ])

  // Those days are all one run, which only the end of the schedule stops.
  days = "days have 8h of work between 07:00 and 19:00\n"
  play(days + "at most 1000 days in a row\nat least 46h of rest after 1 or more days", huge, [
    ("n", "200000 in a row, 199000 over"),
    ("b", "Window ends"),
  ])

  // The longest duty that can be written has a night on every date.
  nights = "nights have 3h of work between 23:00 and 06:00\nat most 4 nights in a row"
  play(nights, "shift,0000-01-01 12:00Z,9999-12-31 12:00Z\n", [("n", "3652424 in a row")])
}
