// Runs the whole view with no terminal, and reads the text on its screen.
import extra/term_ui as ui
import ./app { App }
import ./audit { Audit }
import ./example
import ./view

pub const down = "\x1b[B"
pub const escape = "\x1b"

// Columns or rows beyond those of the smallest screen.
pub type Spare = Int where 0 <= it <= 30

// `screen` is drawn again after each step.
pub data Viewer { app: App, session: ui.Session, screen: Text = "" }

pub fn Viewer.new(take audit: Audit, size: (Int, Int) = (80, 24)) -> Viewer {
  var viewer = Viewer { app: App(audit), session: ui.Session.new(size) }
  viewer.draw()
  viewer
}

pub fn Viewer.draw(edit self) {
  frame = @session.render((edit provider) => with ui.View = edit provider { view.show(edit @app) })
  @screen = frame.text()
}

pub fn Viewer.press(edit self, keys: Str) {
  @session.send_keys(keys)
  @draw()
}

pub fn Viewer.resize(edit self, size: (Int, Int)) {
  @session.resize(size)
  @draw()
}

// Returns the text on the screen after these keys are typed.
pub fn screen_after(keys: Str, audit: Audit = example.year(), size: (Int, Int) = (80, 24)) -> Text {
  var viewer = Viewer(audit, size)
  viewer.press(keys)
  viewer.screen
}

// Returns what's drawn to the right of a name.
pub fn row_named(screen: Str, name: Str) -> Text {
  line =
    screen.lines().first_where(each => each.starts_with(name)) else panic("no {name} in {screen}")
  line.trim_prefix(name).trim()
}

pub fn listed_duties(screen: Str) -> List<Text> {
  screen.lines()
    .filter(line => line.starts_with("▓ ") or line.starts_with("░ "))
    .map(line => copy line)
}

pub fn marks_of(rows: [Text]) -> Text { rows.map(row => row.cut(' ').0).join("") }

// Returns the screen after a jump to the only breach, which is of a limit on runs.
pub fn only_run_breach(audit: Audit) -> Text {
  screen = screen_after("n", audit, (100, 40))
  expect screen.contains("Breach 1 of 1: ") and not screen.contains("Broken for")
  screen
}

pub fn has_no_breach(audit: Audit) -> Bool { screen_after("", audit).contains(" 0 breaches") }
