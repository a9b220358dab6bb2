// A Session runs the view with no terminal.
import ./audit { Audit }
import ./example

fn render(edit session: ui.Session, edit app: App) -> Text {
  session.render((edit provider) => with ui.View = edit provider { show(edit app) }).text()
}

// Returns the text on the screen after these keys are typed.
fn screen_after(keys: Str, audit: Audit = example.year(), size: (Int, Int) = (80, 24)) -> Text {
  var app = App(audit), session = ui.Session.new(size)
  _ = render(edit session, edit app)
  session.send_keys(keys)
  render(edit session, edit app)
}

// Returns what's drawn to the right of a name.
fn row_named(screen: Str, name: Str) -> Text {
  line =
    screen.lines().first_where(each => each.starts_with(name)) else panic("no {name} in {screen}")
  line.trim_prefix(name).trim()
}

test "it opens on the whole year, with every rotation on one timeline" {
  screen = screen_after("")
  expect screen.contains("Wed 5 Aug 2026 00:00 BST") and screen.contains("15 breaches")
  expect row_named(screen, "Rotation") == "▏Emergency   ▏Surgery     ▏Medicine    ▏Paediatrics"
  expect row_named(screen, "Call-outs").count("▁") == 5  // even the one of 15 minutes
}

test "it zooms to one night, where a call-out splits the rest, and back to the year" {
  to_the_night = "l".repeat(16) + "m" + "ll" + "d"
  screen = screen_after(to_the_night)
  expect screen.contains("20m a column") and screen.contains("Fri 27")
  expect row_named(screen, "Call-outs") == "▄████"
  expect row_named(screen, "Unbroken rest").replace("·", "") == "8h10     5h20"
  expect screen_after(to_the_night + each("y", "-".repeat(12))).contains("7d a column")
}

test "a terminal that's too small says so" {
  expect screen_after("", size: each((59, 24), (80, 17))).contains("at least 60 by 18")
}
