// A Session runs the view with no terminal.
import ./agreement { Agreement, Limit }
import ./audit { Audit }
import ./example
import ./lengths { hour }
import ./samples { duty, london, span }
import ./schedule { Duty }

fn render(edit session: ui.Session, edit app: App) -> Text {
  session.render((edit provider) => with ui.View = edit provider { show(edit app) }).text()
}

// Returns the text on the screen after these keys are typed.
fn screen_after(keys: Str, audit: Audit = example.year(), size: (Int, Int) = (80, 24)) -> Text {
  var app = App(audit), session = ui.Session.new(size)
  _ = render(edit session, edit app)
  session.send_keys(keys)
  render(edit session, edit app)
}

// Returns what's drawn to the right of a name.
fn row_named(screen: Str, name: Str) -> Text {
  line =
    screen.lines().first_where(each => each.starts_with(name)) else panic("no {name} in {screen}")
  line.trim_prefix(name).trim()
}

test "it opens on the whole year, with every rotation on one timeline" {
  screen = screen_after("")
  expect screen.contains("Wed 5 Aug 2026 00:00 BST") and screen.contains("15 breaches")
  expect row_named(screen, "Rotation") == "▏Emergency   ▏Surgery     ▏Medicine    ▏Paediatrics"
  expect row_named(screen, "Call-outs").count("▁") == 5  // even the one of 15 minutes
}

test "it zooms to one night, where a call-out splits the rest, and back to the year" {
  to_the_night = "l".repeat(16) + "m" + "ll" + "d"
  screen = screen_after(to_the_night)
  expect screen.contains("20m a column") and screen.contains("Fri 27")
  expect row_named(screen, "Call-outs") == "▄████"
  expect row_named(screen, "Unbroken rest").replace("·", "") == "8h10     5h20"
  expect screen_after(to_the_night + each("y", "-".repeat(12))).contains("7d a column")
}

test "a terminal that's too small says so" {
  expect screen_after("", size: each((59, 24), (80, 17))).contains("at least 60 by 18")
}

fn audit_of(duties: [Duty], take limits: List<Limit>) -> Audit {
  Audit(duties, Agreement { zone: london(), on_call: :rest, limits })
}

test "a breach of one minute crosses the line, even with the whole year on the screen" {
  limit = Limit { measure: :work, amount: 13 * hour, window: 24 * hour }
  extra = each(0, 1)
  long_day = Duty { ..duty(:shift, 0, 1), span: span(4000 * hour, 4013 * hour + extra) }
  screen =
    screen_after("", audit_of([duty(:shift, 0, 8), long_day, duty(:shift, 8700, 8708)], [limit]))
  expect row_named(screen, "≤13h work/24h").replace("_", "") == "▁".repeat(extra)
  expect screen.contains(" 8h at cursor")
}

test "charts that don't fit can be turned to" {
  limits =
    List.filled_by(9, at => Limit { measure: :work, amount: (at + 1) * hour, window: 24 * hour })
  audit = audit_of([duty(:shift, 0, 1)], limits)
  expect screen_after("", audit).contains("more charts")
    and not screen_after("", audit).contains("≤9h")
  expect screen_after("c".repeat(8), audit).contains("≤9h work/24h")
}

test "a jump highlights the window and the duties that broke the rest, until Esc" {
  screen = screen_after("nnnnn")
  expect screen.contains("Fri 27 Nov 2026 07:59 GMT")
  expect row_named(screen, "Breaches") == "╞" + "═".repeat(22) + "!"
  expect row_named(screen, "Call-outs") == "▓▓"
  expect row_named(screen, "Shifts").count("▓") == 18    // both days, at an hour a column
  expect not row_named(screen, "On call").contains("▓")  // since this agreement counts it as rest
  expect not screen_after("nnnnn\x1b").contains("▓")
}

const down = "\x1b[B"

test "a breach at a join names both departments, and its duties can be scrolled" {
  screen = screen_after("nnn")
  expect screen.contains("Breach 3 of 15: at most 72h of work in any 7d")
  expect screen.contains("80h of work, 8h over: Fri 30 Oct 20:30 – Fri 6 Nov 20:30")
  expect screen.contains("7 duties in Emergency + Surgery")
  expect screen.contains("Sat 31 Oct 20:00 – Sun 1 Nov 08:30") and not screen.contains("long day")
  expect screen_after("nnn" + down.repeat(4)).contains("long day")
}

test "a breach of rest gives the longest break, and a night's real length" {
  expect screen_after("nnnnn").contains("33h between full rests, longest break 8h10. 3 duties")
  expect screen_after("n").contains("13h30  Sat 24 Oct 20:00 BST – Sun 25 Oct 08:30 GMT")
}

test "a shift that's partly in the window says how much counts" {
  limit = Limit { measure: :work, amount: 13 * hour, window: 24 * hour }
  screen = screen_after("n", audit_of([duty(:shift, 0, 10), duty(:shift, 20, 30)], [limit]))
  expect screen.contains("14h of work, 1h over") and screen.contains("4h of 10h")
}

test "with no breach selected, it says what's at the cursor" {
  expect screen_after("").contains("Wed 5 Aug 08:00 – 17:00")
  expect screen_after("nnnnn\x1b").contains("from home")
  expect screen_after("nd" + "l".repeat(9) + "\x1b")
    .contains("No duties. Rest of 95h30: Sun 25 Oct 08:30")
}
