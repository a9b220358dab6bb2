// The list of all the breaches, and the help.
import extra/term_ui as ui
import extra/tui
import ./agreement { Limit }
import ./app { App }
import ./details
import ./lengths
import ./plot
import ./time_format

const help_text = """
  ← → h l   move the cursor     [ ]    turn the page
  + -       zoom in and out     y m w  year, month, week
  d         one night           c      turn the charts
  n p       jump to a breach    b      list the breaches
  ↑ ↓       scroll the duties   Esc    clear the breach

  !         a breach, at the end of its worst window
  ╞═══      the selected breach's worst window
  ▓         the duties that contribute to it
  ░         duties only in its other windows, or its run
  ____      a limit, which a bar crosses if it's broken
  A bar shows the worst window that ends in its column.
  Taller is worse: more work, or less full rest.
  A full rest is unbroken, and as long as the limit asks.

  nights have 3h of work between 23:00 and 06:00
    Such dates count, and consecutive ones are a run.
  at most 4 nights in a row
    A bar shows each date's place in its run.
  at least 46h of rest after 1 or more nights
    It's owed from when the run's unbroken work ends.
  """

pub fn show(edit app: App, rows: Int) {
  match app.dialog {
    :closed => {}
    :help => show_help(edit app, rows)
    :breaches(row) => breach_list(edit app, row)
  }
}

fn show_help(edit app: App, screen_rows: Int) {
  lines = help_text.lines()
  rows = min(lines.size, screen_rows - 3)  // The borders and the keys take the others.
  title = if rows < lines.size {
    "Keys and marks (↓ for nights in a row)"
  } else {
    "Keys and marks"
  }

  ui.dialog("help", title, width: :fixed(60), () => {
    ui.scroll_list("text", lines.size, height: :fixed(rows), at => ui.label(lines[at]))
    if ui.is_pressed(:char('?')) { app.dialog = :closed }
    handle_keys(edit app)
  })
}

// What a limit's breaches are found in.
fn scope(limit: Limit) -> Text {
  match limit {
    :rolling(rolling) => lengths.in_natural_units(rolling.window)
    :runs(runs) => runs.kind.name
  }
}

fn breach_columns(app: App) -> List<ui.TableColumn> {
  var window_width = 4
  for limit in app.audit.agreement.limits {
    window_width = max(window_width, tui.display_width(scope(limit)))
  }

  // The rest after a run may end in a year of five digits.
  last_end = breach_cell(app, app.audit.breaches.size - 1, 0)
  end_width = "31 ".size + (last_end.cut(' ').1 else panic("it starts with a day")).size

  // A name may be wider than what the borders, the gaps and the scroll bar leave of the screen.
  window_width = min(window_width, plot.gutter + app.viewport.columns - end_width - 8)
  [
    ui.TableColumn { title: "Window ends", width: :fixed(end_width), align: :right },
    ui.TableColumn { title: "In", width: :fixed(window_width), align: :right },
    ui.TableColumn { title: "Found", width: :fixed(31) },
    ui.TableColumn { title: "Departments", width: :fill },
  ]
}

fn breach_list(edit app: App, row: Size) {
  count = app.audit.breaches.size
  ui.dialog("breaches", "Breaches", width: :percent(100), height: :percent(80), () => {
    if count == 0 {
      ui.label("No limit is broken in any window.")
    } else {
      columns = breach_columns(app)
      chosen = ui.table_list("list", columns, count, row, (at, column) => {
        ui.label(breach_cell(app, at, column), align: columns[column].align)
      })

      app.dialog = :breaches(chosen)
      if ui.is_pressed(:enter, help: "show") {
        app.jump_to(chosen)
        app.dialog = :closed
      }
    }

    if ui.is_pressed(:char('b')) { app.dialog = :closed }
    handle_keys(edit app)
  })
}

fn breach_cell(app: App, at: Size, column: Size) -> Text {
  breach = app.audit.breaches[at]
  match column {
    0 => time_format.format(app.clocks(), "%-d %b %Y %R", breach.window().end)
    1 => scope(breach.limit())
    2 => details.outcome(breach)
    else => details.departments(app.audit.contributors(breach))
  }
}

// A dialog takes every key, so it has to offer the ways out itself.
fn handle_keys(edit app: App) {
  if ui.is_pressed(:escape, help: "close") { app.dialog = :closed }
  if ui.is_pressed(:char('q'), help: "quit") { ui.quit() }
  ui.key_help()
}
