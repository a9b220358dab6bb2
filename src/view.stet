// The layout of the screen, and what each key does.
import extra/term_ui as ui
import extra/tui { Style }
import ./app { App }
import ./charts
import ./details
import ./dialogs
import ./lanes
import ./lengths { day, week }
import ./plot
import ./time_format

const least_columns = 60
const least_rows = 18
const least_detail_rows = 6
const room_for_title = 80

const key_summary = "? help  q quit  n p breaches  b list  ←→ move  +- zoom  y year  d one night"

pub fn show(edit app: App) {
  var screen_rows = least_rows
  ui.with_size((columns, rows) => {
    if columns < least_columns or rows < least_rows {
      ui.text("The terminal has to be at least {least_columns} by {least_rows}. Press q to quit.")
      return
    }

    app.resize(columns - plot.gutter)
    screen_rows = rows

    // The header and the keys take a row each, and the details take what the charts can't use.
    free_rows = rows - 2 - lanes.height
    chart_rows = charts.rows_used(app, free_rows - max(least_detail_rows, rows / 4))
    header(app, columns, hidden_charts: charts.count(app) - charts.count_shown(app, chart_rows))
    ui.canvas(height: :fixed(lanes.height), (edit frame) => lanes.draw(edit frame, app))
    ui.canvas(height: :fixed(chart_rows), (edit frame) => charts.draw(edit frame, app))

    // The keys give up their row if the details would otherwise have no duty in sight.
    detail_rows = free_rows - chart_rows
    if details.fits(app, columns, detail_rows) {
      details.show(app, columns, detail_rows)
      ui.label(key_summary, style: plot.faint)
    } else {
      details.show(app, columns, detail_rows + 1)
    }
  })

  handle_keys(edit app)
  dialogs.show(edit app, screen_rows)
}

fn header(app: App, columns: Size, hidden_charts: Int) {
  ui.row(gap: 2, () => {
    if columns >= room_for_title { ui.label("Rest Between Shifts", style: Style { bold: true }) }
    ui.label(time_format.format(app.clocks(), "%a %-d %b %Y %R %Z", app.viewport.cursor))
    ui.spacer()
    if hidden_charts > 0 {
      ui.label("c: {hidden_charts.with_noun("more chart", "more charts")}", style: plot.faint)
    }

    count = app.audit.breaches.size
    style = Style { color: if count == 0 { :green } else { :red }, bold: true }
    ui.label(count.with_noun("breach", "breaches"), style: style)
  })
}

fn is_typed(char: Char) -> Bool { ui.is_pressed(:char(char)) }

fn handle_keys(edit app: App) {
  if ui.is_pressed(:left) or is_typed('h') { app.viewport.move_cursor(-1) }
  if ui.is_pressed(:right) or is_typed('l') { app.viewport.move_cursor(1) }
  if is_typed('[') { app.viewport.turn_page(-1) }
  if is_typed(']') { app.viewport.turn_page(1) }
  if is_typed('+') or is_typed('=') { app.viewport.zoom_in() }
  if is_typed('-') { app.viewport.zoom_out() }
  if is_typed('y') { app.viewport.show_all() }
  if is_typed('m') { app.viewport.show_length(31 * day) }
  if is_typed('w') { app.viewport.show_length(week) }
  if is_typed('d') { app.show_night() }
  if is_typed('n') { app.jump_to_next() }
  if is_typed('p') { app.jump_to_previous() }
  if ui.is_pressed(:escape) { app.clear_selection() }
  if is_typed('b') { app.dialog = :breaches(app.selected() else 0) }
  if is_typed('?') { app.dialog = :help }
  if is_typed('c') { app.turn_charts() }
  if is_typed('q') { ui.quit() }
}
