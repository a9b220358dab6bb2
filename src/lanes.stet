// The timeline: an axis, the rotations, a lane for each kind of duty, the rests and the breaches.
import extra/tui { Frame, Style }
import ./app { App }
import ./axis
import ./blame { Blame }
import ./lengths
import ./plot { faint, gutter }
import ./schedule { Kind }

pub const height = 8

table lane_name(kind: Kind) -> Str {
  :shift    => "Shifts"
  :on_call  => "On call"
  :call_out => "Call-outs"
}

pub fn draw(edit frame: Frame, app: App) {
  draw_axis(edit frame, app)
  draw_rotations(edit frame, app, 2)
  for at, kind in Kind.all { draw_duties(edit frame, app, kind, 3 + at) }
  draw_rests(edit frame, app, 6)
  draw_breaches(edit frame, app, 7)
}

fn draw_axis(edit frame: Frame, app: App) {
  viewport = app.viewport
  plot.put_name(edit frame, 1, "{lengths.in_natural_units(viewport.scale)} a column", faint)
  frame.put(gutter, 1, "─".repeat(viewport.columns), faint)
  for tick in axis.ticks(viewport, app.clocks()) {
    style = Style { bold: tick.is_clock_change, underline: tick.is_clock_change }
    frame.put(gutter + tick.column, 0, tick.label, style)
    frame.put(gutter + tick.column, 1, "┴", faint)
  }

  frame.put(gutter + viewport.column_of(viewport.cursor), 1, "▼", Style { bold: true })
}

// She's in the department of the last duty to have started, until the last one of all ends.
fn rotation_in(app: App, column: Int) -> Str? {
  span = app.viewport.span_of(column)
  if not span.overlaps(app.audit.extent) { return none }
  started = app.audit.duties.partition_point(duty => duty.span.start < span.end)
  app.audit.duties[started - 1].department
}

fn draw_rotations(edit frame: Frame, app: App, row: Int) {
  plot.put_name(edit frame, row, "Rotation")
  var column = gutter
  for rotation in List
      .filled_by(app.viewport.columns, at => rotation_in(app, at))
      .chunks_by(each => each) {
    if rotation[0] is some(department) {
      style = Style { color: plot.department_color(app, department), reverse: true }
      frame.put(column, row, " ".repeat(rotation.size), style)
      frame.put(column, row, tui.truncate("▏{department}", rotation.size), style)
    }

    column += rotation.size
  }
}

// A cell is as tall as the share of its column that the duties take, in the last one's color. A
// duty that contributes to the selected breach has a pattern of its own, which needs no color.
fn draw_duties(edit frame: Frame, app: App, kind: Kind, row: Int) {
  plot.put_name(edit frame, row, lane_name(kind))
  viewport = app.viewport
  var owners = List<Str?>.filled(viewport.columns, none)
  var blames = List<Blame?>.filled(viewport.columns, none)
  for duty in app.audit.duties {
    if duty.kind != kind { continue }
    blame = app.selected_breach()?.blame(duty, app.audit.agreement.on_call)
    (first, end) = viewport.columns_of(duty.span)
    for column in first..end {
      owners[column] = duty.department
      if blame is not none and blames[column] != :worst { blames[column] = blame }
    }
  }

  plot.clear_row(edit frame, app, row)
  for column, owner in owners {
    department = owner else continue
    if blames[column] is some(blame) {
      plot.put(edit frame, app, column, row, plot.mark(blame), plot.highlight)
    } else {
      minutes = app.audit.timeline_of(kind).minutes_in(viewport.span_of(column))
      style = Style { color: plot.department_color(app, department) }
      plot.put(
        edit frame,
        app,
        column,
        row,
        plot.block(plot.eighths(minutes, viewport.scale)),
        style,
      )
    }
  }
}

// Gives the whole length of each break between duties, where there's room to write it.
fn draw_rests(edit frame: Frame, app: App, row: Int) {
  plot.put_name(edit frame, row, "Unbroken rest")
  plot.clear_row(edit frame, app, row)
  for rest in app.audit.breaks() {
    // It leaves out the columns that it shares with a duty.
    first = max(app.viewport.column_of(rest.start - 1) + 1, 0)
    end = min(app.viewport.column_of(rest.end), app.viewport.columns)
    if end <= first { continue }
    label = lengths.in_hours(rest.length())
    spare = end - first - label.size
    if spare < 0 { continue }
    plot.put(
      edit frame,
      app,
      first,
      row,
      "·".repeat(spare / 2) + label + "·".repeat(spare - spare / 2),
      faint,
    )
  }
}

// Marks where each breach is at its worst, and brackets the selected one's window.
fn draw_breaches(edit frame: Frame, app: App, row: Int) {
  plot.put_name(edit frame, row, "Breaches")
  plot.clear_row(edit frame, app, row)
  viewport = app.viewport
  if app.selected_breach() is some(breach) {
    (first, end) = viewport.columns_of(breach.window())
    for column in first..end {
      mark = if viewport.span_of(column).has(breach.window().start) { "╞" } else { "═" }
      plot.put(edit frame, app, column, row, mark, plot.highlight)
    }
  }

  for column in 0..viewport.columns {
    span = viewport.span_of(column)
    if app.breaches_before(span.start) < app.breaches_before(span.end) {
      plot.put(edit frame, app, column, row, "!", plot.alarm)
    }
  }
}
