// The panel that explains the selected breach, or else lists the duties at the cursor.
import extra/term_ui as ui
import extra/tui { Run, Style }
import ./app { App }
import ./checks { Breach }
import ./clock
import ./lengths { in_hours }
import ./plot
import ./rolling { RollingBreach }
import ./schedule { Duty }
import ./timeline { Span }

pub fn show(app: App, columns: Size, rows: Size) {
  ui.column(height: :fixed(rows), () => {
    if app.selected() is some(at) { show_breach(app, at, columns) } else { show_cursor(app) }
  })
}

// Whether there's room for the selected breach's title, summary, count of duties and first duty.
pub fn fits(app: App, columns: Size, rows: Int) -> Bool {
  breach = app.selected_breach() else return true
  summary(app, breach, columns).size + 3 <= rows
}

const title_indent = 3

fn title(text: Str, style: Style) {
  ui.canvas(height: :fixed(1), (edit frame) => {
    frame.put(0, 0, "─".repeat(frame.columns), plot.faint)
    frame.put(title_indent - 1, 0, " {text} ", style)
  })
}

fn show_cursor(app: App) {
  here = app.viewport.cursor_span()
  title(clock.format_span(app.clocks(), here), Style { bold: true })
  duties = app.audit.duties_in(here)
  if not duties.is_empty() { return list_duties(app, "at {here.start}", duties, none) }

  if app.audit.breaks().first_where(gap => gap.overlaps(here)) is some(rest) {
    ui.label(
      "No duties. Rest of {in_hours(rest.length())}: {clock.format_span(app.clocks(), rest)}"
    )
  } else {
    ui.label("No duties.")
  }
}

fn show_breach(app: App, at: Size, columns: Size) {
  breach = app.audit.breaches[at]
  (number, limit) = ("Breach {at + 1} of {app.audit.breaches.size}", breach.limit().wording())

  // A run has no "Broken for", so there's always a row to spare for a limit that's too wide.
  if breach is :runs(_) and title_indent + tui.display_width("{number}: {limit}") > columns {
    title(number, plot.highlight)
    ui.label(limit, style: plot.highlight)
  } else {
    title("{number}: {limit}", plot.highlight)
  }

  for line in summary(app, breach, columns) { ui.label(line, style: Style { bold: true }) }

  duties = app.audit.blamed(breach, :worst)
  who = "{duties.size.with_noun("duty", "duties")} in {departments(duties)}"
  match breach {
    :rolling(found) if found.limit.measure is :rest => {
      longest = app.audit.longest_break(found.cause)
      breaks = if longest == 0 { "no break" } else { "longest break {in_hours(longest)}" }
      ui.label("{in_hours(found.cause.length())} between full rests, {breaks}. {who}:")
      list_duties(app, "breach {at}", duties, none)
    }
    :rolling(_) => {
      others = app.audit.blamed(breach, :other)
      ui.label("{who}{and_others(others)}, with any overlaps counted once:")
      list_duties(app, "breach {at}", duties + others, breach)
    }
    :runs(_) => {
      others = app.audit.blamed(breach, :other)
      ui.label(
        if others.is_empty() { "{who}:" } else { "{who}{and_others(others)} in the run before:" }
      )
      list_duties(app, "breach {at}", duties + others, breach)
    }
  }
}

fn and_others(others: [Duty]) -> Text {
  if others.is_empty() { return "" }
  ", and {others.size.with_noun("other", "others")} in {departments(others)}"
}

// Returns the lines that give the window, and how long a rolling limit is broken. A span that
// doesn't fit after its heading gets a line of its own, which is always wide enough.
fn summary(app: App, breach: Breach, columns: Size) -> List<Text> {
  var spans: List<(Text, Span)> = [(outcome(breach), breach.window())]
  if breach is :rolling(found) {
    broken = found.broken_span()
    spans.push(("Broken for {in_hours(broken.length())}", broken))
  }

  var lines = List<Text>()
  for (heading, span) in spans {
    when = clock.format_span(app.clocks(), span)
    line = "{heading}: {when}"
    lines.append(if tui.display_width(line) <= columns { [line] } else { ["{heading}:", when] })
  }

  lines
}

// Says what the breach's window holds, and how far that is from the limit.
pub fn outcome(breach: Breach) -> Text {
  match breach {
    :rolling(found) => rolling_outcome(found)
    :runs(run) => match run.limit.rule {
      :in_a_row(most) => "{run.found} in a row, {run.found - most} over"
      :rest_after(_, rest) => "{in_hours(run.found)} of rest, {in_hours(rest - run.found)} short"
    }
  }
}

fn rolling_outcome(breach: RollingBreach) -> Text {
  (minutes, amount) = (breach.worst.minutes, breach.limit.amount)
  match breach.limit.measure {
    :work => "{in_hours(minutes)} of work, {in_hours(minutes - amount)} over"
    :rest => "{in_hours(minutes)} of full rest, {in_hours(amount - minutes)} short"
  }
}

pub fn departments(duties: [Duty]) -> Text {
  Set.of(duties.map(duty => duty.department)).keys().join(" + ")
}

// A list with a new name starts at its top. If it's `marked` by a breach, each duty has its mark.
// For too much work, one that's partly in the worst window says how much is inside.
fn list_duties(app: App, name: Str, duties: [Duty], marked: Breach?) {
  ui.scroll_list(name, duties.size, at => {
    duty = duties[at]
    var mark = "", length = in_hours(duty.span.length())
    if marked is some(breach) and breach.blame(duty, app.audit.agreement.on_call) is some(blame) {
      mark = plot.mark(blame)
      window = breach.window()
      if breach is :rolling(_) and blame is :worst and window.hull(duty.span) != window {
        inside = min(window.end, duty.span.end) - max(window.start, duty.span.start)
        length = "{in_hours(inside)} of {length}"
      }
    }

    when = clock.format_span(app.clocks(), duty.span)
    runs: List<Run> = [
      Run { text: mark, style: plot.highlight },
      Run { text: " {duty.kind.wording.pad_end(8)} {length.pad_start(5)}  {when.pad_end(35)}  " },
      Run {
        text: duty.department,
        style: Style { color: plot.department_color(app, duty.department) },
      },
      Run { text: "  {duty.note}", style: plot.faint },
    ]
    ui.styled_text(runs, wraps: false)
  })
}
