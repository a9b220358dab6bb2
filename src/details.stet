// The panel that explains the selected breach, or else lists the duties at the cursor.
import extra/term_ui as ui
import extra/tui { Run, Style }
import ./app { App }
import ./blame { Blame }
import ./checks { Breach }
import ./lengths { in_hours }
import ./plot
import ./schedule { Duty }
import ./time_format { format_span }
import ./timeline { Span }

const title_indent = 3
const title_rows = 1
const least_duty_rows = 2  // the count of a breach's duties, and the first of them

pub fn show(app: App, columns: Size, rows: Size) {
  ui.column(height: :fixed(rows), () => {
    if app.selected() is some(at) { show_breach(app, at, columns) } else { show_cursor(app) }
  })
}

// Whether there's room for the selected breach's heading, with a duty in sight below it.
pub fn fits(app: App, columns: Size, rows: Int) -> Bool {
  at = app.selected() else return true
  heading = heading_of(app, at, account_of(app.audit.breaches[at]), columns)
  title_rows + heading.lines.size + least_duty_rows <= rows
}

// Says what the breach's window holds, and how far that is from the limit.
pub fn outcome(breach: Breach) -> Text { account_of(breach).outcome }

// All that the panel says differently for each kind of breach. The list of breaches makes one for
// each row, so it has nothing that takes a search of her duties.
data Account {
  outcome: Text,
  broken: Span? = none,         // the span of its "Broken for"
  between_rests: Span? = none,  // a stretch to describe before the count of duties
  remark: Text = "",            // what follows that count
  has_marks: Bool = true,       // whether each duty is listed with its blame
  counted_in: Span? = none,     // a duty that's partly in this says how much is inside
}

fn account_of(breach: Breach) -> Account {
  match breach {
    :rolling(rolling) => {
      (found, amount) = (rolling.worst.minutes, rolling.limit.amount)
      match rolling.limit.measure {
        :work => Account {
          outcome: "{in_hours(found)} of work, {in_hours(found - amount)} over",
          broken: rolling.broken_span(),
          remark: ", with any overlaps counted once",
          counted_in: rolling.worst.window,
        }
        :rest => Account {
          outcome: "{in_hours(found)} of full rest, {in_hours(amount - found)} short",
          broken: rolling.broken_span(),
          between_rests: rolling.cause,
          has_marks: false,
        }
      }
    }
    :runs(run) => match run.limit.rule {
      :in_a_row(most) => Account { outcome: "{run.found} in a row, {run.found - most} over" }
      :rest_after(_, rest) => Account {
        outcome: "{in_hours(run.found)} of rest, {in_hours(rest - run.found)} short",
        remark: " in the run before",
      }
    }
  }
}

fn show_breach(app: App, at: Size, columns: Size) {
  breach = app.audit.breaches[at]
  account = account_of(breach)
  heading = heading_of(app, at, account, columns)
  title(heading.title, plot.highlight)
  for (line, style) in heading.lines { ui.label(line, style: style) }

  (worst, others) = app.audit.blamed(breach)
  lead = account.between_rests.map(stretch => describe_stretch(app, stretch)) else ""
  who = "{worst.size.with_noun("duty", "duties")} in {departments(worst)}"
  ui.label("{lead}{who}{and_others(others)}{account.remark}:")

  // A list with a new name starts at its top.
  duties = worst + others
  ui.scroll_list("breach {at}", duties.size, row => {
    blame = breach.blame(duties[row], app.audit.agreement.on_call)
    show_duty(app, duties[row], if account.has_marks { blame } else { none }, account.counted_in)
  })
}

// What's above a breach's duties. Each of the lines takes one row.
data Heading { title: Text, lines: List<(Text, Style)> = [] }

fn heading_of(app: App, at: Size, account: Account, columns: Size) -> Heading {
  breach = app.audit.breaches[at]
  (number, limit) = ("Breach {at + 1} of {app.audit.breaches.size}", breach.limit().wording())
  var heading = Heading { title: "{number}: {limit}" }
  var spans: List<(Text, Span)> = [(account.outcome, breach.window())]
  if account.broken is some(broken) {
    spans.push(("Broken for {in_hours(broken.length())}", broken))
  } else if title_indent + tui.display_width(heading.title) > columns {
    // With no "Broken for", there's always a row to spare for a limit that's too wide.
    heading = Heading { title: number, lines: [(limit, plot.highlight)] }
  }

  // A span that doesn't fit after its label gets a line of its own, which is always wide enough.
  for (label, span) in spans {
    when = format_span(app.clocks(), span)
    line = "{label}: {when}"
    parts: List<Text> = if tui.display_width(line) <= columns { [line] } else { ["{label}:", when] }
    for part in parts { heading.lines.push((part, Style { bold: true })) }
  }

  heading
}

fn describe_stretch(app: App, stretch: Span) -> Text {
  longest = app.audit.longest_break(stretch)
  breaks = if longest == 0 { "no break" } else { "longest break {in_hours(longest)}" }
  "{in_hours(stretch.length())} between full rests, {breaks}. "
}

fn and_others(others: [Duty]) -> Text {
  if others.is_empty() { return "" }
  ", and {others.size.with_noun("other", "others")} in {departments(others)}"
}

pub fn departments(duties: [Duty]) -> Text {
  Set.of(duties.map(duty => duty.department)).keys().join(" + ")
}

fn show_cursor(app: App) {
  here = app.viewport.cursor_span()
  title(format_span(app.clocks(), here), Style { bold: true })
  duties = app.audit.duties_in(here)
  if not duties.is_empty() {
    ui.scroll_list("at {here.start}", duties.size, row => show_duty(app, duties[row]))
  } else if app.audit.breaks().first_where(gap => gap.overlaps(here)) is some(rest) {
    ui.label("No duties. Rest of {in_hours(rest.length())}: {format_span(app.clocks(), rest)}")
  } else {
    ui.label("No duties.")
  }
}

fn title(text: Str, style: Style) {
  ui.canvas(height: :fixed(1), (edit frame) => {
    frame.put(0, 0, "─".repeat(frame.columns), plot.faint)
    frame.put(title_indent - 1, 0, " {text} ", style)
  })
}

fn show_duty(app: App, duty: Duty, blame: Blame? = none, counted_in: Span? = none) {
  length = length_of(duty.span, counted_in)
  when = format_span(app.clocks(), duty.span)
  parts: List<Run> = [
    Run { text: blame.map(each => plot.mark(each)) else "", style: plot.highlight },
    Run { text: " {duty.kind.wording.pad_end(8)} {length.pad_start(5)}  {when.pad_end(35)}  " },
    Run {
      text: duty.department,
      style: Style { color: plot.department_color(app, duty.department) },
    },
    Run { text: "  {duty.note}", style: plot.faint },
  ]
  ui.styled_text(parts, wraps: false)
}

// Writes a length such as "10h", or "4h of 10h" if just that part of it is counted.
fn length_of(span: Span, counted_in: Span?) -> Text {
  whole = in_hours(span.length())
  window = counted_in else return whole
  inside = min(window.end, span.end) - max(window.start, span.start)
  if 0 < inside < span.length() { "{in_hours(inside)} of {whole}" } else { whole }
}
