// Generated things to look at, and a way to read the screen cell by cell. The audit is proved, so
// the tests that use these check that each cell says what the audit does.
import extra/tui { Frame, Style }
import ./agreement { Limit, OnCall }
import ./app { App }
import ./audit { Audit }
import ./plot
import ./samples { RotaDuty, RotaLimit, SmallDuty, SmallLimit, audit_of }
import ./schedule { Duty }

pub type Width = Int where 41 <= it <= 90

pub data Scene {
  first: SmallDuty,
  others: List<(SmallDuty, Bool)>,
  on_call: OnCall,
  limits: (SmallLimit, SmallLimit),
  columns: Width,
  steps: i8,
}

pub fn Scene.audit(self) -> Audit {
  var limits: List<Limit> = [:rolling(@limits.0.limit())]
  limits.push_unique(:rolling(@limits.1.limit()))
  audit_of(duties_of(@first, @others, each => each.duty()), limits, @on_call)
}

// A few days of duties, with two limits on runs and a rolling one between them.
pub data Rota {
  first: RotaDuty,
  others: List<(RotaDuty, Bool)>,
  on_call: OnCall,
  limits: (RotaLimit, RotaLimit),
  columns: Width,
  steps: i8,
}

pub fn Rota.audit(self) -> Audit {
  var limits: List<Limit> = [:runs(@limits.0.limit()), :rolling(samples.daily_rest)]
  limits.push_unique(:runs(@limits.1.limit()))
  audit_of(duties_of(@first, @others, each => each.duty()), limits, @on_call)
}

fn duties_of<T>(first: T, others: [(T, Bool)], as_duty: fn(T) -> Duty) -> List<Duty> {
  [as_duty(first)] + others.first_items(8).map(((each, is_in_clinic)) => {
    Duty { ..as_duty(each), department: if is_in_clinic { "Clinic" } else { "Ward" } }
  })
}

pub fn Scene.views(self) -> List<App> { views_of(@audit(), @columns, @steps) }

pub fn Rota.views(self) -> List<App> { views_of(@audit(), @columns, @steps) }

// Returns the opening view, and a few breaches: each as a jump shows it, from further out, and from
// so close that it may run off the screen.
fn views_of(take audit: Audit, columns: Width, steps: Int) -> List<App> {
  var app = App(audit)
  app.resize(columns)
  var views: List<App> = [app]
  for at in 0..min(app.audit.breaches.size, 3) {
    app.jump_to(at)
    views.push(app)
    app.viewport.show_all()
    views.push(app)
    app.viewport.show_length(1)
    app.viewport.move_cursor(steps)
    views.push(app)
  }

  views
}

pub data Cell { text: Text = " ", style: Style = Style {} }

// One row of the timeline or a chart: the name on its left, and a cell for each column of time.
pub data Row { name: Text, name_style: Style, cells: List<Cell> }

pub fn rows_of(frame: Frame) -> List<Row> {
  frame.runs().map(runs => {
    var cells = runs.flat_map(run => run.text.char_list()
      .map(char => Cell { text: "{char}", style: run.style }))
    cells.grow_to(frame.columns, Cell {})
    name = cells[..plot.gutter].map(cell => cell.text).join("")
    Row { name: name.trim(), name_style: cells[0].style, cells: copy cells[plot.gutter..] }
  })
}

pub fn Row.text(self) -> Text { @cells.map(cell => cell.text).join("") }

// Returns how many eighths of the cell a bar fills, or none if it holds something else.
pub fn Cell.eighths(self) -> Int? {
  " ▁▂▃▄▅▆▇█".char_list().find_where(char => "{char}" == @text)
}

// The cursor's column is lit, and the other columns of the selected breach's window are shaded.
pub fn expect_shading(row: Row, app: App) {
  for column, cell in row.cells {
    span = app.viewport.span_of(column)
    window = app.selected().map(at => app.audit.breaches[at].window())
    expect cell.style.background
      == if span.start <= app.viewport.cursor < span.end {
        :numbered(240)
      } else if window is some(range) and max(range.start, span.start) < min(range.end, span.end) {
        :numbered(236)
      } else {
        :usual
      }
  }
}
