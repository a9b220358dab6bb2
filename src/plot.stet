// What the timeline and the charts share: names on the left, and columns of time on the right.
import extra/tui { Color, Frame, Style }
import ./app { App }
import ./blame { Blame }

// The columns that the names take.
pub const gutter = 19

pub const faint = Style { color: :numbered(244) }
pub const highlight = Style { color: :yellow, bold: true }
pub const alarm = Style { color: :red, bold: true }

const blocks = [" ", "▁", "▂", "▃", "▄", "▅", "▆", "▇", "█"]
const department_colors: [Color] = [:cyan, :green, :magenta, :numbered(75), :numbered(180)]

pub table mark(blame: Blame) -> Str {
  :worst => "▓"
  :other => "░"
}

pub fn department_color(app: App, department: Text) -> Color {
  at = app.audit.departments.find(department) else panic("every department is listed")
  department_colors[at % department_colors.size]
}

// Returns how many eighths of `rows` rows a bar fills. It's rounded up, so nothing disappears.
pub fn eighths(part: Int, whole: Int, rows: Int = 1) -> Int { (part * rows * 8).ceil_div(whole) }

// Returns the cell of a bar that's this many eighths tall, in a row counted up from the bottom.
pub fn block(height: Int, row: Int = 0) -> Str { blocks[(height - row * 8).clamp(0, 8)] }

pub fn put_name(edit frame: Frame, row: Int, name: Str, style: Style = Style {}) {
  frame.put(0, row, tui.truncate(name, gutter - 1), style)
}

// Writes narrow characters from a column of time onward, over the cursor's line and the shading
// of the selected breach's window.
pub fn put(edit frame: Frame, app: App, column: Int, row: Int, text: Str, style: Style) {
  for offset, char in text.char_list() {
    at = column + offset
    if not (0 <= at < app.viewport.columns) { continue }
    frame.put(gutter + at, row, "{char}", Style { ..style, background: backdrop(app, at) })
  }
}

pub fn clear_row(edit frame: Frame, app: App, row: Int) {
  put(edit frame, app, 0, row, " ".repeat(app.viewport.columns), Style {})
}

fn backdrop(app: App, column: Int) -> Color {
  span = app.viewport.span_of(column)
  if span.has(app.viewport.cursor) { return :numbered(240) }
  is_in_window = app.selected_breach() is some(breach) and breach.window().overlaps(span)
  if is_in_window { :numbered(236) } else { :usual }
}
