// The stretch of time that's on the screen, divided into columns of equal length, and the cursor.
import ./lengths { day }
import ./timeline { Span }

// The minutes that a column may stand for. Above these, it's any number of whole days.
const round_scales = [1, 2, 5, 10, 15, 20, 30, 60, 120, 180, 240, 360, 480, 720]

pub type Columns = Int where it >= 2

// Columns are counted off from the start of `bounds`, so they begin at round times if that does.
pub type Viewport {
  bounds: Span,
  pub readonly columns: Columns,
  pub readonly scale: Int,  // minutes in a column
  start: Int,
  pub readonly cursor: Int,  // a minute that's on the screen
}
  claim @scale > 0

pub spec fn Viewport.shows_between(self, from: Int, to: Int) -> Bool {
  @start <= from and to <= @start + @columns * @scale
}

pub spec fn Viewport.shows(self, span: Span) -> Bool { @shows_between(span.start, span.end) }

// Returns a viewport that shows all of `bounds`.
pub fn Viewport.new(bounds: Span, columns: Columns) -> Viewport {
  scale = scale_to_fit(bounds, columns)
  Viewport { bounds, columns, scale, start: bounds.start, cursor: bounds.start }
}

fn round_scale(least: Int) -> Int {
  claim result >= least and result > 0

  round_scales.first_where(scale => scale >= least) else least.round_up(day)
}

// One column is spare, since a span needn't start where a column does.
fn scale_to_fit(span: Span, columns: Columns) -> Int {
  claim result > 0 and (columns - 1) * result >= span.end - span.start

  round_scale(span.length().ceil_div(columns - 1))
}

fn Viewport.widest_scale(self) -> Int { scale_to_fit(@bounds, @columns) }

fn Viewport.column_start(self, minute: Int) -> Int {
  minute - (minute - @bounds.start).floor_mod(@scale)
}

pub fn Viewport.visible(self) -> Span { Span { start: @start, end: @start + @columns * @scale } }

pub fn Viewport.span_of(self, column: Int) -> Span {
  Span { start: @start + column * @scale, end: @start + (column + 1) * @scale }
}

// The column is outside the screen if the minute is.
pub fn Viewport.column_of(self, minute: Int) -> Int { (minute - @start).floor_div(@scale) }

// Returns the columns on the screen that have any of the span's minutes, from the first up to the
// end. There may be none.
pub fn Viewport.columns_of(self, span: Span) -> (Int, Int) {
  claim every column: Int {
    (result.0 <= column < result.1)
      == (0 <= column < @columns
        and span.start < @start + (column + 1) * @scale
        and @start + column * @scale < span.end)
  }

  (max(@column_of(span.start), 0), min(@column_of(span.end - 1) + 1, @columns))
}

pub fn Viewport.cursor_span(self) -> Span { @span_of(@column_of(@cursor)) }

// Moves the cursor, as far as the bounds, and scrolls just enough to keep it on the screen.
pub fn Viewport.move_cursor(edit self, columns: Int) {
  @cursor = (@cursor + columns * @scale).clamp(@bounds.start, @bounds.end - 1)
  here = @column_start(@cursor)
  @start = @start.clamp(here - (@columns - 1) * @scale, here)
}

// Moves by whole screens.
pub fn Viewport.turn_page(edit self, pages: Int) {
  @move_cursor(pages * @columns)
  @zoom_to(@scale)
}

// Puts the cursor in the middle, unless that would waste room outside the bounds.
fn Viewport.zoom_to(edit self, scale: Int) {
  require scale > 0

  @scale = scale
  @move_cursor(0)
  centered = @column_start(@cursor) - @columns / 2 * @scale
  latest = @column_start(@bounds.end - 1) - (@columns - 1) * @scale
  @start = max(min(centered, latest), @bounds.start)
}

pub fn Viewport.zoom_in(edit self) { @zoom_to(round_scale(@scale / 2)) }

// It stops once everything fits. A month or a long window may have taken it further out than that.
pub fn Viewport.zoom_out(edit self) {
  @zoom_to(max(@scale, min(round_scale(@scale * 2), @widest_scale())))
}

pub fn Viewport.show_all(edit self) { @zoom_to(@widest_scale()) }

// Shows at least this many minutes around the cursor.
pub fn Viewport.show_length(edit self, length: Int) {
  @zoom_to(round_scale(length.ceil_div(@columns)))
}

// Shows all of `span` in the middle of the screen, with the cursor at one of its minutes.
pub fn Viewport.frame(edit self, span: Span, cursor: Int) {
  require span.has(cursor)
  claim @shows(span) and @cursor == cursor

  @scale = scale_to_fit(span, @columns)
  first = @column_start(span.start)
  spare_columns = @columns - (span.end - first).ceil_div(@scale)
  @start = first - spare_columns / 2 * @scale
  @cursor = cursor
}

pub fn Viewport.resize(edit self, columns: Columns) {
  was_showing_all = @scale == @widest_scale()
  @columns = columns
  @zoom_to(if was_showing_all { @widest_scale() } else { @scale })
}
