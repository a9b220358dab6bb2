// A timeline's total over every window of one length. A window is known by its last minute.
//
// As a window slides on by a minute, its total changes by at most one, and it keeps changing in the
// same way until one of its ends meets the edge of a span. So the totals of all the windows are
// stored as a few straight pieces for each span, however far apart the spans are.
import ./timeline { Span, Timeline, covers, minutes_covered }

pub spec fn window_total(spans: [Span], window: Int, last: Int) -> Int {
  minutes_covered(spans, last + 1 - window, last + 1)
}

type Trend = rising | level | falling

// The totals of the windows whose last minutes are in `lasts`. `before` is the total of the window
// just before those.
data Piece { lasts: Span, before: Int, trend: Trend }

// One window, and its total.
pub data Reading { last: Int, total: Int }

spec fn Piece.exact_total(self, last: Int) -> Int {
  match @trend {
    :rising => @before + (last + 1 - @lasts.start)
    :level => @before
    :falling => @before - (last + 1 - @lasts.start)
  }
}

spec fn Piece.is_true_of(self, spans: [Span], window: Int) -> Bool {
  every last in @lasts.start..@lasts.end { window_total(spans, window, last) == @exact_total(last) }
}

fn Piece.total(self, last: Int) -> Int {
  claim result == @exact_total(last)

  steps = last + 1 - @lasts.start
  match @trend {
    :rising => @before + steps
    :level => @before
    :falling => @before - steps
  }
}

// Returns the last minutes of this piece's windows that hold more than `cap`.
fn Piece.above(self, cap: Int) -> Span? {
  claim every last: Int {
    (result is some(span) and span.has(last)) == (@lasts.has(last) and @exact_total(last) > cap)
  }

  (start, end) = match @trend {
    :rising => (max(@lasts.start, @lasts.start + cap - @before), @lasts.end)
    :level => (@lasts.start, if @before > cap { @lasts.end } else { @lasts.start })
    :falling => (@lasts.start, min(@lasts.end, @lasts.start + @before - cap - 1))
  }

  if start < end { Span { start, end } } else { none }
}

table trend(is_minute_entering: Bool, is_minute_leaving: Bool) -> Trend {
  true  | false => :rising
  false | true  => :falling
  _     | _     => :level
}

spec fn are_in_order(pieces: [Piece]) -> Bool {
  every later in 0..pieces.size {
    every earlier in 0..later { pieces[earlier].lasts.end <= pieces[later].lasts.start }
  }
}

spec fn has_piece_for(pieces: [Piece], last: Int) -> Bool {
  any piece in pieces { piece.lasts.start <= last < piece.lasts.end }
}

pub type RollingTotal {
  pub readonly counted: Timeline,
  pub readonly window: Int,
  pieces: List<Piece>,
}
  claim are_in_order(@pieces)
  claim every piece in @pieces { piece.is_true_of(@counted.spans, @window) }
  claim every last: Int {
    has_piece_for(@pieces, last) or window_total(@counted.spans, @window, last) == 0
  }

pub fn RollingTotal.new(take counted: Timeline, window: Int) -> RollingTotal {
  require window > 0
  claim result.counted == counted and result.window == window

  first = counted.spans.first() else return RollingTotal { counted, window, pieces: [] }
  var pieces = List<Piece>(), start = first.start, before = 0
  while counted.next_edge(start - window) is some(trailing_edge) {
    invariant before == window_total(counted.spans, window, start - 1)
    invariant every piece in pieces {
      piece.lasts.end <= start and piece.is_true_of(counted.spans, window)
    }

    invariant every last: Int {
      last >= start or has_piece_for(pieces, last) or window_total(counted.spans, window, last) == 0
    }

    var end = trailing_edge + window
    if counted.next_edge(start) is some(leading_edge) { end = min(end, leading_edge) }
    piece = Piece {
      lasts: Span { start, end },
      before,
      trend: trend(counted.has(start), counted.has(start - window)),
    }

    prove every last in start..end {
      window_total(counted.spans, window, last) == piece.exact_total(last)
    } by {
      slides_steadily(counted.spans, window, start, last + 1)
    }

    pieces.push(piece)
    before = piece.total(end - 1)
    start = end
  }

  RollingTotal { counted, window, pieces }
}

// While neither end of the window meets an edge, each step changes its total by the same amount.
proof fn slides_steadily(spans: [Span], window: Int, from: Int, to: Int) {
  require window > 0, from <= to
  require every minute in from..to { covers(spans, minute) == covers(spans, from) }
  require every minute in from - window..to - window {
    covers(spans, minute) == covers(spans, from - window)
  }

  decreases to - from
  claim window_total(spans, window, to - 1)
    == window_total(spans, window, from - 1)
      + (if covers(spans, from) { to - from } else { 0 })
      - (if covers(spans, from - window) { to - from } else { 0 })

  if from < to { slides_steadily(spans, window, from, to - 1) }
}

// Returns the last minutes of all the windows that hold more than `cap`.
pub fn RollingTotal.above(self, cap: Int) -> Timeline {
  require cap >= 0
  claim every last: Int {
    covers(result.spans, last) == (window_total(@counted.spans, @window, last) > cap)
  }

  Timeline.of(@pieces.filter_map(piece => piece.above(cap)))
}

// Returns the fullest of the windows whose last minutes are in `lasts`, and the earliest in a tie.
pub fn RollingTotal.peak(self, lasts: Span) -> Reading {
  claim lasts.has(result.last)
  claim result.total == window_total(@counted.spans, @window, result.last)
  claim every last in lasts.start..lasts.end {
    window_total(@counted.spans, @window, last) <= result.total
  }

  claim every last in lasts.start..result.last {
    window_total(@counted.spans, @window, last) < result.total
  }

  var peak = Reading { last: lasts.start, total: 0 }
  from = @pieces.partition_point(piece => piece.lasts.end <= lasts.start)
  to = @pieces.partition_point(piece => piece.lasts.start < lasts.end)
  for at in from..to {
    invariant lasts.has(peak.last) and peak.total >= 0
    invariant every last in lasts.start..lasts.end {
      if has_piece_for(@pieces[..at], last) {
        window_total(@counted.spans, @window, last) <= peak.total
      }
    }

    piece = @pieces[at]
    last = if piece.trend is :rising {
      min(piece.lasts.end, lasts.end) - 1
    } else {
      max(piece.lasts.start, lasts.start)
    }

    total = piece.total(last)
    if total > peak.total { peak = Reading { last, total } }
  }

  peak
}
