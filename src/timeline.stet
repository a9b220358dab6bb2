// Sets of real minutes. A minute is numbered from the start of 1970 in UTC, so nothing here is
// affected by the clocks changing.

// The minutes from `start` up to, but not including, `end`.
pub data Span { start: Int, end: Int } where start < end

pub fn Span.length(self) -> Int { @end - @start }

pub fn Span.has(self, minute: Int) -> Bool { @start <= minute < @end }

pub fn Span.overlaps(self, other: Span) -> Bool { @start < other.end and other.start < @end }

// Returns the shortest span that has both.
pub fn Span.hull(self, other: Span) -> Span {
  Span { start: min(@start, other.start), end: max(@end, other.end) }
}

pub spec fn covers(spans: [Span], minute: Int) -> Bool {
  any span in spans { span.start <= minute < span.end }
}

// The number of different minutes in `from..to` that the spans cover.
pub spec fn minutes_covered(spans: [Span], from: Int, to: Int) -> Int {
  range_list(from, to).count(minute => covers(spans, minute))
}

// Whether the spans are in order, with at least `gap` minutes between any two.
spec fn are_apart(spans: [Span], gap: Int) -> Bool {
  every later in 0..spans.size {
    every earlier in 0..later { spans[earlier].end + gap <= spans[later].start }
  }
}

pub type Timeline { pub readonly spans: List<Span> = [] }
  claim are_apart(@spans, 1)

// Merges spans that may be in any order, and may overlap or touch.
pub fn Timeline.of(spans: [Span]) -> Timeline {
  claim every minute: Int { covers(result.spans, minute) == covers(spans, minute) }

  in_order = spans.sorted_by(span => span.start)
  var merged = List<Span>()
  for at, span in in_order {
    invariant every minute: Int { covers(merged, minute) == covers(in_order[..at], minute) }
    invariant if merged.last() is some(last) { at > 0 and last.start <= in_order[at - 1].start }

    if merged.last() is some(last) and span.start <= last.end {
      merged[merged.size - 1] = Span { start: last.start, end: max(last.end, span.end) }
    } else {
      merged.push(span)
    }
  }

  Timeline { spans: merged }
}

// Returns the position of the first span that has `minute` or comes after it.
fn Timeline.position_from(self, minute: Int) -> Size {
  claim result <= @spans.size
  claim every at in 0..@spans.size { (at < result) == (@spans[at].end <= minute) }

  @spans.partition_point(span => span.end <= minute)
}

// Returns the spans that share a minute with `range`.
pub fn Timeline.overlapping(self, range: Span) -> [Span] {
  from = @spans[@position_from(range.start)..]
  from[..from.partition_point(span => span.start < range.end)]
}

pub fn Timeline.minutes_in(self, range: Span) -> Int {
  @overlapping(range).sum(span => min(span.end, range.end) - max(span.start, range.start))
}

pub fn Timeline.has(self, minute: Int) -> Bool {
  claim result == covers(@spans, minute)

  @spans.get(@position_from(minute)) is some(span) and span.start <= minute
}

// Returns the first minute after this one at which a span starts or ends.
pub fn Timeline.next_edge(self, minute: Int) -> Int? {
  claim if result is some(edge) { minute < edge }
  claim every later: Int {
    if minute <= later and later < (result else later + 1) {
      covers(@spans, later) == covers(@spans, minute)
    }
  }

  claim if result is none { not covers(@spans, minute) }

  span = try @spans.get(@position_from(minute))
  if span.start <= minute { span.end } else { span.start }
}

pub spec fn is_clear(spans: [Span], from: Int, to: Int) -> Bool {
  every minute in from..to { not covers(spans, minute) }
}

// Whether `minute` is one of `length` minutes in a row that no span covers.
pub spec fn is_in_gap(spans: [Span], length: Int, minute: Int) -> Bool {
  any start in minute + 1 - length..minute + 1 { is_clear(spans, start, start + length) }
}

// Returns this timeline with each gap that's shorter than `length` filled in.
pub fn Timeline.fill_gaps_under(self, length: Int) -> Timeline {
  require length > 0
  claim every minute: Int {
    covers(result.spans, minute) == not is_in_gap(@spans, length, minute)
  }

  var filled = List<Span>()
  for at, span in @spans {
    invariant if filled.last() is some(last) { at > 0 and last.end == @spans[at - 1].end }
    invariant every minute: Int {
      if covers(@spans[..at], minute) { covers(filled, minute) }
    }

    invariant every minute: Int {
      if covers(filled, minute) { not is_in_gap(@spans, length, minute) }
    }

    if filled.last() is some(last) and span.start - last.end < length {
      prove covers(@spans, last.end - 1) and covers(@spans, span.start)
      filled[filled.size - 1] = Span { start: last.start, end: span.end }
    } else {
      filled.push(span)
    }
  }

  prove every minute: Int { covers(filled, minute) or is_in_gap(@spans, length, minute) } by {
    gaps_are_long(filled, length, minute)
  }

  Timeline { spans: filled }
}

proof fn gaps_are_long(spans: [Span], length: Int, minute: Int) {
  require length > 0, are_apart(spans, length)
  claim covers(spans, minute) or is_in_gap(spans, length, minute)

  if not covers(spans, minute) {
    earliest = minute + 1 - length
    start = if spans.find_last_where(span => span.end <= minute) is some(at) {
      max(spans[at].end, earliest)
    } else {
      earliest
    }

    prove is_clear(spans, start, start + length)
  }
}

// Returns the parts of `range` that no span covers.
pub fn Timeline.gaps_in(self, range: Span) -> List<Span> {
  var gaps = List<Span>(), start = range.start
  for span in @overlapping(range) {
    if start < span.start { gaps.push(Span { start, end: span.start }) }
    start = span.end
  }

  if start < range.end { gaps.push(Span { start, end: range.end }) }
  gaps
}
