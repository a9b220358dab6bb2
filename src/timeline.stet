// Sets of whole numbers, which are usually real minutes, and are called that here. A minute is
// numbered from the start of 1970 in UTC, so nothing here is affected by the clocks changing.
// runs.stet also uses these types for dates, which are numbered by their positions in a Calendar.

// The minutes or dates from `start` up to, but not including, `end`.
pub data Span { start: Int, end: Int } where start < end

pub fn Span.length(self) -> Int { @end - @start }

pub fn Span.has(self, minute: Int) -> Bool { @start <= minute < @end }

pub fn Span.overlaps(self, other: Span) -> Bool { @start < other.end and other.start < @end }

// Returns the shortest span that has both.
pub fn Span.hull(self, other: Span) -> Span {
  Span { start: min(@start, other.start), end: max(@end, other.end) }
}

pub spec fn covers(spans: [Span], minute: Int) -> Bool {
  any span in spans { span.start <= minute < span.end }
}

// The number of different minutes in `from..to` that the spans cover.
pub spec fn minutes_covered(spans: [Span], from: Int, to: Int) -> Int {
  range_list(from, to).count(minute => covers(spans, minute))
}

// Whether the spans are in order, with at least `gap` minutes between any two.
spec fn are_apart(spans: [Span], gap: Int) -> Bool {
  every later in 0..spans.size {
    every earlier in 0..later { spans[earlier].end + gap <= spans[later].start }
  }
}

// A set of minutes or of dates.
pub type Timeline { pub readonly spans: List<Span> = [] }
  claim are_apart(@spans, 1)

// Merges spans that may be in any order, and may overlap or touch.
pub fn Timeline.of(spans: [Span]) -> Timeline {
  claim every minute: Int { covers(result.spans, minute) == covers(spans, minute) }

  in_order = spans.sorted_by(span => span.start)
  var merged = List<Span>()
  for at, span in in_order {
    invariant every minute: Int { covers(merged, minute) == covers(in_order[..at], minute) }
    invariant if merged.last() is some(last) { at > 0 and last.start <= in_order[at - 1].start }

    if merged.last() is some(last) and span.start <= last.end {
      merged[merged.size - 1] = Span { start: last.start, end: max(last.end, span.end) }
    } else {
      merged.push(span)
    }
  }

  Timeline { spans: merged }
}

// Returns the position of the first span that has `minute` or comes after it.
fn Timeline.position_from(self, minute: Int) -> Size {
  claim result <= @spans.size
  claim every at in 0..@spans.size { (at < result) == (@spans[at].end <= minute) }

  @spans.partition_point(span => span.end <= minute)
}

// Returns the spans that share a minute with `range`.
pub fn Timeline.overlapping(self, range: Span) -> [Span] {
  claim are_apart(result, 1)
  claim every span in result { @spans.has(span) and span.overlaps(range) }
  claim every minute in range.start..range.end { covers(result, minute) == covers(@spans, minute) }

  from = @spans[@position_from(range.start)..]
  from[..from.partition_point(span => span.start < range.end)]
}

// Returns the first minute of `range` that a span covers.
pub fn Timeline.first_in(self, range: Span) -> Int? {
  claim if result is some(minute) { range.start <= minute < range.end and covers(@spans, minute) }
  claim is_clear(@spans, range.start, result else range.end)

  span = try @overlapping(range).first()
  max(span.start, range.start)
}

// Whether the first span that shares a minute with `from..to` starts at `start`.
pub spec fn Timeline.is_first_start(self, from: Int, to: Int, start: Int) -> Bool {
  start < to
    and covers(@spans, start)
    and not covers(@spans, start - 1)
    and is_clear(@spans, from, start)
    and every minute in start..from + 1 { covers(@spans, minute) }
}

// Whether the last span that shares a minute with `from..to` ends at `end`.
pub spec fn Timeline.is_last_end(self, from: Int, to: Int, end: Int) -> Bool {
  from < end
    and covers(@spans, end - 1)
    and not covers(@spans, end)
    and is_clear(@spans, end, to)
    and every minute in to - 1..end { covers(@spans, minute) }
}

// Returns the shortest span that has all of each span that shares a minute with `range`.
pub fn Timeline.spread_over(self, range: Span) -> Span {
  claim @is_first_start(range.start, range.end, result.start)
  claim @is_last_end(range.start, range.end, result.end)

  spans = @overlapping(range)
  if spans.is_empty() { panic("some span meets the range") }
  Span { start: spans[0].start, end: spans[spans.size - 1].end }
}

pub fn Timeline.minutes_in(self, range: Span) -> Int {
  claim result == minutes_covered(@spans, range.start, range.end)

  spans = @overlapping(range)
  proof parts_add_up(spans, range.start, range.end)
  spans.sum(span => min(span.end, range.end) - max(span.start, range.start))
}

// Spans that are apart share no minute, so their parts of a range can just be added.
proof fn parts_add_up(spans: [Span], from: Int, to: Int) {
  require are_apart(spans, 1), from <= to
  require every span in spans { span.start < to and from < span.end }
  decreases spans.size
  claim minutes_covered(spans, from, to)
    == spans.sum(span => min(span.end, to) - max(span.start, from))

  if spans.last() is some(last) {
    (start, end) = (max(last.start, from), min(last.end, to))
    earlier = spans[..spans.size - 1]
    parts_add_up(earlier, from, to)
    range_list_join(from, start, to)
    range_list_join(start, end, to)
    prove minutes_covered(spans, from, start) == minutes_covered(earlier, from, start)
    prove minutes_covered(earlier, start, to) == 0
    prove minutes_covered(spans, start, end) == end - start
    prove minutes_covered(spans, end, to) == 0
  }
}

// The minutes that are covered add up to the whole length exactly when none is left out.
pub proof fn fills_when_all_covered(spans: [Span], from: Int, to: Int) {
  require from <= to
  decreases to - from
  claim (minutes_covered(spans, from, to) >= to - from)
    == every minute in from..to { covers(spans, minute) }

  if from < to { fills_when_all_covered(spans, from, to - 1) }
}

pub fn Timeline.has(self, minute: Int) -> Bool {
  claim result == covers(@spans, minute)

  @spans.get(@position_from(minute)) is some(span) and span.start <= minute
}

// Returns the first minute after this one at which a span starts or ends.
pub fn Timeline.next_edge(self, minute: Int) -> Int? {
  claim if result is some(edge) { minute < edge }
  claim every later: Int {
    if minute <= later and later < (result else later + 1) {
      covers(@spans, later) == covers(@spans, minute)
    }
  }

  claim if result is none { not covers(@spans, minute) }

  span = try @spans.get(@position_from(minute))
  if span.start <= minute { span.end } else { span.start }
}

pub spec fn is_clear(spans: [Span], from: Int, to: Int) -> Bool {
  every minute in from..to { not covers(spans, minute) }
}

// Whether `minute` is one of `length` minutes in a row that no span covers.
pub spec fn is_in_gap(spans: [Span], length: Int, minute: Int) -> Bool {
  any start in minute + 1 - length..minute + 1 { is_clear(spans, start, start + length) }
}

// Returns this timeline with each gap that's shorter than `length` filled in.
pub fn Timeline.fill_gaps_under(self, length: Int) -> Timeline {
  require length > 0
  claim every minute: Int {
    covers(result.spans, minute) == not is_in_gap(@spans, length, minute)
  }

  var filled = List<Span>()
  for at, span in @spans {
    invariant if filled.last() is some(last) { at > 0 and last.end == @spans[at - 1].end }
    invariant every minute: Int {
      if covers(@spans[..at], minute) { covers(filled, minute) }
    }

    invariant every minute: Int {
      if covers(filled, minute) { not is_in_gap(@spans, length, minute) }
    }

    if filled.last() is some(last) and span.start - last.end < length {
      prove covers(@spans, last.end - 1) and covers(@spans, span.start)
      filled[filled.size - 1] = Span { start: last.start, end: span.end }
    } else {
      filled.push(span)
    }
  }

  prove every minute: Int { covers(filled, minute) or is_in_gap(@spans, length, minute) } by {
    gaps_are_long(filled, length, minute)
  }

  Timeline { spans: filled }
}

proof fn gaps_are_long(spans: [Span], length: Int, minute: Int) {
  require length > 0, are_apart(spans, length)
  claim covers(spans, minute) or is_in_gap(spans, length, minute)

  if not covers(spans, minute) {
    earliest = minute + 1 - length
    start = if spans.find_last_where(span => span.end <= minute) is some(at) {
      max(spans[at].end, earliest)
    } else {
      earliest
    }

    prove is_clear(spans, start, start + length)
  }
}

// Returns the parts of `range` that no span covers.
pub fn Timeline.gaps_in(self, range: Span) -> List<Span> {
  claim are_apart(result, 1)
  claim every minute: Int {
    covers(result, minute) == (range.has(minute) and not covers(@spans, minute))
  }

  var gaps = List<Span>(), start = range.start
  spans = @overlapping(range)
  for at, span in spans {
    invariant start == if at == 0 { range.start } else { spans[at - 1].end }
    invariant every minute: Int {
      covers(gaps, minute) == (range.has(minute) and minute < start and not covers(spans, minute))
    }

    if start < span.start { gaps.push(Span { start, end: span.start }) }
    start = span.end
  }

  if start < range.end { gaps.push(Span { start, end: range.end }) }
  gaps
}

// Whether no span covers any of `gap`, and it can't be made longer at either end.
pub spec fn is_whole_gap(spans: [Span], gap: Span) -> Bool {
  covers(spans, gap.start - 1) and is_clear(spans, gap.start, gap.end) and covers(spans, gap.end)
}

// Returns the gaps between the spans, in order.
pub fn Timeline.whole_gaps(self) -> List<Span> {
  claim every gap: Span { result.has(gap) == is_whole_gap(@spans, gap) }

  if @spans.is_empty() { return [] }
  gaps =
    List.filled_by(@spans.size - 1, at => Span { start: @spans[at].end, end: @spans[at + 1].start })

  // A whole gap starts where some span ends, and can't reach past the start of the next.
  prove every gap: Span { gaps.has(gap) or not is_whole_gap(@spans, gap) } by {
    if is_whole_gap(@spans, gap)
        and @spans.find_where(span => span.has(gap.start - 1)) is some(at) {
      prove covers(@spans, @spans[at + 1].start)
    }
  }

  gaps
}

// Returns the most minutes in a row in `range` that no span covers.
pub fn Timeline.longest_gap_in(self, range: Span) -> Int {
  claim has_gap_of(@spans, range, result) and not has_gap_of(@spans, range, result + 1)

  gaps = @gaps_in(range)
  longest = gaps.map(gap => gap.length()).max() else 0
  prove every gap in gaps { is_clear(@spans, gap.start, gap.end) }
  prove every start in range.start..range.end - longest {
    not is_clear(@spans, start, start + longest + 1)
  } by {
    if gaps.first_where(gap => gap.has(start)) is some(gap) {
      // The gap is too short to hold the whole stretch, and the minute after it is covered.
      prove gap.end <= start + longest and not covers(gaps, gap.end)
    }
  }

  longest
}

pub spec fn has_gap_of(spans: [Span], range: Span, length: Int) -> Bool {
  any start in range.start..range.end - length + 1 { is_clear(spans, start, start + length) }
}
