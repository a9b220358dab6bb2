import ./samples { SmallSpan, span }

test "spans that overlap, touch or repeat are merged, in whatever order they come" {
  merged = Timeline.of([span(30, 40), span(0, 20), span(5, 10), span(20, 25), span(30, 40)])
  expect merged.spans == [span(0, 25), span(30, 40)]
  expect merged.minutes_in(span(10, 35)) == 20
}

test "an empty timeline has no minutes" { expect Timeline.of([]).minutes_in(span(0, 99)) == 0 }

test "each minute counts once" (drawn: List<SmallSpan>, drawn_range: SmallSpan) {
  spans = drawn.map(each => each.span())
  range = drawn_range.span()
  var minutes = Set<Int>()
  for each in spans {
    for minute in max(each.start, range.start)..min(each.end, range.end) { minutes.add(minute) }
  }

  expect Timeline.of(spans).minutes_in(range) == minutes.size
}

test "a gap of just the length stays, and one that's a minute shorter is filled" {
  timeline = Timeline.of([span(0, 5), span(15, 20), span(29, 30), span(39, 40)])
  expect timeline.fill_gaps_under(10).spans == [span(0, 5), span(15, 40)]
}

test "the gaps in a range are the minutes that no span has" (
  drawn: List<SmallSpan>,
  drawn_range: SmallSpan,
) {
  spans = drawn.map(each => each.span())
  range = drawn_range.span()
  gaps = Timeline.of(spans).gaps_in(range)
  expect Timeline.of(gaps).spans == gaps
  for minute in -30..200 {
    is_free = range.has(minute) and not spans.any(each => each.has(minute))
    expect gaps.any(gap => gap.has(minute)) == is_free
  }
}
