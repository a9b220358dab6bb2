import ./samples { SmallSpan, span }

test "spans that overlap, touch or repeat are merged, in whatever order they come" {
  merged = Timeline.of([span(30, 40), span(0, 20), span(5, 10), span(20, 25), span(30, 40)])
  expect merged.spans == [span(0, 25), span(30, 40)]
  expect merged.minutes_in(span(10, 35)) == 20
}

test "an empty timeline has no minutes" { expect Timeline.of([]).minutes_in(span(0, 99)) == 0 }

test "each minute counts once" (drawn: List<SmallSpan>, drawn_range: SmallSpan) {
  spans = drawn.map(each => each.span())
  range = drawn_range.span()
  var minutes = Set<Int>()
  for each in spans {
    for minute in max(each.start, range.start)..min(each.end, range.end) { minutes.add(minute) }
  }

  expect Timeline.of(spans).minutes_in(range) == minutes.size
}
