import ./samples { SmallLength, SmallSpan, span }

test "one minute over the cap is found, in the only window that has it" {
  totals = RollingTotal(Timeline.of([span(0, 30), span(70, 101)]), 101)
  expect totals.above(60).spans == [span(100, 101)]
  expect totals.above(61).spans == []
  expect totals.peak(span(-500, 500)) == Reading { last: 100, total: 61 }
}

test "spans that are thousands of years apart take no longer" {
  far = 4_000_000_000
  totals = RollingTotal(Timeline.of([span(0, 10), span(far, far + 11)]), 20)
  expect totals.above(10).spans == [span(far + 10, far + 20)]
}

test "every window agrees with a count of its minutes" (
  drawn: List<SmallSpan>,
  window: SmallLength,
  cap: SmallLength,
  drawn_lasts: SmallSpan,
) {
  spans = drawn.map(each => each.span())
  lasts = drawn_lasts.span()
  totals = RollingTotal(Timeline.of(spans), window)
  above = totals.above(cap - 1)
  var peak = Reading { last: lasts.start, total: 0 }
  for last in -30..200 {
    var total = 0
    for back in 0..window {
      if spans.any(each => each.start <= last - back < each.end) { total += 1 }
    }

    expect above.has(last) == (total >= cap)
    if lasts.has(last) and total > peak.total { peak = Reading { last, total } }
  }

  expect totals.peak(lasts) == peak
}
