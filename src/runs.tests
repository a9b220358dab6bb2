import zone { Zone }
import ./agreement { DateKind, RunRule }
import ./clock { TimeOfDay }
import ./lengths { day, hour }
import ./samples { RotaDuty, RotaLimit, clock_changes, duty, hours, span }

fn check_of(duties: [Duty], on_call: OnCall, limit: RunLimit) -> RunCheck {
  RunCheck(duties, on_call, limit, Calendar(Zone.new_utc(), limit.kind, span(0, 12 * day)))
}

fn breaches(duties: [Duty], limit: RunLimit, on_call: OnCall = :rest) -> List<RunBreach> {
  check_of(duties, on_call, limit).breaches(duties, on_call)
}

fn on_nights(rule: RunRule) -> RunLimit {
  kind = DateKind { name: "nights", work: 3 * hour, from: 23 * hour, until: 6 * hour }
  RunLimit { kind, rule }
}

// From 20:00 to 08:00.
fn night(date: Int) -> Duty { duty(:shift, 24 * date + 20, 24 * date + 32) }

test "a period may hold just enough work, and a minute less ends the run" {
  var duties = [night(0), duty(:shift, 44, 50), night(2)]
  limit = on_nights(:in_a_row(2))
  expect breaches(duties, limit).map(breach => (breach.window, breach.found))
    == [(hours(20, 80), 3)]
  duties[1].span.end -= 1
  expect breaches(duties, limit) == []
}

test "only a run of enough dates is owed rest" {
  duties = [night(0), night(2), night(3), night(5)]
  expect breaches(duties, on_nights(:rest_after(2, 46 * hour))).map(breach => breach.window)
    == [hours(104, 150)]
}

test "a day shift between two nights, or straight after them, isn't one of the run's duties" {
  duties = [night(0), duty(:shift, 34, 38), night(1), duty(:shift, 56, 60)]
  [breach] = breaches(duties, on_nights(:in_a_row(1))) else panic("there's one breach")
  expect breach.window == hours(20, 60)
  expect duties.map(each => breach.blame(each, :rest)) == [Blame.worst, none, :worst, none]
}

test "a call-out in a run's last period ends the run, and the rest is owed from then" {
  duties = [duty(:shift, 20, 27), duty(:call_out, 28, 29)]
  limit = on_nights(:rest_after(1, 46 * hour))
  expect breaches(duties, limit) == []
  expect breaches(duties + [duty(:shift, 74, 76)], limit).map(breach => breach.window)
    == [hours(29, 75)]
}

test "whatever the clocks do, a date that she works right through counts, unless they skip it" (
  from: TimeOfDay,
  until: TimeOfDay,
  slack: u8,
) {
  (clocks, change) = each(clock_changes())
  shift = Duty { kind: :shift, span: span(change - 3 * day, change + 3 * day), department: "Ward" }

  // The work that's asked for is close to the most that an agreement may ask.
  var kind = DateKind { name: "nights", work: 1, from, until }
  kind.work = kind.usual_length() - slack % kind.usual_length()

  limit = RunLimit { kind, rule: :in_a_row(1) }
  checked = RunCheck([shift], :rest, limit, Calendar(clocks, kind, shift.span))
  for at, period in checked.calendar.periods {
    if shift.span.start <= period.start and period.end <= shift.span.end {
      expect checked.counted.has(at) == (period.start < period.end)
    }
  }
}

// A breach, with the blame for each duty.
data Verdict { run: Span, window: Span, found: Int, blames: List<Blame?> }

fn is_at_work(duties: [Duty], on_call: OnCall, at: Int) -> Bool {
  duties.any(each => each.span.has(at * hour) and (each.kind is not :on_call or on_call is :work))
}

fn is_kept_up(duties: [Duty], on_call: OnCall, at: Int) -> Bool {
  duties.any(
    each => each.span.has(at * hour) and (each.kind is not :on_call or on_call is not :rest)
  )
}

fn hours_from(start: Int, end: Int) -> List<Int> { List.filled_by(end - start, at => start + at) }

// Follows README.md's rules for runs, an hour at a time.
fn by_hand(duties: [Duty], on_call: OnCall, limit: RotaLimit) -> List<Verdict> {
  var verdicts = List<Verdict>(), worked = List<Int>(), length = 0
  for date in -1..12 {
    end = 24 * date + limit.until + if limit.until > limit.from { 0 } else { 24 }
    period = hours_from(24 * date + limit.from, end)
    here = period.filter(at => is_at_work(duties, on_call, at))
    if here.size >= limit.work or here == period {
      worked.append(here)
      length += 1
    } else if length > 0 {
      if judge_by_hand(duties, on_call, limit, worked, length) is some(v) { verdicts.push(v) }
      worked.clear()
      length = 0
    }
  }

  verdicts
}

// `worked` has the hours of work in the run's periods.
fn judge_by_hand(
  duties: [Duty],
  on_call: OnCall,
  limit: RotaLimit,
  worked: [Int],
  length: Int,
) -> Verdict? {
  var start = worked[0], end = worked[worked.size - 1]
  while is_at_work(duties, on_call, start - 1) { start -= 1 }
  while is_at_work(duties, on_call, end) { end += 1 }
  run = hours(start, end)
  in_run = duties.filter(each => worked.any(at => is_at_work([each], on_call, at)))

  rest = limit.rest else {
    blames = duties.map(each => if in_run.has(each) { Blame.worst } else { none })
    verdict = Verdict { run, window: run, found: length, blames }
    return if length > limit.dates { verdict } else { none }
  }

  if length < limit.dates { return none }
  owed = hours_from(end, end + rest)
  rested = try owed.find_where(at => is_kept_up(duties, on_call, at))
  blames = duties.map(each => {
    if owed.any(at => is_kept_up([each], on_call, at)) { return Blame.worst }
    if in_run.has(each) { Blame.other } else { none }
  })

  Verdict { run, window: hours(end, end + rest), found: rested * hour, blames }
}

test "runs are found, judged and blamed as they would be by hand" (
  rota: List<RotaDuty>,
  on_call: OnCall,
  limit: RotaLimit,
) {
  duties = rota.first_items(10).map(each => each.duty())
  found = breaches(duties, limit.limit(), on_call).map(breach => Verdict {
    run: breach.run.span,
    window: breach.window,
    found: breach.found,
    blames: duties.map(each => breach.blame(each, on_call)),
  })

  expect found == by_hand(duties, on_call, limit)
}

test "splitting her work into rows or departments, or listing it twice, changes nothing" (
  rota: List<(RotaDuty, u16)>,
  on_call: OnCall,
  limit: RotaLimit,
) {
  var whole = List<Duty>(), parts = List<Duty>()
  for (drawn, cut) in rota.first_items(10) {
    each = drawn.duty()
    middle = each.span.start + 1 + cut % (each.span.length() - 1)
    whole.push(each)
    parts.push(Duty { ..each, span: span(middle, each.span.end), department: "ICU" })
    parts.push(Duty { ..each, span: span(each.span.start, middle) })
  }

  expected = breaches(whole, limit.limit(), on_call)
  expect breaches(parts, limit.limit(), on_call) == expected
  expect breaches(whole + parts.reversed(), limit.limit(), on_call) == expected
}
