// All of the worker's duties, checked together against all of her limits.
import ./agreement { Agreement, Limit }
import ./checks { Breach, Check, check_limit }
import ./schedule { Duty, Kind }
import ./timeline { Span, Timeline, covers, has_gap_of, is_whole_gap }
import ./workload { is_disturbed }

pub type Audit {
  pub readonly agreement: Agreement,
  pub readonly duties: List<Duty>,       // in order of their starts
  pub readonly departments: List<Text>,  // in order of their first duties
  pub readonly extent: Span,             // from the start of the first duty to the end of the last
  pub readonly disturbed: Timeline,      // the minutes in which she can't rest
  pub readonly checks: List<Check>,      // one for each limit
  pub readonly breaches: List<Breach>,   // in order of their minutes, and then of their limits
  by_kind: List<Timeline>,
}

pub fn Audit.new(duties: [Duty], agreement: Agreement) -> Audit {
  require not duties.is_empty()

  // Each limit has its check, which is true of the duties (see `columns_are_true`), and all that
  // breaks the limit is among the breaches.
  claim result.checks.size == agreement.limits.size
  claim every at, checked in result.checks {
    checked.limit() == agreement.limits[at] and checked.is_true_of(duties, agreement.on_call)
  }

  claim every checked in result.checks {
    checked.is_listed_in(result.breaches, duties, agreement.on_call)
  }

  claim every each in result.checks {
    if each is :runs(checked) { checked.calendar.surrounds(result.extent) }
  }

  // Each breach is real and is listed once, and they're in the order that jumps rely on.
  claim every breach in result.breaches {
    agreement.limits.has(breach.limit()) and breach.is_true_of(duties, agreement.on_call)
  }

  claim result.breaches.all_distinct(breach => breach.key())
  claim every at in 1..result.breaches.size {
    result.breaches[at - 1].window().end <= result.breaches[at].window().end
  }

  // The rest of what's drawn comes from these, so none of them may lose or invent a duty.
  claim identical(result.agreement, agreement)
  claim is_permutation(result.duties, duties)
  claim every at in 1..result.duties.size {
    result.duties[at - 1].span.start <= result.duties[at].span.start
  }

  claim is_extent(result.extent, duties)
  claim every minute: Int {
    covers(result.disturbed.spans, minute) == is_disturbed(duties, agreement.on_call, minute)
  }

  claim every kind: Kind { is_lane(result.timeline_of(kind), duties, kind) }

  in_order = duties.sorted_by(duty => duty.span.start)
  var end = in_order[0].span.end, departments = Set<Text>()
  for at, duty in in_order {
    invariant every done in in_order[..at] { done.span.end <= end }

    end = max(end, duty.span.end)
    departments.add(duty.department)
  }

  extent = Span { start: in_order[0].span.start, end }
  var checks = List<Check>(), breaches = List<Breach>()
  for at, limit in agreement.limits {
    invariant checks.size == at

    invariant every done in checks { done.is_listed_in(breaches, duties, agreement.on_call) }
    invariant every breach in breaches {
      agreement.limits[..at].has(breach.limit()) and breach.is_true_of(duties, agreement.on_call)
    }

    invariant breaches.all_distinct(breach => breach.key())

    (checked, found) = check_limit(duties, agreement.on_call, limit, agreement.zone, extent)
    checks.push(checked)
    breaches.append(found)
  }

  Audit {
    agreement,
    duties: in_order,
    departments: departments.keys(),
    extent,
    disturbed: workload.merge(duties, :rest, agreement.on_call),
    checks,
    breaches: breaches.sorted_by(breach => breach.minute()),
    by_kind: Kind.all.map(kind => merge_kind(duties, kind)),
  }
}

spec fn is_extent(extent: Span, duties: [Duty]) -> Bool {
  every duty in duties {
    extent.start <= duty.span.start and duty.span.end <= extent.end
  }
    and any duty in duties { duty.span.start == extent.start }
    and any duty in duties { duty.span.end == extent.end }
}

spec fn is_lane(lane: Timeline, duties: [Duty], kind: Kind) -> Bool {
  every minute: Int {
    covers(lane.spans, minute) == any duty in duties {
      duty.kind == kind and duty.span.start <= minute < duty.span.end
    }
  }
}

fn merge_kind(duties: [Duty], kind: Kind) -> Timeline {
  claim is_lane(result, duties, kind)

  Timeline.of(duties.filter(duty => duty.kind == kind).map(duty => duty.span))
}

pub fn Audit.check_of(self, limit: Limit) -> read Check {
  @checks[@agreement.limits.find(limit) else panic("it's an agreed limit")]
}

pub fn Audit.timeline_of(self, kind: Kind) -> read Timeline { @by_kind[Int(kind)] }

pub fn Audit.duties_in(self, range: Span) -> List<Duty> {
  @duties.filter(duty => duty.span.overlaps(range))
}

pub fn Audit.contributors(self, breach: Breach) -> List<Duty> {
  claim result == @duties.filter(duty => breach.is_due_to(duty, @agreement.on_call))

  @duties.filter(duty => breach.blame(duty, @agreement.on_call) is not none)
}

// Returns the duties that are blamed for the breach's own window, and then its other contributors.
pub fn Audit.blamed(self, breach: Breach) -> (List<Duty>, List<Duty>) {
  var worst = List<Duty>(), others = List<Duty>()
  for duty in @duties {
    blame = breach.blame(duty, @agreement.on_call) else continue
    match blame {
      :worst => worst.push(duty)
      :other => others.push(duty)
    }
  }

  (worst, others)
}

// Returns each break from one disturbance to the next, so that no length that's shown is only a
// part.
pub fn Audit.breaks(self) -> List<Span> {
  claim every gap: Span { result.has(gap) == is_whole_gap(@disturbed.spans, gap) }

  @disturbed.whole_gaps()
}

// Returns the length of the longest unbroken break in `range`, which is 0 if there's none.
pub fn Audit.longest_break(self, range: Span) -> Int {
  claim has_gap_of(@disturbed.spans, range, result)
  claim not has_gap_of(@disturbed.spans, range, result + 1)

  @disturbed.longest_gap_in(range)
}
