// All of the worker's duties, checked together against all of her limits.
import ./agreement { Agreement, RollingLimit, OnCall }
import ./check {
  Blame, RollingBreach, RollingCheck, contributes, has_true_cause, is_broken, is_disturbed,
  is_listed, is_real, is_whole_run,
}
import ./schedule { Duty, Kind }
import ./timeline { Span, Timeline, covers, has_gap_of, is_whole_gap }

pub type Audit {
  pub readonly agreement: Agreement,
  pub readonly duties: List<Duty>,  // in order of their starts
  pub readonly departments: List<Text>,  // in order of their first duties
  pub readonly extent: Span,  // from the start of the first duty to the end of the last
  pub readonly disturbed: Timeline,  // the minutes in which she can't rest
  pub readonly checks: List<RollingCheck>,  // one for each limit
  pub readonly breaches: List<RollingBreach>,  // in order of their minutes
  by_kind: List<Timeline>,
}

// Checks one limit, and lists its breaches.
fn check_limit(
  duties: [Duty],
  on_call: OnCall,
  limit: RollingLimit,
) -> (RollingCheck, List<RollingBreach>) {
  claim result.0.limit == limit and result.0.is_true_of(duties, on_call)
  claim every last: Int {
    is_listed(result.1, limit, last) == is_broken(duties, on_call, limit, last)
  }

  claim every breach in result.1 { breach.limit == limit and is_real(breach, duties, on_call) }
  claim every breach in result.1 { is_whole_run(breach, duties, on_call) }
  claim every breach in result.1 { has_true_cause(breach, duties, on_call) }
  claim result.1.all_distinct(breach => (breach.limit, breach.lasts))

  checked = RollingCheck(duties, on_call, limit)
  breaches = checked.breaches()
  (checked, breaches)
}

pub fn Audit.new(duties: [Duty], agreement: Agreement) -> Audit {
  require not duties.is_empty()

  // A window is part of a breach exactly when it breaks a limit.
  claim every limit in agreement.limits {
    every last: Int {
      is_listed(result.breaches, limit, last) == is_broken(duties, agreement.on_call, limit, last)
    }
  }

  claim every breach in result.breaches {
    agreement.limits.has(breach.limit) and is_real(breach, duties, agreement.on_call)
  }

  // Each run of broken windows is one breach, and they're in the order that jumps rely on.
  claim every breach in result.breaches { is_whole_run(breach, duties, agreement.on_call) }
  claim result.breaches.all_distinct(breach => (breach.limit, breach.lasts))
  claim every at in 1..result.breaches.size {
    result.breaches[at - 1].worst.window.end <= result.breaches[at].worst.window.end
  }

  // The duties that are blamed are looked for in the right stretch of time (see `worst_is_blamed`).
  claim every breach in result.breaches { has_true_cause(breach, duties, agreement.on_call) }

  // Each limit has its chart, which is true of the duties (see `columns_are_true`).
  claim result.checks.size == agreement.limits.size
  claim every at, checked in result.checks {
    checked.limit == agreement.limits[at] and checked.is_true_of(duties, agreement.on_call)
  }

  // The rest of what's drawn comes from these, so none of them may lose or invent a duty.
  claim identical(result.agreement, agreement)
  claim is_permutation(result.duties, duties)
  claim every at in 1..result.duties.size {
    result.duties[at - 1].span.start <= result.duties[at].span.start
  }

  claim is_extent(result.extent, duties)
  claim every minute: Int {
    covers(result.disturbed.spans, minute) == is_disturbed(duties, agreement.on_call, minute)
  }

  claim every kind: Kind { is_lane(result.timeline_of(kind), duties, kind) }

  var checks = List<RollingCheck>(), breaches = List<RollingBreach>()
  for at, limit in agreement.limits {
    invariant checks.size == at

    invariant every done in agreement.limits[..at] {
      every last: Int {
        is_listed(breaches, done, last) == is_broken(duties, agreement.on_call, done, last)
      }
    }

    invariant every breach in breaches {
      agreement.limits[..at].has(breach.limit) and is_real(breach, duties, agreement.on_call)
    }

    invariant breaches.all_distinct(breach => (breach.limit, breach.lasts))

    (checked, found) = check_limit(duties, agreement.on_call, limit)
    checks.push(checked)
    breaches.append(found)
  }

  in_order = duties.sorted_by(duty => duty.span.start)
  var end = in_order[0].span.end, departments = Set<Text>()
  for at, duty in in_order {
    invariant every done in in_order[..at] { done.span.end <= end }

    end = max(end, duty.span.end)
    departments.add(duty.department)
  }

  Audit {
    agreement,
    duties: in_order,
    departments: departments.keys(),
    extent: Span { start: in_order[0].span.start, end },
    disturbed: check.merge(duties, :rest, agreement.on_call),
    checks,
    breaches: breaches.sorted_by(breach => breach.minute()),
    by_kind: Kind.all.map(kind => merge_kind(duties, kind)),
  }
}

spec fn is_extent(extent: Span, duties: [Duty]) -> Bool {
  every duty in duties {
    extent.start <= duty.span.start and duty.span.end <= extent.end
  }
    and any duty in duties { duty.span.start == extent.start }
    and any duty in duties { duty.span.end == extent.end }
}

spec fn is_lane(lane: Timeline, duties: [Duty], kind: Kind) -> Bool {
  every minute: Int {
    covers(lane.spans, minute) == any duty in duties {
      duty.kind == kind and duty.span.start <= minute < duty.span.end
    }
  }
}

fn merge_kind(duties: [Duty], kind: Kind) -> Timeline {
  claim is_lane(result, duties, kind)

  Timeline.of(duties.filter(duty => duty.kind == kind).map(duty => duty.span))
}

pub fn Audit.timeline_of(self, kind: Kind) -> read Timeline { @by_kind[Int(kind)] }

pub fn Audit.duties_in(self, range: Span) -> List<Duty> {
  @duties.filter(duty => duty.span.overlaps(range))
}

pub fn Audit.contributors(self, breach: RollingBreach) -> List<Duty> {
  claim result == @duties.filter(duty => contributes(duty, breach, @agreement.on_call))

  @duties.filter(duty => breach.is_caused_by(duty, @agreement.on_call))
}

pub fn Audit.blamed(self, breach: RollingBreach, blame: Blame) -> List<Duty> {
  @duties.filter(duty => breach.blame(duty, @agreement.on_call) == blame)
}

// Returns each break from one disturbance to the next, so that no length that's shown is only a
// part.
pub fn Audit.breaks(self) -> List<Span> {
  claim every gap: Span { result.has(gap) == is_whole_gap(@disturbed.spans, gap) }

  @disturbed.whole_gaps()
}

// Returns the length of the longest unbroken break in `range`, which is 0 if there's none.
pub fn Audit.longest_break(self, range: Span) -> Int {
  claim has_gap_of(@disturbed.spans, range, result)
  claim not has_gap_of(@disturbed.spans, range, result + 1)

  @disturbed.longest_gap_in(range)
}
