// All of the worker's duties, checked together against all of her limits.
import ./agreement { Agreement, Limit, OnCall }
import ./check { Breach, Check, is_broken, is_listed, is_real, is_whole_run }
import ./schedule { Duty, Kind }
import ./timeline { Span, Timeline }

pub type Audit {
  pub readonly agreement: Agreement,
  pub readonly duties: List<Duty>,       // in order of their starts
  pub readonly departments: List<Text>,  // in order of their first duties
  pub readonly extent: Span,             // from the start of the first duty to the end of the last
  pub readonly disturbed: Timeline,      // the minutes in which she can't rest
  pub readonly checks: List<Check>,      // one for each limit
  pub readonly breaches: List<Breach>,   // in order of their minutes
  by_kind: List<Timeline>,
}

// Checks one limit, and lists its breaches.
fn check_limit(duties: [Duty], on_call: OnCall, limit: Limit) -> (Check, List<Breach>) {
  claim every last: Int {
    is_listed(result.1, limit, last) == is_broken(duties, on_call, limit, last)
  }

  claim every breach in result.1 { breach.limit == limit and is_real(breach, duties, on_call) }
  claim every breach in result.1 { is_whole_run(breach, duties, on_call) }
  claim result.1.all_distinct(breach => (breach.limit, breach.lasts))

  checked = Check(duties, on_call, limit)
  breaches = checked.breaches()
  (checked, breaches)
}

pub fn Audit.new(duties: [Duty], agreement: Agreement) -> Audit {
  require not duties.is_empty()

  // A window is part of a breach exactly when it breaks a limit.
  claim every limit in agreement.limits {
    every last: Int {
      is_listed(result.breaches, limit, last) == is_broken(duties, agreement.on_call, limit, last)
    }
  }

  claim every breach in result.breaches {
    agreement.limits.has(breach.limit) and is_real(breach, duties, agreement.on_call)
  }

  // Each run of broken windows is one breach, and they're in the order that jumps rely on.
  claim every breach in result.breaches { is_whole_run(breach, duties, agreement.on_call) }
  claim result.breaches.all_distinct(breach => (breach.limit, breach.lasts))
  claim every at in 1..result.breaches.size {
    result.breaches[at - 1].worst.window.end <= result.breaches[at].worst.window.end
  }

  var checks = List<Check>(), breaches = List<Breach>()
  for at, limit in agreement.limits {
    invariant every done in agreement.limits[..at] {
      every last: Int {
        is_listed(breaches, done, last) == is_broken(duties, agreement.on_call, done, last)
      }
    }

    invariant every breach in breaches {
      agreement.limits[..at].has(breach.limit) and is_real(breach, duties, agreement.on_call)
    }

    invariant every breach in breaches { is_whole_run(breach, duties, agreement.on_call) }
    invariant breaches.all_distinct(breach => (breach.limit, breach.lasts))

    (checked, found) = check_limit(duties, agreement.on_call, limit)
    checks.push(checked)
    breaches.append(found)
  }

  in_order = duties.sorted_by(duty => duty.span.start)
  var end = in_order[0].span.end, departments = Set<Text>()
  for duty in in_order {
    end = max(end, duty.span.end)
    departments.add(duty.department)
  }

  Audit {
    agreement,
    duties: in_order,
    departments: departments.keys(),
    extent: Span { start: in_order[0].span.start, end },
    disturbed: check.merge(duties, :rest, agreement.on_call),
    checks,
    breaches: breaches.sorted_by(breach => breach.minute()),
    by_kind: Kind.all.map(kind => merge_kind(duties, kind)),
  }
}

fn merge_kind(duties: [Duty], kind: Kind) -> Timeline {
  Timeline.of(duties.filter(duty => duty.kind == kind).map(duty => duty.span))
}

pub fn Audit.timeline_of(self, kind: Kind) -> read Timeline { @by_kind[Int(kind)] }

pub fn Audit.duties_in(self, range: Span) -> List<Duty> {
  @duties.filter(duty => duty.span.overlaps(range))
}

pub fn Audit.contributors(self, breach: Breach) -> List<Duty> {
  @duties.filter(duty => breach.is_caused_by(duty, @agreement.on_call))
}

// Returns the length of the longest unbroken break in `range`, which is 0 if there's none.
pub fn Audit.longest_break(self, range: Span) -> Int {
  @disturbed.gaps_in(range).map(gap => gap.length()).max() else 0
}
