// What a rolling limit means, minute by minute, straight from the duties as they were listed.
part of rolling

// Whether `minute` is one of `length` undisturbed minutes in a row.
spec fn is_resting(duties: [Duty], on_call: OnCall, length: Int, minute: Int) -> Bool {
  any start in minute + 1 - length..minute + 1 {
    every other in start..start + length { not is_disturbed(duties, on_call, other) }
  }
}

// The minutes of work or of rest in the limit's window that has this last minute.
spec fn measured(duties: [Duty], on_call: OnCall, limit: RollingLimit, last: Int) -> Int {
  window = range_list(last + 1 - limit.window, last + 1)
  match limit.measure {
    :work => window.count(minute => is_working(duties, on_call, minute))
    :rest => window.count(minute => is_resting(duties, on_call, limit.amount, minute))
  }
}

pub spec fn is_broken(duties: [Duty], on_call: OnCall, limit: RollingLimit, last: Int) -> Bool {
  match limit.measure {
    :work => measured(duties, on_call, limit, last) > limit.amount
    :rest => measured(duties, on_call, limit, last) < limit.amount
  }
}

spec fn load(duties: [Duty], on_call: OnCall, limit: RollingLimit, last: Int) -> Int {
  match limit.measure {
    :work => measured(duties, on_call, limit, last)
    :rest => limit.window - measured(duties, on_call, limit, last)
  }
}

spec fn adds_to_load(duties: [Duty], on_call: OnCall, limit: RollingLimit, minute: Int) -> Bool {
  match limit.measure {
    :work => is_working(duties, on_call, minute)
    :rest => not is_resting(duties, on_call, limit.amount, minute)
  }
}

spec fn RollingCheck.load_at(self, last: Int) -> Int {
  window_total(@totals.counted.spans, @limit.window, last)
}

pub spec fn RollingCheck.is_true_of(self, duties: [Duty], on_call: OnCall) -> Bool {
  every last: Int { @load_at(last) == load(duties, on_call, @limit, last) } and every minute: Int {
    covers(@totals.counted.spans, minute) == adds_to_load(duties, on_call, @limit, minute)
  }
}

spec fn RollingCheck.is_worst(self, finding: Finding, lasts: Span) -> Bool {
  lasts.start < finding.window.end <= lasts.end
    and finding.window.end - finding.window.start == @limit.window
    and finding.load == @load_at(finding.window.end - 1)
    and finding.minutes
      == (if @limit.measure is :work { finding.load } else { @limit.window - finding.load })
    and every last in lasts.start..lasts.end { @load_at(last) <= finding.load }
    and every last in lasts.start..finding.window.end - 1 { @load_at(last) < finding.load }
}

pub spec fn is_listed(breaches: [RollingBreach], limit: RollingLimit, last: Int) -> Bool {
  any breach in breaches {
    breach.limit == limit and breach.lasts.start <= last < breach.lasts.end
  }
}

// Whether the breach's worst window really breaks its limit, and has the hours that it gives.
pub spec fn is_real(breach: RollingBreach, duties: [Duty], on_call: OnCall) -> Bool {
  window = breach.worst.window
  window.end - window.start == breach.limit.window
    and is_broken(duties, on_call, breach.limit, window.end - 1)
    and breach.worst.minutes == measured(duties, on_call, breach.limit, window.end - 1)
}

// Whether, of the windows whose last minutes are in `lasts`, this is the one with the most work or
// the least rest, and the earliest in a tie.
pub spec fn is_worst_of(
  finding: Finding,
  lasts: Span,
  duties: [Duty],
  on_call: OnCall,
  limit: RollingLimit,
) -> Bool {
  found = finding.window.end - 1
  lasts.start <= found < lasts.end
    and finding.window.end - finding.window.start == limit.window
    and finding.minutes == measured(duties, on_call, limit, found)
    and finding.load == load(duties, on_call, limit, found)
    and every last in lasts.start..lasts.end { load(duties, on_call, limit, last) <= finding.load }
    and every last in lasts.start..found { load(duties, on_call, limit, last) < finding.load }
}

// Whether all of the breach's windows are broken, the ones just before and after them aren't, and
// it's shown by the worst of them.
pub spec fn is_whole_breach(breach: RollingBreach, duties: [Duty], on_call: OnCall) -> Bool {
  (limit, lasts) = (breach.limit, breach.lasts)
  is_worst_of(breach.worst, lasts, duties, on_call, limit) and every last: Int {
    if lasts.start - 1 <= last <= lasts.end {
      is_broken(duties, on_call, limit, last) == (lasts.start <= last < lasts.end)
    }
  }
}

// Whether the breach's `cause` is its window, for work. For rest, it has to be the whole stretch
// between two full rests, and the only such stretch that the window meets.
pub spec fn has_true_cause(breach: RollingBreach, duties: [Duty], on_call: OnCall) -> Bool {
  (window, cause) = (breach.worst.window, breach.cause)
  match breach.limit.measure {
    :work => cause == window
    :rest => cause.start < window.end and window.start < cause.end and every minute: Int {
      if cause.start - 1 <= minute <= cause.end or window.start <= minute < window.end {
        is_resting(duties, on_call, breach.limit.amount, minute)
          == not (cause.start <= minute < cause.end)
      }
    }
  }
}

spec fn has_work_in(duty: Duty, on_call: OnCall, from: Int, to: Int) -> Bool {
  any minute in from..to { is_working([duty], on_call, minute) }
}

// Whether this duty, by itself, has her working in one of the breach's windows, or keeps her from
// resting in some minute of its `cause`.
pub spec fn contributes(duty: Duty, breach: RollingBreach, on_call: OnCall) -> Bool {
  match breach.limit.measure {
    :work => any last in breach.lasts.start..breach.lasts.end {
      has_work_in(duty, on_call, last + 1 - breach.limit.window, last + 1)
    }
    :rest => any minute in breach.cause.start..breach.cause.end {
      is_disturbed([duty], on_call, minute)
    }
  }
}

spec fn RollingCheck.is_cause(self, cause: Span, window: Span) -> Bool {
  match @limit.measure {
    :work => cause == window
    :rest => cause.start < window.end and window.start < cause.end and every minute: Int {
      if cause.start - 1 <= minute <= cause.end or window.start <= minute < window.end {
        covers(@totals.counted.spans, minute) == (cause.start <= minute < cause.end)
      }
    }
  }
}

// What a chart's column is drawn from: the worst of the windows that end in it, whose load is over
// the cap exactly when one of them breaks the limit. So no zoom hides a breach, or invents one.
pub proof fn columns_are_true(
  checked: RollingCheck,
  duties: [Duty],
  on_call: OnCall,
  column: Span,
) {
  require checked.is_true_of(duties, on_call)
  claim is_worst_of(checked.worst_in(column), column, duties, on_call, checked.limit)
  claim (checked.worst_in(column).load > checked.cap())
    == any last in column.start..column.end { is_broken(duties, on_call, checked.limit, last) }
}

// "Broken for" has just the times at which the breach's windows end, and can't be made longer at
// either end. So no overload looks shorter than it is, or longer.
pub proof fn broken_span_is_true(breach: RollingBreach, duties: [Duty], on_call: OnCall) {
  require is_whole_breach(breach, duties, on_call)

  spec span = breach.broken_span()
  claim every last: Int {
    (span.start <= last + 1 < span.end) == (breach.lasts.start <= last < breach.lasts.end)
  }

  claim every end in span.start - 1..span.end + 1 {
    is_broken(duties, on_call, breach.limit, end - 1) == (span.start <= end < span.end)
  }
}

// A duty is blamed for the worst window exactly when it has work there. For too little rest, every
// duty that contributes is.
pub proof fn worst_is_blamed(breach: RollingBreach, duties: [Duty], on_call: OnCall, duty: Duty) {
  require is_whole_breach(breach, duties, on_call), has_true_cause(breach, duties, on_call)
  claim (breach.blame(duty, on_call) == :worst) == match breach.limit.measure {
    :work => has_work_in(duty, on_call, breach.worst.window.start, breach.worst.window.end)
    :rest => contributes(duty, breach, on_call)
  }

  // If the duty has any minute in the window, it has this one.
  first = max(duty.span.start, breach.worst.window.start)
  prove is_working([duty], on_call, first)
    == (duty.span.has(first) and affects(duty, :work, on_call))
}

// The harm to rule out: if a break before or after a call-out is too short by itself, none of it is
// rest, however long the break on the call-out's other side is.
pub proof fn halves_are_not_rest(
  duties: [Duty],
  on_call: OnCall,
  length: Int,
  before: Duty,
  after: Duty,
) {
  require duties.has(before), duties.has(after)
  require before.kind is not :on_call, after.kind is not :on_call
  require after.span.start - before.span.end < length
  claim every minute in before.span.start..after.span.end {
    not is_resting(duties, on_call, length, minute)
  }

  // The break is fenced in by these two minutes, which are too close for a full rest to fit
  // between.
  prove is_disturbed(duties, on_call, before.span.end - 1)
    and is_disturbed(duties, on_call, after.span.start)
}

proof fn totals_agree(
  counted: [Span],
  duties: [Duty],
  on_call: OnCall,
  limit: RollingLimit,
  last: Int,
) {
  require every minute in last + 1 - limit.window..last + 1 {
    covers(counted, minute) == match limit.measure {
      :work => is_working(duties, on_call, minute)
      :rest => not is_resting(duties, on_call, limit.amount, minute)
    }
  }

  claim window_total(counted, limit.window, last) == load(duties, on_call, limit, last)
}
