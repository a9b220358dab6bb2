// One rolling limit, checked over every window.
//
// Whether it measures work or rest, it comes down to a cap on a rolling total. For work, the
// minutes that count are those worked. For rest, they're those outside any rest that's long enough,
// since 11 hours of rest in 24 is the same as no more than 13 without it.
part rolling_spec

import ./agreement { OnCall, RollingLimit }
import ./blame { Blame }
import ./schedule { Duty }
import ./timeline { Span, covers }
import ./totals { RollingTotal, window_total }
import ./workload { affects, is_disturbed, is_working }

pub type RollingCheck { pub readonly limit: RollingLimit, totals: RollingTotal }
  claim @totals.window == @limit.window

pub fn RollingCheck.new(duties: [Duty], on_call: OnCall, limit: RollingLimit) -> RollingCheck {
  claim result.limit == limit and result.is_true_of(duties, on_call)

  merged = workload.merge(duties, limit.measure, on_call)
  counted = match limit.measure {
    :work => merged
    :rest => merged.fill_gaps_under(limit.amount)
  }

  prove every last: Int {
    window_total(counted.spans, limit.window, last) == load(duties, on_call, limit, last)
  } by {
    totals_agree(counted.spans, duties, on_call, limit, last)
  }

  RollingCheck { limit, totals: RollingTotal(counted, limit.window) }
}

// The most that a window's `load` can be without breaking the limit.
pub fn RollingCheck.cap(self) -> Int {
  match @limit.measure {
    :work => @limit.amount
    :rest => @limit.window - @limit.amount
  }
}

// One window. `minutes` is its work or its rest, as the limit measures, and `load` is its work or
// all that isn't its rest.
pub data Finding { window: Span, minutes: Int, load: Int }

// Returns the worst of the windows whose last minutes are in `lasts`, and the earliest in a tie.
pub fn RollingCheck.worst_in(self, lasts: Span) -> Finding {
  claim @is_worst(result, lasts)

  peak = @totals.peak(lasts)
  Finding {
    window: Span { start: peak.last + 1 - @limit.window, end: peak.last + 1 },
    minutes: match @limit.measure {
      :work => peak.total
      :rest => @limit.window - peak.total
    },
    load: peak.total,
  }
}

// Consecutive windows, each a minute after the last, that all break a limit. `lasts` has their last
// minutes. The duties in `cause` are the ones that contribute to the worst of them.
pub data RollingBreach { limit: RollingLimit, lasts: Span, worst: Finding, cause: Span }

pub fn RollingCheck.breaches(self) -> List<RollingBreach> {
  claim every last: Int { is_listed(result, @limit, last) == (@load_at(last) > @cap()) }
  claim every breach in result {
    breach.limit == @limit and @is_worst(breach.worst, breach.lasts)
  }

  claim every breach in result {
    @load_at(breach.lasts.start - 1) <= @cap() and @load_at(breach.lasts.end) <= @cap()
  }

  claim every breach in result { @is_cause(breach.cause, breach.worst.window) }
  claim result.all_distinct(breach => (breach.limit, breach.lasts))

  @totals.above(@cap()).spans.map(lasts => {
    worst = @worst_in(lasts)
    RollingBreach { limit: @limit, lasts, worst, cause: @cause_of(worst.window) }
  })
}

// A lack of rest is caused by the whole stretch between two full rests, including the duty that
// cut the last break short, which may be outside the window.
fn RollingCheck.cause_of(self, window: Span) -> Span {
  claim @is_cause(result, window)

  match @limit.measure {
    :work => window
    :rest => {
      [stretch] = @totals.counted.overlapping(window) else panic("a breach has no full rest inside")
      stretch
    }
  }
}

// From the end of the breach's first window to the end of the next one that keeps the limit.
pub fn RollingBreach.broken_span(self) -> Span {
  Span { start: @lasts.start + 1, end: @lasts.end + 1 }
}

// The time in which a duty can contribute to the breach. For work, that's all of its windows.
pub fn RollingBreach.reach(self) -> Span {
  match @limit.measure {
    :work => Span { start: @lasts.start + 1 - @limit.window, end: @lasts.end }
    :rest => @cause
  }
}

pub fn RollingBreach.blame(self, duty: Duty, on_call: OnCall) -> Blame? {
  claim (result is not none) == contributes(duty, self, on_call)

  reach = @reach()

  // If they share any minute, they share this one.
  spec first = max(duty.span.start, reach.start)

  // For work, the earliest window that has that minute settles it.
  spec last = max(first, @lasts.start)
  prove is_working([duty], on_call, first)
    == (duty.span.has(first) and affects(duty, :work, on_call))
  prove if @limit.measure is :work and duty.span.overlaps(reach) and affects(duty, :work, on_call) {
    has_work_in(duty, on_call, last + 1 - @limit.window, last + 1)
  }

  // The same minute settles it for rest.
  prove is_disturbed([duty], on_call, first)
    == (duty.span.has(first) and affects(duty, :rest, on_call))

  if not (duty.span.overlaps(reach) and affects(duty, @limit.measure, on_call)) { return none }
  if duty.span.overlaps(@cause) { :worst } else { :other }
}
