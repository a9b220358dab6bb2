// A limit's check and its breaches, whichever kind of limit it is.
import zone { Zone }
import ./agreement { Limit, OnCall, RollingLimit, RunLimit }
import ./blame { Blame }
import ./calendar { Calendar }
import ./rolling {
  RollingBreach, RollingCheck, has_true_cause, is_broken, is_real, is_whole_breach,
}
import ./runs { RunBreach, RunCheck }
import ./schedule { Duty }
import ./timeline { Span }

pub type Check = rolling(RollingCheck) | runs(RunCheck)
pub type Breach = rolling(RollingBreach) | runs(RunBreach)

pub fn Check.limit(self) -> Limit {
  match self {
    :rolling(checked) => :rolling(checked.limit)
    :runs(checked) => :runs(checked.limit)
  }
}

pub fn Breach.limit(self) -> Limit {
  match self {
    :rolling(breach) => :rolling(breach.limit)
    :runs(breach) => :runs(breach.limit)
  }
}

// The window that's bracketed and shaded.
pub fn Breach.window(self) -> Span {
  match self {
    :rolling(breach) => breach.worst.window
    :runs(breach) => breach.window
  }
}

// Where the breach is on the timeline, which is the last minute of its window.
pub fn Breach.minute(self) -> Int { @window().end - 1 }

// The time in which a duty can contribute to the breach.
pub fn Breach.reach(self) -> Span {
  match self {
    :rolling(breach) => breach.reach()
    :runs(breach) => breach.run.span.hull(breach.window)
  }
}

pub fn Breach.blame(self, duty: Duty, on_call: OnCall) -> Blame? {
  claim (result is not none) == @is_due_to(duty, on_call)
  claim result == match self {
    :rolling(breach) => breach.blame(duty, on_call)
    :runs(breach) => runs.due_blame(breach, duty, on_call)
  }

  match self {
    :rolling(breach) => breach.blame(duty, on_call)
    :runs(breach) => breach.blame(duty, on_call)
  }
}

// Checks one limit, and lists its breaches. All of the duties are in `extent`.
pub fn check_limit(
  duties: [Duty],
  on_call: OnCall,
  limit: Limit,
  clocks: Zone,
  extent: Span,
) -> (Check, List<Breach>) {
  claim result.0.limit() == limit and result.0.is_true_of(duties, on_call)
  claim if result.0 is :runs(checked) { checked.calendar.surrounds(extent) }
  claim result.0.is_listed_in(result.1, duties, on_call)
  claim every breach in result.1 {
    breach.limit() == limit and breach.is_true_of(duties, on_call)
  }

  claim result.1.all_distinct(breach => breach.key())

  match limit {
    :rolling(rolling_limit) => {
      checked = RollingCheck(duties, on_call, rolling_limit)
      breaches = checked.breaches().map(breach => Breach.rolling(breach))
      (:rolling(checked), breaches)
    }
    :runs(run_limit) => {
      checked = RunCheck(duties, on_call, run_limit, Calendar(clocks, run_limit.kind, extent))
      breaches = checked.breaches(duties, on_call).map(breach => Breach.runs(breach))
      (:runs(checked), breaches)
    }
  }
}

pub spec fn Check.is_true_of(self, duties: [Duty], on_call: OnCall) -> Bool {
  match self {
    :rolling(checked) => checked.is_true_of(duties, on_call)
    :runs(checked) => checked.is_true_of(duties, on_call)
  }
}

spec fn lists_run(breaches: [Breach], limit: RunLimit, dates: Span) -> Bool {
  any each in breaches {
    each is :runs(breach) and breach.limit == limit and breach.run.dates == dates
  }
}

spec fn lists_window(breaches: [Breach], limit: RollingLimit, last: Int) -> Bool {
  any each in breaches {
    each is :rolling(breach)
      and breach.limit == limit
      and breach.lasts.start <= last < breach.lasts.end
  }
}

// Whether a window or a run is part of one of these breaches exactly when it breaks this check's
// limit.
pub spec fn Check.is_listed_in(self, breaches: [Breach], duties: [Duty], on_call: OnCall) -> Bool {
  match self {
    :rolling(checked) => every last: Int {
      lists_window(breaches, checked.limit, last) == is_broken(duties, on_call, checked.limit, last)
    }
    :runs(checked) => every each in breaches {
      if each is :runs(breach) and breach.limit == checked.limit {
        checked.is_real(duties, on_call, breach)
      }
    }
      and every dates: Span {
        every end: Int {
          if checked.is_broken_by(duties, on_call, dates, end) {
            lists_run(breaches, checked.limit, dates)
          }
        }
      }
  }
}

// Whether it's shown by its own window. A rolling one has to be whole and have its real hours, and
// its duties have to be looked for in the right stretch of time (see `worst_is_blamed`).
// It takes a check's calendar to judge a run of dates, so `is_listed_in` does that.
pub spec fn Breach.is_true_of(self, duties: [Duty], on_call: OnCall) -> Bool {
  match self {
    :rolling(breach) => is_real(breach, duties, on_call)
      and is_whole_breach(breach, duties, on_call)
      and has_true_cause(breach, duties, on_call)
      and @window() == breach.worst.window
    :runs(breach) => @window() == breach.window
  }
}

pub spec fn Breach.is_due_to(self, duty: Duty, on_call: OnCall) -> Bool {
  match self {
    :rolling(breach) => rolling.contributes(duty, breach, on_call)
    :runs(breach) => runs.due_blame(breach, duty, on_call) is not none
  }
}

// Two breaches with the same key would be one that's listed twice.
pub spec fn Breach.key(self) -> (Limit, Span) {
  match self {
    :rolling(breach) => (:rolling(breach.limit), breach.lasts)
    :runs(breach) => (:runs(breach.limit), breach.run.dates)
  }
}
