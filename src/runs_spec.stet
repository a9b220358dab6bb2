// What a limit on runs means, minute by minute, straight from the duties as they were listed.
part of runs

spec fn work_in(duties: [Duty], on_call: OnCall, period: Period) -> Int {
  range_list(period.start, period.end).count(minute => is_working(duties, on_call, minute))
}

// Whether the period has any minutes, and she works all of them.
spec fn works_through(duties: [Duty], on_call: OnCall, period: Period) -> Bool {
  period.start < period.end
    and every minute in period.start..period.end { is_working(duties, on_call, minute) }
}

spec fn is_enough(duties: [Duty], on_call: OnCall, period: Period, least: Int) -> Bool {
  work_in(duties, on_call, period) >= least or works_through(duties, on_call, period)
}

spec fn RunCheck.date_counts(self, duties: [Duty], on_call: OnCall, date: Int) -> Bool {
  0 <= date < @calendar.periods.size
    and is_enough(duties, on_call, @calendar.periods[date], @limit.kind.work)
}

pub spec fn RunCheck.is_true_of(self, duties: [Duty], on_call: OnCall) -> Bool {
  every date: Int {
    covers(@counted.spans, date) == @date_counts(duties, on_call, date)
  }
}

// Whether all of these dates count, and neither the one before nor the one after does.
spec fn RunCheck.is_run(self, duties: [Duty], on_call: OnCall, dates: Span) -> Bool {
  0 <= dates.start and dates.end <= @calendar.periods.size and every date: Int {
    if dates.start - 1 <= date <= dates.end {
      @date_counts(duties, on_call, date) == (dates.start <= date < dates.end)
    }
  }
}

// Whether the unbroken stretch that holds the period's first minute of work starts at `start`.
spec fn starts_at(duties: [Duty], on_call: OnCall, period: Period, start: Int) -> Bool {
  start < period.end
    and is_working(duties, on_call, start)
    and not is_working(duties, on_call, start - 1)
    and every minute in period.start..start { not is_working(duties, on_call, minute) }
    and every minute in start..period.start + 1 { is_working(duties, on_call, minute) }
}

// Whether the unbroken stretch that holds the period's last minute of work ends at `end`.
spec fn ends_at(duties: [Duty], on_call: OnCall, period: Period, end: Int) -> Bool {
  period.start < end
    and is_working(duties, on_call, end - 1)
    and not is_working(duties, on_call, end)
    and every minute in end..period.end { not is_working(duties, on_call, minute) }
    and every minute in period.end - 1..end { is_working(duties, on_call, minute) }
}

spec fn RunCheck.has_periods_of(self, run: Run) -> Bool {
  every minute: Int {
    covers(run.periods.spans, minute) == any date in run.dates.start..run.dates.end {
      @calendar.periods.get(date) is some(period) and period.start <= minute < period.end
    }
  }
}

// Whether these dates are a run, with its real start, end and periods.
spec fn RunCheck.is_true_run(self, duties: [Duty], on_call: OnCall, run: Run) -> Bool {
  @is_run(duties, on_call, run.dates)
    and starts_at(duties, on_call, @calendar.periods[run.dates.start], run.span.start)
    and ends_at(duties, on_call, @calendar.periods[run.dates.end - 1], run.span.end)
    and @has_periods_of(run)
}

// Whether a run of these dates, whose work ends at `end`, breaks the rule.
spec fn breaks(duties: [Duty], on_call: OnCall, rule: RunRule, dates: Span, end: Int) -> Bool {
  match rule {
    :in_a_row(most) => dates.end - dates.start > most
    :rest_after(least, rest) => dates.end - dates.start >= least
      and any minute in end..end + rest { is_disturbed(duties, on_call, minute) }
  }
}

// Whether the breach's run breaks its limit, with the window and the finding that it gives.
spec fn has_true_finding(breach: RunBreach, duties: [Duty], on_call: OnCall) -> Bool {
  (run, window) = (breach.run, breach.window)
  breaks(duties, on_call, breach.limit.rule, run.dates, run.span.end) and match breach.limit.rule {
    :in_a_row(_) => window == run.span and breach.found == run.dates.end - run.dates.start
    :rest_after(_, rest) => window.start == run.span.end
      and window.end == run.span.end + rest
      and 0 <= breach.found < rest
      and is_disturbed(duties, on_call, window.start + breach.found)
      and every minute in window.start..window.start + breach.found {
        not is_disturbed(duties, on_call, minute)
      }
  }
}

pub spec fn RunCheck.is_real(self, duties: [Duty], on_call: OnCall, breach: RunBreach) -> Bool {
  @is_true_run(duties, on_call, breach.run) and has_true_finding(breach, duties, on_call)
}

// Whether these dates are a run that ends at `end`, and breaks the limit.
pub spec fn RunCheck.is_broken_by(
  self,
  duties: [Duty],
  on_call: OnCall,
  dates: Span,
  end: Int,
) -> Bool {
  @is_run(duties, on_call, dates)
    and ends_at(duties, on_call, @calendar.periods[dates.end - 1], end)
    and breaks(duties, on_call, @limit.rule, dates, end)
}

// Whether this duty, by itself, has her working in one of the run's periods.
spec fn is_duty_of(run: Run, duty: Duty, on_call: OnCall) -> Bool {
  any minute in duty.span.start..duty.span.end {
    is_working([duty], on_call, minute) and covers(run.periods.spans, minute)
  }
}

spec fn disturbs(duty: Duty, on_call: OnCall, window: Span) -> Bool {
  any minute in window.start..window.end { is_disturbed([duty], on_call, minute) }
}

pub spec fn due_blame(breach: RunBreach, duty: Duty, on_call: OnCall) -> Blame? {
  is_in_run = is_duty_of(breach.run, duty, on_call)
  if breach.limit.rule is :in_a_row(_) {
    return if is_in_run { :worst } else { none }
  }

  if disturbs(duty, on_call, breach.window) { :worst } else if is_in_run { :other } else { none }
}

// Whether this date is the last of `place` in a row that count, and its period meets `range`.
spec fn RunCheck.reaches(self, range: Span, date: Int, place: Int) -> Bool {
  0 <= date < @calendar.periods.size
    and @calendar.periods[date].start < range.end
    and range.start < @calendar.periods[date].end
    and every each in date + 1 - place..date + 1 { covers(@counted.spans, each) }
}

// The harm to rule out: too many dates in a row that are no part of any breach, wherever they
// start and whichever duties they come from.
spec fn RunCheck.hides_nothing(self, duties: [Duty], on_call: OnCall, found: [RunBreach]) -> Bool {
  :in_a_row(most) = @limit.rule else return true
  every dates: Span {
    if dates.end - dates.start > most
        and every date in dates.start..dates.end { @date_counts(duties, on_call, date) } {
      any breach in found {
        breach.run.dates.start <= dates.start and dates.end <= breach.run.dates.end
      }
    }
  }
}

// Two lists of duties that have her working and disturbed in the same minutes have the same runs
// and the same rest after them, however they're split into rows or departments, or repeated.
pub proof fn rows_dont_matter(
  checked: RunCheck,
  one: [Duty],
  other: [Duty],
  on_call: OnCall,
  breach: RunBreach,
) {
  require every minute: Int {
    is_working(one, on_call, minute) == is_working(other, on_call, minute)
  }

  require every minute: Int {
    is_disturbed(one, on_call, minute) == is_disturbed(other, on_call, minute)
  }

  claim checked.is_real(one, on_call, breach) == checked.is_real(other, on_call, breach)

  prove every date: Int {
    checked.date_counts(one, on_call, date) == checked.date_counts(other, on_call, date)
  }
}

proof fn is_a_span(checked: RunCheck, duties: [Duty], on_call: OnCall, dates: Span) {
  require checked.is_true_of(duties, on_call), checked.is_run(duties, on_call, dates)
  claim checked.counted.spans.has(dates)

  is_inside_a_span(checked.counted, dates)
  prove not covers(checked.counted.spans, dates.end)
}

// The span that has the first of these dates can't end before the last, as a gap would follow it.
proof fn is_inside_a_span(counted: Timeline, dates: Span) {
  require every date in dates.start..dates.end { covers(counted.spans, date) }
  claim any run in counted.spans { run.start <= dates.start and dates.end <= run.end }

  if counted.spans.first_where(run => run.has(dates.start)) is some(run) {
    prove not covers(counted.spans, run.end)
  }
}

proof fn has_one_end(duties: [Duty], on_call: OnCall, period: Period, one: Int, other: Int) {
  require ends_at(duties, on_call, period, one), ends_at(duties, on_call, period, other)
  claim one == other
}
