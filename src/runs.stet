// One limit on runs, checked against every run of consecutive dates that count.
import ./agreement { OnCall, RunLimit }
import ./calendar { Calendar, Period }
import ./check { Blame }
import ./schedule { Duty }
import ./timeline { Span, Timeline }

pub type RunCheck {
  pub readonly limit: RunLimit,
  pub readonly calendar: Calendar,
  counted: Timeline,  // of the calendar's dates and not of minutes, so each span is a run
}

pub fn RunCheck.new(
  duties: [Duty],
  on_call: OnCall,
  limit: RunLimit,
  take calendar: Calendar,
) -> RunCheck {
  work = check.merge(duties, :work, on_call)
  var dates = List<Span>()
  for date, period in calendar.periods {
    if holds(work, period, limit.kind.work) { dates.push(Span { start: date, end: date + 1 }) }
  }

  RunCheck { limit, calendar, counted: Timeline.of(dates) }
}

fn holds(work: Timeline, period: Period, least: Int) -> Bool {
  period.start < period.end and work.minutes_in(period.span()) >= least
}

// Returns the highest place in its run, from 1, of any date that counts and whose period shares a
// minute with `range`. That's 0 if there's no such date.
pub fn RunCheck.highest_place_in(self, range: Span) -> Int {
  first = @calendar.periods.partition_point(period => period.end <= range.start)
  end = @calendar.periods.partition_point(period => period.start < range.end)
  if end <= first { return 0 }
  @counted.overlapping(Span { start: first, end }).map(run => min(run.end, end) - run.start).max()
    else 0
}

// `span` goes from the start of the run's first stretch of work to the end of its last. `periods`
// has the minutes of its dates' periods.
pub data Run { dates: Span, span: Span, periods: Timeline }

// `found` is the number of dates in a row, or the minutes of rest that she had after them.
pub data RunBreach { limit: RunLimit, run: Run, window: Span, found: Int }

pub fn RunCheck.breaches(self, duties: [Duty], on_call: OnCall) -> List<RunBreach> {
  work = check.merge(duties, :work, on_call)
  disturbed = check.merge(duties, :rest, on_call)
  @counted.spans.filter_map(dates => judge(@limit, @run_of(dates, work), disturbed))
}

fn RunCheck.run_of(self, dates: Span, work: Timeline) -> Run {
  periods = @calendar.periods[dates.start..dates.end].map(period => period.span())
  first = work.overlapping(periods[0])
  last = work.overlapping(periods[periods.size - 1])
  span = Span { start: first[0].start, end: last[last.size - 1].end }
  Run { dates, span, periods: Timeline.of(periods) }
}

fn judge(limit: RunLimit, take run: Run, disturbed: Timeline) -> RunBreach? {
  length = run.dates.length()
  match limit.rule {
    :in_a_row(most) => {
      if length <= most { return none }
      RunBreach { limit, window: run.span, found: length, run }
    }
    :rest_after(least, rest) => {
      if length < least { return none }
      window = Span { start: run.span.end, end: run.span.end + rest }
      disturbance = try disturbed.overlapping(window).first()
      RunBreach { limit, window, found: max(disturbance.start, window.start) - window.start, run }
    }
  }
}

// Too little rest is blamed first on what disturbed her, and then on the run.
pub fn RunBreach.blame(self, duty: Duty, on_call: OnCall) -> Blame? {
  is_in_run =
    check.counts(duty, :work, on_call) and not @run.periods.overlapping(duty.span).is_empty()
  match @limit.rule {
    :in_a_row(_) => if is_in_run { :worst } else { none }
    :rest_after(_, _) => {
      if check.counts(duty, :rest, on_call) and duty.span.overlaps(@window) { return :worst }
      if is_in_run { :other } else { none }
    }
  }
}
