// One limit on runs, checked against every run of consecutive dates that count.
part runs_spec

import ./agreement { OnCall, RunLimit, RunRule }
import ./blame { Blame }
import ./calendar { Calendar, Period }
import ./schedule { Duty }
import ./timeline { Span, Timeline, covers, minutes_covered }
import ./workload { affects, is_disturbed, is_working }

pub type RunCheck {
  pub readonly limit: RunLimit,
  pub readonly calendar: Calendar,
  counted: Timeline,  // of the calendar's dates and not of minutes, so each span is a run
}

pub fn RunCheck.new(
  duties: [Duty],
  on_call: OnCall,
  limit: RunLimit,
  take calendar: Calendar,
) -> RunCheck {
  claim result.limit == limit and result.calendar == calendar and result.is_true_of(duties, on_call)

  work = workload.merge(duties, :work, on_call)
  var dates = List<Span>()
  for date, period in calendar.periods {
    invariant every done: Int {
      covers(dates, done)
        == (0 <= done < date
          and is_enough(duties, on_call, calendar.periods[done], limit.kind.work))
    }

    if holds(work, period, limit.kind.work) { dates.push(Span { start: date, end: date + 1 }) }
  }

  RunCheck { limit, calendar, counted: Timeline.of(dates) }
}

// The clocks may leave a period too short for `least`, and then all of it is enough.
fn holds(work: Timeline, period: Period, least: Int) -> Bool {
  require least > 0
  claim result
    == (minutes_covered(work.spans, period.start, period.end) >= least
      or (period.start < period.end
        and every minute in period.start..period.end { covers(work.spans, minute) }))

  proof timeline.fills_when_all_covered(work.spans, period.start, period.end)
  period.start < period.end and work.minutes_in(period.span()) >= min(least, period.span().length())
}

// Returns the highest place in its run, from 1, of any date that counts and whose period shares a
// minute with `range`. That's 0 if there's no such date.
pub fn RunCheck.highest_place_in(self, range: Span) -> Int {
  claim result >= 0
  claim result == 0 or any date in 0..@calendar.periods.size { @reaches(range, date, result) }
  claim every date in 0..@calendar.periods.size { not @reaches(range, date, result + 1) }

  first = @calendar.periods.partition_point(period => period.end <= range.start)
  end = @calendar.periods.partition_point(period => period.start < range.end)
  if end <= first { return 0 }
  var highest = 0
  runs = @counted.overlapping(Span { start: first, end })
  for at, run in runs {
    invariant highest >= 0
    invariant highest == 0
      or any date in 0..@calendar.periods.size { @reaches(range, date, highest) }
    invariant every done in runs[..at] { min(done.end, end) - done.start <= highest }

    place = min(run.end, end) - run.start
    prove @reaches(range, min(run.end, end) - 1, place)
    highest = max(highest, place)
  }

  prove every date in first..end { not @reaches(range, date, highest + 1) } by {
    if runs.first_where(run => run.has(date)) is some(run) {
      prove @counted.spans.has(run) and not covers(@counted.spans, run.start - 1)
    }
  }

  highest
}

// `span` goes from the start of the run's first stretch of work to the end of its last. `periods`
// has the minutes of its dates' periods.
pub data Run { dates: Span, span: Span, periods: Timeline }

// `found` is the number of dates in a row, or the minutes of rest that she had after them.
pub data RunBreach { limit: RunLimit, run: Run, window: Span, found: Int }

pub fn RunCheck.breaches(self, duties: [Duty], on_call: OnCall) -> List<RunBreach> {
  proved require @is_true_of(duties, on_call)

  // A run is listed exactly when it breaks the limit, and just once.
  claim every breach in result { breach.limit == @limit and @is_real(duties, on_call, breach) }
  claim every dates: Span {
    every end: Int {
      if @is_broken_by(duties, on_call, dates, end) {
        any breach in result { breach.run.dates == dates }
      }
    }
  }

  claim result.all_distinct(breach => breach.run.dates)
  claim @hides_nothing(duties, on_call, result)

  work = workload.merge(duties, :work, on_call)
  disturbed = workload.merge(duties, :rest, on_call)
  var breaches = List<RunBreach>()
  for at, dates in @counted.spans {
    // All that's listed is real, and each run so far that breaks the limit is listed.
    invariant every breach in breaches {
      breach.limit == @limit and @is_real(duties, on_call, breach)
    }

    invariant every breach in breaches { @counted.spans[..at].has(breach.run.dates) }
    invariant every done in @counted.spans[..at] {
      every end: Int {
        if @is_broken_by(duties, on_call, done, end) {
          any breach in breaches { breach.run.dates == done }
        }
      }
    }

    invariant every done in @counted.spans[..at] {
      if @limit.rule is :in_a_row(most) and done.end - done.start > most {
        any breach in breaches { breach.run.dates == done }
      }
    }

    run = @run_of(dates, work)
    prove every end: Int {
      if ends_at(duties, on_call, @calendar.periods[dates.end - 1], end) { end == run.span.end }
    } by {
      has_one_end(duties, on_call, @calendar.periods[dates.end - 1], end, run.span.end)
    }

    if judge(@limit, run, disturbed) is some(breach) { breaches.push(breach) }
  }

  // The loop saw every run, since any dates in a row that count are in one of its spans.
  prove every dates: Span {
    if every date in dates.start..dates.end { @date_counts(duties, on_call, date) } {
      any run in @counted.spans { run.start <= dates.start and dates.end <= run.end }
    }
  } by {
    is_inside_a_span(@counted, dates)
  }

  prove every dates: Span {
    if @is_run(duties, on_call, dates) { @counted.spans.has(dates) }
  } by {
    is_a_span(self, duties, on_call, dates)
  }

  breaches
}

fn RunCheck.run_of(self, dates: Span, work: Timeline) -> Run {
  claim result.dates == dates and 0 <= dates.start and dates.end <= @calendar.periods.size
  claim work.is_first_start(
    @calendar.periods[dates.start].start,
    @calendar.periods[dates.start].end,
    result.span.start,
  )
  claim work.is_last_end(
    @calendar.periods[dates.end - 1].start,
    @calendar.periods[dates.end - 1].end,
    result.span.end,
  )
  claim @has_periods_of(result)

  periods = @calendar.periods[dates.start..dates.end].map(period => period.span())
  span = Span {
    start: work.spread_over(periods[0]).start,
    end: work.spread_over(periods[periods.size - 1]).end,
  }

  Run { dates, span, periods: Timeline.of(periods) }
}

fn judge(limit: RunLimit, take run: Run, disturbed: Timeline) -> RunBreach? {
  length = run.dates.length()
  match limit.rule {
    :in_a_row(most) => {
      if length <= most { return none }
      RunBreach { limit, window: run.span, found: length, run }
    }
    :rest_after(least, rest) => {
      if length < least { return none }
      window = Span { start: run.span.end, end: run.span.end + rest }
      disturbed_at = try disturbed.first_in(window)
      RunBreach { limit, window, found: disturbed_at - window.start, run }
    }
  }
}

// Too little rest is blamed first on what disturbed her, and then on the run.
pub fn RunBreach.blame(self, duty: Duty, on_call: OnCall) -> Blame? {
  claim result == due_blame(self, duty, on_call)

  // If the duty has any minute in the window, it has this one.
  spec first = max(duty.span.start, @window.start)
  prove is_disturbed([duty], on_call, first)
    == (duty.span.has(first) and affects(duty, :rest, on_call))
  prove if @run.periods.overlapping(duty.span).first() is some(period) {
    covers(@run.periods.spans, max(period.start, duty.span.start))
      and is_working([duty], on_call, max(period.start, duty.span.start))
        == affects(duty, :work, on_call)
  }

  is_in_run = affects(duty, :work, on_call) and not @run.periods.overlapping(duty.span).is_empty()
  match @limit.rule {
    :in_a_row(_) => if is_in_run { :worst } else { none }
    :rest_after(_, _) => {
      if affects(duty, :rest, on_call) and duty.span.overlaps(@window) { return :worst }
      if is_in_run { :other } else { none }
    }
  }
}
