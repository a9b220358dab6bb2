// The dates and times that are written along the timeline.
import zone { Zone }
import ./clock
import ./lengths { day, hour }
import ./time_format
import ./timeline { Span }
import ./viewport { Viewport }

// A label that starts in this column.
pub data Tick { column: Int, label: Text, is_clock_change: Bool = false }

type Step = minutes(Int) | days | weeks | months | years

const minute_steps = [10, 15, 30, 60, 120, 180, 360, 720]
const label_room = "Sun 25  ".size

fn step_for(scale: Int) -> Step {
  if minute_steps.first_where(step => step >= label_room * scale) is some(step) {
    return :minutes(step)
  }

  if scale <= 6 * hour {
    :days
  } else if scale <= day {
    :weeks
  } else if scale <= 14 * day {
    :months
  } else {
    :years
  }
}

// Names the step that a minute is in, by the clock on the wall.
fn label_at(clocks: Zone, step: Step, minute: Int) -> Text {
  wall = clocks.to_local(clock.moment(minute))
  match step {
    :minutes(length) => {
      start = (wall.time.hour * hour + wall.time.minute) / length * length
      if start == 0 { return label_at(clocks, :days, minute) }
      "{(start / hour).zero_pad(2)}:{(start % hour).zero_pad(2)}"
    }
    :days => time_format.format(clocks, "%a %-d", minute)
    :weeks => zone.format("%-d %b", wall.date.monday().start_of_day())
    :months => time_format.format(clocks, if wall.date.month == 1 { "%Y" } else { "%b" }, minute)
    :years => "{wall.date.year}"
  }
}

// Says what the clocks change to, if they do in this span.
fn clock_change_in(clocks: Zone, span: Span) -> Text? {
  change = try clocks.next_change(clock.moment(span.start - 1))
  if change <= clock.moment(span.end - 1) { clocks.format("%R %Z", change) } else { none }
}

// Returns labels that don't touch each other. A change of the clocks has the first claim to room.
pub fn ticks(viewport: Viewport, clocks: Zone) -> List<Tick> {
  step = step_for(viewport.scale)
  var changes = List<Tick>(), regular = List<Tick>()
  for column in 0..viewport.columns {
    span = viewport.span_of(column)
    if step is :minutes(_) and clock_change_in(clocks, span) is some(label) {
      changes.push(Tick { column, label, is_clock_change: true })
    }

    label = label_at(clocks, step, span.end - 1)
    if label != label_at(clocks, step, span.start - 1) { regular.push(Tick { column, label }) }
  }

  var kept = List<Tick>()
  for tick in changes + regular {
    fits = tick.end() <= viewport.columns
      and kept.all(other => other.end() < tick.column or tick.end() < other.column)
    if fits { kept.push(tick) }
  }

  kept.sorted_by(tick => tick.column)
}

fn Tick.end(self) -> Int { @column + @label.size }
