// The period that each date has, such as from 23:00 to 06:00 by her clocks, in real minutes.
import zone { Zone }
import ./agreement { DateKind }
import ./clock
import ./lengths { day }
import ./timeline { Span }

// It's empty if the clocks skip all of it.
pub data Period { start: Int, end: Int } where start <= end

pub fn Period.span(self) -> Span {
  require @start < @end

  Span { start: @start, end: @end }
}

// The periods of consecutive dates. A date is known by its position here.
pub data Calendar { periods: List<Period> }
  where every date in 1..periods.size { periods[date - 1].end <= periods[date].start }

// Whether no earlier or later date's period could share a minute with `range`.
pub spec fn Calendar.surrounds(self, range: Span) -> Bool {
  @periods.first() is some(first)
    and first.end <= range.start
    and @periods.last() is some(last)
    and range.end <= last.start
}

// A period ends within two days of its date's midnight, which is within a day of UTC's.
const spare_dates = 3

// Returns every period that shares a minute with `range`, and a few on either side.
pub fn Calendar.new(clocks: Zone, kind: DateKind, range: Span) -> Calendar {
  claim result.surrounds(range)

  first_day = range.start.floor_div(day) - spare_dates
  last_day = range.end.floor_div(day) + spare_dates
  periods = List.filled_by(last_day + 1 - first_day, date => {
    wall = (first_day + date) * day + kind.from
    Period {
      start: clock.first_showing(clocks, wall),
      end: clock.first_showing(clocks, wall + kind.usual_length()),
    }
  })

  if periods[0].end > range.start or periods[periods.size - 1].start < range.end {
    panic("the spare dates are outside the range")
  }

  Calendar { periods }
}
