// Writes real minutes as her clocks show them.
import zone { Zone }
import ./clock { dated }
import ./lengths { day }
import ./timeline { Span }

pub fn format(clocks: Zone, pattern: Str, minute: Int) -> Text {
  (alike, year) = dated(clocks, minute)
  clocks.format(pattern.replace("%Y", year.zero_pad(4)), alike)
}

// Names the offsets only if they differ, to explain why the clock's times don't give the length.
pub fn format_span(clocks: Zone, span: Span) -> Text {
  (start, start_year) = dated(clocks, span.start)
  (end, end_year) = dated(clocks, span.end)
  offset = if clocks.offset_at(start).seconds == clocks.offset_at(end).seconds { "" } else { " %Z" }
  is_one_day = start_year == end_year and clocks.to_local(start).date == clocks.to_local(end).date
  end_date = if is_one_day { "" } else { date_pattern(span, end_year) }
  clocks.format("{date_pattern(span, start_year)}%R{offset} – ", start)
    + clocks.format("{end_date}%R{offset}", end)
}

// After half a year, the same date in another year would be nearer.
fn date_pattern(span: Span, year: Int) -> Text {
  if span.length() > 365 * day / 2 { "%a %-d %b {year.zero_pad(4)} " } else { "%a %-d %b " }
}
