import ./samples { london }
import ./time_parser

fn labels(start: Str, end: Str) -> Text {
  bounds = Span { start: time_parser.parse(start, london()), end: time_parser.parse(end, london()) }
  ticks(Viewport(bounds, 60), london()).map(tick => tick.label).join("|")
}

test "the labels suit the zoom" {
  expect labels("2026-08-05 00:00", "2027-08-04 00:00")
    == "Sep|Oct|Nov|Dec|2027|Mar|Apr|May|Jun|Jul|Aug|Sep"
  expect labels("2026-11-01 00:00", "2026-11-30 00:00") == "2 Nov|9 Nov|16 Nov|23 Nov"
  expect labels("2026-11-02 00:00", "2026-11-09 00:00")
    == "Mon 2|Tue 3|Wed 4|Thu 5|Fri 6|Sat 7|Sun 8"
  expect labels("2026-11-02 20:00", "2026-11-03 08:00")
    == "20:00|22:00|Tue 3|02:00|04:00|06:00|08:00"
}

test "the hour that happens twice is shown twice, and the one that's skipped isn't shown" {
  expect labels("2026-10-25 00:00", "2026-10-25 03:30") == "Sun 25|01:00|01:00 GMT|02:00|03:00"
  expect labels("2027-03-28 00:00", "2027-03-28 05:30") == "Sun 28|02:00 BST|03:00|04:00|05:00"
}
