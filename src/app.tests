import ./example
import ./lengths { day }
import ./samples { audit_of, clock_changes, daily_rest, duty, london, rolling_limit, span }
import ./scenes { Rota }
import ./schedule { Duty }
import ./time_parser

test "every breach can be reached in either direction, with all of its window and duties in sight" {
  var app = App(example.year())
  app.resize(each(41, 61, 200))
  is_forward = each(true, false)
  count = app.audit.breaches.size
  for step in 0..=count {
    if is_forward { app.jump_to_next() } else { app.jump_to_previous() }
    at = (if is_forward { step } else { -1 - step }).floor_mod(count)
    expect app.selected() == at

    breach = app.audit.breaches[at]
    visible = app.viewport.visible()
    expect visible.hull(breach.window()) == visible
    expect app.audit.contributors(breach).all(each => each.span.overlaps(visible))
    expect app.audit.checks[app.first_chart].limit() == breach.limit()
  }
}

test "once the cursor has moved, jumps go on from there" {
  var app = App(example.year())
  app.jump_to(0)
  app.viewport.show_all()
  app.viewport.move_cursor(12)  // to the middle of January
  is_forward = each(true, false)
  if is_forward { app.jump_to_next() } else { app.jump_to_previous() }
  expect app.selected() == if is_forward { 6 } else { 5 }
}

test "a narrower terminal still shows the selected breach" {
  var app = App(example.year())
  app.resize(200)
  app.jump_to(8)
  app.resize(41)
  expect app.viewport.visible().has(app.audit.breaches[8].window().start)
}

test "with no breaches, a jump does nothing" {
  var app = App(audit_of([duty(:shift, 9, 17)], [:rolling(daily_rest)]))
  app.jump_to_next()
  app.jump_to_previous()
  expect app.selected() is none
}

test "a duty that its offset puts before the year 0 is still on the timeline" {
  rows = "kind,start,end\nshift,0000-01-01 00:00+23:00,0000-01-01 01:00+23:00"
  app = App(audit_of(schedule.parse(rows, "Ward", london()), [:rolling(daily_rest)]))
  expect app.viewport.visible().has(app.audit.extent.start)
}

test "a breach in the cursor's column isn't jumped over, in either direction" {
  var app = App(example.year())
  app.viewport.move_cursor(11)
  here = app.viewport.cursor_span()
  expect app.audit.breaches.count(breach => here.has(breach.minute())) == 1
  if each(true, false) { app.jump_to_next() } else { app.jump_to_previous() }
  expect app.selected() == 0
}

test "the cursor can reach the last minute of the last duty" {
  var app = App(example.year())
  app.viewport.move_cursor(1000)
  expect app.viewport.cursor == app.audit.extent.end - 1
}

test "every breach is in the opening view, and a jump shows all of its run, even after a resize" (
  rota: Rota,
) {
  var app = App(rota.audit())
  expect app.audit.breaches.all(breach => app.viewport.visible().has(breach.minute()))
  for at, breach in rota.audit().breaches {
    app.jump_to(at)
    app.resize(41 + (rota.columns + at) % 50)
    visible = app.viewport.visible()
    expect app.viewport.cursor == breach.window().end - 1
      and visible.hull(breach.window()) == visible
    if breach is :runs(found) { expect visible.hull(found.run.span) == visible }

    app.viewport.zoom_in()
    expect app.viewport.cursor == breach.window().end - 1
  }
}

// Its only breach ends with this minute. It has a column for each minute of a day of 25 hours.
fn app_with_breach_at(minute: Int, clocks: Zone) -> App {
  shift = Duty { kind: :shift, span: span(minute - 1, minute + 1), department: "Ward" }
  var app = App(audit_of([shift], [rolling_limit(:work, 1, 2)], clocks: clocks))
  app.resize(25 * hour + 1)
  app
}

fn date_and_hour(clocks: Zone, minute: Int) -> (Int, Int) {
  shown = clocks.to_local(clock.moment(minute))
  (shown.date.day_number(), shown.time.hour)
}

test "a breach is shown with its night, at any time of day and whatever the clocks do" {
  (clocks, change) = each(clock_changes())
  for half_hour in change - 2 * day..change + 2 * day by 30 {
    for minute in [half_hour - 1, half_hour] {
      var jumped = app_with_breach_at(minute, clocks), walked = copy jumped
      jumped.jump_to(0)
      jumped.show_night()
      visible = jumped.viewport.visible()
      expect jumped.viewport.cursor == minute and visible.has(minute)

      walked.viewport.frame(span(minute, minute + 1), minute)
      walked.show_night()
      (today, hour_shown) = date_and_hour(clocks, minute)
      if 10 <= hour_shown < 15 {
        start = night_before(clocks, minute)?.start else panic("it's between two nights")
        afternoon = (today - 1, 15)
        expect date_and_hour(clocks, start - 1) < afternoon <= date_and_hour(clocks, start)
        expect visible.has(start)
        has_repeated_date = clocks.name() == "America/Sitka"
        expect visible.length() < 2 * day or has_repeated_date
      } else if walked.viewport.cursor == minute {
        expect visible == walked.viewport.visible()
      }
    }
  }
}

test "away from a breach, midday still goes to the night around the nearest midnight" {
  (time, midnight) = each(("11:59", "2027-02-02 00:00"), ("12:00", "2027-02-03 00:00"))
  minute = time_parser.parse("2027-02-02 {time}", london())
  var app = app_with_breach_at(minute + 1, london())
  app.jump_to(0)
  app.viewport.move_cursor(-1)
  app.show_night()
  expect app.viewport.cursor == time_parser.parse(midnight, london())
}

test "a breach after the year 9999 has its own night" {
  minute = time_parser.parse("9999-12-31 00:00", london()) + 10 * day + each(3, 12, 20) * hour
  var app = app_with_breach_at(minute, london())
  app.jump_to(0)
  app.show_night()
  expect app.viewport.cursor == minute and app.viewport.visible().length() < 2 * day
}
