import ./agreement { Agreement }
import ./example
import ./samples { daily_rest, duty, london }
import ./scenes { Rota }
import ./schedule

test "every breach can be reached in either direction, with all of its window and duties in sight" {
  var app = App(example.year())
  app.resize(each(41, 61, 200))
  is_forward = each(true, false)
  count = app.audit.breaches.size
  for step in 0..=count {
    if is_forward { app.jump_to_next() } else { app.jump_to_previous() }
    at = (if is_forward { step } else { -1 - step }).floor_mod(count)
    expect app.selected == at

    breach = app.audit.breaches[at]
    visible = app.viewport.visible()
    expect visible.hull(breach.window()) == visible
    expect app.audit.contributors(breach).all(each => each.span.overlaps(visible))
    expect app.audit.checks[app.first_chart].limit() == breach.limit()
  }
}

test "once the cursor has moved, jumps go on from there" {
  var app = App(example.year())
  app.jump_to(0)
  app.viewport.show_all()
  app.viewport.move_cursor(12)  // to the middle of January
  is_forward = each(true, false)
  if is_forward { app.jump_to_next() } else { app.jump_to_previous() }
  expect app.selected == if is_forward { 6 } else { 5 }
}

test "a narrower terminal still shows the selected breach" {
  var app = App(example.year())
  app.resize(200)
  app.jump_to(8)
  app.resize(41)
  expect app.viewport.visible().has(app.audit.breaches[8].window().start)
}

test "with no breaches, a jump does nothing" {
  agreed = Agreement { zone: london(), on_call: :rest, limits: [:rolling(daily_rest)] }
  var app = App(Audit([duty(:shift, 9, 17)], agreed))
  app.jump_to_next()
  app.jump_to_previous()
  expect app.selected is none
}

test "a duty that its offset puts before the year 0 is still on the timeline" {
  rows = "kind,start,end\nshift,0000-01-01 00:00+23:00,0000-01-01 01:00+23:00"
  agreed = Agreement { zone: london(), on_call: :rest, limits: [:rolling(daily_rest)] }
  app = App(Audit(schedule.parse(rows, "Ward", london()), agreed))
  expect app.viewport.visible().has(app.audit.extent.start)
}

test "a breach in the cursor's column isn't jumped over, in either direction" {
  var app = App(example.year())
  app.viewport.move_cursor(11)
  here = app.viewport.cursor_span()
  expect app.audit.breaches.count(breach => here.has(breach.minute())) == 1
  if each(true, false) { app.jump_to_next() } else { app.jump_to_previous() }
  expect app.selected == 0
}

test "the cursor can reach the last minute of the last duty" {
  var app = App(example.year())
  app.viewport.move_cursor(1000)
  expect app.viewport.cursor == app.audit.extent.end - 1
}

test "every breach is in the opening view, and a jump shows all of its run, even after a resize" (
  rota: Rota,
) {
  var app = App(rota.audit())
  expect app.audit.breaches.all(breach => app.viewport.visible().has(breach.minute()))
  for at, breach in rota.audit().breaches {
    app.jump_to(at)
    app.resize(41 + (rota.columns + at) % 50)
    visible = app.viewport.visible()
    expect app.viewport.cursor == breach.window().end - 1
      and visible.hull(breach.window()) == visible
    if breach is :run(found) { expect visible.hull(found.run.span) == visible }

    app.viewport.zoom_in()
    expect app.viewport.cursor == breach.window().end - 1
  }
}
