import ./agreement { RollingLimit }
import ./samples { london, rolling_breach, rolling_check }
import ./scenes { Rota, Scene }

// Returns the panel's lines, without its rule, and with single spaces between words.
fn panel(app: App) -> List<Text> {
  var session = ui.Session.new((120, 20))
  frame = session.render((edit provider) => with ui.View = edit provider { show(app, 120, 20) })
  frame.text()
    .lines()
    .map(line => line.replace("─", "").words().list().join(" "))
    .filter(line => not line.is_empty())
}

fn line_for(duty: Duty, length: Str) -> Text {
  "{duty.kind.wording} {length} {format_span(london(), duty.span)} {duty.department}"
}

fn count_of(duties: [Duty], one: Str, many: Str) -> Text {
  var names = List<Text>()
  for duty in duties { names.push_unique(duty.department) }
  "{duties.size.with_noun(one, many)} in {names.join(" + ")}"
}

fn shared_minutes(a: Span, b: Span) -> Int {
  List.filled_by(a.length(), at => a.start + at).count(minute => b.has(minute))
}

test "a breach's panel gives its window, its hours and each duty behind it" (scene: Scene) {
  var app = App(scene.audit())
  for at, listed in scene.audit().breaches {
    breach = rolling_breach(listed)
    app.jump_to(at)
    lines = panel(app)
    expect lines[0] == "Breach {at + 1} of {app.audit.breaches.size}: {listed.limit().wording()}"

    (found, window) = (in_hours(breach.worst.minutes), breach.worst.window)
    margin = in_hours((breach.worst.minutes - breach.limit.amount).abs())
    when = format_span(london(), window)
    duties = app.audit.contributors(listed)
    if breach.limit.measure is :work {
      worst = duties.filter(each => shared_minutes(each.span, window) > 0)
      others = duties.filter(each => not worst.has(each))
      more = if others.is_empty() { "" } else { ", and " + count_of(others, "other", "others") }
      expect lines[1] == "{found} of work, {margin} over: {when}"
      expect lines[3]
        == "{count_of(worst, "duty", "duties")}{more}, with any overlaps counted once:"
      expect lines[4..4 + worst.size] == worst.map(each => {
        (inside, whole) = (shared_minutes(each.span, window), each.span.length())
        part = if inside < whole { "{in_hours(inside)} of " } else { "" }
        "▓ " + line_for(each, part + in_hours(whole))
      })

      expect lines[4 + worst.size..]
        == others.map(each => "░ " + line_for(each, in_hours(each.span.length())))
    } else {
      longest = app.audit.longest_break(breach.cause)
      breaks = if longest == 0 { "no break" } else { "longest break {in_hours(longest)}" }
      expect lines[1] == "{found} of full rest, {margin} short: {when}"
      expect lines[3].starts_with("{in_hours(breach.cause.length())} between full rests, {breaks}.")
      expect lines[3].ends_with(". {count_of(duties, "duty", "duties")}:")
      expect lines[4..] == duties.map(each => line_for(each, in_hours(each.span.length())))
    }
  }
}

test "a run's panel gives its limit, its finding and each duty behind it, and no more" (
  rota: Rota,
) {
  audit = rota.audit()
  var app = App(audit)
  for at, listed in audit.breaches {
    :runs(breach) = listed else continue
    worst = audit.duties.filter(each => breach.blame(each, rota.on_call) == :worst)
    others = audit.duties.filter(each => breach.blame(each, rota.on_call) == :other)
    who = count_of(worst, "duty", "duties")
    when = format_span(london(), breach.window)
    title = "Breach {at + 1} of {audit.breaches.size}"
    heading: List<Text> = match breach.limit.rule {
      :in_a_row(most) => [
        "{title}: at most {most} lates in a row",
        "{breach.found} in a row, {breach.found - most} over: {when}",
        "{who}:",
      ]
      :rest_after(least, rest) => [
        "{title}: at least {in_hours(rest)} of rest after {least} or more lates",
        "{in_hours(breach.found)} of rest, {in_hours(rest - breach.found)} short: {when}",
        "{who}, and {count_of(others, "other", "others")} in the run before:",
      ]
    }

    app.jump_to(at)
    expect panel(app)
      == heading
        + worst.map(each => "▓ " + line_for(each, in_hours(each.span.length())))
        + others.map(each => "░ " + line_for(each, in_hours(each.span.length())))
  }
}

// Judges the one window that ends at this time, by the limit's own words.
fn is_broken_at(app: App, limit: RollingLimit, end: Int) -> Bool {
  checked =
    app.audit.checks.first_where(each => each.limit() == :rolling(limit)) else panic("it's checked")
  minutes = rolling_check(checked).worst_in(samples.span(end - 1, end)).minutes
  if limit.measure is :work { minutes > limit.amount } else { minutes < limit.amount }
}

test "a breach is broken from the end of its first window to the end of the next good one" (
  scene: Scene,
) {
  var app = App(scene.audit())
  for at, breach in scene.audit().breaches.map(each => rolling_breach(each)) {
    var from = breach.worst.window.end, until = breach.worst.window.end
    while is_broken_at(app, breach.limit, from - 1) { from -= 1 }
    while is_broken_at(app, breach.limit, until) { until += 1 }

    app.jump_to(at)
    when = format_span(london(), samples.span(from, until))
    expect panel(app)[2] == "Broken for {in_hours(until - from)}: {when}"
  }
}

test "the cursor's panel lists each duty in its column, or else the break that it's in" (
  scene: Scene,
) {
  var views = scene.views()
  for edit app in views {
    app.clear_selection()
    app.viewport.move_cursor(scene.steps)
    here = app.viewport.cursor_span()
    lines = panel(app)
    expect lines[0] == format_span(london(), here)

    duties = app.audit.duties.filter(each => shared_minutes(each.span, here) > 0)
    gaps = app.audit.breaks()
    expect lines[1..]
      == if not duties.is_empty() {
        duties.map(each => line_for(each, in_hours(each.span.length())))
      } else if gaps.first_where(gap => gap.has(here.start)) is some(gap) {
        ["No duties. Rest of {in_hours(gap.length())}: {format_span(london(), gap)}"]
      } else {
        ["No duties."]
      }
  }
}
