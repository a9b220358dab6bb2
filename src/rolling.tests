import ./lengths { hour }
import ./samples { daily_rest, duty, hours, span }

fn breaches(duties: [Duty], limit: RollingLimit, on_call: OnCall = :rest) -> List<RollingBreach> {
  RollingCheck(duties, on_call, limit).breaches()
}

const daily_work = RollingLimit { measure: :work, amount: 13 * hour, window: 24 * hour }

test "a limit can be met exactly, and one minute more breaks it" {
  limit = each(daily_work, daily_rest)
  var days = [0, 24, 48].map(start => duty(:shift, start, start + 13))
  expect breaches(days, limit) == []
  days[2].span.end += 1
  expect breaches(days, limit).map(breach => breach.worst.load) == [13 * hour + 1]
}

test "duties that overlap count each minute once" {
  duties = [duty(:shift, 8, 20), duty(:shift, 9, 21), duty(:call_out, 10, 11), duty(:shift, 8, 20)]
  expect breaches(duties, daily_work) == []
}

test "a call-out breaks a rest, and its halves don't add up" {
  duties = [duty(:shift, 9, 17), duty(:on_call, 17, 33), duty(:shift, 33, 41)]
  expect breaches(duties, daily_rest) == []

  phone_call = Duty {
    ..duty(:call_out, 25, 26),
    span: Span { start: 25 * hour, end: 25 * hour + 1 },
  }

  [breach] = breaches(duties + [phone_call], daily_rest) else panic("there's one breach")
  expect breach.worst == Finding { window: hours(9, 33), minutes: 0, load: 24 * hour }
  expect duties.map(each => breach.blame(each, :rest)) == [Blame.worst, none, :worst]
  expect breach.blame(phone_call, :rest) == :worst
}

test "a call-out that leaves a long enough half is no breach" {
  duties = [duty(:shift, 9, 17), duty(:call_out, 19, 22), duty(:shift, 33, 41)]
  expect breaches(duties, daily_rest) == []
}

test "on-call counts as the agreement says" {
  (on_call, work_breaches, rest_breaches) =
    each((OnCall.work, 1, 1), (:neither, 0, 1), (:rest, 0, 0))
  duties = [duty(:shift, 9, 17), duty(:on_call, 17, 33)]
  expect breaches(duties, daily_work, on_call).size == work_breaches
  expect breaches(duties, daily_rest, on_call).size == rest_breaches
}

test "a duty that only touches the worst window isn't blamed for it, unlike one with a minute in it" {
  [breach] = breaches([duty(:shift, 0, 14)], daily_work) else panic("there's one breach")
  expect breach.worst.window == hours(-10, 14)

  inside = each(0, 1)
  touching = each(span(-12 * hour, -10 * hour + inside), span(14 * hour - inside, 15 * hour))
  other = Duty { kind: :shift, span: touching, department: "Ward" }
  expect breach.blame(other, :rest) == if inside == 1 { Blame.worst } else { :other }
}

test "a minute in the first or the last window is enough to be blamed, and touching isn't" {
  [breach] = breaches([duty(:shift, 0, 14)], daily_work) else panic("there's one breach")
  (start, end) = (-11 * hour + 1, 25 * hour - 1)
  inside = each(0, 1)
  touching = each(span(start - hour, start + inside), span(end - inside, end + hour))
  other = Duty { kind: :shift, span: touching, department: "Ward" }
  expect (breach.blame(other, :rest) is not none) == (inside == 1)
}
