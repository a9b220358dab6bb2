import ./agreement { RollingLimit, OnCall }
import ./lengths { hour }
import ./rolling { RollingBreach }
import ./samples {
  SmallDuty, SmallLimit, audit_of, daily_rest, duty, hours, rolling_breach, rolling_check,
  rolling_limit, span,
}
import ./scenes { Rota }

fn breaches_of(audit: Audit) -> List<RollingBreach> {
  audit.breaches.map(breach => rolling_breach(breach))
}

test "two schedules that are each within a limit break it where they join" {
  weekly = rolling_limit(:work, 72 * hour, 168 * hour)
  surgery = [0, 1, 2, 3].map(day => duty(:shift, 24 * day + 8, 24 * day + 20, "Surgery"))
  medicine = [4, 5, 6].map(day => duty(:shift, 24 * day + 8, 24 * day + 20, "Medicine"))
  expect audit_of(surgery, [weekly]).breaches == [] and audit_of(medicine, [weekly]).breaches == []

  later = duty(:shift, 400, 408, "Medicine")
  joined = audit_of(medicine + [later] + surgery, [weekly])
  [breach] = breaches_of(joined) else panic("there's one breach")
  expect breach.worst.window == hours(-4, 164) and breach.worst.minutes == 84 * hour
  expect joined.contributors(:rolling(breach)) == surgery + medicine
  expect joined.departments == ["Surgery", "Medicine"] and joined.extent == hours(8, 408)
}

test "the longest break is the longer half of a broken rest" {
  duties = [duty(:shift, 9, 17), duty(:call_out, 23, 24), duty(:shift, 33, 41)]
  audit = audit_of(duties, [:rolling(daily_rest)])
  expect breaches_of(audit).map(breach => audit.longest_break(breach.cause)) == [9 * hour]
}

// Whether some window breaks the limit, worked out another way. For rest, this is how a person
// would check: whenever work resumes after a full rest, another has to fit in the next window.
fn is_broken_by_hand(duties: [Duty], on_call: OnCall, limit: RollingLimit) -> Bool {
  on_call_counts = on_call is :work or (on_call is :neither and limit.measure is :rest)
  var busy = List.filled(400, false)
  for each in duties {
    if each.kind is :on_call and not on_call_counts { continue }
    for minute in each.span.start..each.span.end { busy[minute + 100] = true }
  }

  for start in limit.amount..300 {
    window = busy[start..start + limit.window]
    if limit.measure is :work {
      if window.count(is_busy => is_busy) > limit.amount { return true }
    } else if busy[start] and not busy[start - limit.amount..start].has(true) {
      if window.split_where(is_busy => is_busy).all(gap => gap.size < limit.amount) { return true }
    }
  }

  false
}

test "breaches are found when a check by hand finds them" (
  first: SmallDuty,
  others: List<SmallDuty>,
  on_call: OnCall,
  drawn_limit: SmallLimit,
) {
  duties = [first.duty()] + others.map(each => each.duty())
  limit = Limit.rolling(drawn_limit.limit())
  audit = audit_of(duties, [limit], on_call)
  expect audit.breaches.is_empty() == not is_broken_by_hand(duties, on_call, drawn_limit.limit())

  // The duties that are blamed for a breach are enough to cause it, and likewise its worst window.
  for breach in audit.breaches {
    expect audit_of(audit.contributors(breach), [limit], on_call).breaches.has(breach)
    found = rolling_breach(breach)
    alone = audit_of(audit.blamed(breach).0, [limit], on_call)
    expect rolling_check(alone.checks[0]).worst_in(found.lasts) == found.worst
  }
}

test "another duty never hides a breach, and loading the same ones twice changes nothing" (
  first: SmallDuty,
  others: List<SmallDuty>,
  extra: SmallDuty,
  on_call: OnCall,
  drawn_limit: SmallLimit,
) {
  duties = [first.duty()] + others.map(each => each.duty())
  limit = Limit.rolling(drawn_limit.limit())
  breaches = breaches_of(audit_of(duties, [limit], on_call))
  expect breaches_of(audit_of(duties + duties.reversed(), [limit], on_call)) == breaches

  more = breaches_of(audit_of(duties + [extra.duty()], [limit], on_call))
  for breach in breaches {
    expect more.any(
      each => each.lasts.start <= breach.lasts.start and breach.lasts.end <= each.lasts.end
    )
  }
}

test "consecutive broken windows are one breach, shown by the earliest of its worst" {
  limit = rolling_limit(:work, 10 * hour, 24 * hour)
  audit = audit_of([duty(:shift, 100, 112), duty(:shift, 0, 11), duty(:shift, 20, 23)], [limit])
  expect breaches_of(audit).map(breach => (breach.lasts, breach.worst.window)) == [
    (span(10 * hour, 28 * hour - 1), hours(-1, 23)),
    (span(110 * hour, 126 * hour - 1), hours(88, 112)),
  ]
}

test "on-call is a break only if the agreement counts it as rest" {
  (on_call, longest) = each((OnCall.rest, 10 * hour), (:neither, 2 * hour), (:work, 2 * hour))
  duties = [duty(:shift, 0, 14), duty(:on_call, 16, 23), duty(:shift, 24, 30)]
  audit = audit_of(duties, [:rolling(daily_rest)], on_call)
  expect breaches_of(audit).map(breach => audit.longest_break(breach.cause)) == [longest]
}

test "each limit has the breaches that it would have alone, and ties go in the agreement's order" (
  rota: Rota,
) {
  audit = rota.audit()
  agreed = audit.agreement
  for limit in agreed.limits {
    alone = Audit(audit.duties, Agreement { ..agreed, limits: [limit] })
    expect audit.breaches.filter(breach => breach.limit() == limit) == alone.breaches
  }

  expect audit.breaches
    .map(breach => {
      (breach.window().end, agreed.limits.find(breach.limit()) else panic("it's agreed"))
    })
    .is_sorted()
}
