// Worked examples of rules that keep their own hours.

import deadlines {
  Breach, Calendar, Case, Event, Policy, Report, Rule, RuleError, Shift, Totals, weekdays,
}
import tzdata
import zone { Zone }
import ./help_desk { at, event, help_desk, office, priority, rule, ticket }

fn policy(outage_runs_through: Str = "vendor") -> Policy {
  sydney = tzdata.load("Australia/Sydney") else panic("that's a zone")
  help_desk([
    Rule {
      ..rule("outage", 4h),
      calendar: Calendar.always_open(),
      runs_through: [outage_runs_through],
    },
    Rule { ..rule("major", 24h), calendar: Calendar.always_open(), on_entry: :recount },
    Rule { ..rule("sydney", 8h), calendar: office(sydney) },
    Rule { ..rule("project", 16h), on_entry: :restart },
    rule("low", 16h),
    Rule { ..rule("normal", 8h), on_entry: :recount },
  ])
}

test "an outage is counted on a Friday night, and a normal case isn't" {
  outage = policy().assess(ticket("outage", at("01-08T18:00")), at("01-08T23:00"))
  expect outage.is_overdue
    and outage.breaches == [Breach { due: at("01-08T22:00"), rule: "outage" }]
  expect outage.totals == Totals { counted: 5h }

  normal = policy().assess(ticket("normal", at("01-08T18:00")), at("01-08T23:00"))
  expect normal.totals == Totals { closed: 5h } and normal.due == at("01-11T17:00")
  expect normal.breaches.is_empty()
}

test "a change of hours doesn't rewrite the account" {
  (name, due) = each(("outage", "01-09T13:00"), ("major", "01-10T09:00"))
  case = ticket("normal", at("01-08T16:00"), [priority("01-09T10:00", name)])
  report = policy().assess(case, at("01-09T11:00"))
  expect report.totals == Totals { counted: 2h, closed: 17h }
  expect report.used == 2h
    and report.set_aside == 0s
    and report.due == at(due)
    and report.breaches.is_empty()
}

test "a case with no time left is due at its new rule's first working moment" {
  outage_case = ticket("normal", at("01-08T11:00"), [priority("01-09T10:00", "outage")])
  outage = policy().assess(outage_case, at("01-09T11:00"))
  expect outage.is_overdue
    and outage.breaches == [Breach { due: at("01-09T10:00"), rule: "outage" }]

  low_case = ticket("major", at("01-08T15:00"), [priority("01-09T11:00", "low")])
  low = policy().assess(low_case, at("01-11T10:00"))
  expect low.totals == Totals { counted: 21h, closed: 46h }
    and low.used == 21h
    and low.set_aside == 0s
  expect low.is_overdue and low.breaches == [Breach { due: at("01-11T09:00"), rule: "low" }]
}

test "a closing is the new rule's, and not that of the rule which the case leaves then" {
  leaving_case = ticket("normal", at("01-08T09:00"), [priority("01-08T17:00", "sydney")])
  leaving = policy().assess(leaving_case, at("01-09T12:00"))
  expect leaving.breaches.is_empty() and leaving.due == at("01-10T22:00")

  arriving_case = ticket("major", at("01-07T18:00"), [priority("01-08T17:00", "low")])
  arriving = policy().assess(arriving_case, at("01-09T12:00"))
  expect arriving.breaches == [Breach { due: at("01-08T17:00"), rule: "low" }]
}

fn late_outage(then: Str, changed: Str = "01-09T10:00") -> Report {
  events: List<Event> = [event("01-08T18:00", :extend(1h)), priority(changed, then)]
  policy().assess(ticket("outage", at("01-08T16:00"), events), at("01-11T10:00"))
}

test "an overdue case that's left with no time keeps its due moment, whatever its new hours" {
  report = late_outage(then: "low")
  expect report.used == 19h and report.allowed == 17h and report.set_aside == 0s
  expect report.is_overdue and report.due == at("01-08T21:00")
  expect report.breaches == [Breach { due: at("01-08T21:00"), rule: "outage" }]
}

test "a case that comes to a rule in the middle of its shift is counted from then" {
  case = ticket("normal", at("01-11T15:00"), [priority("01-11T23:00", "sydney")])
  report = policy().assess(case, at("01-12T00:00"))
  expect report.totals == Totals { counted: 3h, closed: 6h } and report.due == at("01-12T05:00")
  expect report.breaches.is_empty()
}

// This would run out of time if it went through all those shifts, for each day of each call. They
// mustn't touch, or the calendar would join them.
test "the calendar of a rule that a case never comes to isn't followed" {
  shifts = List.filled_by(700, n => Shift { days: weekdays, opens: 2m * n, closes: 2m * n + 1m })
  busy = Calendar(Zone.new_utc(), shifts)
  rules = [
    Rule { ..rule("outage", 4h), calendar: Calendar.always_open() },
    rule("normal", 8h),
    Rule { ..rule("sales", 8h), calendar: busy, on_entry: :recount },
  ]

  crowded = help_desk(rules, busy)
  case = ticket("outage", at("01-11T09:00"))
  for days in 0..2000 {
    expect crowded.assess(case, case.opened + 24h * days).due == at("01-11T13:00")
  }
}

test "a rule that holds a calendar can still be compared and printed" {
  outage = Rule { ..rule("outage", 4h), calendar: Calendar.always_open() }
  expect outage == Rule { ..outage, calendar: Calendar.always_open() }
  expect outage != rule("outage", 4h) and "{outage}".contains("outage")
}

fn outage_while(status: Str, now: Str) -> Report {
  events: List<Event> = [
    event("01-08T14:00", :status(status)),
    priority("01-08T15:00", "outage"),
    priority("01-08T16:00", "normal"),
  ]

  policy().assess(ticket("normal", at("01-08T13:00"), events), at(now))
}

test "a reclassification starts and stops the clock, with no change of status" {
  during = outage_while("vendor", now: "01-08T15:30")
  expect not during.is_paused and during.used == 90m and during.due == at("01-08T18:00")

  after = outage_while("vendor", now: "01-08T16:30")
  expect after.is_paused and after.due == at("01-11T14:30") and after.breaches.is_empty()
  expect after.totals == Totals { counted: 2h, paused: 90m }
  expect after.stretches.map(stretch => (stretch.kind, stretch.status))
    == [(:counted, "open"), (:paused, "vendor"), (:counted, "vendor"), (:paused, "vendor")]
}

test "the statuses that a rule doesn't run through still stop its clock" {
  report = outage_while("waiting", now: "01-08T15:30")
  expect report.is_paused and report.used == 1h and report.due == at("01-08T18:30")
}

test "a rule can only run through a status that stops the clock" {
  expect policy(outage_runs_through: "vendr") fails RuleError.not_a_stopping_status(
    "outage",
    "vendr",
  )
  expect "{RuleError.not_a_stopping_status("outage", "vendr")}"
    == `the rule outage runs through "vendr", which isn't a status that stops the clock`
}

fn routine_after_a_weekend(take more: List<Event>) -> Report {
  case = ticket("major", at("01-08T15:00"), [priority("01-09T11:00", "normal")] + more)
  policy().assess(case, at("01-11T10:00"))
}

test "a recount sets aside what was counted outside the new rule's hours" {
  report = routine_after_a_weekend([])
  expect report.totals == Totals { counted: 21h, closed: 46h }
  expect report.used == 3h and report.set_aside == 18h and report.restarts == 0
  expect report.due == at("01-11T15:00") and report.breaches.is_empty()
}

test "time that's set aside stays so if a rule inherits, and a recount or a restart starts over" {
  (name, used, set_aside, restarts, due) = each(
    ("outage", 3h, 18h, 0, "01-11T11:00"),
    ("major", 21h, 0s, 0, "01-11T13:00"),
    ("project", 0s, 0s, 1, "01-13T10:00"),
  )

  report = routine_after_a_weekend([priority("01-11T10:00", name)])
  expect report.used == used and report.set_aside == set_aside and report.restarts == restarts
  expect report.due == at(due) and report.breaches.is_empty()
  expect report.totals == Totals { counted: 21h, closed: 46h }
}

test "a recount that leaves an overdue case some time keeps its extension and its breach" {
  report = late_outage(then: "normal")
  expect not report.is_overdue and report.due == at("01-11T17:00")
  expect report.used == 2h and report.allowed == 9h and report.set_aside == 17h
  expect report.breaches == [Breach { due: at("01-08T21:00"), rule: "outage" }]
}

test "a recount at the due moment is in time" {
  report = late_outage(then: "normal", changed: "01-08T21:00")
  expect report.breaches.is_empty() and report.due == at("01-11T17:00")
  expect report.used == 2h and report.set_aside == 4h
}

test "a recount goes by the new rule's zone, and adds no time that was closed" {
  events: List<Event> = [priority("01-11T23:00", "sydney"), priority("01-12T04:00", "normal")]
  report = policy().assess(ticket("normal", at("01-11T15:00"), events), at("01-12T09:00"))
  expect report.totals == Totals { counted: 7h, closed: 11h } and report.breaches.is_empty()
  expect report.used == 2h and report.set_aside == 5h and report.due == at("01-12T15:00")
}

test "a recount that brings back too much time breaches the case then, and not before" {
  events: List<Event> = [priority("01-09T14:00", "normal"), priority("01-11T12:00", "major")]
  report = policy().assess(ticket("major", at("01-08T15:00"), events), at("01-11T13:00"))
  expect report.used == 27h
    and report.breaches == [Breach { due: at("01-11T12:00"), rule: "major" }]
}

test "a recount doesn't bring back time from before a restart" {
  report =
    routine_after_a_weekend([priority("01-11T09:15", "project"), priority("01-11T09:45", "major")])
  expect report.used == 45m and report.set_aside == 0s and report.restarts == 1
}
