// Worked examples of changes that mustn't hide a real breach, or make an unfair one.

import deadlines { Breach, Event, HistoryError, Policy, Rule, Totals }
import ./help_desk { at, event, help_desk, priority, rule, ticket }

const friday = at("01-08T13:00")

fn retype(when: Str, value: Str) -> Event { event(when, :reclassify([("type", value)])) }

fn policy(for_ideas: Duration? = none) -> Policy {
  help_desk([
    rule("urgent", 2h),
    Rule { name: "project", when: [("type", ["project"])], allowed: 16h, on_entry: :restart },
    rule("idea", for_ideas),
    rule("normal", 8h),
  ])
}

test "a mistyped fact doesn't hide a breach" {
  case =
    ticket("urgent", friday, [priority("01-08T15:30", "urgnt"), priority("01-08T16:00", "urgent")])
  during = policy().assess(case, at("01-08T15:45"))
  expect during.rule == "urgent" and during.fits_no_rule and during.is_overdue
  expect during.breaches == [Breach { due: at("01-08T15:00"), rule: "urgent" }]

  after = policy().assess(case, at("01-08T16:30"))
  expect after.rule == "urgent" and not after.fits_no_rule and after.is_overdue
  expect after.breaches == during.breaches and after.used == 3h + 30m
}

test "a case that's opened with facts that fit no rule is refused, even once they're corrected" {
  case = ticket("urgnt", friday, [priority(each("01-08T13:00", "01-08T14:00"), "urgent")])
  expect policy().assess(case, at("01-08T16:30")) fails HistoryError.no_rule(at("01-08T13:00"))
}

test "correcting a mistyped fact doesn't restart the clock" {
  case = ticket("normal", friday, [
    event("01-08T14:00", :reclassify([("type", "project"), ("priority", "low")])),
    retype("01-08T15:00", "projct"),
    retype("01-08T16:00", "project"),
  ])

  report = policy().assess(case, at("01-08T16:30"))
  expect report.rule == "project" and report.restarts == 1
  expect report.used == 2h + 30m and report.due == at("01-12T14:00")
}

test "taking the deadline away doesn't hide a breach" {
  allowed: Duration? = each(none, 100_000_000h)
  case = ticket("urgent", friday, [priority("01-08T16:00", "idea")])
  report = policy(for_ideas: allowed).assess(case, at("01-11T10:00"))
  expect report.due is none and report.allowed == allowed and not report.is_overdue
  expect report.breaches == [Breach { due: at("01-08T15:00"), rule: "urgent" }]
  expect report.totals == Totals { counted: 5h, closed: 64h }
}

test "a rule that inherits takes on the time and extensions from one with no deadline" {
  case =
    ticket("idea", friday, [event("01-08T14:00", :extend(1h)), priority("01-11T10:00", "normal")])
  report = policy().assess(case, at("01-11T10:00"))
  expect report.used == 5h and report.allowed == 9h
  expect report.breaches.is_empty() and report.due == at("01-11T14:00")
}

test "a case that gets its deadline back with no time left is breached again" {
  case =
    ticket("urgent", friday, [priority("01-08T16:00", "idea"), priority("01-11T10:00", "urgent")])
  expect policy().assess(case, at("01-11T11:00")).breaches.map(breach => breach.due)
    == [at("01-08T15:00"), at("01-11T10:00")]
}

// Looking to the end of dates takes about a second each time, so this would run out of time.
test "a case with no deadline is quick to assess" {
  desk = policy()
  for minutes in 0..5000 {
    expect desk.assess(ticket("idea", friday), at("01-08T13:00") + 1m * minutes).due is none
  }
}

test "a case that resumes with no time left while the team is closed is due when it opens" {
  case = ticket("normal", friday, [
    event("01-08T16:00", :status("waiting")),
    priority("01-08T16:30", "urgent"),
    event("01-10T03:00", :status("open")),
  ])

  in_time = policy().assess(case, at(each("01-09T12:00", "01-10T12:00", "01-11T09:00")))
  expect in_time.due == at("01-11T09:00") and not in_time.is_overdue and in_time.breaches.is_empty()

  late = policy().assess(case, at("01-11T09:00") + each(1us, 15m))
  expect late.is_overdue and late.breaches == [Breach { due: at("01-11T09:00"), rule: "urgent" }]
}

test "an escalation that's undone before the team is back leaves no breach" {
  case =
    ticket("normal", friday, [priority("01-09T10:00", "urgent"), priority("01-09T11:00", "normal")])
  report = policy().assess(case, at("01-11T10:00"))
  expect report.breaches.is_empty() and report.due == at("01-11T13:00")
}

test "an escalation at closing is due then, and a microsecond later it waits for the opening" {
  escalation = priority("01-08T17:00", "urgent")
  report = policy().assess(ticket("normal", friday, [escalation]), at("01-09T12:00"))
  expect report.is_overdue and report.due == at("01-08T17:00")
  expect report.breaches == [Breach { due: at("01-08T17:00"), rule: "urgent" }]

  after_hours = Event { ..escalation, at: escalation.at + 1us }
  spared = policy().assess(ticket("normal", friday, [after_hours]), at("01-09T12:00"))
  expect spared.due == at("01-11T09:00") and spared.breaches.is_empty()
}

test "a rule that a case had for no time doesn't give it a second breach" {
  case =
    ticket("urgent", friday, [priority("01-08T16:00", "normal"), priority("01-08T16:00", "urgent")])
  report = policy().assess(case, at("01-08T16:30"))
  expect report.is_overdue and report.due == at("01-08T15:00")
  expect report.breaches == [Breach { due: at("01-08T15:00"), rule: "urgent" }]
}

test "a rule that a case had for no time doesn't restart its clock" {
  events: List<Event> = [retype("01-08T14:00", "project"), priority("01-08T14:00", "urgent")]
  report = policy().assess(ticket("normal", friday, events), at("01-08T14:30"))
  expect report.rule == "urgent" and report.restarts == 0
  expect report.used == 90m and report.due == at("01-08T15:00")
  expect policy().assess(ticket("normal", friday, events.reversed()), at("01-08T14:30")) == report
}

test "an extension at the moment of a restart is kept" {
  events: List<Event> = [event("01-08T14:00", :extend(1h)), retype("01-08T14:00", "project")]
  report = policy().assess(ticket("normal", friday, events), at("01-08T14:30"))
  expect report.restarts == 1 and report.allowed == 17h and report.due == at("01-12T15:00")
  expect policy().assess(ticket("normal", friday, events.reversed()), at("01-08T14:30")) == report
}

test "a negative extension is refused, even if another at that moment makes up for it" {
  case = ticket("normal", friday, [
    event("01-08T14:00", :extend(2h)),
    event("01-08T14:00", :extend(-1h)),
  ])
  now = at("01-08T14:30")
  expect policy().assess(case, now) fails HistoryError.negative_extension(at("01-08T14:00"))
}
