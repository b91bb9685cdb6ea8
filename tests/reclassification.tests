// Worked examples of changes that mustn't hide a real breach, or make an unfair one.

import deadlines {
  Breach, Calendar, Case, Change, Event, HistoryError, Policy, Rule, Shift, Totals, weekdays,
}
import time
import zone { Zone }

// The 8th of January 2027 is a Friday.
fn at(text: Str) -> Moment { time.parse("2027-01-{text}:00Z") else panic("not a time") }
fn event(when: Str, take change: Change) -> Event { Event { at: at(when), change } }
fn priority(when: Str, value: Str) -> Event { event(when, :reclassify([("priority", value)])) }
fn retype(when: Str, value: Str) -> Event { event(when, :reclassify([("type", value)])) }

fn help_desk(for_ideas: Duration? = none) -> Policy {
  rules = [
    Rule { name: "urgent", when: [("priority", ["urgent"])], allowed: 2h },
    Rule { name: "project", when: [("type", ["project"])], allowed: 16h, on_entry: :restart },
    Rule { name: "idea", when: [("priority", ["idea"])], allowed: for_ideas },
    Rule { name: "normal", when: [("priority", ["normal"])], allowed: 8h },
  ]

  calendar = Calendar(Zone.new_utc(), [Shift { days: weekdays, opens: 9h, closes: 17h }])
  Policy(rules, calendar, ["waiting"])
}

fn opened_as(value: Str, take events: List<Event>) -> Case {
  Case { opened: at("08T13:00"), status: "open", facts: [("priority", value)], events }
}

test "a mistyped fact doesn't hide a breach" {
  case = opened_as("urgent", [priority("08T15:30", "urgnt"), priority("08T16:00", "urgent")])
  during = help_desk().assess(case, at("08T15:45"))
  expect during.rule == "urgent" and during.fits_no_rule and during.is_overdue
  expect during.breaches == [Breach { due: at("08T15:00"), rule: "urgent" }]

  after = help_desk().assess(case, at("08T16:30"))
  expect after.rule == "urgent" and not after.fits_no_rule and after.is_overdue
  expect after.breaches == during.breaches and after.used == 3h + 30m
}

test "a case that's opened with facts that fit no rule is refused, even once they're corrected" {
  case = opened_as("urgnt", [priority(each("08T13:00", "08T14:00"), "urgent")])
  expect help_desk().assess(case, at("08T16:30")) fails HistoryError.no_rule(at("08T13:00"))
}

test "correcting a mistyped fact doesn't restart the clock" {
  case = opened_as("normal", [
    event("08T14:00", :reclassify([("type", "project"), ("priority", "low")])),
    retype("08T15:00", "projct"),
    retype("08T16:00", "project"),
  ])

  report = help_desk().assess(case, at("08T16:30"))
  expect report.rule == "project" and report.restarts == 1
  expect report.used == 2h + 30m and report.due == at("12T14:00")
}

test "taking the deadline away doesn't hide a breach" {
  allowed: Duration? = each(none, 100_000_000h)
  case = opened_as("urgent", [priority("08T16:00", "idea")])
  report = help_desk(for_ideas: allowed).assess(case, at("11T10:00"))
  expect report.due is none and report.allowed == allowed and not report.is_overdue
  expect report.breaches == [Breach { due: at("08T15:00"), rule: "urgent" }]
  expect report.totals == Totals { counted: 5h, closed: 64h }
}

test "a rule that inherits takes on the time and extensions from one with no deadline" {
  case = opened_as("idea", [event("08T14:00", :extend(1h)), priority("11T10:00", "normal")])
  report = help_desk().assess(case, at("11T10:00"))
  expect report.used == 5h and report.allowed == 9h
  expect report.breaches.is_empty() and report.due == at("11T14:00")
}

test "a case that gets its deadline back with no time left is breached again" {
  case = opened_as("urgent", [priority("08T16:00", "idea"), priority("11T10:00", "urgent")])
  expect help_desk().assess(case, at("11T11:00")).breaches.map(breach => breach.due)
    == [at("08T15:00"), at("11T10:00")]
}

// Looking to the end of dates takes about a second each time, so this would run out of time.
test "a case with no deadline is quick to assess" {
  policy = help_desk()
  for minutes in 0..5000 {
    expect policy.assess(opened_as("idea", []), at("08T13:00") + 1m * minutes).due is none
  }
}

test "a case that resumes with no time left while the team is closed is due when it opens" {
  case = opened_as("normal", [
    event("08T16:00", :status("waiting")),
    priority("08T16:30", "urgent"),
    event("10T03:00", :status("open")),
  ])

  in_time = help_desk().assess(case, at(each("09T12:00", "10T12:00", "11T09:00")))
  expect in_time.due == at("11T09:00") and not in_time.is_overdue and in_time.breaches.is_empty()

  late = help_desk().assess(case, at("11T09:00") + each(1us, 15m))
  expect late.is_overdue and late.breaches == [Breach { due: at("11T09:00"), rule: "urgent" }]
}

test "an escalation that's undone before the team is back leaves no breach" {
  case = opened_as("normal", [priority("09T10:00", "urgent"), priority("09T11:00", "normal")])
  report = help_desk().assess(case, at("11T10:00"))
  expect report.breaches.is_empty() and report.due == at("11T13:00")
}

test "an escalation at closing is due then, and a microsecond later it waits for the opening" {
  escalation = priority("08T17:00", "urgent")
  report = help_desk().assess(opened_as("normal", [escalation]), at("09T12:00"))
  expect report.is_overdue and report.due == at("08T17:00")
  expect report.breaches == [Breach { due: at("08T17:00"), rule: "urgent" }]

  after_hours = Event { ..escalation, at: escalation.at + 1us }
  spared = help_desk().assess(opened_as("normal", [after_hours]), at("09T12:00"))
  expect spared.due == at("11T09:00") and spared.breaches.is_empty()
}

test "a rule that a case had for no time doesn't give it a second breach" {
  case = opened_as("urgent", [priority("08T16:00", "normal"), priority("08T16:00", "urgent")])
  report = help_desk().assess(case, at("08T16:30"))
  expect report.is_overdue and report.due == at("08T15:00")
  expect report.breaches == [Breach { due: at("08T15:00"), rule: "urgent" }]
}

test "a rule that a case had for no time doesn't restart its clock" {
  events: List<Event> = [retype("08T14:00", "project"), priority("08T14:00", "urgent")]
  report = help_desk().assess(opened_as("normal", events), at("08T14:30"))
  expect report.rule == "urgent" and report.restarts == 0
  expect report.used == 90m and report.due == at("08T15:00")
  expect help_desk().assess(opened_as("normal", events.reversed()), at("08T14:30")) == report
}

test "an extension at the moment of a restart is kept" {
  events: List<Event> = [event("08T14:00", :extend(1h)), retype("08T14:00", "project")]
  report = help_desk().assess(opened_as("normal", events), at("08T14:30"))
  expect report.restarts == 1 and report.allowed == 17h and report.due == at("12T15:00")
  expect help_desk().assess(opened_as("normal", events.reversed()), at("08T14:30")) == report
}

test "a negative extension is refused, even if another at that moment makes up for it" {
  case = opened_as("normal", [event("08T14:00", :extend(2h)), event("08T14:00", :extend(-1h))])
  now = at("08T14:30")
  expect help_desk().assess(case, now) fails HistoryError.negative_extension(at("08T14:00"))
}
