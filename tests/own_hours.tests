// Worked examples of rules that keep their own hours.

import deadlines {
  Calendar, Case, Change, Event, Policy, Report, Rule, RuleError, Shift, Totals, weekdays,
}
import time
import zone { Zone }

// The 8th of January 2027 is a Friday.
fn at(text: Str) -> Moment { time.parse("2027-01-{text}:00Z") else panic("not a time") }
fn event(when: Str, take change: Change) -> Event { Event { at: at(when), change } }
fn priority(when: Str, value: Str) -> Event { event(when, :reclassify([("priority", value)])) }

fn office(take local: Zone) -> Calendar {
  Calendar(local, [Shift { days: weekdays, opens: 9h, closes: 17h }])
}

fn rule(name: Str, allowed: Duration?) -> Rule {
  Rule { name, when: [("priority", [name])], allowed }
}

fn help_desk(outage_runs_through: Str = "vendor") -> Policy {
  rules = [Rule { ..rule("outage", 4h), runs_through: [outage_runs_through] }, rule("normal", 8h)]

  Policy(rules, office(Zone.new_utc()), ["waiting", "vendor"])
}

fn report_on(opened_as: Str, opened: Str, take events: List<Event>, now: Str) -> Report {
  case = Case { opened: at(opened), status: "open", facts: [("priority", opened_as)], events }
  help_desk().assess(case, at(now))
}

fn outage_while(status: Str, now: Str) -> Report {
  events: List<Event> = [
    event("08T14:00", :status(status)),
    priority("08T15:00", "outage"),
    priority("08T16:00", "normal"),
  ]

  report_on("normal", "08T13:00", events, now)
}

test "a reclassification starts and stops the clock, with no change of status" {
  during = outage_while("vendor", now: "08T15:30")
  expect not during.is_paused and during.used == 90m

  after = outage_while("vendor", now: "08T16:30")
  expect after.is_paused and after.due == at("11T14:30") and after.breaches.is_empty()
  expect after.totals == Totals { counted: 2h, paused: 90m }
  expect after.stretches.map(stretch => (stretch.kind, stretch.status))
    == [(:counted, "open"), (:paused, "vendor"), (:counted, "vendor"), (:paused, "vendor")]
}

test "the statuses that a rule doesn't run through still stop its clock" {
  report = outage_while("waiting", now: "08T15:30")
  expect report.is_paused and report.used == 1h
}

test "a rule can only run through a status that stops the clock" {
  expect help_desk(outage_runs_through: "vendr") fails RuleError.not_a_stopping_status(
    "outage",
    "vendr",
  )
  expect "{RuleError.not_a_stopping_status("outage", "vendr")}"
    == `the rule outage runs through "vendr", which isn't a status that stops the clock`
}
