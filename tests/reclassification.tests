// Worked examples of changes that mustn't hide a real breach, or make an unfair one.

import deadlines {
  Breach, Calendar, Case, Change, Event, HistoryError, Policy, Rule, Shift, Totals, weekdays,
}
import time
import zone { Zone }

// The 8th of January 2027 is a Friday.
fn at(text: Str) -> Moment { time.parse("2027-01-{text}:00Z") else panic("not a time") }
fn event(when: Str, take change: Change) -> Event { Event { at: at(when), change } }
fn priority(when: Str, value: Str) -> Event { event(when, :reclassify([("priority", value)])) }
fn retype(when: Str, value: Str) -> Event { event(when, :reclassify([("type", value)])) }

fn help_desk() -> Policy {
  rules = [
    Rule { name: "urgent", when: [("priority", ["urgent"])], allowed: 2h },
    Rule { name: "project", when: [("type", ["project"])], allowed: 16h, on_entry: :restart },
    Rule { name: "idea", when: [("priority", ["idea"])], allowed: 100_000_000h },
    Rule { name: "normal", when: [("priority", ["normal"])], allowed: 8h },
  ]

  calendar = Calendar(Zone.new_utc(), [Shift { days: weekdays, opens: 9h, closes: 17h }])
  Policy(rules, calendar, ["waiting"])
}

fn opened_as(value: Str, take events: List<Event>) -> Case {
  Case { opened: at("08T13:00"), status: "open", facts: [("priority", value)], events }
}

test "a mistyped fact doesn't hide a breach" {
  case = opened_as("urgent", [priority("08T15:30", "urgnt"), priority("08T16:00", "urgent")])
  during = help_desk().assess(case, at("08T15:45"))
  expect during.rule == "urgent" and during.fits_no_rule and during.is_overdue
  expect during.breaches == [Breach { due: at("08T15:00"), rule: "urgent" }]

  after = help_desk().assess(case, at("08T16:30"))
  expect after.rule == "urgent" and not after.fits_no_rule and after.is_overdue
  expect after.breaches == during.breaches and after.used == 3h + 30m
}

test "a case that's opened with facts that fit no rule is refused, even once they're corrected" {
  case = opened_as("urgnt", [priority(each("08T13:00", "08T14:00"), "urgent")])
  expect help_desk().assess(case, at("08T16:30")) fails HistoryError.no_rule(at("08T13:00"))
}

test "correcting a mistyped fact doesn't restart the clock" {
  case = opened_as("normal", [
    event("08T14:00", :reclassify([("type", "project"), ("priority", "low")])),
    retype("08T15:00", "projct"),
    retype("08T16:00", "project"),
  ])

  report = help_desk().assess(case, at("08T16:30"))
  expect report.rule == "project" and report.restarts == 1
  expect report.used == 2h + 30m and report.due == at("12T14:00")
}

test "taking the deadline away doesn't hide a breach" {
  report = help_desk().assess(opened_as("urgent", [priority("08T16:00", "idea")]), at("11T10:00"))
  expect report.due is none and report.allowed == 100_000_000h and not report.is_overdue
  expect report.breaches == [Breach { due: at("08T15:00"), rule: "urgent" }]
  expect report.totals == Totals { counted: 5h, closed: 64h }
}
