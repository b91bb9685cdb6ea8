// Worked examples, written as a user of the package would write them.

import deadlines {
  Breach, Calendar, Case, Change, Event, HistoryError, Policy, RangeError, Rule, Shift, Totals,
  Weekday,
}
import time
import tzdata
import zone { Offset, Zone }
import ./help_desk { at, event, help_desk, office, priority, rule, ticket }

const friday = at("01-08T13:00")

fn policy() -> Policy {
  london = tzdata.load("Europe/London") else panic("that's a zone")
  rules = [
    rule("urgent", 2h),
    Rule { ..rule("project", 16h), on_entry: :restart },
    rule("normal", 8h),
  ]
  help_desk(rules, office(london))
}

test "a new case is due after the weekend" {
  report = policy().assess(ticket("normal", friday), at("01-08T13:00"))
  expect report.due == at("01-11T13:00") and report.rule == "normal"
  expect report.stretches.is_empty() and report.breaches.is_empty()
}

test "a pause and an extension both put the due moment back" {
  case = ticket("normal", friday, [
    event("01-08T14:00", :status("waiting")),
    event("01-08T16:00", :status("open")),
    event("01-11T09:30", :extend(3h)),
  ])

  report = policy().assess(case, at("01-11T10:00"))
  expect report.due == at("01-12T10:00") and report.allowed == 11h and report.used == 3h
  expect report.totals == Totals { counted: 3h, paused: 2h, closed: 64h }

  during = policy().assess(case, at("01-08T15:00"))
  expect during.is_paused and during.due == at("01-11T14:00")
}

test "a rule that inherits gets the time already used" {
  expect policy()
      .assess(ticket("normal", friday, [priority("01-08T14:00", "urgent")]), at("01-08T14:00")).due
    == at("01-08T15:00")
}

test "a breach survives a restart" {
  case = ticket("normal", friday, [
    priority("01-08T14:00", "urgent"),
    priority("01-08T16:00", "project"),
  ])
  report = policy().assess(case, at("01-08T16:30"))
  expect report.breaches == [Breach { due: at("01-08T15:00"), rule: "urgent" }]
  expect not report.is_overdue and report.due == at("01-12T16:00")
  expect report.used == 30m and report.totals.counted == 210m and report.restarts == 1
}

test "solving or extending at the due moment is in time, and a microsecond later isn't" {
  due = at("01-11T13:00")
  change = each(Change.status("solved"), Change.extend(9999h))
  expect policy()
    .assess(ticket("normal", friday, [Event { at: due, change }]), at("02-01T00:00")).breaches
    .is_empty()
  expect policy()
      .assess(
        ticket("normal", friday, [Event { at: due + 1us, change }]),
        at("02-01T00:00"),
      ).breaches
    == [Breach { due, rule: "normal" }]
}

test "seconds aren't rounded away" {
  report = policy().assess(ticket("normal", at("01-08T13:00") + 45s), at("01-08T13:02"))
  expect report.used == 75s and report.due == at("01-11T13:00") + 45s
}

test "the weekend when the clocks go forward is an hour shorter" {
  report = policy().assess(ticket("normal", at("03-26T13:00")), at("03-29T09:00"))
  expect report.due == at("03-29T12:00")
  expect report.totals == Totals { counted: 5h, closed: 63h }
}

// The clocks jump from 01:00 to 02:00 on March 28, and there's one more change near that.
fn due_around_a_jump(
  take other_change: (Moment, Offset),
  hours: [(Duration, Duration)],
) -> Moment? {
  jump = (at("03-28T01:00"), Offset { seconds: 3600, name: "summer" })
  local = Zone.from_changes(Offset { seconds: 0, name: "winter" }, [jump, other_change])
  shifts = hours.map(((opens, closes)) => Shift { days: [:sunday], opens, closes })
  simple = Policy([Rule { name: "any", allowed: 2h }], Calendar(local, shifts), [])
  simple.assess(ticket("normal", at("03-28T00:00")), at("03-28T00:00")).due
}

test "a skipped opening time means the jump, even if the zone was renamed just before" {
  renaming = (at("03-28T00:40"), Offset { seconds: 0, name: "renamed" })
  expect due_around_a_jump(renaming, [(90m, 9h)]) == at("03-28T03:00")
  expect due_around_a_jump(renaming, [(50m, 55m), (90m, 9h)]) == at("03-28T02:55")
}

test "shifts open in order, even if the clocks jump forward and soon go back" {
  undoing = (at("03-28T01:10"), Offset { seconds: 0, name: "winter" })
  expect due_around_a_jump(undoing, [(90m, 110m), (125m, 9h)]) == at("03-28T03:05")
}

test "a case that can't be assessed says why" {
  now = at("01-11T10:00")
  odd = Case { ..ticket("normal", friday), facts: [("priority", "odd")] }
  expect policy().assess(odd, now) fails HistoryError.no_rule(at("01-08T13:00"))

  far = now + 24h * 365 * each(-9000, 9000)
  expect policy().assess(ticket("normal", far), now) fails RangeError.unsupported(far)
  expect policy().assess(ticket("normal", friday), far) fails RangeError.unsupported(far)
}

test "an extension past the end of dates leaves no due moment" {
  opened = time.parse("9998-06-01T00:00:00Z") else panic("that's a time")
  forever = Event { at: opened, change: :extend(Duration.from_seconds(Int.max_value())) }
  report = policy().assess(ticket("normal", opened, [forever, forever]), opened)
  expect report.due is none and report.allowed == Duration.from_seconds(Int.max_value())
}

test "a case that's opened in a pausing status starts with its clock stopped" {
  case = Case {
    ..ticket("normal", friday, [event("01-08T15:00", :status("open"))]),
    status: "waiting",
  }

  report = policy().assess(case, at("01-08T16:00"))
  expect report.totals == Totals { counted: 1h, paused: 2h } and report.due == at("01-11T15:00")
}

test "every opening fact counts, and one that's listed twice has its last value" {
  facts: List<(Text, Text)> = [("plan", "free"), ("priority", "normal"), ("priority", "urgent")]
  expect policy().assess(Case { ..ticket("normal", friday), facts }, at("01-08T13:00")).rule
    == "urgent"
}

// The claim about a missing due moment takes the calendar's last day from the code.
test "a case that's due just before December 9999 isn't refused, in any zone" {
  local = tzdata.load(each("Pacific/Kiritimati", "Etc/GMT+12")) else panic("that's a zone")
  calendar = Calendar(local, [Shift { days: Weekday.all, opens: 0s, closes: 24h }])
  opened = time.parse("9998-12-31T00:00:00Z") else panic("that's a time")
  due = (time.parse("9999-12-01T00:00:00Z") else panic("that's a time")) - 1us
  simple = Policy([Rule { name: "any", allowed: due - opened }], calendar, [])
  expect simple.assess(ticket("normal", opened), opened).due == due
}
