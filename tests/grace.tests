// Worked examples of the grace that a case gets when its clock starts again.

import deadlines { Breach, Calendar, Case, Event, Policy, Report, Rule, RuleError, Totals }
import time
import ./help_desk { at, event, help_desk, office, pause, priority, report_under, rule, status }

fn team(name: Str, allowed: Duration = 8h) -> Rule {
  Rule { ..rule(name, allowed, grace: 1h), on_entry: :recount }
}

fn policy(outage_grace: Duration = 15m, idea_grace: Duration = 1h) -> Policy {
  help_desk([
    Rule {
      ..rule("outage", 4h, outage_grace),
      calendar: Calendar.always_open(),
      runs_through: ["vendor"],
    },
    rule("normal", 8h, grace: 1h),
    rule("low", 16h),
    rule("idea", none, idea_grace),
    Rule { ..rule("project", 16h), on_entry: :restart },
    Rule { ..rule("routine", 10h), on_entry: :recount },
    team("billing"),
    team("support"),
    Rule { ..team("sales"), calendar: office(opens: 9h + 15m) },
    Rule { ..team("early", 9h), calendar: office(opens: 8h + 30m, closes: 16h + 30m) },
  ])
}

// The time used, the time allowed and the due moment of a case that has never been breached.
fn standing(report: Report) -> (Duration, Duration?, Moment?) {
  expect report.breaches.is_empty() and not report.is_overdue
  (report.used, report.allowed, report.due)
}

// This leaves a normal case 15 minutes, so its grace gives it 45 more.
fn late_reply() -> List<Event> { pause("01-11T16:45", "01-12T10:00") }

test "a grace can't be negative, or longer than the time that its rule allows" {
  expect policy(outage_grace: each(5h, 4h + 1us)) fails RuleError.grace_too_long("outage")
  expect policy(outage_grace: -1m) fails RuleError.negative_grace("outage")
  expect policy(idea_grace: -1m) fails RuleError.negative_grace("idea")
  expect policy(outage_grace: each(4h, 0s), idea_grace: 1000h) succeeds
  expect "{RuleError.negative_grace("outage")}" == "the rule outage has a negative grace"
  expect "{RuleError.grace_too_long("outage")}"
    == "the rule outage has a grace that's longer than the time it allows"
}

test "a case with less than its grace left has the whole grace when its clock starts again" {
  report = report_under(policy(), late_reply(), now: "01-12T10:30")
  expect standing(report) == (8h + 15m, 8h + 45m, at("01-12T11:00")) and report.restarts == 0
  expect report.totals == Totals { counted: 8h + 15m, paused: 17h + 15m }

  late = report_under(policy(), late_reply(), now: "01-12T11:15")
  expect late.is_overdue and late.breaches == [Breach { due: at("01-12T11:00"), rule: "normal" }]
}

test "a rule with no deadline still has none" {
  report = report_under(policy(), late_reply(), now: "01-12T10:30", opened_as: "idea")
  expect standing(report) == (8h + 15m, none, none)
}

test "nothing changes with the grace or more left, or under a rule that has none" {
  (from, used, due) =
    each(("01-11T16:00", 7h + 30m, "01-12T11:00"), ("01-11T14:00", 5h + 30m, "01-12T13:00"))
  expect standing(report_under(policy(), pause(from, "01-12T10:00"), now: "01-12T10:30"))
    == (used, 8h, at(due))

  low = report_under(
    policy(),
    pause("01-12T16:45", "01-13T10:00"),
    now: "01-13T10:00",
    opened_as: "low",
  )
  expect standing(low) == (15h + 45m, 16h, at("01-13T10:15"))
}

test "a case with no time left that isn't overdue gets its grace, in working time" {
  (now, due) = each(("01-12T16:30", "01-13T09:30"), ("01-16T12:00", "01-18T10:00"))
  expect standing(report_under(policy(), pause("01-11T17:00", now), now)) == (8h, 9h, at(due))
}

test "a grace is given each time, but not between two stopping statuses" {
  again: List<Event> = [
    status("01-12T10:45", "waiting"),
    status("01-12T12:00", "vendor"),
    status("01-12T14:00", "open"),
  ]
  expect report_under(policy(), late_reply() + again, now: "01-12T13:00").allowed == 8h + 45m
  expect standing(report_under(policy(), late_reply() + again, now: "01-12T14:00"))
    == (8h + 30m, 9h + 30m, at("01-12T15:00"))
}

test "a case that's still overdue gets no grace" {
  report = report_under(policy(), pause("01-12T09:15", "01-12T10:00"), now: "01-12T10:30")
  expect report.used == 8h + 45m and report.allowed == 8h
  expect report.is_overdue and report.due == at("01-11T17:00")
  expect report.breaches == [Breach { due: at("01-11T17:00"), rule: "normal" }]
}

test "an overdue case gets its grace if an extension has left it some time" {
  events =
    pause("01-12T09:15", "01-12T10:00") + [event(each("01-12T09:30", "01-12T10:00"), :extend(20m))]
  report = report_under(policy(), events, now: "01-12T10:00")
  expect not report.is_overdue and report.allowed == 9h + 15m and report.due == at("01-12T11:00")
  expect report.breaches == [Breach { due: at("01-11T17:00"), rule: "normal" }]
}

test "closed hours aren't a pause, and nor is stopping and starting at one moment" {
  events: List<Event> = each([], pause("01-11T16:45", "01-11T16:45"))
  report = report_under(policy(), events, now: "01-12T09:00", opened: "01-11T09:15")
  expect standing(report) == (7h + 45m, 8h, at("01-12T09:15"))
}

test "a reclassification that starts the clock gives the new rule's grace" {
  events: List<Event> = [status("01-11T14:00", "vendor"), priority("01-11T20:00", "outage")]
  report = report_under(policy(), events, now: "01-11T20:00")
  expect not report.is_paused and standing(report) == (5h, 5h + 15m, at("01-11T20:15"))
}

test "a reclassification gives no grace if the clock was running" {
  report = report_under(policy(), [priority("01-11T12:55", "outage")], now: "01-11T12:55")
  expect standing(report) == (3h + 55m, 4h, at("01-11T13:00"))
}

test "a paused case is due as it would be if its clock started now" {
  (now, due) = each(
    ("01-11T16:45", "01-11T17:00"),
    ("01-11T16:50", "01-12T09:50"),
    ("01-12T09:30", "01-12T10:30"),
  )
  expect standing(report_under(policy(), late_reply(), now)) == (7h + 45m, 8h, at(due))
  expect report_under(policy(), pause("01-11T16:45", now), now).due == at(due)
}

// If the whole grace were kept, the longer pause would make the case due sooner.
test "a later change cuts a grace short where a longer pause would have got less" {
  (change, allowed, due, longer_due) = each(
    (event("01-12T10:10", :extend(2h)), 10h + 10m, "01-12T12:25", "01-12T12:35"),
    (event("01-12T10:10", :extend(30m)), 8h + 55m, "01-12T11:10", "01-12T11:20"),
    (priority("01-12T10:10", "low"), 16h + 10m, "01-13T10:25", "01-13T10:35"),
  )

  report = report_under(policy(), late_reply() + [change], now: "01-12T10:20")
  expect standing(report) == (8h + 5m, allowed, at(due))
  expect report_under(
    policy(),
    pause("01-11T16:45", "01-12T10:20") + [change],
    now: "01-12T10:20",
  ).due == at(longer_due)
}

test "an extension comes on top of a grace that's been spent, or that's still needed" {
  (when, amount, allowed, due) =
    each(("01-12T10:50", 2h, 10h + 45m, "01-12T13:00"), ("01-12T10:20", 15m, 9h, "01-12T11:15"))
  report = report_under(policy(), late_reply() + [event(when, :extend(amount))], now: when)
  expect report.allowed == allowed and report.due == at(due)
}

test "an extension during a pause counts toward the time left" {
  report =
    report_under(policy(), late_reply() + [event("01-12T09:00", :extend(2h))], now: "01-12T10:00")
  expect standing(report) == (7h + 45m, 10h, at("01-12T12:15"))
}

test "a rule with no deadline keeps just the grace that's been spent" {
  events = late_reply() + [priority("01-12T10:10", "idea"), priority("01-12T10:15", "normal")]
  expect standing(report_under(policy(), events, now: "01-12T10:15"))
    == (8h, 8h + 10m, at("01-12T10:25"))
}

test "a restart drops the time that graces gave" {
  report =
    report_under(policy(), late_reply() + [priority("01-12T10:50", "project")], now: "01-12T10:50")
  expect standing(report) == (0s, 16h, at("01-14T10:50")) and report.restarts == 1
}

test "a recount keeps the time that graces gave, less what it sets aside" {
  events = late_reply() + [priority("01-12T10:50", "routine")]
  expect standing(report_under(policy(), events, now: "01-12T10:50"))
    == (8h + 35m, 10h + 45m, at("01-12T13:00"))

  // The outage's first five minutes are before the office opens, and it's given ten.
  outage = pause("01-11T12:50", "01-11T14:00") + [priority("01-11T14:12", "routine")]
  report =
    report_under(policy(), outage, now: "01-11T14:12", opened_as: "outage", opened: "01-11T08:55")
  expect standing(report) == (4h + 2m, 10h + 5m, at("01-12T12:15")) and report.set_aside == 5m

  // Pausing for those five minutes doesn't bring it closer, though the grace then gives only five.
  longer = pause("01-11T08:55", "01-11T09:00") + outage
  expect report_under(
    policy(),
    longer,
    now: "01-11T14:12",
    opened_as: "outage",
    opened: "01-11T08:55",
  ).due == report.due
}

// An outage goes to billing at 09:00, which sets its time so far aside, and then gets a late reply.
fn passed_on(changes: [Event], now: Str, opened: Str = "01-11T07:00") -> Report {
  events = [priority("01-11T09:00", "billing")] + late_reply() + changes
  report_under(policy(), events, now, opened_as: "outage", opened)
}

test "passing a case to another team with the same terms leaves its grace alone" {
  expect passed_on([priority("01-12T10:30", "support")], now: "01-12T10:30").due
    == at("01-12T11:00")

  report =
    passed_on([priority("01-12T10:30", "support"), status("01-12T10:45", "solved")], "01-12T12:00")
  expect report.used == 8h + 30m and report.allowed == 8h + 45m
  expect report.set_aside == 2h and report.breaches.is_empty()
}

test "time that stays set aside never comes off a grace again" {
  changes = [
    priority("01-12T10:15", "support"),
    priority("01-12T10:30", "billing"),
    priority("01-12T10:45", "support"),
  ]
  report = passed_on(changes, now: "01-12T10:45", opened: "01-11T08:45")
  expect standing(report) == (8h + 30m, 8h + 45m, at("01-12T11:00")) and report.set_aside == 15m
}

test "a recount on another calendar takes off a grace just what it newly sets aside" {
  report = passed_on([priority("01-12T10:30", "sales")], now: "01-12T10:30")
  expect standing(report) == (8h, 8h + 30m, at("01-12T11:00")) and report.set_aside == 2h + 15m
}

test "time that a recount brings back offsets nothing, and restores no grace" {
  // This brings back half an hour of Monday morning, and sets aside its last quarter of an hour.
  early = passed_on([priority("01-12T10:30", "early")], now: "01-12T10:30")
  expect standing(early) == (8h + 30m, 9h + 30m, at("01-12T11:30")) and early.set_aside == 1h + 45m

  back =
    passed_on([priority("01-12T10:30", "sales"), priority("01-12T10:35", "billing")], "01-12T10:35")
  expect standing(back) == (8h + 20m, 8h + 30m, at("01-12T10:45")) and back.set_aside == 2h
}

// A low case has used 15h when it becomes an outage, which gives it 11h15m so that it has 15m left.
// It's overdue from 20:15.
fn after_outage(changes: [Event], now: Str) -> Report {
  events = [status("01-12T16:00", "vendor"), priority("01-12T20:00", "outage")] + changes
  report = report_under(policy(), events, now, opened_as: "low")
  expect report.breaches == [Breach { due: at("01-12T20:15"), rule: "outage" }]
  report
}

fn reopened_as(name: Str, when: Str) -> List<Event> { [priority(when, name), status(when, "open")] }

test "a case spends no grace while it's overdue, so being later earns it nothing" {
  late = after_outage(reopened_as("low", "01-13T07:00"), now: "01-13T09:30")
  expect late.used == 26h + 30m and late.allowed == 16h + 15m
  expect late.is_overdue and late.due == at("01-12T20:15")

  prompt = after_outage(reopened_as("low", "01-12T20:30"), now: "01-13T09:30")
  expect prompt.used == 16h and prompt.allowed == 16h + 15m
  expect not prompt.is_overdue and prompt.due == at("01-13T09:45")
}

test "an overdue case that changes rule keeps just the grace that it had spent" {
  report = after_outage(reopened_as("normal", "01-12T20:30"), now: "01-12T20:30")
  expect report.used == 15h + 30m and report.allowed == 8h + 15m
  expect report.is_overdue and report.due == at("01-12T20:15")
}

test "an overdue case that keeps its rule keeps the rest too, as far as an extension leaves it" {
  alone = after_outage([], now: "01-12T20:30")
  expect alone.used == 15h + 30m and alone.allowed == 15h + 15m and alone.is_overdue

  extended = after_outage([event("01-12T20:30", :extend(1h))], now: "01-12T20:30")
  expect extended.allowed == 15h + 45m and extended.due == at("01-12T20:45")
  expect not extended.is_overdue
}

test "the longest grace outlasts the calendar" {
  longest = Duration.from_ms(Int.max_value())
  endless = Policy([rule("any", longest, grace: longest)], Calendar.always_open(), ["waiting"])
  opened = time.parse("9998-12-01T00:00:00Z") else panic("that's a time")
  events: List<Event> = [
    Event { at: opened + 1h, change: :status("waiting") },
    Event { at: opened + 2h, change: :status("open") },
  ]

  case = Case { opened, status: "open", facts: [("priority", "any")], events }
  expect standing(endless.assess(case, now: opened + 3h)) == (2h, longest, none)
}
