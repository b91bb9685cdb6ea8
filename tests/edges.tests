// Worked examples in which the order of a change's steps, or of a calendar's, decides the answer.

import deadlines {
  Breach, Calendar, Event, HistoryError, Policy, Report, Rule, Shift, SpecialDay, weekdays,
}
import time
import zone { Zone }
import ./help_desk { at, event, help_desk, office, pause, priority, report_under, rule, status }

fn policy(
  take usual: Calendar = office(),
  take sales: Calendar = office(opens: 9h + 15m),
) -> Policy {
  rules = [
    Rule {
      ..rule("outage", 4h, grace: 15m),
      calendar: Calendar.always_open(),
      runs_through: ["vendor"],
    },
    rule("normal", 8h, grace: 1h),
    rule("low", 16h),
    Rule { ..rule("project", 16h), on_entry: :restart },
    Rule { ..rule("idea", none), on_entry: :recount },
    Rule { ..rule("billing", 8h, grace: 1h), on_entry: :recount },
    Rule { ..rule("support", 8h, grace: 1h), on_entry: :recount, calendar: office() },
    Rule { ..rule("sales", 8h, grace: 1h), on_entry: :recount, calendar: sales },
  ]

  help_desk(rules, usual)
}

const tuesday = time.Date { year: 2027, month: 1, day: 12 }
const wednesday = time.Date { year: 2027, month: 1, day: 13 }

test "the grace that a case spent in time counts toward ending its delay" {
  (when, used, is_overdue, due) = each(
    ("01-12T21:00", 16h, false, "01-13T09:15"),
    ("01-12T21:15", 16h + 15m, true, "01-12T20:15"),
  )
  events = [
    status("01-12T16:00", "vendor"),
    priority("01-12T20:00", "outage"),
    priority(when, "low"),
    status(when, "open"),
  ]

  report = report_under(policy(), events, now: when, opened_as: "low")
  expect report.used == used and report.allowed == 16h + 15m
  expect report.is_overdue == is_overdue and report.due == at(due)
  expect report.breaches == [Breach { due: at("01-12T20:15"), rule: "outage" }]
}

test "a change at the very moment of opening can restart the clock" {
  report = report_under(policy(), [priority("01-11T09:00", "project")], now: "01-11T10:00")
  expect report.restarts == 1 and report.used == 1h and report.allowed == 16h
  expect report.due == at("01-12T17:00")
}

fn early_outage(events: [Event], now: Str) -> Report {
  report_under(policy(), events, now, opened_as: "outage", opened: "01-11T07:00")
}

test "a recount happens even if the clock is stopped and the rule has no deadline" {
  events = [
    status("01-11T10:00", "waiting"),
    priority("01-11T11:00", "idea"),
    priority("01-11T12:00", "outage"),
  ]

  idea = early_outage(events, now: "01-11T11:00")
  expect idea.is_paused and idea.used == 1h and idea.set_aside == 2h and idea.due is none

  outage = early_outage(events, now: "01-11T12:00")
  expect outage.is_paused and outage.used == 1h and outage.set_aside == 2h
  expect outage.allowed == 4h and outage.due == at("01-11T15:00")
}

test "a recount in the same hours leaves a grace alone, even if they're the rule's own" {
  events = pause("01-11T16:45", "01-12T10:00") + [
    priority("01-11T09:00", "billing"),
    priority("01-12T10:15", "support"),
    priority("01-12T10:30", "sales"),
  ]

  (now, allowed, set_aside) =
    each(("01-12T10:15", 8h + 45m, 2h), ("01-12T10:30", 8h + 30m, 2h + 15m))
  report = early_outage(events, now)
  expect report.used == 8h and report.allowed == allowed and report.set_aside == set_aside
  expect report.due == at("01-12T11:00") and report.breaches.is_empty()
}

test "each calendar has its own holidays" {
  shift = Shift { days: weekdays, opens: 9h, closes: 17h }
  usual = Calendar(Zone.new_utc(), [shift], holidays: [tuesday])
  sales = Calendar(Zone.new_utc(), [Shift { ..shift, opens: 9h + 15m }], holidays: [wednesday])
  (opened_as, due) = each(("normal", "01-13T17:00"), ("sales", "01-14T13:15"))
  now = "01-12T13:00"
  expect report_under(policy(usual, sales), [], now, opened_as, opened: now).due == at(due)
}

test "hours that the previous night's shift has are only counted once" {
  shifts = [
    Shift { days: [:monday], opens: 22h, closes: 34h },
    Shift { days: [:tuesday], opens: 9h, closes: 17h },
  ]

  (special_days, used, due): (List<SpecialDay>, Duration, Text) = each(
    ([], 14h, "01-12T14:00"),
    ([SpecialDay { date: tuesday, opens: 12h, closes: 13h }], 12h, "01-19T01:00"),
  )

  nights = policy(Calendar(Zone.new_utc(), shifts, special_days: special_days))
  report = report_under(nights, [], now: "01-12T12:00", opened_as: "low", opened: "01-11T22:00")
  expect report.used == used and report.due == at(due)
}

fn refusal(events: [Event], now: Str) -> Text? {
  _ = report_under(policy(), events, now) catch HistoryError(error) { return "{error}" }
  none
}

test "a negative extension only gets a case refused once it has happened" {
  events = [event("01-12T10:00", :extend(-1h))]
  report = report_under(policy(), events, now: "01-11T12:00")
  expect report.used == 3h and report.allowed == 8h and report.due == at("01-11T17:00")
  expect refusal(events, now: "01-12T10:00")
    == "the extension at 2027-01-12T10:00:00.000Z is negative"
  expect refusal(events, now: "01-11T08:00")
    == "2027-01-11T08:00:00.000Z is before the case was opened"
}
