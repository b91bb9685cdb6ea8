// Follows one help desk ticket through a pause, an escalation, a breach and a restart.

import deadlines { Calendar, Case, Event, Policy, Report, Rule, Shift, weekdays }
import time
import tzdata
import zone { Zone }

fn help_desk(local: Zone) -> Policy {
  rules = [
    Rule { name: "outage", when: [("kind", ["outage"])], allowed: 4h },
    Rule {
      name: "repair",
      when: [("kind", ["hardware", "cabling"])],
      allowed: 16h,
      on_entry: :restart,
    },
    Rule { name: "standard", allowed: 8h },
  ]

  easter = [
    time.Date { year: 2027, month: 3, day: 26 },
    time.Date { year: 2027, month: 3, day: 29 },
  ]
  calendar = Calendar(local, [Shift { days: weekdays, opens: 9h, closes: 17h }], holidays: easter)
  Policy(rules, calendar, pausing: ["waiting", "solved"])
}

fn at(text: Str) -> Moment { time.parse(text) else panic("{text} isn't an RFC 3339 time") }

fn ticket() -> Case {
  Case {
    opened: at("2027-03-25T13:00:00Z"),
    status: "open",
    facts: [("kind", "question")],
    events: [
      Event { at: at("2027-03-25T14:00:00Z"), change: :status("waiting") },
      Event { at: at("2027-03-25T15:30:00Z"), change: :status("open") },
      Event { at: at("2027-03-30T09:30:00+01:00"), change: :reclassify([("kind", "outage")]) },
      Event { at: at("2027-03-30T12:00:00+01:00"), change: :reclassify([("kind", "hardware")]) },
      Event { at: at("2027-03-30T14:00:00+01:00"), change: :extend(2h) },
    ],
  }
}

fn print_report(report: Report, local: Zone) {
  for stretch in report.stretches {
    Console.print(
      "{shown(stretch.from, local)} to {shown(stretch.to, local)}  {stretch.kind.name.pad_end(7)}  {stretch.rule}"
    )
  }

  totals = report.totals
  Console.print(
    "Minutes: {totals.counted / 1m} counted, {totals.paused / 1m} paused, {totals.closed / 1m} closed"
  )
  for breach in report.breaches {
    Console.print("Breached: {shown(breach.due, local)}, under {breach.rule}")
  }

  if report.due is some(due) and report.allowed is some(allowed) {
    Console.print(
      "Due: {shown(due, local)}, with {report.used / 1m} of {allowed / 1m} minutes used"
    )
  } else {
    Console.print("Never due, with {report.used / 1m} minutes used")
  }
}

fn shown(moment: Moment, local: Zone) -> Text { local.format("%a %d %b %R", moment) }

fn main() {
  london = tzdata.load("Europe/London") else panic("London is in the time zone database")
  print_report(help_desk(london).assess(ticket(), at("2027-03-30T15:00:00+01:00")), london)
}
