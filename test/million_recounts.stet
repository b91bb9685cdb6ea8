// A million changes between two rules that recount, on different calendars, take a few seconds at
// most. Going through the whole history for each one would take hours.

import deadlines { Calendar, Case, Event, Policy, Rule, Shift, weekdays }
import time
import zone { Zone }

const changes = 1_000_000

fn main() -> u8 {
  rules = [
    Rule {
      name: "major",
      when: [("priority", ["major"])],
      allowed: 24h,
      on_entry: :recount,
      calendar: Calendar.always_open(),
    },
    Rule { name: "normal", allowed: 8h, on_entry: :recount },
  ]

  office = Calendar(Zone.new_utc(), [Shift { days: weekdays, opens: 9h, closes: 17h }])
  policy = Policy(rules, office, [])

  // The case is major for the first half of each hour, and ends as normal.
  opened = time.parse("2027-01-11T00:00:00Z") else panic("that's a Monday")
  events = List.filled_by(changes, index => Event {
    at: opened + 30m * index,
    change: :reclassify([("priority", if index % 2 == 0 { "major" } else { "normal" })]),
  })

  case = Case { opened, status: "open", facts: [], events }
  started = Clock.monotonic()
  report = policy.assess(case, now: opened + 30m * changes)
  taken = Clock.monotonic() - started
  Console.print("{report.used / 1m} minutes used, {report.set_aside / 1m} set aside, in {taken}")

  // That's 2,976 weeks, and then a Monday and eight hours.
  office_hours = 2976 * 40 + 8
  is_right =
    report.used == 1h * office_hours and report.set_aside == 30m * (changes / 2 - office_hours)
  if is_right and taken < 10s { 0 } else { 1 }
}
