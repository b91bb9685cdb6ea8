// A million changes of status, of which every second gives a grace, take a few seconds at most.

import deadlines { Calendar, Case, Event, Policy, Rule }

const changes = 1_000_000

fn main() -> u8 {
  rule = Rule { name: "any", allowed: 1h, grace: 1h }
  policy = Policy([rule], Calendar.always_open(), ["waiting"])

  // The case waits for the second half of each hour.
  opened = Moment.epoch()
  events = List.filled_by(changes, index => Event {
    at: opened + 30m * (index + 1),
    change: :status(if index % 2 == 0 { "waiting" } else { "open" }),
  })

  case = Case { opened, status: "open", facts: [], events }
  now = opened + 30m * changes
  started = Clock.monotonic()
  report = policy.assess(case, now)
  taken = Clock.monotonic() - started
  Console.print("{report.used / 1m} minutes used, {report.breaches.size} breaches, in {taken}")

  is_right = report.used == 30m * (changes / 2)
    and report.allowed == report.used + 1h
    and report.due == now + 1h
    and report.breaches.is_empty()
  if is_right and taken < 10s { 0 } else { 1 }
}
