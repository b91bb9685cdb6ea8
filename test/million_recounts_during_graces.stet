// A million recounts during graces, among a hundred rules that share two sets of hours, take a few
// seconds at most. Going through the whole history for each pair of rules would take minutes.

import deadlines { Calendar, Case, Event, Policy, Rule, Shift, Weekday }
import random
import zone { Zone }

const changes = 1_000_000
const teams = 100

fn open_until(closes: Duration) -> Calendar {
  Calendar(Zone.new_utc(), [Shift { days: Weekday.all, opens: 1h, closes }])
}

fn main() -> u8 {
  // Every second team has the policy's hours, and the others close an hour later.
  var rules = List.filled_by(teams, team => Rule {
    name: "{team}",
    when: [("team", ["{team}"])],
    allowed: 8h,
    on_entry: :recount,
    calendar: if team % 2 == 0 { none } else { open_until(24h) },
    grace: 8h,
  })

  rules.push(Rule { name: "new", allowed: 8h, calendar: Calendar.always_open() })
  policy = Policy(rules, open_until(23h), ["waiting"])

  // The case's first hour stays set aside. It then changes team every half hour, and waits for
  // every second one, and for the whole of each day's last hour.
  opened = Moment.epoch()
  var events = List<Event>(), rng = random.new(1)
  for index in 2..=changes {
    at = opened + 30m * index
    events.push(Event { at, change: :reclassify([("team", "{rng.below(teams)}")]) })
    events.push(Event {
      at,
      change: :status(if index % 2 == 1 or index % 48 == 46 { "waiting" } else { "open" }),
    })
  }

  case = Case { opened, status: "open", facts: [], events }
  started = Clock.monotonic()
  report = policy.assess(case, now: opened + 30m * changes)
  taken = Clock.monotonic() - started
  Console.print("{report.used / 1m} minutes used, {report.set_aside / 1m} set aside, in {taken}")

  // That's 20,833 days and eight hours.
  is_right = report.used == 30m * (20_833 * 22 + 7)
    and report.set_aside == 1h
    and report.allowed == report.used + 8h
    and report.breaches.is_empty()
  if is_right and taken < 10s { 0 } else { 1 }
}
