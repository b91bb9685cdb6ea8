// With an extension that outlasts the calendar, shifts that overlap or repeat take about as long as
// their hours do when they're written once.

import deadlines { Calendar, Case, Event, Policy, Report, Rule, Shift, Weekday, weekdays }
import time
import tzdata

fn timed(shifts: [Shift]) -> (Report, Duration) {
  london = tzdata.load("Europe/London") else panic("that's a zone")
  opened = time.parse("2027-01-11T09:00:00Z") else panic("that's a Monday")
  events: List<Event> = [Event { at: opened + 1h, change: :extend(24h * 365 * 9_999) }]
  started = Clock.monotonic()
  policy = Policy([Rule { name: "normal", allowed: 8h, grace: 1h }], Calendar(london, shifts), [])
  report = policy.assess(Case { opened, status: "open", facts: [], events }, now: opened + 3h)
  (report, Clock.monotonic() - started)
}

fn costs_the_same(name: Str, shifts: [Shift], once: [Shift]) -> Bool {
  (expected, usual) = timed(once)
  (report, taken) = timed(shifts)
  Console.print("{name}: {taken}, and {usual} when written once")
  report == expected and report.used == 3h and report.due is none and taken < usual * 4
}

fn main() -> u8 {
  staggered = List.filled_by(60, index => {
    opens = 8h + 30m * (index % 5)
    Shift { days: weekdays, opens, closes: opens + 8h }
  })

  office = Shift { days: weekdays, opens: 8h, closes: 18h }
  repeated = Shift { ..office, days: List.filled_by(300, index => weekdays[index % 5]) }

  // These don't touch each other, but lie within the shift from the night before.
  night = Shift { days: Weekday.all, opens: 22h, closes: 42h }
  short =
    List.filled_by(60, index => Shift { ..night, opens: 15m * index, closes: 15m * index + 5m })

  is_right = costs_the_same("staggered", staggered, [office])
    and costs_the_same("repeated", [repeated], [office])
    and costs_the_same("overnight", short + [night], [night])
  if is_right { 0 } else { 1 }
}
