# deadlines

A Stet package that picks the time allowed for a case from a rule table, and keeps its due moment right through pauses, extensions and reclassification. Give it a case's dated history, and it returns the due moment, every breach and an account of where the time went. It keeps no state and reads no clock or file.

Add it to your project with `stet add DIR local/deadlines`, where DIR is this folder.

```stet
import time
import tzdata
import local/deadlines { Calendar, Case, Event, Policy, Rule, Shift, weekdays }

fn at(text: Str) -> Moment { time.parse(text) else panic("not a time") }

fn main() {
  london = tzdata.load("Europe/London") else panic("not a zone")
  calendar = Calendar(london, [Shift { days: weekdays, opens: 9h, closes: 17h }])
  rules = [
    Rule { name: "urgent", when: [("priority", ["high", "urgent"])], allowed: 4h },
    Rule { name: "standard", allowed: 16h, on_entry: :restart },
  ]

  policy = Policy(rules, calendar, pausing: ["waiting", "solved"])
  case = Case {
    opened: at("2027-01-08T14:00:00Z"),  // A Friday.
    status: "open",
    facts: [("priority", "low")],
    events: [
      Event { at: at("2027-01-08T15:00:00Z"), change: :status("waiting") },
      Event { at: at("2027-01-08T16:00:00Z"), change: :status("open") },
      Event { at: at("2027-01-11T09:30:00Z"), change: :reclassify([("priority", "high")]) },
      Event { at: at("2027-01-11T10:00:00Z"), change: :extend(30m) },
    ],
  }

  report = policy.assess(case, now: at("2027-01-11T10:30:00Z"))
  Console.print("due {report.due}, {report.used / 1m} minutes used, {report.breaches.size} breaches")
  // due 2027-01-11T11:30:00.000Z, 210 minutes used, 0 breaches
}
```

demo/main.stet is a longer example, which prints a ticket's whole account.

## What you supply
- **Rules.** A case gets the first rule for which each fact in `when` has one of the listed values. End with a rule that has no `when`, so that every case fits one. When a case comes to a different rule, that rule's `on_entry` applies: `:inherit`, the default, keeps the time used and any extensions, and `:restart` drops both.
- **A calendar.** It has a time zone and weekly shifts, and optionally `holidays` and `special_days`, such as a half day. A night shift is written `opens: 22h, closes: 30h`. `Calendar.always_open()` counts all time.
- **The statuses that stop the clock.** Include those of a finished case. The clock runs in any other.
- **A history.** `:reclassify` sets the facts that it lists and keeps the rest, and `:extend` adds working time. Events may be in any order, and those after `now` are left out, so you can ask how a case stood at any moment.

## What you get
| Field | What it holds |
|-|-|
| `due` | When the time runs out, or when it did if the case is overdue. For a paused case that isn't, it's when the time would run out if the clock resumed now. |
| `is_overdue`, `is_paused` | How the case stands now. It can be both. |
| `breaches` | Each due moment that was missed, with its rule, even if the case has since been given more time. |
| `rule`, `allowed` | The current rule's name, and its time with any extensions. |
| `used`, `restarts` | The time counted since the latest restart, and how many there have been. |
| `stretches` | All the time since the case was opened, in order. Each is `:counted`, `:paused` or `:closed` (outside working hours), and has its status and rule. |
| `totals` | The `counted`, `paused` and `closed` time, as exact Durations. |

`Calendar(…)` fails with a `CalendarError`, and `Policy(…)` with a `RuleError`. `assess` fails with a `HistoryError` for an event or a `now` before the case was opened, a negative extension or facts that fit no rule, and with a `RangeError` if the case's opening or `now` is outside the years 1 to 9998, or it wouldn't be due before December 9999.

Time and memory grow with the events, and with the days from a case's opening until its whole allowance would have passed after `now`. A week-old case takes about 5 µs, and one with a million events about half a second.

## What's proved
For every report that `assess` returns:
- Counted, paused and closed time add up exactly to the time elapsed, and the stretches cover it with no gap or overlap.

`assess` first turns the calendar into a list of openings, and the history into periods that each have a status and a time allowed. For any such openings and periods:
- All the open time in which the clock ran is counted, and no other time is. `used` is what was counted since the latest restart.
- A case with time left is due at the first moment when that much working time will have passed.
- A case that isn't overdue is breached exactly when its clock is running with no time left.
- A breach survives whatever happens later (proved.stet).
- Stopping the clock between any two moments never brings the due moment closer (proved.stet).

The rule that's picked for a set of facts is the first that fits them.

## What's only tested
Those first two steps are only tested: working out openings from shifts, holidays and clock changes, and working out periods from events, which covers their order, merging facts, extensions and when a rule restarts the clock. So are the refusals, and that a case stays overdue until it's given time again. The tests compare whole reports with a slow model on generated calendars and histories, and try the last two laws on whole cases.
