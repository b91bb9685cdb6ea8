# deadlines

A Stet package that picks the time allowed for a case from a rule table, and keeps its due moment right through pauses, extensions and reclassification. Give it a case's dated history, and it returns the due moment, every breach and an account of where the time went. It keeps no state and reads no clock or file.

Add it to your project with `stet add DIR local/deadlines`, where DIR is this folder.

```stet
import time
import tzdata
import local/deadlines { Calendar, Case, Event, Policy, Rule, Shift, weekdays }

fn at(text: Str) -> Moment { time.parse(text) else panic("not a time") }

fn main() {
  london = tzdata.load("Europe/London") else panic("not a zone")
  calendar = Calendar(london, [Shift { days: weekdays, opens: 9h, closes: 17h }])
  rules = [
    Rule { name: "urgent", when: [("priority", ["high", "urgent"])], allowed: 4h },
    Rule { name: "standard", allowed: 16h, on_entry: :restart },
  ]

  policy = Policy(rules, calendar, pausing: ["waiting", "solved"])
  case = Case {
    opened: at("2027-01-08T14:00:00Z"),  // A Friday.
    status: "open",
    facts: [("priority", "low")],
    events: [
      Event { at: at("2027-01-08T15:00:00Z"), change: :status("waiting") },
      Event { at: at("2027-01-08T16:00:00Z"), change: :status("open") },
      Event { at: at("2027-01-11T09:30:00Z"), change: :reclassify([("priority", "high")]) },
      Event { at: at("2027-01-11T10:00:00Z"), change: :extend(30m) },
    ],
  }

  report = policy.assess(case, now: at("2027-01-11T10:30:00Z"))
  due = report.due else return  // A case may have no deadline.
  Console.print("due {due}, {report.used / 1m} minutes used, {report.breaches.size} breaches")
  // due 2027-01-11T11:30:00.000Z, 210 minutes used, 0 breaches
}
```

A rule can keep its own hours. Here an outage is counted round the clock, even while waiting on a vendor, and everything else in office hours:

```stet
import time
import zone { Zone }
import local/deadlines { Calendar, Case, Event, Policy, Rule, Shift, weekdays }

fn at(text: Str) -> Moment { time.parse(text) else panic("not a time") }

fn main() {
  rules = [
    Rule {
      name: "outage",
      when: [("kind", ["outage"])],
      allowed: 4h,
      calendar: Calendar.always_open(),
      runs_through: ["vendor"],
    },
    Rule { name: "routine", allowed: 8h, on_entry: :recount },
  ]

  office = Calendar(Zone.new_utc(), [Shift { days: weekdays, opens: 9h, closes: 17h }])
  policy = Policy(rules, office, pausing: ["waiting", "vendor", "solved"])
  case = Case {
    opened: at("2027-01-08T16:00:00Z"),  // A Friday.
    status: "open",
    facts: [("kind", "outage")],
    events: [Event { at: at("2027-01-08T19:00:00Z"), change: :reclassify([("kind", "question")]) }],
  }

  for now in [at("2027-01-08T18:00:00Z"), at("2027-01-11T10:00:00Z")] {
    report = policy.assess(case, now)
    due = report.due else return
    Console.print("{report.rule}: due {due}, {report.used / 1h}h used, {report.set_aside / 1h}h set aside")
  }
  // outage: due 2027-01-08T20:00:00.000Z, 2h used, 0h set aside
  // routine: due 2027-01-11T16:00:00.000Z, 2h used, 2h set aside
}
```

A rule can give a case some grace when its clock starts again. Here the customer replies when 15 minutes are left, and the team gets an hour:

```stet
import time
import zone { Zone }
import local/deadlines { Calendar, Case, Event, Policy, Rule, Shift, weekdays }

fn at(text: Str) -> Moment { time.parse(text) else panic("not a time") }

fn main() {
  office = Calendar(Zone.new_utc(), [Shift { days: weekdays, opens: 9h, closes: 17h }])
  policy = Policy([Rule { name: "normal", allowed: 8h, grace: 1h }], office, pausing: ["waiting"])
  case = Case {
    opened: at("2027-01-11T09:00:00Z"),  // A Monday.
    status: "open",
    facts: [],
    events: [
      Event { at: at("2027-01-11T16:45:00Z"), change: :status("waiting") },
      Event { at: at("2027-01-12T10:00:00Z"), change: :status("open") },
    ],
  }

  report = policy.assess(case, now: at("2027-01-12T10:30:00Z"))
  due = report.due else return
  allowed = report.allowed else return
  Console.print("due {due}, {report.used / 1m} of {allowed / 1m} minutes used")
  // due 2027-01-12T11:00:00.000Z, 495 of 525 minutes used
}
```

demo/main.stet is a longer example, which prints a ticket's whole account.

## What you supply
- **Rules.** A case gets the first rule for which each fact in `when` has one of the listed values. End with a rule that has no `when`, so that every case fits one. A table is refused if no facts can fit one of its rules, or if a single earlier rule fits every case that it does. A rule that's only hidden by several others together is accepted, though it's never picked. If a change leaves facts that fit none, the case keeps the rule that it had. A rule with `allowed: none` has no deadline, though its time is still counted. When a case comes to a different rule, that rule's `on_entry` applies: `:inherit`, the default, keeps the time used and any extensions, and `:restart` drops both. `:recount` keeps the extensions, and takes as the time used just what was counted since the latest restart and lies in this rule's working hours. The rest is set aside, and a later recount can bring it back.
- **A calendar.** It has a time zone and weekly shifts, and optionally `holidays` and `special_days`, such as a half day. A night shift is written `opens: 22h, closes: 30h`. `Calendar.always_open()` counts all time. A rule with a `calendar` of its own, in any zone, uses that and not the policy's. Each moment goes by the calendar of the rule that the case had then, and the due moment by the present rule's.
- **The statuses that stop the clock.** Include those of a finished case. The clock runs in any other, and in those that the case's rule lists in `runs_through`.
- **A history.** `:reclassify` sets the facts that it lists and keeps the rest, and `:extend` adds working time. Events may be in any order, and those after `now` are left out, so you can ask how a case stood at any moment. Events at one moment are one change: the last status listed wins, as does each fact's last value, then the rule is picked once, and then their extensions are added.

## How a grace works
A rule's `grace` is zero by default, which is none. It can't be negative, or longer than the time that the rule allows.
- **When it's given.** Each time that a case's clock starts again after a pause, by a change of status or a reclassification, a case with less than its rule's grace left has the whole grace from then, in working time. The rule is the one that it has after the change. A case with no time left gets it too, unless it's still overdue or has no deadline. Closed hours aren't a pause, and nor is stopping and starting at one moment.
- **What it changes.** What it gave is added to `allowed`. The time used, the stretches, the totals and the restarts are as they'd be without it. While a case is paused, `due` already counts the grace that it would get, and `allowed` doesn't.
- **What later changes keep.** The time that a grace gave is spent first, and what's been spent stays in `allowed`. After an extension or a change of rule, the rest is only kept as far as the case needs it to have its present rule's grace left. If the case above is extended by 2h at 10:10, it keeps the 10 minutes that it has spent of its 45, and is due at 12:25. A restart drops all that graces gave, and a recount takes off it the time that it newly sets aside, starting with what's been spent. Time that was set aside already doesn't come off again, and time that's brought back restores nothing. Without these cuts, a longer pause could get less grace, and so bring the due moment closer.
- **While a case is overdue.** It spends no grace. If it changes rule, it keeps only what it spent before it fell overdue, and its delay ends only if that and the new rule's terms leave it some time. If it keeps its rule, the unspent part stays in `allowed`, and an extension cuts it as above.

## What you get
| Field | What it holds |
|-|-|
| `due` | When the time runs out, or when it did if the case is overdue. For a paused case that isn't, it's when the time would run out if the clock resumed now, with any grace that it would then get. With no time left, a case that isn't overdue yet is due at the next moment of its rule's working hours, which include the moment of closing. It's none if the rule has no deadline, or if the time outlasts the calendar, which ends with the shifts of 1 December 9999. |
| `is_overdue`, `is_paused` | How the case stands now. It can be both. |
| `breaches` | Each due moment that was missed, with its rule, even if the case has since been given more time. |
| `rule`, `allowed` | The current rule's name, and its time with any extensions and what graces have given, which is none if it has no deadline. |
| `fits_no_rule` | Whether the case's present facts fit no rule, as after a typing mistake. `rule` is then the one that it had before. |
| `used`, `set_aside` | Together, the time counted since the latest restart. Only `used` goes against the time allowed. The stretches and totals still show both as counted. |
| `restarts` | How many restarts there have been. A recount isn't one. |
| `stretches` | All the time since the case was opened, in order. Each is `:counted`, `:paused` or `:closed` (outside its rule's working hours), and has its status and rule. |
| `totals` | The `counted`, `paused` and `closed` time, as exact Durations. |

`Calendar(…)` fails with a `CalendarError`, and `Policy(…)` with a `RuleError`, as when a rule runs through a status that isn't among the stopping ones, or its grace is negative or too long. If a table has no other fault, `:fits_no_case` or `:hidden_by` names the first rule that can never be picked, and `:hidden_by` also names the first earlier rule that hides it. `assess` fails with a `HistoryError` for an event or a `now` before the case was opened, a negative extension or opening facts that fit no rule, and with a `RangeError` if the case's opening or `now` is outside the years 1 to 9998.

Time and memory grow with the events, and with the days from a case's opening until its whole allowance would have passed after `now`, or just until `now` if it has no deadline. Those days are gone through for each calendar that the case has had, and for no other. Each day costs as many steps as it has separate spans of working hours, so a lunch break doubles it, but shifts that overlap, touch or repeat cost about what their hours do when written once. A week-old case takes about 5 µs, one with a million events about half a second, and one with a million recounts on two calendars a second or so. An allowance of thousands of years takes a second or two with one span a day, so write `allowed: none` if that's what you mean.

Recounts go through the history once more for each calendar that they use, and for each pair of different calendars that a case passes between while it has time from a grace. So 100,000 such recounts take a third of a second among 10 different calendars, but half a minute among 100.

`Policy(…)` takes about a hundredth of a second for 10,000 rules, one for each customer. It compares a rule with the earlier ones that share a value with it, so it's slower if thousands of rules differ only in how they combine the same few values. 10,000 rules that each test the same 14 facts, with two values each, take about two seconds.

## What's proved
For every report that `assess` returns (deadlines.stet):
- Counted, paused and closed time add up exactly to the time elapsed, and the stretches cover it with no gap or overlap.
- The rule is the first that fits the case's latest facts. If none does, it's the one that the case had, and just then `fits_no_rule` is true.
- The time allowed before any grace, the restarts and whether the case is paused follow from the events up to `now`. They're taken in order of time, with those of one moment as one change.
- Each moment is labeled with the status and rule that the case had then. It's paused if that status stops the clock and that rule doesn't run through it, and otherwise counted or closed as that rule's calendar says.
- `used` and `set_aside` add up exactly to what was counted since the latest restart, and neither is negative. A recount leaves as used just the part of that time that's in the new rule's hours, a restart clears it, and any other change leaves it as it stands. If no rule recounts, nothing is set aside.
- At the moment when its clock starts again, a case that has a deadline and isn't overdue has at least its rule's grace left, if there is one. It's given just what it lacks, though the time allowed stops at the longest Duration.
- A case is always allowed at least its rule's time plus its extensions, and never has more than that left. If no rule has a grace, or the case was never paused, it's allowed exactly that.
- A case with time left is due as soon as that much of its present rule's working time will have passed. For a paused case, that includes the grace that it would get. One that has none left, but isn't overdue yet, is due at the first moment from `now` on that's in those hours or at a closing. Neither lacks a due moment unless the calendar ends first.
- A case whose rule has no deadline has no due moment and no time allowed, and isn't overdue.
- A case becomes overdue exactly when its clock runs with no time left, in its rule's working hours or at a closing. That moment is its due moment and its last breach. It stays overdue until a change leaves it some time or takes its deadline away. It gets no new grace until then, so a new grace never ends a delay.
- Each breach is before `now`, and at a moment when the clock was running. It names the rule that the case had then, which had a deadline, and was in its working hours or at a closing.

For any two reports under one policy (proved.stet):
- A case that has a report isn't refused later, however it's reclassified after its opening.
- A breach survives. Whatever happens from a report's `now` on, even a change of hours or a recount, a later report starts with the same breaches, and dates no new one before that `now`.
- Pausing never brings the due moment closer, with or without graces. That covers adding any pauses to a history whose other events stay the same. It also covers asking again later, if nothing but the status has changed in between. Having no due moment counts as later than having any.
- Listing the events in another order changes neither the report nor whether there is one, as long as any that set the status, or the same fact, at one moment keep their order.

For any change of rule, before any new grace that it gives by starting the clock (proved.stet):
- A recount that newly sets nothing aside takes no more off a grace than inheriting would.
- An overdue case keeps no more grace than it had spent by its due moment.

Of refusals, and of what you supply:
- A case in the supported years gets a `HistoryError` exactly when it has one of the faults listed above. It's refused for nothing else.
- A table with no other fault is refused exactly when no facts can fit one of its rules, or a single earlier rule fits every case that it does. The error names the first such rule and, if some facts can fit it, the first that hides it.
- A policy keeps the rules, calendar and statuses that it's given. Each date of a calendar has just the hours that its shifts, holidays and special days give it, and `always_open()` gives every date all 24.
- In any zone, an opening or closing time means the first moment at which the local clock shows that time or a later one. "As the calendar says" means open in those hours and in no others, including what's left of a shift from before the case was opened.

## Where the proofs stop
- **The claims are about calls that don't panic.** Following a calendar is proved not to, in any zone. For the rest of `assess` that's only tested.
- **A later change can take a grace away.** An extension, a change of rule or a recount can cut it short, and a change of rule or a recount can leave no time at all. The cuts are proved to be those in "How a grace works", but not to be fair or needed.
- **An earlier grace can help to end a delay.** What was spent of it in time still counts when a change of rule or an extension leaves the case some time. After an extension, so can the rest.
- **A breach only survives while the earlier events and the policy stay the same.** A backdated event, or an edited rule or calendar, can move or remove it.

The terms that the claims use are defined in src/*_spec.stet, and laws/ has the terms and lemmas for proved.stet. Those definitions and lemmas aren't built into your program.

## What's only tested
Which calendars are accepted, a rule table's other faults, the reason and the moment that any other error names, the bounds of the supported years, that a calendar goes on until December 9999, the names of the weekdays, when two calendars are equal, and how long a call takes.

The tests compare whole reports with a slow model, on generated calendars and on `always_open()`. The rule tables may leave some facts with no rule, or have a rule with no deadline. Each rule may have its own calendar in another zone, run through statuses, have a grace, and inherit, restart or recount. The generated cases open at any half hour, in a running or a pausing status, and with up to four facts. Their events come in any order, may set several facts, often share a moment, and may be after `now`. The laws about two reports are tried on those cases too. Generated rule tables are compared with a search through all facts. Local times are also tested around every clock change from 1840 to 2040 in every zone of tzdata. test/many_rules.stet times tables of 10,000 rules, test/million_recounts.stet a million recounts, test/million_pauses.stet half a million graces, test/million_recounts_during_graces.stet a million recounts during graces, and test/overlapping_shifts.stet the longest walk through a calendar with many shifts.
