# deadlines

This Stet package works out when a team's response to a case is due, as a help desk does for its tickets. It picks the time allowed from your rules, and follows pauses, extensions and reclassification. Given a case's dated history, it returns the due moment, every breach and an account of where the time went. It keeps no state and reads no clock or file.

## What you supply
You make a `Policy` once, from rules, a calendar and some statuses. You then pass it each case's history.

- **Rules** say how much working time a case is allowed. A case gets the first rule for which each fact in `when` has one of the listed values. End with a rule that has no `when`, so that every case fits one.
- **A calendar** says when the team works. It has a time zone and weekly shifts, and it may have `holidays` and `special_days`, such as a half day. A night shift is written `opens: 22h, closes: 30h`, and `Calendar.always_open()` counts all time.
- **The pausing statuses** stop the clock, and it runs in any other. Include those of a finished case.
- **A history** is a case's opening and its events. `:status` sets the status, `:reclassify` sets the facts that it lists and keeps the rest, and `:extend` adds working time.

## Finding when a case is due
Add the package to your project with `stet add DIR local/deadlines`, where DIR is this folder. Then save this program as src/main.stet, and run it with `stet run`.

```stet
import time
import tzdata
import local/deadlines { Calendar, Case, Event, Policy, Rule, Shift, weekdays }

fn at(text: Str) -> Moment { time.parse(text) else panic("not a time") }

fn main() {
  london = tzdata.load("Europe/London") else panic("not a zone")
  calendar = Calendar(london, [Shift { days: weekdays, opens: 9h, closes: 17h }])
  rules = [
    Rule { name: "urgent", when: [("priority", ["high", "urgent"])], allowed: 4h },
    Rule { name: "standard", allowed: 16h },
  ]

  policy = Policy(rules, calendar, pausing: ["waiting", "solved"])
  case = Case {
    opened: at("2027-01-08T14:00:00Z"),  // A Friday.
    status: "open",
    facts: [("priority", "low")],
    events: [
      Event { at: at("2027-01-08T15:00:00Z"), change: :status("waiting") },
      Event { at: at("2027-01-08T16:00:00Z"), change: :status("open") },
      Event { at: at("2027-01-11T09:30:00Z"), change: :reclassify([("priority", "high")]) },
      Event { at: at("2027-01-11T10:00:00Z"), change: :extend(30m) },
    ],
  }

  report = policy.assess(case, now: at("2027-01-11T10:30:00Z"))
  due = report.due else return  // A case may have no deadline.
  Console.print("due {due}, {report.used / 1m} minutes used, {report.breaches.size} breaches")
  // due 2027-01-11T11:30:00.000Z, 210 minutes used, 0 breaches
}
```

The case is now urgent, with an extension, so it has one hour left of four and a half. In this folder, `stet run demo/main.stet` prints a longer example's whole account.

### What the report says
| Field | What it holds |
|-|-|
| `due` | This is when the time runs out, or when it did if the case is overdue. For a paused case that isn't overdue, it's when the time would run out if the clock started now. It's none if the rule has no deadline. |
| `is_overdue`, `is_paused` | These say how the case stands now. It can be both. |
| `breaches` | This lists each due moment that was missed, with its rule, even if the case has since been given more time. |
| `rule`, `allowed` | These are the present rule's name, and its time with any extensions and graces. `allowed` is none if it has no deadline. |
| `fits_no_rule` | This is true if the case's present facts fit no rule, as after a typing mistake. The case then keeps the rule that it had. |
| `used`, `set_aside` | Together, these are the time counted since the latest restart. Only `used` goes against the time allowed. |
| `restarts` | This counts restarts, but not recounts. |
| `stretches` | These cover all the time since the opening, in order, each with its status and rule. A stretch is `:paused` if the clock was stopped, and otherwise `:counted` in its rule's working hours and `:closed` outside them. |
| `totals` | This has the `counted`, `paused` and `closed` time. Nothing is rounded. |

### Three warnings
- **A mistyped status runs the clock.** If the policy lists "waiting", then "Waiting" doesn't pause a case, and nothing in the report points that out.
- **A wrong extension can only be taken back by editing the history.** A negative one gets the case refused from then on, and one that's recorded twice counts twice.
- **A case may get any number of graces.** If its rule has a [grace](#graces), short pauses can put its due moment off for as long as someone keeps making them.

### What's refused
- `Calendar(…)` fails with a `CalendarError` if its hours make no sense.
- `Policy(…)` fails with a `RuleError`, as when a rule runs through a status that isn't a pausing one, or its grace is negative or longer than the time that it allows.
- A table with no other fault is refused for its first rule that can never be picked. The error is `:fits_no_case` if no facts can fit that rule, or `:hidden_by` with the first earlier rule that fits every case that it does. A rule that's only hidden by several others together is accepted, though it's never picked.
- `assess` fails with a `HistoryError` for an event or a `now` before the opening, a negative extension, or opening facts that fit no rule. It fails with a `RangeError` if the opening or `now` is outside the years 1 to 9998.

## The finer points

### Events and due moments
Events may be in any order. Those after `now` are left out, so you can ask how a case stood at any moment. Events at one moment are one change: the last status listed wins, as does each fact's last value, then the rule is picked once, and then their extensions are added.

A case that has no time left, but isn't overdue yet, is due at the next moment of its rule's working hours, which include the moment of closing.

A calendar ends with the shifts that open on 1 December 9999, and a case that isn't due by then has no due moment. The time allowed stops growing at the longest Duration, which is about 36,000 years.

### A rule's own terms
- A rule with `allowed: none` has no deadline, though its time is still counted.
- A rule may have its own `calendar`, in any zone, such as `Calendar.always_open()` for an outage. Each moment goes by the calendar of the rule that the case had then, and the due moment by the present rule's.
- A rule's clock keeps running in the pausing statuses that it lists in `runs_through`.

### Restarts and recounts
When a case comes to a different rule, that rule's `on_entry` says what happens to its time.
- `:inherit` is the default, and keeps the time used and any extensions.
- `:restart` drops both.
- `:recount` keeps the extensions. It takes as the time used just what was counted since the latest restart and lies in this rule's working hours. The rest is set aside, and a later recount can bring it back. The stretches and totals still show it all as counted.

### Graces
A rule's `grace` is the least working time that a case has left when its clock starts again. It's zero by default, which is none. Say that a rule allows 8h with a grace of 1h, and a customer replies at 10:00 to a case that has 15 minutes left. The case is given 45 minutes, and is due at 11:00.

**A grace is given after each pause,** whether a change of status or a reclassification ends it. The rule is the one that the case has after that change. A case with no time left gets it too, unless it's still overdue or has no deadline. Closed hours aren't a pause, and nor is stopping and starting at one moment.

**What it gave is added to `allowed`.** It doesn't alter the time used, the stretches, the totals or the restarts. While a case is paused, `due` already counts the grace that it would get, and `allowed` doesn't.

**Later changes can cut it short.** Otherwise a longer pause could get less grace, and so bring the due moment closer.
- The time that a grace gave is spent first, and what's been spent stays in `allowed`.
- After an extension or a change of rule, the rest is only kept as far as the case needs it to have its present rule's grace left. If the case above is extended by 2h at 10:10, it keeps the 10 minutes that it has spent, and is due at 12:25.
- A restart drops all that graces gave.
- A recount takes off the time that it newly sets aside, starting with what's been spent. Time that was set aside already doesn't come off again, and time that's brought back restores nothing.

**An overdue case spends no grace.** If it changes rule, it keeps only what it spent before it fell overdue, and its delay ends only if that and the new rule's terms leave it some time. If it keeps its rule, the unspent part stays in `allowed`, and an extension cuts it as above.

### Costs
A week-old case takes about 5 µs, and one with a million events takes about half a second.

Time and memory grow with the events, and with the days from a case's opening until its whole allowance would have passed after `now`, or just until `now` if it has no deadline. An allowance of thousands of years takes a second or two with one span of working hours a day, so write `allowed: none` if that's what you mean.

Those days are gone through for each calendar that the case has had, and for no other. Each day costs a step for each separate span, so a lunch break doubles it. Shifts that overlap, touch or repeat cost about what their hours do when written once.

Recounts go through the history once more for each calendar that they use, so a million of them on two calendars take a second or so. They also do so for each pair of different calendars that a case passes between while it has time from a grace. 100,000 such recounts take a third of a second among 10 calendars, but half a minute among 100.

`Policy(…)` takes about a hundredth of a second for 10,000 rules, one for each customer. It's slower if thousands of rules differ only in how they combine the same few values. 10,000 rules that each test the same 14 facts, with two values each, take about two seconds.

## What's proved
`stet prove` checks these for every input. The claims' terms are defined in src/*_spec.stet, and laws/ has those for proved.stet. None of that is built into your program.

These hold for every report that `assess` returns (deadlines.stet). A working moment is one in the rule's working hours or at a closing.
- Counted, paused and closed time add up exactly to the time elapsed, and the stretches cover it with no gap or overlap.
- Each moment is labeled with the status and rule that the case had then. It's paused if that status stops that rule's clock, and otherwise counted or closed as that rule's calendar says.
- The rule is the first that fits the case's latest facts. If none does, it's the one that the case had, and just then `fits_no_rule` is true.
- The time allowed before any grace, the restarts and whether the case is paused follow from the events up to `now`, as described above.
- `used` and `set_aside` add up exactly to what was counted since the latest restart, and neither is negative. They follow each restart and recount as described above, and no other change alters them. If no rule recounts, nothing is set aside.
- When its clock starts again, a case that has a deadline and isn't overdue has at least its rule's grace left, if there is one. It's given just what it lacks, up to the longest Duration.
- A case is always allowed at least its rule's time plus its extensions, and never has more than that left. If no rule has a grace, or the case was never paused, it's allowed exactly that.
- A case that isn't overdue is due at the first working moment from `now` on at which a running clock would leave it no time, counting any grace that a paused case would get. With a deadline, it only lacks a due moment if the calendar ends first.
- A case whose rule has no deadline has no due moment and no time allowed, and isn't overdue.
- A case becomes overdue exactly when its clock runs at a working moment with no time left. That moment is its due moment and its last breach.
- It stays overdue until a change leaves it some time or takes its deadline away. It gets no new grace until then, so a new grace never ends a delay.
- Each breach is before `now`, at a working moment when the clock was running. It names the rule that the case had then, which had a deadline.

These hold for any two reports under one policy (proved.stet):
- A case that has a report isn't refused later, however it's reclassified after its opening.
- A breach survives. Whatever happens from a report's `now` on, a later report starts with the same breaches, and dates no new one before that `now`.
- Pausing never brings the due moment closer, with or without graces. That covers adding any pauses to a history whose other events stay the same, and asking again later if only the status has changed. Having no due moment counts as later than having any.
- Listing the events in another order changes neither the report nor whether there is one, as long as any that set the status, or the same fact, at one moment keep their order.

These hold for any change of rule, before any new grace that it gives by starting the clock (proved.stet):
- A recount that newly sets nothing aside takes no more off a grace than inheriting would.
- An overdue case keeps no more grace than it had spent by its due moment.

These hold for refusals, and for what you supply:
- A case in the supported years is refused exactly when it has one of the faults listed above.
- A table with no other fault is refused for `:fits_no_case` or `:hidden_by` exactly as described above, and for nothing else.
- A policy keeps the rules, calendar and statuses that it's given. Each date of a calendar has just the hours that its shifts, holidays and special days give it, and `always_open()` gives every date all 24.
- A calendar is open in those hours and in no others, including what's left of a shift from before the case was opened.
- In any zone, an opening or closing time means the first moment at which the local clock shows that time or a later one. So a time that the clocks skip means the moment of the jump, and one that they repeat means its first showing.

### Where the proofs stop
- **The claims are about calls that don't panic.** Following a calendar is proved not to, in any zone. For the rest of `assess` that's only tested.
- **A later change can take a grace away.** A change of rule or a recount can even leave no time at all. The cuts are proved to be those under [Graces](#graces), but not to be fair or needed.
- **An earlier grace can help to end a delay.** What was spent of it in time still counts when a change of rule or an extension leaves the case some time. After an extension, so can the rest.
- **A breach only survives while the earlier events and the policy stay the same.** A backdated event, or an edited rule or calendar, can move or remove it.

## What's only tested
`stet test --scripts` checks these, which aren't proved:
- The right calendars are accepted, and the right ones are equal.
- A rule table is refused for its other faults, and every other error names the right reason and moment.
- The supported years have the bounds given above, and a calendar goes on until December 9999.
- A shift is worked on the weekday that it names.
- Calls are quick. The scripts in test/ time 10,000 rules, half a million graces, a million recounts with and without graces, and the longest walk through a calendar with many shifts.

The tests also compare whole reports with a slow model, on generated calendars, rules and cases that use all the features above. Those cases keep to a grid of half hours, and open with up to four facts. The laws about two reports are tried on them too.

Generated rule tables are compared with a search through all facts. Local times are tested around every clock change from 1840 to 2040, in every zone of tzdata.
