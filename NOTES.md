# Notes

## Open questions about the spec
- **What are "closed" minutes?** They're taken to be the minutes in which the working calendar is closed, and not those after a case is closed. A status such as "solved" is listed among those that stop the clock, so its minutes are paused ones, and the case can be reopened.
- **Is a minute both paused and closed counted as paused?** It is here, so a wait over a weekend is one stretch.
- **Are times rounded to minutes?** They aren't. Real histories have seconds, and rounding could make or hide a breach, so the totals are exact Durations.
- **Can a shorter rule that inherits time breach a case in the past?** Not here. If the time is already used up, the case is due at the moment of the change, or when its clock next runs.
- **What if a case's facts fit no rule?** The call fails and says when that happened, since any deadline would be a guess. It goes on failing after a later event corrects the facts, so no earlier breach is reported either. The alternative is to keep the previous rule.
- **Can a rule set no deadline?** Not here. If it allows a time that never runs out, the call fails with `never_due`, even for a case that was breached under an earlier rule. The alternative is a report with its breaches and no due moment.
- **Should events at the same moment count as one change?** They don't here. If one gives an overdue case time and the next takes it away, that's a second breach, though the case never had a moment to spare. The alternative is to judge only how the case stands after them all.
- **Can a case be breached while the team is closed?** Here it can. One that's paused in time, moved to a shorter rule and resumed on a Saturday is breached that Saturday, when nobody could have answered. The alternative is to make it due at the next opening.

## Rules that must always hold
1. Counted, paused and closed time add up exactly to the time elapsed, and the account has no gap or overlap.
2. A breach that has already happened survives whatever happens later.
3. Pausing the clock never brings the due moment closer.
4. We get all the working time that we're allowed, and no more: the due moment is when it runs out.
5. We're never charged for time when the clock was stopped or we were closed.
6. A case gets the first rule in the table that fits its facts.

## Other rules
- Stopping the clock or extending at the due moment itself is in time. Any later is a breach, even outside working hours.
- Time that runs out at closing is due then, and not at the next opening.
- A case is never breached while its clock is stopped. If it has no time left, it's due as soon as the clock runs, even outside working hours.
- An overdue case stays overdue, with the same due moment, until a change leaves it some time. If that runs out too, it's a second breach.
- Events at the same moment apply in the order that they're listed. Facts that change together belong in one event, or the rule in between can restart the clock or cause a second breach.
- Breaches are worked out from the history and the policy, so a backdated event, or a changed rule or calendar, can alter them.
- Facts and statuses are compared exactly, including their case. A fact that a case doesn't have fits no condition on it.
- A fact that's listed twice, at a case's opening or in one event, has its last value.
- Rules need different names, and have to allow some time. A calendar needs at least one weekly shift.
- A holiday cancels the shifts that open on it, but not the end of the previous night's. Special days replace a date's shifts, even on a holiday.
- Opening hours are read to the millisecond. A time that the clocks skip means the moment of the jump, even if they later go back and show it. One that they repeat means its first showing.
