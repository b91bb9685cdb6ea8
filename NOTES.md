# Notes

## Rules that must always hold
1. Counted, paused and closed time add up exactly to the time elapsed, and the account has no gap or overlap. The time used and the time set aside add up exactly to the time counted since the latest restart, and neither is ever negative.
2. A breach that has already happened survives whatever happens later. No change, even a change of hours or a recount, removes a breach or dates one before that change.
3. Pausing the clock never brings the due moment closer.
4. We get all the working time that we're allowed, and no more: the due moment is when it runs out, by the present rule's calendar. Time that a recount sets aside isn't used.
5. We're only charged for a moment if the rule that the case had then was in its working hours, with its clock running. Every breach is dated in the working hours, or at a closing, of the rule that the case had then.
6. A case gets the first rule in the table that fits its facts. If none does, it keeps the rule that it had.
7. Once a case has a report, no later reclassification gets it refused.
8. Reordering the events of one moment changes nothing, unless two of them set the status or the same fact.
9. A case that has a deadline and isn't overdue has at least its rule's grace left at the moment when its clock starts again.
10. Giving a new grace never ends a delay that has begun. What a case spent of an earlier grace in time still counts toward ending one.
11. A recount that newly sets nothing aside takes no more off a grace than inheriting would.
12. An overdue case that changes rule keeps no more grace than it had spent before it fell overdue.

## Other rules
These are the ones that neither SPEC.md nor README.md gives.

### Due moments and breaches
- Time that runs out at closing is due then, and not at the next opening.
- Stopping the clock or extending at the due moment itself is in time. Any later is a breach, even outside working hours.
- A change applies to the very moment at which it's made. So a case whose time runs out just as it moves to a rule that's closed isn't breached until that rule opens.
- An overdue case keeps its due moment whatever its new hours. If its delay ends and it's then out of time again, that's a second breach.

### Recounts and graces
- A recount happens at the change, even if the clock is stopped, the rule has no deadline or both rules have the same calendar. If it brings back enough time to leave none, the case is due from then on.
- The time that a recount newly sets aside is the moments that were used just before it, and lie outside the new rule's hours. Time that it brings back offsets none of that.
- At the very moment when its clock stops, a case's due moment counts no new grace.
- A change that leaves an overdue case some time ends its delay first, so it gets its grace if its clock starts then or later.
- A rule with no grace or no deadline keeps none of an earlier grace that's unspent.

### What's supplied
- A case's opening isn't an event. Events at that very moment are a change from the rule that its opening facts fit, so they can restart the clock.
- Facts and statuses are compared exactly, including their case. A fact that a case doesn't have fits no condition on it.
- A fact that's listed twice, at a case's opening or in one event, has its last value.
- Rules need different names, and one with a deadline has to allow some time. A calendar needs at least one weekly shift.
- A rule's grace is compared with its own time allowed, without extensions. A rule with no deadline may have any grace that isn't negative.
- A holiday cancels the shifts that open on it, but not the end of the previous night's. Special days replace a date's shifts, even on a holiday.
- Calendars are compared after each day's shifts that overlap, touch or repeat have been joined.
- Opening hours are read to the millisecond.
