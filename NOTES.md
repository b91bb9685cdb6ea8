# Notes

## Open questions about the spec
- Is rule 13 only about giving a grace? It's read that way, since what an earlier grace gave still counts when a change of rule or an extension leaves an overdue case some time. A case that spent 15m of grace in time, and has used 16h05m, stops being overdue when it moves to a rule that allows 16h.

## Rules that must always hold
1. Counted, paused and closed time add up exactly to the time elapsed, and the account has no gap or overlap.
2. A breach that has already happened survives whatever happens later.
3. Pausing the clock never brings the due moment closer.
4. We get all the working time that we're allowed, and no more: the due moment is when it runs out, by the present rule's calendar. Time that a recount sets aside isn't used.
5. We're only charged for a moment if the rule that the case had then was in its working hours, with its clock running.
6. A case gets the first rule in the table that fits its facts. If none does, it keeps the rule that it had.
7. Once a case has a report, no later reclassification gets it refused.
8. Every breach is dated in the working hours, or at a closing, of the rule that the case had then.
9. Reordering the events of one moment changes nothing, unless two of them set the status or the same fact.
10. The time used and the time set aside add up exactly to the time counted since the latest restart, and neither is ever negative.
11. No change of hours and no recount removes a breach, or dates one before that change.
12. A case that has a deadline and isn't overdue has at least its rule's grace left at the moment when its clock starts again.
13. A grace never ends a delay that has begun.
14. A policy with no grace gives the answers that it would if there were no such thing.
15. A recount that newly sets nothing aside takes no more off a grace than inheriting would.
16. An overdue case that changes rule keeps no more grace than it had spent before it fell overdue.

## Other rules
- Working hours and closings are those of the rule that the case has at that moment, after any change made then. So a case whose time runs out just as it moves to a rule that's closed isn't breached until that rule opens.
- Closed means outside working hours. A finished case's time is paused, and so is time that's both paused and closed. Nothing is rounded.
- Stopping the clock or extending at the due moment itself is in time. Any later is a breach, even outside working hours.
- Time that runs out at closing is due then, and not at the next opening.
- A case is never breached while its clock is stopped. If it has no time left, gets no grace and isn't overdue yet, it's due at the first moment of working hours at which its clock runs, and a closing counts as one. So a shorter rule never breaches a case in the past.
- An overdue case stays overdue, with the same due moment whatever its new hours, until a change leaves it some time or takes its deadline away. If it's then out of time again, that's a second breach.
- A recount happens at the change, even if the clock is stopped, the rule has no deadline or both rules have the same calendar. If it brings back enough time to leave none, the case is due from then on, and not in the past.
- A paused case's due moment counts the grace that it would get if its clock started now, and its time allowed doesn't yet. At the very moment of stopping, it would get none.
- The time that a grace gave is spent before the case's own, and none is spent while the case is overdue. What's been spent stays in the time allowed, like an extension. After an extension or a change of rule, the rest is only kept as far as the case needs it to have its present rule's grace left. So a rule with no grace or no deadline keeps none of the rest. Keeping it all would break rule 3.
- An overdue case that changes rule loses the unspent part, and its delay ends only if the spent part and the new rule's terms leave it some time. If it keeps its rule, the unspent part stays in its time allowed, and an extension cuts it as above.
- A restart drops all the time that graces gave. A recount takes off it just the time that it newly sets aside, starting with what's been spent. That's the moments that were used just before it, and lie outside the new rule's hours. Time that it brings back offsets none of that, and restores no grace.
- A change that leaves an overdue case some time ends its delay first, so it gets its grace if its clock starts then or later.
- A rule's grace is compared with its own time allowed, without extensions. A rule with no deadline may have any grace that isn't negative, and never gives it.
- A case's opening isn't an event. Its opening facts have to fit a rule, and events at that very moment are a change from that rule, so they can restart the clock.
- A calendar ends with the shifts that open on 1 December 9999, and a case that isn't due by then has no due moment. The time allowed stops growing at the longest Duration, about 36,000 years.
- Breaches are worked out from the history and the policy, so a backdated event, or a changed rule or calendar, can alter them.
- Facts and statuses are compared exactly, including their case. A fact that a case doesn't have fits no condition on it.
- A fact that's listed twice, at a case's opening or in one event, has its last value.
- Rules need different names, one with a deadline has to allow some time, and one may only run through statuses that stop the policy's clock. A calendar needs at least one weekly shift.
- A table with several faults is refused for a rule that can never be picked only if it has no other kind.
- A holiday cancels the shifts that open on it, but not the end of the previous night's. Special days replace a date's shifts, even on a holiday.
- Calendars are compared after each day's shifts that overlap, touch or repeat have been joined.
- Opening hours are read to the millisecond. A time that the clocks skip means the moment of the jump, even if they later go back and show it. One that they repeat means its first showing.
