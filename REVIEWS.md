# Reviews

## 2027-01-08, at b1f1c88
One bug was found. Everything was tried through callers that aren't committed.
- Graces, met with extensions, changes of rule, restarts, recounts, delays and closed hours. The gaps that README.md and NOTES.md name.
- 200,000 random cases, with events a microsecond apart, the years 1 and 9998, the longest Duration, and zones that skip a day or half an hour. None panicked. Those with a due moment ahead were on time at it, and late a microsecond after. Events that change nothing altered no due moment, breach, time allowed or total, and no extension brought the due moment closer.
- Large cases. A million events, tied or in reverse order, take under 0.3 s, and a case that's open from the year 1 to 9998 takes 2.4 s. 100,000 recounts take 0.6 s among 100 rules, and 7 s among 1,000.

The cases below use the ticket's policy: Monday to Friday, 09:00 to 17:00 UTC, with "waiting" and "vendor" stopping the clock. Monday is 11 January 2027, and a case is opened as normal at 09:00 then, unless it says otherwise. "solved" stops the clock too, and there are four more rules.

| Name | Time allowed | Grace | Calendar | On entry |
|-|-|-|-|-|
| outage | 4h | 15m | always open, and runs through "vendor" | inherit |
| normal | 8h | 1h | the policy's | inherit |
| low | 16h | | the policy's | inherit |
| high | 6h | | the policy's | inherit |
| billing, support | 8h | 1h | the policy's | recount |
| incident | 4h | 1h | always open | recount |

### Bug: a recount that sets nothing more aside takes a grace away, and breaches the case
**Input.** Opened as outage on Monday at 07:00, and changed to billing at 09:00, which sets 2h aside. "waiting" from 16:45, and "open" on Tuesday at 10:00, so it gets its grace and is due at 11:00. Changed to support at 10:30, and "solved" at 10:45. Ask at 12:00.

**The right answer** is 8h30m used of 8h45m, with no breach. The ticket gives it the whole grace from 10:00. The two rules differ only in name, and the change alters neither the time used nor the time set aside. README.md's reason for cutting a grace, that a pause could otherwise bring the due moment closer, doesn't apply: a change to normal at 10:30, which has the same terms but inherits, leaves the case due at 11:00.

**What it did.** It reports 8h30m used of 8h, overdue, with a breach at 10:30 under support. All 45 minutes are gone, even the 30 that were spent.

The same time comes off again at every recount. Open the case at 08:50, so that just 10m is set aside, and pass it between support and billing on Tuesday at 10:01, 10:02, 10:03 and 10:04. It's then due at 10:50, 10:40, 10:30 and 10:20, so those 10 minutes have cost it 40. "A recount takes off it as much as is then set aside", in NOTES.md, can be read to allow this, but it's hard to see an owner wanting it.

### For the owner to decide
Each of these follows README.md or NOTES.md, and could hurt a user.
1. **An extension during a grace can be almost all lost.** This is NOTES.md's open question. The ticket's case 7 is due at 20:15. Extended by 1h at 20:05, it's due at 20:20, and breached then. It can be far more: a low case that's "vendor" from Tuesday at 16:00 and an outage at 20:00 also gains just 5 minutes from an extension of 8h at 20:05.
2. **Correcting a wrong reclassification doesn't bring a grace back.** The ticket's case 1 is due at 11:00. Changed to low at 10:01 and back at 10:02, it's breached at 10:16. With recounts, even the spent part goes. An incident opened on Monday at 00:00, and "waiting" from 03:50 to 04:00, is due at 05:00. Changed to billing at 04:30 and back at 04:31, it's breached at 04:31, with nothing set aside.
3. **Moving to a rule that allows more can breach a case at once.** "vendor" from Monday at 16:00, and both outage and "open" on Tuesday at 10:00, a case is due at 10:15. Changed to high at 10:05, it's breached at 10:05.
4. **Time spent overdue counts as spending a grace, and can later end the delay.** Take the low case in 1, with no extension. It has 15 minutes of grace, and is overdue from 20:15. Changed back to low and "open" on Wednesday at 07:00, at 09:30 it has used 26h30m of 27h and isn't overdue, though low allows 16h and has no grace. With no graces in the policy, it's still overdue. Changed back on Tuesday at 20:30, it's allowed just 16h30m, so being later earned it more. Is that within "a grace never ends a delay that has begun"?
5. **Graces have no limit.** With a pause of one second every half hour from Monday at 16:00, a case has used nearly 80h by Friday 22 January, and has no breach. A minute's pause on a Saturday gives a grace too.
6. **A backdated event removes a breach.** A case that was breached on Monday at 17:00 has no breach once "waiting" is entered for 16:00.
7. **A mistyped status runs the clock without warning.** With "Waiting" from Monday at 16:00, a case is breached at 17:00. Nothing like `fits_no_rule` points it out.
