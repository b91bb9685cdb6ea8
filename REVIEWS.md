# Reviews

## 2027-01-08, at b1f1c88
One bug was found. Everything was tried through callers that aren't committed.
- Graces, met with extensions, changes of rule, restarts, recounts, delays and closed hours. The gaps that README.md and NOTES.md name.
- 200,000 random cases, with events a microsecond apart, the years 1 and 9998, the longest Duration, and zones that skip a day or half an hour. None panicked. Those with a due moment ahead were on time at it, and late a microsecond after. Events that change nothing altered no due moment, breach, time allowed or total, and no extension brought the due moment closer.
- Large cases. A million events, tied or in reverse order, take under 0.3 s, and a case that's open from the year 1 to 9998 takes 2.4 s. 100,000 recounts take 0.6 s among 100 rules, and 7 s among 1,000.

The cases below use the ticket's policy: Monday to Friday, 09:00 to 17:00 UTC, with "waiting" and "vendor" stopping the clock. Monday is 11 January 2027, and a case is opened as normal at 09:00 then, unless it says otherwise. "solved" stops the clock too, and there are four more rules.

| Name | Time allowed | Grace | Calendar | On entry |
|-|-|-|-|-|
| outage | 4h | 15m | always open, and runs through "vendor" | inherit |
| normal | 8h | 1h | the policy's | inherit |
| low | 16h | | the policy's | inherit |
| high | 6h | | the policy's | inherit |
| billing, support | 8h | 1h | the policy's | recount |
| incident | 4h | 1h | always open | recount |

### Bug: a recount that sets nothing more aside takes a grace away, and breaches the case
**Input.** Opened as outage on Monday at 07:00, and changed to billing at 09:00, which sets 2h aside. "waiting" from 16:45, and "open" on Tuesday at 10:00, so it gets its grace and is due at 11:00. Changed to support at 10:30, and "solved" at 10:45. Ask at 12:00.

**The right answer** is 8h30m used of 8h45m, with no breach. The ticket gives it the whole grace from 10:00. The two rules differ only in name, and the change alters neither the time used nor the time set aside. README.md's reason for cutting a grace, that a pause could otherwise bring the due moment closer, doesn't apply: a change to normal at 10:30, which has the same terms but inherits, leaves the case due at 11:00.

**What it did.** It reports 8h30m used of 8h, overdue, with a breach at 10:30 under support. All 45 minutes are gone, even the 30 that were spent.

The same time comes off again at every recount. Open the case at 08:50, so that just 10m is set aside, and pass it between support and billing on Tuesday at 10:01, 10:02, 10:03 and 10:04. It's then due at 10:50, 10:40, 10:30 and 10:20, so those 10 minutes have cost it 40. "A recount takes off it as much as is then set aside", in NOTES.md, can be read to allow this, but it's hard to see an owner wanting it.

### For the owner to decide
Each of these follows README.md or NOTES.md, and could hurt a user.
1. **An extension during a grace can be almost all lost.** This is NOTES.md's open question. The ticket's case 7 is due at 20:15. Extended by 1h at 20:05, it's due at 20:20, and breached then. It can be far more: a low case that's "vendor" from Tuesday at 16:00 and an outage at 20:00 also gains just 5 minutes from an extension of 8h at 20:05.
2. **Correcting a wrong reclassification doesn't bring a grace back.** The ticket's case 1 is due at 11:00. Changed to low at 10:01 and back at 10:02, it's breached at 10:16. With recounts, even the spent part goes. An incident opened on Monday at 00:00, and "waiting" from 03:50 to 04:00, is due at 05:00. Changed to billing at 04:30 and back at 04:31, it's breached at 04:31, with nothing set aside.
3. **Moving to a rule that allows more can breach a case at once.** "vendor" from Monday at 16:00, and both outage and "open" on Tuesday at 10:00, a case is due at 10:15. Changed to high at 10:05, it's breached at 10:05.
4. **Time spent overdue counts as spending a grace, and can later end the delay.** Take the low case in 1, with no extension. It has 15 minutes of grace, and is overdue from 20:15. Changed back to low and "open" on Wednesday at 07:00, at 09:30 it has used 26h30m of 27h and isn't overdue, though low allows 16h and has no grace. With no graces in the policy, it's still overdue. Changed back on Tuesday at 20:30, it's allowed just 16h30m, so being later earned it more. Is that within "a grace never ends a delay that has begun"?
5. **Graces have no limit.** With a pause of one second every half hour from Monday at 16:00, a case has used nearly 80h by Friday 22 January, and has no breach. A minute's pause on a Saturday gives a grace too.
6. **A backdated event removes a breach.** A case that was breached on Monday at 17:00 has no breach once "waiting" is entered for 16:00.
7. **A mistyped status runs the clock without warning.** With "Waiting" from Monday at 16:00, a case is breached at 17:00. Nothing like `fits_no_rule` points it out.

## 2027-01-08, at 642f976
One small bug was found, in how long a call takes, and no wrong answer. The code is as it was for the review above, so that one's bug is still open. Everything was tried from another project, which added the package as README.md says, and isn't committed.
- README.md's three examples print what it says.
- 40,000 random cases agree with a model that was written separately, in Python, on the same zone files. They're around clock changes in 14 zones, from 1969 to 9990, with night shifts, overlapping shifts, holidays, special days, rules' own calendars, recounts and graces. The model cuts graces as NOTES.md says, so it shares the bug above.
- The same cases with one thing changed. A longer grace, another holiday or another extension never brought the due moment or the first breach closer. A rule that allows more never brought the first breach closer, but it can the due moment: the case needs less grace under it, and so carries less to its next rule.
- The texts of errors for extreme moments and hours, empty and odd names, and calendars that are equal or nearly so.
- Times. Four year-long cases take under 1 ms together, in every zone of tzdata. A call with 100,000 rules, holidays or facts takes under 0.1 s.

The cases below use the policy, the rules and the opening of the review above, unless they say otherwise.

### Bug: a very long extension takes over a minute if the calendar has many shifts
**Input.** A calendar in Europe/London that lists a shift for each of 60 people, Monday to Friday. Each lasts 8h, and they open at 08:00, 08:30, 09:00, 09:30 and 10:00 in turn. One rule allows 8h. A case is extended by 9,999 years on Monday at 10:00, to put it off for good. Ask at 12:00.

**The right answer** is no due moment, in a second or two. README.md says that "an allowance of thousands of years takes a second or two", and that time grows with the events and the days. The same hours, written as one shift from 08:00 to 18:00, take 1.3 s.

**What it did.** It gave that answer after 77 s. With 3 shifts it takes 4.5 s, with 10 it takes 14 s, and with 200 (all 09:00 to 17:00, and the longest Duration) over 5 minutes. It needs both a long allowance and several shifts: with those 60, an extension of 10 years takes 0.2 s.

### For the owner to decide
None of these goes against README.md or NOTES.md, and each could hurt a user.
1. **An overdue case can get its next rule's whole grace, with no pause, and its delay ends.** A low case is "vendor" from Tuesday at 16:00 and an outage at 20:00, so it's overdue from 20:15. At 20:30 it's changed to normal and "open", having used 15h30m of normal's 8h. It's then not overdue, and has just normal's hour of grace left, until Wednesday at 10:00. With no graces in the policy it stays overdue. Unlike 4 above, this comes from the part of the first grace that wasn't spent. Is it within "a grace never ends a delay that has begun"?
2. **With a last rule that fits everything, a mistyped fact can restart the clock without warning.** README.md advises such a rule, and `fits_no_rule` is then never true. Under its first example's policy, a high case is due on Monday at 13:00. Changed to "Urgent" at 12:50 and corrected to "urgent" at 12:51, it's due at 16:50, and at 14:00 has no breach.
3. **A rule that can never be picked is accepted.** With a rule that has no `when` listed first, an urgent case gets its 16h and not urgent's 4h. The same happens if urgent's `when` is `[("priority", ["high"]), ("priority", ["urgent"])]`, which no case can fit.
4. **A minute under the wrong rule ends a delay, and earns a grace.** A case is overdue from Monday at 17:00, and "waiting" on Tuesday from 11:00 to 14:00. Changed to low at 12:00 and back at 12:01, at 13:00 it has used 10h of 8h and isn't overdue, and it's then due at 15:00. The first breach stays.
5. **Reclassifying a finished case changes its result.** Under README.md's first policy, a high case that's "solved" on Monday at 15:00 has used 6h of 4h, and is overdue. Changed to low on Tuesday, it has used none of 16h, and isn't. Only `breaches` still says that it was late. The other way round, a case that's solved after 7h and then found to be an outage has used 7h of 4h, with no breach.
6. **A history that's listed newest first can stop the clock for good.** "waiting" and then "open", both on Monday at 10:00, leave a case breached at 17:00. Listed the other way round, on Friday it's still paused, with no breach. A source that gives times to the second or the minute can have such ties.
7. **An extension can't be corrected by a later event.** One of 2h that's delivered twice gives 4h. Following 20h with minus 18h gets the case refused from then on, until the history is edited.
8. **A special day that's meant as overtime closes the rest of that day.** With 17:00 to 19:00 on Tuesday, a case that's allowed 12h is due on Wednesday at 11:00, and not on Tuesday at 13:00.
9. **Calendars with the same hours can be unequal.** That happens if a shift is listed twice, if two that open together are swapped, or if a holiday falls on a day that's closed anyway. It could mislead a caller that compares rules to see whether a policy has changed.
