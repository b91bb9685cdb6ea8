// Laws that compare two calls of `assess`. This file is only here for its proofs, and laws/ has
// their lemmas.

import ./deadlines { Case, Policy }
import ./laws/breaches { later_events_keep_breaches }
import ./laws/timetables { same_past }
import ./src/event_order { earlier_than, happened, same_earlier_events }
import ./src/history_spec { a_period_has_its_moments_terms }
import ./src/schedule { is_right_until }
import ./src/stopwatch { breaches_in }
import ./src/timetable { Timetable }

// A later report starts with the same breaches, whatever has happened from `now` on.
pub proof fn a_reported_breach_survives(
  policy: Policy,
  case: Case,
  now: Moment,
  changed: Case,
  later: Moment,
) {
  require changed == Case { ..case, events: changed.events }, now <= later
  require earlier_than(changed.events, now) == earlier_than(case.events, now)
  claim if policy.assess(case, now) returns before and policy.assess(changed, later) returns after {
    before.breaches.is_prefix_of(after.breaches)
  }

  prove every short: Timetable {
    every long: Timetable {
      if case.opened <= now
          and is_right_until(short, policy.schedule(case), now)
          and is_right_until(long, policy.schedule(changed), later) {
        breaches_in(policy.periods(case, now), short)
          .is_prefix_of(breaches_in(policy.periods(changed, later), long))
      }
    }
  } by {
    a_period_has_its_moments_terms(policy.outset(case), happened(case, now), now, now)
    same_past(policy.periods(case, now), short, long, policy.schedule(case), now)
    same_earlier_events(case, now, changed, later)
    later_events_keep_breaches(policy.outset(case), happened(case, now), now, now, long)
    later_events_keep_breaches(policy.outset(case), happened(changed, later), now, later, long)
  }
}
