// Laws that compare two calls of `assess`, or two ways through a case's periods. This file is only
// here for its proofs, and laws/ has their lemmas.

import ./deadlines { Case, Policy }
import ./laws/breaches { earlier_events_need_no_more, later_events_keep_breaches, only_adds_from }
import ./laws/due_moments { is_due_at, only_waits, slower_is_due_later }
import ./laws/graces { a_delay_spends_no_grace, until }
import ./laws/pauses { is_no_later }
import ./laws/reordering { is_reordering, same_events_have_happened, same_periods }
import ./laws/status_changes { Course, is_paused_more, statuses_leave_the_order, without_statuses }
import ./laws/timetables { same_past }
import ./src/calendar { is_in_range }
import ./src/event_order_spec {
  by_time, earlier_than, happened, looking_back, same_earlier_events, up_to, what_has_happened,
}
import ./src/grace_spec { grace_after, grace_carried, grace_is_right }
import ./src/history { Period, Terms, a_period_has_its_moments_terms, is_history }
import ./src/recount { a_recount_finds_what_was_used, used_after, used_within, used_within_is_used }
import ./src/report { report_on }
import ./src/rule_hours { Timetables }
import ./src/stopwatch { breaches_in }

// A case that has a report goes on having one, whatever happens but a negative extension.
pub proof fn a_reported_case_is_never_refused(
  policy: Policy,
  case: Case,
  now: Moment,
  changed: Case,
  later: Moment,
) {
  require changed == Case { ..case, events: changed.events }, now <= later, is_in_range(later)
  require every event in changed.events {
    (event.at <= now and case.events.has(event))
      or (event.at >= case.opened and not (event.change is :extend(amount) and amount < 0s))
  }

  claim if policy.assess(case, now) returns _ { not (policy.assess(changed, later) fails _) }

  what_has_happened(case, now)
  what_has_happened(changed, later)
  prove if policy.outset(case).makes_sense(happened(case, now)) {
    policy.outset(changed).makes_sense(happened(changed, later))
  }
}

// A later report starts with the same breaches, whatever has happened from `now` on. It dates no
// other before then, so neither does a change of hours or a recount.
pub proof fn a_reported_breach_survives(
  policy: Policy,
  case: Case,
  now: Moment,
  changed: Case,
  later: Moment,
) {
  require changed == Case { ..case, events: changed.events }, now <= later
  require earlier_than(changed.events, now) == earlier_than(case.events, now)
  claim if policy.assess(case, now) returns before and policy.assess(changed, later) returns after {
    only_adds_from(now, before.breaches, after.breaches)
  }

  prove every short: Timetables {
    every long: Timetables {
      if case.opened <= now
          and short.are_right_for(policy.periods(case, now), policy.schedules(case), now)
          and long.are_right_for(policy.periods(changed, later), policy.schedules(changed), later) {
        only_adds_from(
          now,
          breaches_in(policy.periods(case, now), short),
          breaches_in(policy.periods(changed, later), long),
        )
      }
    }
  } by {
    (outset, schedules) = (policy.outset(case), policy.schedules(case))
    shared = earlier_than(happened(case, now), now)
    same_earlier_events(case, now, changed, later)
    earlier_events_need_no_more(outset, happened(case, now), now, now, short, schedules)
    earlier_events_need_no_more(outset, happened(changed, later), now, later, long, schedules)
    a_period_has_its_moments_terms(outset, shared, now, now)
    same_past(outset.periods_after(shared, now), short, long, schedules, now)
    later_events_keep_breaches(outset, happened(case, now), now, now, short)
    later_events_keep_breaches(outset, happened(changed, later), now, later, long)
  }
}

// `slower` may have any statuses at all, as long as it's paused whenever `case` is until `now`. So
// this covers both adding a pause to a history, and pausing a case after a report and asking again.
pub proof fn a_pause_never_brings_due_closer(
  policy: Policy,
  case: Case,
  now: Moment,
  slower: Case,
  later: Moment,
) {
  require slower.opened == case.opened, slower.facts == case.facts, now <= later
  require without_statuses(up_to(slower.events, now)) == without_statuses(up_to(case.events, now))
  require every event in slower.events {
    if now < event.at <= later { event.change is :status(_) }
  }

  require every moment: Moment {
    if case.opened <= moment < now and policy.terms_at(case, moment).is_paused {
      policy.terms_at(slower, moment).is_paused
    }
  }

  claim if policy.assess(case, now) returns usual and policy.assess(slower, later) returns paused {
    is_no_later(usual.due, paused.due)
  }

  if policy.assess(case, now) returns usual and policy.assess(slower, later) returns paused {
    one = Course { outset: policy.outset(case), events: happened(case, now) }
    other = Course { outset: policy.outset(slower), events: happened(slower, later) }
    schedules = policy.schedules(case)
    statuses_leave_the_order(case, now)
    statuses_leave_the_order(slower, now)
    looking_back(by_time(slower.events), later, now)
    prove every moment: Moment {
      if moment <= now {
        up_to(one.events, moment) == happened(case, moment)
          and up_to(other.until(now).events, moment) == happened(slower, moment)
      }
    } by {
      looking_back(by_time(case.events), now, moment)
      looking_back(by_time(slower.events), now, moment)
    }

    prove is_paused_more(one, other.until(now), now)
    what_has_happened(slower, later)
    prove only_waits(other, now, later)
    prove every first: Timetables {
      every second: Timetables {
        if is_due_at(one, now, usual.due, first, schedules)
            and is_due_at(other, later, paused.due, second, schedules) {
          is_no_later(usual.due, paused.due)
        }
      }
    } by {
      slower_is_due_later(one, other, now, later, usual.due, paused.due, first, second, schedules)
    }
  }
}

// `assess` claims that a case's time allowed follows `grace_carried` at each change. These two are
// about one more change, to `terms`, after any periods.

// If all the time that's used lies in the new hours, a recount keeps all that inheriting does.
pub proof fn a_recount_cuts_only_for_what_it_sets_aside(
  periods: [Period],
  terms: Terms,
  timetables: Timetables,
) {
  spec recounting = grace_carried(periods, Terms { ..terms, recounts: true }, timetables)
  spec inheriting = grace_carried(periods, Terms { ..terms, recounts: false }, timetables)

  require used_within(periods, terms.restarts, timetables, timetables.of(terms))
    == used_after(periods, timetables)

  claim recounting.spent == inheriting.spent and recounting.given >= inheriting.given

  a_recount_finds_what_was_used(periods, terms.restarts, timetables, timetables.of(terms))
}

// An overdue case that changes rule keeps no more grace than it had spent by its due moment.
pub proof fn lateness_earns_no_grace(periods: [Period], terms: Terms, timetables: Timetables) {
  require is_history(periods), terms.rule_index != periods[periods.size - 1].terms.rule_index
  claim if report_on(periods, timetables) returns late
      and late.is_overdue
      and late.due is some(due) {
    grace_carried(periods, terms, timetables).given
      <= grace_after(until(periods, due), timetables).spent
  }

  a_delay_spends_no_grace(periods, timetables)
  grace_is_right(periods, timetables)
  used_within_is_used(periods, timetables, timetables.of(terms))
  if stopwatch.watch_after(periods, timetables).overdue_since is some(due) {
    grace_is_right(until(periods, due), timetables)
  }
}

// Events may be listed in any order, except for those that set the status, or the same fact, at one
// moment.
pub proof fn reordering_changes_nothing(policy: Policy, case: Case, reordered: Case, now: Moment) {
  require reordered == Case { ..case, events: reordered.events }
  require is_reordering(case.events, reordered.events)
  claim (policy.assess(case, now) fails _) == (policy.assess(reordered, now) fails _)
  claim if policy.assess(case, now) returns one and policy.assess(reordered, now) returns other {
    one == other
  }

  same_events_have_happened(case, reordered, now)
  same_periods(policy.outset(case), happened(case, now), happened(reordered, now), now)
  prove policy.outset(case).makes_sense(happened(case, now))
    == policy.outset(reordered).makes_sense(happened(reordered, now))
  prove policy.periods(case, now) == policy.periods(reordered, now)
  prove policy.terms_at(case, now) == policy.terms_at(reordered, now)
}
