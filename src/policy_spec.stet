// What a report has to say, written for claims in terms of the case's events and the calendars.

part of deadlines

import ./account { counted_since, is_part_of }
import ./event_order_spec { by_time, looking_back }
import ./grace_spec { allowed_after, allowed_if_running, ends_in_pause, grace_is_a_floor }
import ./history { Outset, Period, Terms, a_period_has_its_moments_terms, is_history }
import ./recount { used_after }
import ./report { is_rightly_due, is_rightly_overdue }
import ./rule_hours { Schedules }
import ./schedule_spec {
  can_settle, is_all_of, is_enough_of, is_next_working_moment, is_open, is_open_or_closing,
  is_right_until, open_time_is_working_time, right_until_used_up, working_time,
}
import ./stopwatch { breaches_in, due_after }
import ./timetable { Opening, Timetable, open_time_to_the_end }

internal spec fn Policy.schedules(self, case: Case) -> Schedules {
  Schedules { rules: @rules, usual: @calendar, from: case.opened }
}

// The working hours of the rule that the case has at this moment, after any change made then.
spec fn Policy.schedule_at(self, case: Case, moment: Moment) -> [Opening] {
  @schedules(case).of(@terms_at(case, moment))
}

internal spec fn Policy.outset(self, case: Case) -> Outset { Outset(case, @rules, @pausing) }

internal spec fn Policy.terms_at(self, case: Case, moment: Moment) -> Terms {
  @outset(case).terms_after(happened(case, moment))
}

internal spec fn Policy.periods(self, case: Case, now: Moment) -> [Period] {
  @outset(case).periods_after(happened(case, now), now)
}

spec fn Policy.has_right_terms(self, case: Case, now: Moment, answer: Report) -> Bool {
  terms = @terms_at(case, now)
  answer.rule == terms.rule
    and answer.fits_no_rule == terms.fits_no_rule
    and (answer.allowed is none) == (terms.allowed is none)
    and answer.restarts == terms.restarts
    and answer.is_paused == terms.is_paused
}

// Each moment is labeled by the events before it, and is counted just if the clock ran and its rule
// was in working hours.
spec fn Policy.has_right_account(self, case: Case, answer: Report) -> Bool {
  answer.used.micros() + answer.set_aside.micros()
      == counted_since(answer.stretches, answer.restarts)
    and every stretch in answer.stretches {
      every moment: Moment {
        if stretch.from <= moment < stretch.to { @describes(case, moment, stretch) }
      }
    }
}

spec fn Policy.describes(self, case: Case, moment: Moment, stretch: Stretch) -> Bool {
  terms = @terms_at(case, moment)
  kind = if terms.is_paused {
    Kind.paused
  } else if is_open(@schedule_at(case, moment), moment) {
    Kind.counted
  } else {
    Kind.closed
  }

  stretch.kind == kind
    and stretch.status == terms.status
    and stretch.rule == terms.rule
    and stretch.restarts == terms.restarts
}

// Whether the clock was stopped until this very moment.
spec fn Policy.was_paused(self, case: Case, moment: Moment) -> Bool {
  case.opened < moment and @terms_at(case, moment - 1us).is_paused
}

// The time allowed if the clock runs from now on, which after a pause leaves at least the grace.
spec fn Policy.limit(self, case: Case, now: Moment, answer: Report) -> Duration? {
  allowed = try answer.allowed
  grace = @terms_at(case, now).grace
  if grace > 0s and @was_paused(case, now) and not answer.is_overdue {
    max(allowed, answer.used + grace)
  } else {
    allowed
  }
}

spec fn Policy.has_right_due(self, case: Case, now: Moment, answer: Report) -> Bool {
  allowed = @limit(case, now, answer) else return answer.due is none and not answer.is_overdue
  left = allowed.micros() - answer.used.micros()
  openings = @schedule_at(case, now)
  if answer.is_overdue {
    left <= 0 and answer.due is some(due) and due < now and answer.breaches.last()?.due == due
  } else if left <= 0 {
    is_next_working_moment(openings, now, answer.due)
  } else if answer.due is some(due) {
    working_time(openings, now, due) == left and working_time(openings, now, due - 1us) < left
  } else {
    every moment: Moment { working_time(openings, now, moment) < left }
  }
}

// A breach has already happened, in working hours while the clock was running, under the rule that
// it names, which has a deadline.
spec fn Policy.is_fair(self, case: Case, now: Moment, breach: Breach) -> Bool {
  terms = @terms_at(case, breach.due)
  breach.due < now
    and is_open_or_closing(@schedule_at(case, breach.due), breach.due)
    and not terms.is_paused
    and terms.allowed is not none
    and breach.rule == terms.rule
}

// On timetables that have enough of each calendar, the breaches and the due moment are the
// stopwatch's, the time used follows each restart and recount, the time allowed follows each grace,
// and the case is overdue just if it should be.
spec fn Policy.is_timed_on(
  self,
  case: Case,
  now: Moment,
  timetables: Timetables,
  answer: Report,
) -> Bool {
  present = timetables.of(@terms_at(case, now))
  timetables.are_right_for(@periods(case, now), @schedules(case), now)
    and can_settle(present, @schedule_at(case, now), now, answer.allowed, answer.due)
    and answer.breaches == breaches_in(@periods(case, now), timetables)
    and answer.due == due_after(@periods(case, now), timetables)
    and answer.used.micros() == used_after(@periods(case, now), timetables)
    and answer.allowed == allowed_after(@periods(case, now), timetables)
    and is_rightly_overdue(answer, @periods(case, now), timetables)
}

// These carry what's proved of one call's periods and timetables over to the definitions above.

proof fn account_is_right(
  policy: Policy,
  case: Case,
  now: Moment,
  timetables: Timetables,
  answer: Report,
) {
  require timetables.are_right_for(policy.periods(case, now), policy.schedules(case), now)
  require answer.used.micros() + answer.set_aside.micros()
    == counted_since(answer.stretches, answer.restarts)
  require every stretch in answer.stretches {
    any period in policy.periods(case, now) {
      is_part_of(stretch, period, timetables.of(period.terms))
    }
  }

  claim policy.has_right_account(case, answer)

  periods_have_their_terms(policy, case, now)
}

proof fn breaches_are_fair(policy: Policy, case: Case, now: Moment, timetables: Timetables) {
  require timetables.are_right_for(policy.periods(case, now), policy.schedules(case), now)
  claim every breach in breaches_in(policy.periods(case, now), timetables) {
    policy.is_fair(case, now, breach)
  }

  periods_have_their_terms(policy, case, now)
  stopwatch.a_breach_is_in_a_running_period(policy.periods(case, now), timetables)
}

proof fn periods_have_their_terms(policy: Policy, case: Case, now: Moment) {
  claim every moment: Moment {
    every period in policy.periods(case, now) {
      period.to <= now
        and if period.from <= moment < period.to { period.terms == policy.terms_at(case, moment) }
    }
  } by {
    a_period_has_its_moments_terms(policy.outset(case), happened(case, now), now, moment)
    if moment <= now { looking_back(by_time(case.events), now, moment) }
  }
}

proof fn pauses_are_seen(policy: Policy, case: Case, now: Moment) {
  spec periods = policy.periods(case, now)

  require is_history(periods), periods[0].from == case.opened

  claim every period in periods {
    if period.terms.is_paused and period.from < period.to {
      period.to <= now and policy.was_paused(case, period.to)
    }
  }

  periods_have_their_terms(policy, case, now)
  grace_spec.a_pause_reaches_the_end(periods)
}

// No grace leaves a case more than its own allowance, so the timetable is long enough.
proof fn limit_is_right(policy: Policy, case: Case, now: Moment, timetables: Timetables) {
  spec periods = policy.periods(case, now)
  spec terms = policy.terms_at(case, now)

  require is_history(periods), periods[0].from == case.opened, periods[periods.size - 1].to == now
  require periods.size <= Size.max_items(), rule_table.is_grace_within(terms.grace, terms.allowed)

  claim if report_on(periods, timetables) returns answer {
    policy.limit(case, now, answer) == allowed_if_running(periods, timetables)
      and (answer.is_paused or answer.allowed == policy.limit(case, now, answer))
      and if policy.limit(case, now, answer) is some(allowed) {
        terms.allowed is some(most) and allowed.micros() - answer.used.micros() <= most.micros()
      }
  }

  periods_have_their_terms(policy, case, now)
  grace_spec.a_pause_reaches_the_end(periods)
  prove ends_in_pause(periods) == policy.was_paused(case, now)
  grace_is_a_floor(periods, timetables)
  grace_spec.overdue_means_late(periods, timetables)
  grace_spec.grace_is_right(periods, timetables)
}

proof fn due_is_right(
  policy: Policy,
  case: Case,
  now: Moment,
  timetable: Timetable,
  answer: Report,
) {
  spec openings = policy.schedule_at(case, now)
  spec ahead = policy.terms_at(case, now).allowed
  spec limit = policy.limit(case, now, answer)

  require is_enough_of(timetable, openings, now, ahead else 1us)
  require is_right_until(timetable, openings, now), rule_table.is_some_time(ahead)
  require is_rightly_due(answer, limit, now, timetable)
  require if limit is some(allowed) {
    ahead is some(most) and allowed.micros() - answer.used.micros() <= most.micros()
  }

  claim policy.has_right_due(case, now, answer)
  claim can_settle(timetable, openings, now, answer.allowed, answer.due)

  if limit is some(allowed) {
    left = allowed.micros() - answer.used.micros()
    if answer.due is none {
      open_time_to_the_end(timetable, now)
      prove is_all_of(timetable, openings)
      prove every moment: Moment {
        timetable.open_time(now, moment) == working_time(openings, now, moment)
      } by {
        open_time_is_working_time(timetable, openings, now, moment)
      }
    } else if answer.due is some(due) and left > 0 {
      right_until_used_up(timetable, openings, now, left, due)
      open_time_is_working_time(timetable, openings, now, due)
    }
  }
}
