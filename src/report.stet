// Puts the stopwatch and the account together into one answer.

import ./account {
  Stretch, Totals, chargeable, chargeable_since, counted_since, fills, is_part_of, stretches_of,
  time_in, totals_of,
}
import ./grace_spec {
  allowed_after, allowed_if_running, allowed_with, grace_after, grace_carried, grace_is_right,
  grace_on_entry,
}
import ./history { Period, Terms, is_history }
import ./recount { a_recount_adds_no_time, recounted, used_within }
import ./rule_hours { Timetables }
import ./stopwatch { Breach, breaches_in, due_after, handed_over, watch_after }
import ./timetable { Timetable }

pub data Report {
  rule: Text,

  // If the case's present facts fit no rule, `rule` is the one that it had before.
  fits_no_rule: Bool,

  // The rule's time, with any extensions and what graces have given. It's none if the rule has no
  // deadline.
  allowed: Duration?,

  // These add up to the time counted since the latest restart. Only a recount sets any aside.
  used: Duration,
  set_aside: Duration = 0s,
  restarts: Int,

  // If the case is overdue, this is when it became so. Otherwise it's when the time will run out
  // if the clock runs from now on, with any grace that it would then get, so it keeps getting later
  // during a pause. It's none if the rule has no deadline, or if dates end before the time does.
  due: Moment?,
  is_overdue: Bool,
  is_paused: Bool,

  // Each time that the case became overdue, oldest first, even if it no longer is.
  breaches: List<Breach>,

  // These cover all the time since the case was opened, including any before a restart.
  totals: Totals,
  stretches: List<Stretch>,
}

// Reports on a case as it is at the end of its last period.
pub fn report_on(periods: [Period], timetables: Timetables) -> Report {
  spec last = periods[periods.size - 1]

  proved require is_history(periods)
  claim adds_up(result, periods[0].from, last.to)
    and result.rule == last.terms.rule
    and result.fits_no_rule == last.terms.fits_no_rule
    and result.restarts == last.terms.restarts
    and result.is_paused == last.terms.is_paused
    and result.allowed == allowed_after(periods, timetables)
    and result.used.micros() + result.set_aside.micros()
      == counted_since(result.stretches, result.restarts)
    and result.used.micros() == used_after(periods, timetables)
    and is_rightly_due(
      result,
      allowed_if_running(periods, timetables),
      last.to,
      timetables.of(last.terms),
    )
    and result.breaches == breaches_in(periods, timetables)
    and result.due == due_after(periods, timetables)

  claim is_rightly_overdue(result, periods, timetables)
  claim result.set_aside >= 0s
  claim if every period in periods { not period.terms.recounts } { result.set_aside == 0s }

  // All the open time in which the clock ran is counted, and no other time is.
  claim result.totals.counted.micros()
    == periods.sum(period => chargeable(period, timetables.of(period.terms)))
  claim every stretch in result.stretches {
    any period in periods { is_part_of(stretch, period, timetables.of(period.terms)) }
  }

  proof overdue_means_breached(periods, timetables)
  proof used_is_what_was_charged(periods, timetables)
  proof overdue_means_late(periods, timetables)
  proof grace_is_right(periods, timetables)
  proof only_a_recount_sets_aside(periods, timetables)

  Period { to: now, terms, .. } = periods[periods.size - 1]
  (watch, breaches) = stopwatch.run(periods, timetables)
  running = watch.started(terms)
  due = running.due(running.allowed(terms), now, timetables.of(terms))
  stretches = stretches_of(periods, timetables)
  Report {
    rule: terms.rule,
    fits_no_rule: terms.fits_no_rule,
    allowed: watch.allowed(terms),
    used: watch.used,
    set_aside: watch.set_aside,
    restarts: terms.restarts,
    due,
    is_overdue: watch.overdue_since is not none,
    is_paused: terms.is_paused,
    breaches,
    totals: totals_of(stretches),
    stretches,
  }
}

pub spec fn adds_up(report: Report, opened: Moment, now: Moment) -> Bool {
  report.totals.sum() == now.micros() - opened.micros()
    and fills(report.stretches, opened, now)
    and report.totals.counted.micros() == time_in(report.stretches, :counted)
    and report.totals.paused.micros() == time_in(report.stretches, :paused)
    and report.totals.closed.micros() == time_in(report.stretches, :closed)
}

// `limit` is the time allowed if the clock runs from now on.
pub spec fn is_rightly_due(
  report: Report,
  limit: Duration?,
  now: Moment,
  timetable: Timetable,
) -> Bool {
  allowed = limit else return report.due is none and not report.is_overdue
  left = allowed.micros() - report.used.micros()
  if report.is_overdue {
    left <= 0 and report.due is some(due) and due < now and report.breaches.last()?.due == due
  } else if left <= 0 {
    timetable.is_next_working_moment(now, report.due)
  } else if report.due is some(due) {
    timetable.is_used_up_at(now, left, due)
  } else {
    every moment: Moment { timetable.open_time(now, moment) < left }
  }
}

pub spec fn is_rightly_overdue(report: Report, periods: [Period], timetables: Timetables) -> Bool {
  is_start_of_delay(if report.is_overdue { report.due } else { none }, periods, timetables)
}

// Whether `since` is in the first period that the case has been late since, or is none if there's
// no such period. So a delay is never missed, and never begins again while it lasts.
pub spec fn is_start_of_delay(since: Moment?, periods: [Period], timetables: Timetables) -> Bool {
  due = since
    else return every start in 0..periods.size { not is_late_since(periods, start, timetables) }
  (any start in 0..periods.size {
    is_late_since(periods, start, timetables) and periods[start].from <= due
  })
    and every start in 0..periods.size {
      if is_late_since(periods, start, timetables) { due < periods[start].to }
    }
}

// Whether the clock ran on with no time left in this period's working hours, and no change since
// has left any. A new grace doesn't count for that.
pub spec fn is_late_since(periods: [Period], start: Int, timetables: Timetables) -> Bool {
  decreases (periods.size, 0)

  0 <= start < periods.size
    and runs_late(periods[..start], periods[start], timetables)
    and every later in start + 1..periods.size {
      leaves_no_time(periods[..later], periods[later].terms, timetables)
    }
}

spec fn runs_late(earlier: [Period], period: Period, timetables: Timetables) -> Bool {
  decreases (earlier.size, 7)

  not period.terms.is_paused
    and time_left(earlier, period.terms, timetables) is some(left)
    and any moment: Moment {
      period.from <= moment < period.to
        and timetables.of(period.terms).is_open_or_closing(moment)
        and left <= timetables.of(period.terms).open_time(period.from, moment)
    }
}

// The microseconds that a case has left when these terms come into force, if it has a deadline.
pub spec fn time_left(earlier: [Period], terms: Terms, timetables: Timetables) -> Int? {
  decreases (earlier.size, 6)

  allowed = try allowed_with(grace_on_entry(earlier, terms, timetables), terms)
  allowed.micros() - used_on_entry(earlier, terms, timetables)
}

// Whether the change to these terms leaves a case no time, before any new grace.
pub spec fn leaves_no_time(earlier: [Period], terms: Terms, timetables: Timetables) -> Bool {
  decreases (earlier.size, 4)

  allowed_with(grace_carried(earlier, terms, timetables), terms) is some(allowed)
    and allowed.micros() <= used_on_entry(earlier, terms, timetables)
}

// The microseconds that a case has used by the end of these periods.
pub spec fn used_after(periods: [Period], timetables: Timetables) -> Int {
  decreases (periods.size, 0)

  last = periods.last() else return 0
  used_on_entry(periods[..periods.size - 1], last.terms, timetables)
    + chargeable(last, timetables.of(last.terms))
}

// A restart clears the time used, a recount works it out again, and anything else leaves it.
pub spec fn used_on_entry(earlier: [Period], terms: Terms, timetables: Timetables) -> Int {
  decreases (earlier.size, 1)

  previous = earlier.last() else return 0
  if terms.restarts != previous.terms.restarts {
    0
  } else if terms.recounts and terms.rule_index != previous.terms.rule_index {
    recounted(earlier, terms.restarts, timetables, timetables.of(terms))
  } else {
    used_after(earlier, timetables)
  }
}

pub proof fn overdue_means_late(periods: [Period], timetables: Timetables) {
  spec earlier = periods[..periods.size - 1]
  spec last = periods[periods.size - 1]

  require is_history(periods)
  decreases (periods.size, 1)

  claim is_start_of_delay(watch_after(periods, timetables).overdue_since, periods, timetables)

  if periods.size > 1 {
    overdue_means_late(earlier, timetables)
    used_is_what_was_charged(earlier, timetables)
    overdue_means_breached(earlier, timetables)
  }

  used_is_what_was_charged(periods, timetables)
  grace_is_right(periods, timetables)

  // An earlier delay goes on just if the last change leaves no time.
  prove every start in 0..earlier.size {
    is_late_since(periods, start, timetables)
      == (is_late_since(earlier, start, timetables)
        and leaves_no_time(earlier, last.terms, timetables))
  }
}

pub proof fn overdue_means_breached(periods: [Period], timetables: Timetables) {
  require is_history(periods)
  claim if watch_after(periods, timetables).overdue_since is some(since) {
    since < periods[periods.size - 1].to
      and watch_after(periods, timetables).allowed(periods[periods.size - 1].terms) is some(allowed)
      and watch_after(periods, timetables).used >= allowed
      and breaches_in(periods, timetables).last()?.due == since
  }

  if periods.size > 1 {
    overdue_means_breached(periods[..periods.size - 1], timetables)
  }
}

pub proof fn used_is_what_was_charged(periods: [Period], timetables: Timetables) {
  spec earlier = periods[..periods.size - 1]
  spec last = periods[periods.size - 1]
  spec entered = handed_over(earlier, last.terms, timetables).under(last.terms)
  spec watch = watch_after(periods, timetables)
  spec charged = chargeable_since(periods, last.terms.restarts, timetables)

  require is_history(periods)

  claim entered.used.micros() == used_on_entry(earlier, last.terms, timetables)
  claim watch.used.micros() == used_after(periods, timetables)
  claim watch.set_aside >= 0s and watch.used.micros() + watch.set_aside.micros() == charged
  claim watch.rule_index == last.terms.rule_index
  claim watch.restarts == last.terms.restarts
    and charged <= last.to.micros() - periods[0].from.micros()
  claim every period in periods { period.terms.restarts <= last.terms.restarts }

  if periods.size > 1 {
    used_is_what_was_charged(earlier, timetables)
    a_recount_adds_no_time(earlier, last.terms.restarts, timetables, timetables.of(last.terms))
  }

  // A recount only moves time between the two, and never finds more than was counted.
  prove entered.set_aside >= 0s
    and entered.used.micros() + entered.set_aside.micros()
      == chargeable_since(earlier, last.terms.restarts, timetables)
}

pub proof fn used_within_is_used(periods: [Period], timetables: Timetables, hours: Timetable) {
  spec earlier = periods[..periods.size - 1]
  spec last = periods[periods.size - 1]

  require is_history(periods)

  claim used_within(periods, last.terms.restarts, timetables, hours)
    <= used_after(periods, timetables)

  timetable.shared_time_is_open_time(timetables.of(last.terms), hours, hours, last.from, last.to)
  if periods.size > 1 {
    used_within_is_used(earlier, timetables, hours)
    recount.a_recount_finds_what_was_used(earlier, last.terms.restarts, timetables, hours)
    recount.both_hold_less(
      earlier,
      last.terms.restarts,
      timetables,
      timetables.of(last.terms),
      hours,
    )
  }
}

proof fn only_a_recount_sets_aside(periods: [Period], timetables: Timetables) {
  claim if every period in periods { not period.terms.recounts } {
    watch_after(periods, timetables).set_aside == 0s
  }

  if periods.size > 0 {
    only_a_recount_sets_aside(periods[..periods.size - 1], timetables)
  }
}
