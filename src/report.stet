// Puts the stopwatch and the account together into one answer.

part report_spec

import ./account { Stretch, Totals, chargeable, counted_since, is_part_of, stretches_of, totals_of }
import ./grace_spec { allowed_after, allowed_if_running, grace_is_right, overdue_means_late }
import ./history { Period, is_history }
import ./recount { used_after }
import ./rule_hours { Timetables }
import ./stopwatch {
  Breach, breaches_in, due_after, only_a_recount_sets_aside, overdue_means_breached,
  used_is_what_was_charged,
}

pub data Report {
  rule: Text,

  // If the case's present facts fit no rule, `rule` is the one that it had before.
  fits_no_rule: Bool,

  // The rule's time, with any extensions and what graces have given. It's none if the rule has no
  // deadline.
  allowed: Duration?,

  // These add up to the time counted since the latest restart. Only a recount sets any aside.
  used: Duration,
  set_aside: Duration = 0s,
  restarts: Int,

  // If the case is overdue, this is when it became so. Otherwise it's when the time will run out
  // if the clock runs from now on, with any grace that it would then get, so it keeps getting later
  // during a pause. It's none if the rule has no deadline, or if dates end before the time does.
  due: Moment?,
  is_overdue: Bool,
  is_paused: Bool,

  // Each time that the case became overdue, oldest first, even if it no longer is.
  breaches: List<Breach>,

  // These cover all the time since the case was opened, including any before a restart.
  totals: Totals,
  stretches: List<Stretch>,
}

// Reports on a case as it is at the end of its last period.
pub fn report_on(periods: [Period], timetables: Timetables) -> Report {
  spec last = periods[periods.size - 1]

  proved require is_history(periods)
  claim adds_up(result, periods[0].from, last.to)
    and result.rule == last.terms.rule
    and result.fits_no_rule == last.terms.fits_no_rule
    and result.restarts == last.terms.restarts
    and result.is_paused == last.terms.is_paused
    and result.allowed == allowed_after(periods, timetables)
    and result.used.micros() + result.set_aside.micros()
      == counted_since(result.stretches, result.restarts)
    and result.used.micros() == used_after(periods, timetables)
    and is_rightly_due(
      result,
      allowed_if_running(periods, timetables),
      last.to,
      timetables.of(last.terms),
    )
    and result.breaches == breaches_in(periods, timetables)
    and result.due == due_after(periods, timetables)

  claim is_rightly_overdue(result, periods, timetables)
  claim result.set_aside >= 0s
  claim if every period in periods { not period.terms.recounts } { result.set_aside == 0s }

  // All the open time in which the clock ran is counted, and no other time is.
  claim result.totals.counted.micros()
    == periods.sum(period => chargeable(period, timetables.of(period.terms)))
  claim every stretch in result.stretches {
    any period in periods { is_part_of(stretch, period, timetables.of(period.terms)) }
  }

  proof overdue_means_breached(periods, timetables)
  proof used_is_what_was_charged(periods, timetables)
  proof overdue_means_late(periods, timetables)
  proof grace_is_right(periods, timetables)
  proof only_a_recount_sets_aside(periods, timetables)

  Period { to: now, terms, .. } = periods[periods.size - 1]
  (watch, breaches) = stopwatch.run(periods, timetables)
  running = watch.started(terms)
  due = running.due(running.allowed(terms), now, timetables.of(terms))
  stretches = stretches_of(periods, timetables)
  Report {
    rule: terms.rule,
    fits_no_rule: terms.fits_no_rule,
    allowed: watch.allowed(terms),
    used: watch.used,
    set_aside: watch.set_aside,
    restarts: terms.restarts,
    due,
    is_overdue: watch.overdue_since is not none,
    is_paused: terms.is_paused,
    breaches,
    totals: totals_of(stretches),
    stretches,
  }
}
