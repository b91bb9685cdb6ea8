// Where the stopwatch stands after some periods, written for claims.

part of stopwatch

import ./account { chargeable_since }
import ./history { as_duration }
import ./recount { a_recount_adds_no_time, recounted, used_after, used_on_entry, used_within }

// Whether there's no time left at `moment`, if the clock runs from `now` on.
pub spec fn Stopwatch.is_spent_by(
  self,
  allowed: Duration?,
  now: Moment,
  moment: Moment,
  timetable: Timetable,
) -> Bool {
  now <= moment
    and allowed is some(limit)
    and @used.micros() + timetable.open_time(now, moment) >= limit.micros()
}

pub spec fn watch_after(periods: [Period], timetables: Timetables) -> Stopwatch {
  decreases (periods.size, 0)

  last = periods.last() else return Stopwatch {}
  earlier = periods[..periods.size - 1]
  handed_over(earlier, last.terms, timetables).through(last, timetables.of(last.terms))
}

// The stopwatch after these periods, and after any recount that the next terms call for.
pub spec fn handed_over(earlier: [Period], terms: Terms, timetables: Timetables) -> Stopwatch {
  decreases (earlier.size, 1)

  watch = watch_after(earlier, timetables)
  if earlier.last() is some(previous) and is_recount(previous.terms, terms) {
    watch.after_recount(
      as_duration(recounted(earlier, terms.restarts, timetables, timetables.of(terms))),
      as_duration(used_within(earlier, terms.restarts, timetables, timetables.of(terms))),
    )
  } else {
    watch
  }
}

pub spec fn breaches_in(periods: [Period], timetables: Timetables) -> [Breach] {
  last = periods.last() else return []
  earlier = periods[..periods.size - 1]
  due = handed_over(earlier, last.terms, timetables).breach_in(last, timetables.of(last.terms))
    else return breaches_in(earlier, timetables)
  breaches_in(earlier, timetables) + [Breach { due, rule: last.terms.rule }]
}

pub spec fn due_after(periods: [Period], timetables: Timetables) -> Moment? {
  last = try periods.last()
  running = watch_after(periods, timetables).started(last.terms)
  running.due(running.allowed(last.terms), last.to, timetables.of(last.terms))
}

pub proof fn a_breach_is_in_a_running_period(periods: [Period], timetables: Timetables) {
  claim every breach in breaches_in(periods, timetables) {
    any period in periods {
      period.from <= breach.due < period.to
        and timetables.of(period.terms).is_open_or_closing(breach.due)
        and not period.terms.is_paused
        and period.terms.allowed is not none
        and period.terms.rule == breach.rule
    }
  }

  if periods.size > 0 {
    a_breach_is_in_a_running_period(periods[..periods.size - 1], timetables)
  }
}

pub proof fn overdue_means_breached(periods: [Period], timetables: Timetables) {
  require is_history(periods)
  claim if watch_after(periods, timetables).overdue_since is some(since) {
    since < periods[periods.size - 1].to
      and watch_after(periods, timetables).allowed(periods[periods.size - 1].terms) is some(allowed)
      and watch_after(periods, timetables).used >= allowed
      and breaches_in(periods, timetables).last()?.due == since
  }

  if periods.size > 1 {
    overdue_means_breached(periods[..periods.size - 1], timetables)
  }
}

pub proof fn used_is_what_was_charged(periods: [Period], timetables: Timetables) {
  spec earlier = periods[..periods.size - 1]
  spec last = periods[periods.size - 1]
  spec entered = handed_over(earlier, last.terms, timetables).under(last.terms)
  spec watch = watch_after(periods, timetables)
  spec charged = chargeable_since(periods, last.terms.restarts, timetables)

  require is_history(periods)

  claim entered.used.micros() == used_on_entry(earlier, last.terms, timetables)
  claim watch.used.micros() == used_after(periods, timetables)
  claim watch.set_aside >= 0s and watch.used.micros() + watch.set_aside.micros() == charged
  claim watch.rule_index == last.terms.rule_index
  claim watch.restarts == last.terms.restarts
    and charged <= last.to.micros() - periods[0].from.micros()
  claim every period in periods { period.terms.restarts <= last.terms.restarts }

  if periods.size > 1 {
    used_is_what_was_charged(earlier, timetables)
    a_recount_adds_no_time(earlier, last.terms.restarts, timetables, timetables.of(last.terms))
  }

  // A recount only moves time between the two, and never finds more than was counted.
  prove entered.set_aside >= 0s
    and entered.used.micros() + entered.set_aside.micros()
      == chargeable_since(earlier, last.terms.restarts, timetables)
}

pub proof fn only_a_recount_sets_aside(periods: [Period], timetables: Timetables) {
  claim if every period in periods { not period.terms.recounts } {
    watch_after(periods, timetables).set_aside == 0s
  }

  if periods.size > 0 {
    only_a_recount_sets_aside(periods[..periods.size - 1], timetables)
  }
}
