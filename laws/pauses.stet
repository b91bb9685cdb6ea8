// Why a stopwatch that's paused more stays behind another, through one change or one period.
// status_changes.stet and due_moments.stet build on this, and proved.stet has the law itself.

import ../src/account
import ../src/history { Period, Terms, is_history }
import ../src/recount { counted_within, is_recount, recounted, used_within, used_within_is_used }
import ../src/rule_hours { Timetables }
import ../src/stopwatch { Stopwatch, handed_over, used_is_what_was_charged, watch_after }
import ../src/timetable { Timetable }

// Having no due moment is later than having any.
pub spec fn is_no_later(due: Moment?, other: Moment?) -> Bool {
  limit = other else return true
  due is some(moment) and moment <= limit
}

// Whether `slower` is the same period, except that its clock may be stopped as well.
spec fn may_pause(period: Period, slower: Period) -> Bool {
  slower.from == period.from
    and slower.to == period.to
    and is_same_allowance(period.terms, slower.terms)
    and (slower.terms.is_paused or not period.terms.is_paused)
}

pub spec fn is_same_allowance(terms: Terms, other: Terms) -> Bool {
  other.rule_index == terms.rule_index
    and other.recounts == terms.recounts
    and other.allowed == terms.allowed
    and other.grace == terms.grace
    and other.restarts == terms.restarts
}

// What stays true of the two stopwatches: the slower has used no more time, and been overdue for no
// longer. It may have been given less grace, but only if it needed less or is still to get its own.
pub spec fn is_behind(watch: Stopwatch, slower: Stopwatch, now: Moment) -> Bool {
  slower.restarts == watch.restarts
    and slower.rule_index == watch.rule_index
    and slower.used <= watch.used
    and used_beyond(slower, slower.grace.spent) <= used_beyond(watch, watch.grace.spent)
    and (used_beyond(slower, slower.grace.given) <= used_beyond(watch, watch.grace.given)
      or (slower.was_paused and slower.overdue_since is none))
    and (slower.was_paused or not watch.was_paused)
    and (watch.overdue_since else now) <= (slower.overdue_since else now) <= now
    and (slower.overdue_since is none or watch.overdue_since is not none)
}

spec fn used_beyond(watch: Stopwatch, time: Duration) -> Int { watch.used.micros() - time.micros() }

// Whether a recount in these hours leaves no more time used for the slower, and brings no more
// back.
pub spec fn is_recounted_less(
  periods: [Period],
  slower: [Period],
  restarts: Int,
  timetables: Timetables,
  hours: Timetable,
) -> Bool {
  0
    <= used_within(periods, restarts, timetables, hours)
      - used_within(slower, restarts, timetables, hours)
    <= recounted(periods, restarts, timetables, hours)
      - recounted(slower, restarts, timetables, hours)
}

// Whether the slower has no more counted time in `hours`, either inside `earlier` or outside it.
pub spec fn is_counted_less(
  periods: [Period],
  slower: [Period],
  restarts: Int,
  timetables: Timetables,
  earlier: Timetable,
  hours: Timetable,
) -> Bool {
  0
    <= counted_within(periods, restarts, timetables, [earlier, hours])
      - counted_within(slower, restarts, timetables, [earlier, hours])
    <= recounted(periods, restarts, timetables, hours)
      - recounted(slower, restarts, timetables, hours)
}

// If the change is a recount, it's one for both.
pub proof fn change_keeps_behind(
  periods: [Period],
  slower: [Period],
  terms: Terms,
  others: Terms,
  timetables: Timetables,
) {
  spec last = periods[periods.size - 1]

  require is_history(periods), is_history(slower), is_same_allowance(terms, others)
  require last.terms.rule_index == slower[slower.size - 1].terms.rule_index
  require is_behind(watch_after(periods, timetables), watch_after(slower, timetables), last.to)
  require is_recounted_less(periods, slower, terms.restarts, timetables, timetables.of(terms))

  claim is_behind(
    handed_over(periods, terms, timetables).under(terms),
    handed_over(slower, others, timetables).under(others),
    last.to,
  )

  (watch, other) =
    (handed_over(periods, terms, timetables), handed_over(slower, others, timetables))
  if watch.restarts == terms.restarts {
    if is_recount(last.terms, terms) {
      used_is_what_was_charged(periods, timetables)
      used_is_what_was_charged(slower, timetables)
      used_within_is_used(slower, timetables, timetables.of(terms))
    }

    terms_keep_behind(watch, other, terms, others, last.to)
  }
}

proof fn terms_keep_behind(
  watch: Stopwatch,
  slower: Stopwatch,
  terms: Terms,
  others: Terms,
  now: Moment,
) {
  require is_behind(watch, slower, now), is_same_allowance(terms, others)
  claim is_behind(watch.under(terms), slower.under(others), now)
}

// Terms that are already in force change nothing.
pub proof fn watch_is_settled(periods: [Period], timetables: Timetables) {
  require periods.size > 0
  claim watch_after(periods, timetables).under(periods[periods.size - 1].terms)
    == watch_after(periods, timetables)
}

proof fn period_settles(watch: Stopwatch, period: Period, timetable: Timetable) {
  claim watch.through(period, timetable).under(period.terms) == watch.through(period, timetable)
}

pub proof fn stays_behind(
  watch: Stopwatch,
  slower: Stopwatch,
  period: Period,
  paused: Period,
  timetable: Timetable,
) {
  require is_behind(watch.under(period.terms), slower.under(paused.terms), period.from)
  require may_pause(period, paused)

  // The time used doesn't reach the longest Duration.
  require watch.through(period, timetable).used.micros()
    == watch.under(period.terms).used.micros() + account.chargeable(period, timetable)
  claim is_behind(watch.through(period, timetable), slower.through(paused, timetable), period.to)
}

// Once both clocks run, the slower has at least as much time left.
pub proof fn behind_has_more_left(watch: Stopwatch, slower: Stopwatch, terms: Terms, now: Moment) {
  require is_behind(watch, slower, now), watch.under(terms) == watch
  claim if watch.started(terms).allowed(terms) is some(limit)
      and slower.started(terms).allowed(terms) is some(other) {
    used_beyond(slower, other) <= used_beyond(watch, limit)
  }
}

// A new pause cuts a period in two, and that changes nothing by itself.
pub proof fn halves_make_a_whole(
  watch: Stopwatch,
  period: Period,
  at: Moment,
  timetable: Timetable,
) {
  require period.from <= at <= period.to
  claim watch
      .through(Period { ..period, to: at }, timetable)
      .through(Period { ..period, from: at }, timetable)
    == watch.through(period, timetable)

  period_settles(watch, Period { ..period, to: at }, timetable)

  // A breach in the second half falls at the same moment, since open time adds up across the cut.
  prove every moment: Moment {
    if at <= moment {
      timetable.open_time(period.from, moment)
        == timetable.open_time(period.from, at) + timetable.open_time(at, moment)
    }
  }
}
