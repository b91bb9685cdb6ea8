// Why a pause never brings the due moment closer, for periods on the same timetables.

import ../src/history { Period, Terms, is_history }
import ../src/report { report_on, used_is_what_was_charged }
import ../src/recount { counted_within, is_recount, recounted, used_within }
import ../src/rule_hours { Timetables }
import ../src/stopwatch { Stopwatch, due_after, handed_over, watch_after }
import ../src/timetable { Timetable, shared_time_adds_up, shared_time_is_open_time }
import ../src/account

// Having no due moment is later than having any.
pub spec fn is_no_later(due: Moment?, other: Moment?) -> Bool {
  limit = other else return true
  due is some(moment) and moment <= limit
}

// Whether `slower` is the same history, except that the clock may be stopped in more of its
// periods.
spec fn pauses_more(periods: [Period], slower: [Period]) -> Bool {
  periods.size == slower.size and every i in 0..periods.size { may_pause(periods[i], slower[i]) }
}

spec fn may_pause(period: Period, slower: Period) -> Bool {
  slower.from == period.from
    and slower.to == period.to
    and is_same_allowance(period.terms, slower.terms)
    and (slower.terms.is_paused or not period.terms.is_paused)
}

pub spec fn is_same_allowance(terms: Terms, other: Terms) -> Bool {
  other.rule_index == terms.rule_index
    and other.recounts == terms.recounts
    and other.allowed == terms.allowed
    and other.grace == terms.grace
    and other.restarts == terms.restarts
}

pub proof fn pausing_never_brings_due_closer(
  periods: [Period],
  slower: [Period],
  timetables: Timetables,
) {
  require is_history(periods), is_history(slower), pauses_more(periods, slower)
  claim if report_on(periods, timetables) returns usual
      and report_on(slower, timetables) returns paused {
    is_no_later(usual.due, paused.due)
  }

  last = periods[periods.size - 1]
  always_behind(periods, slower, timetables)
  watch_is_settled(periods, timetables)
  behind_is_due_later(
    watch_after(periods, timetables),
    watch_after(slower, timetables),
    last.terms,
    last.to,
    timetables.of(last.terms),
  )
}

// What stays true of the two stopwatches: the slower has used no more time, and been overdue for no
// longer. It may have been given less grace, but only if it needed less or is still to get its own.
pub spec fn is_behind(watch: Stopwatch, slower: Stopwatch, now: Moment) -> Bool {
  slower.restarts == watch.restarts
    and slower.rule_index == watch.rule_index
    and slower.used <= watch.used
    and used_beyond(slower, slower.grace.spent) <= used_beyond(watch, watch.grace.spent)
    and (used_beyond(slower, slower.grace.given) <= used_beyond(watch, watch.grace.given)
      or (slower.was_paused and slower.overdue_since is none))
    and (slower.was_paused or not watch.was_paused)
    and (watch.overdue_since else now) <= (slower.overdue_since else now) <= now
    and (slower.overdue_since is none or watch.overdue_since is not none)
}

spec fn used_beyond(watch: Stopwatch, time: Duration) -> Int { watch.used.micros() - time.micros() }

// Whether a recount in these hours leaves no more time used for the slower, and brings no more
// back.
pub spec fn is_recounted_less(
  periods: [Period],
  slower: [Period],
  restarts: Int,
  timetables: Timetables,
  hours: Timetable,
) -> Bool {
  0
    <= used_within(periods, restarts, timetables, hours)
      - used_within(slower, restarts, timetables, hours)
    <= recounted(periods, restarts, timetables, hours)
      - recounted(slower, restarts, timetables, hours)
}

// Whether the slower has no more counted time in `hours`, either inside `earlier` or outside it.
pub spec fn is_counted_less(
  periods: [Period],
  slower: [Period],
  restarts: Int,
  timetables: Timetables,
  earlier: Timetable,
  hours: Timetable,
) -> Bool {
  0
    <= counted_within(periods, restarts, timetables, earlier, hours)
      - counted_within(slower, restarts, timetables, earlier, hours)
    <= recounted(periods, restarts, timetables, hours)
      - recounted(slower, restarts, timetables, hours)
}

proof fn always_behind(periods: [Period], slower: [Period], timetables: Timetables) {
  require is_history(periods), is_history(slower), pauses_more(periods, slower)
  claim is_behind(
    watch_after(periods, timetables),
    watch_after(slower, timetables),
    periods[periods.size - 1].to,
  )

  last = periods.size - 1
  (terms, others) = (periods[last].terms, slower[last].terms)
  (watch, other) = (
    handed_over(periods[..last], terms, timetables),
    handed_over(slower[..last], others, timetables),
  )
  if last > 0 {
    always_behind(periods[..last], slower[..last], timetables)
    recounts_less(
      periods[..last],
      slower[..last],
      terms.restarts,
      timetables,
      timetables.of(terms),
      timetables.of(terms),
    )
    change_keeps_behind(periods[..last], slower[..last], terms, others, timetables)
  }

  used_is_what_was_charged(periods, timetables)
  stays_behind(watch, other, periods[last], slower[last], timetables.of(terms))
}

// If the change is a recount, it's one for both.
pub proof fn change_keeps_behind(
  periods: [Period],
  slower: [Period],
  terms: Terms,
  others: Terms,
  timetables: Timetables,
) {
  spec last = periods[periods.size - 1]

  require is_history(periods), is_history(slower), is_same_allowance(terms, others)
  require last.terms.rule_index == slower[slower.size - 1].terms.rule_index
  require is_behind(watch_after(periods, timetables), watch_after(slower, timetables), last.to)
  require is_recounted_less(periods, slower, terms.restarts, timetables, timetables.of(terms))

  claim is_behind(
    handed_over(periods, terms, timetables).under(terms),
    handed_over(slower, others, timetables).under(others),
    last.to,
  )

  (watch, other) =
    (handed_over(periods, terms, timetables), handed_over(slower, others, timetables))
  if watch.restarts == terms.restarts {
    if is_recount(last.terms, terms) {
      used_is_what_was_charged(periods, timetables)
      used_is_what_was_charged(slower, timetables)
      report.used_within_is_used(slower, timetables, timetables.of(terms))
    }

    terms_keep_behind(watch, other, terms, others, last.to)
  }
}

proof fn terms_keep_behind(
  watch: Stopwatch,
  slower: Stopwatch,
  terms: Terms,
  others: Terms,
  now: Moment,
) {
  require is_behind(watch, slower, now), is_same_allowance(terms, others)
  claim is_behind(watch.under(terms), slower.under(others), now)
}

// Terms that are already in force change nothing.
pub proof fn watch_is_settled(periods: [Period], timetables: Timetables) {
  require periods.size > 0
  claim watch_after(periods, timetables).under(periods[periods.size - 1].terms)
    == watch_after(periods, timetables)
}

proof fn period_settles(watch: Stopwatch, period: Period, timetable: Timetable) {
  claim watch.through(period, timetable).under(period.terms) == watch.through(period, timetable)
}

proof fn recounts_less(
  periods: [Period],
  slower: [Period],
  restarts: Int,
  timetables: Timetables,
  earlier: Timetable,
  hours: Timetable,
) {
  require pauses_more(periods, slower)
  claim is_counted_less(periods, slower, restarts, timetables, earlier, hours)
  claim is_recounted_less(periods, slower, restarts, timetables, hours)

  last = periods.size - 1
  if last >= 0 {
    own = timetables.of(periods[last].terms)
    recounts_less(periods[..last], slower[..last], restarts, timetables, earlier, hours)
    recounts_less(periods[..last], slower[..last], restarts, timetables, own, hours)
    shared_time_is_open_time(own, earlier, hours, periods[last].from, periods[last].to)
  }
}

pub proof fn stays_behind(
  watch: Stopwatch,
  slower: Stopwatch,
  period: Period,
  paused: Period,
  timetable: Timetable,
) {
  require is_behind(watch.under(period.terms), slower.under(paused.terms), period.from)
  require may_pause(period, paused)

  // The time used doesn't reach the longest Duration.
  require watch.through(period, timetable).used.micros()
    == watch.under(period.terms).used.micros() + account.chargeable(period, timetable)
  claim is_behind(watch.through(period, timetable), slower.through(paused, timetable), period.to)
}

// Once both clocks run, the slower has at least as much time left.
pub proof fn behind_has_more_left(watch: Stopwatch, slower: Stopwatch, terms: Terms, now: Moment) {
  require is_behind(watch, slower, now), watch.under(terms) == watch
  claim if watch.started(terms).allowed(terms) is some(limit)
      and slower.started(terms).allowed(terms) is some(other) {
    used_beyond(slower, other) <= used_beyond(watch, limit)
  }
}

proof fn behind_is_due_later(
  watch: Stopwatch,
  slower: Stopwatch,
  terms: Terms,
  now: Moment,
  timetable: Timetable,
) {
  spec running = watch.started(terms)
  spec other = slower.started(terms)

  require is_behind(watch, slower, now), watch.under(terms) == watch

  claim is_no_later(
    running.due(running.allowed(terms), now, timetable),
    other.due(other.allowed(terms), now, timetable),
  )
}

// A new pause also cuts a period where it begins and ends. This shows that such a cut changes
// nothing by itself, so the law above covers a pause between any two moments.
pub proof fn a_cut_changes_nothing(
  periods: [Period],
  index: Int,
  at: Moment,
  timetables: Timetables,
) {
  require 0 <= index < periods.size, periods[index].from <= at <= periods[index].to
  claim due_after(cut_at(periods, index, at), timetables) == due_after(periods, timetables)

  same_watch_after_cut(periods, index, at, timetables)
}

spec fn cut_at(periods: [Period], index: Int, at: Moment) -> [Period] {
  require 0 <= index < periods.size, periods[index].from <= at <= periods[index].to

  halves = [Period { ..periods[index], to: at }, Period { ..periods[index], from: at }]
  periods[..index] + halves + periods[index + 1..]
}

proof fn same_watch_after_cut(periods: [Period], index: Int, at: Moment, timetables: Timetables) {
  require 0 <= index < periods.size, periods[index].from <= at <= periods[index].to
  claim watch_after(cut_at(periods, index, at), timetables) == watch_after(periods, timetables)

  last = periods.size - 1
  terms = periods[last].terms
  if index < last {
    same_watch_after_cut(periods[..last], index, at, timetables)
    same_recount_after_cut(
      periods[..last],
      index,
      at,
      terms.restarts,
      timetables,
      timetables.of(terms),
      timetables.of(terms),
    )
  } else {
    halves_make_a_whole(
      handed_over(periods[..last], terms, timetables),
      periods[last],
      at,
      timetables.of(terms),
    )
  }
}

proof fn same_recount_after_cut(
  periods: [Period],
  index: Int,
  at: Moment,
  restarts: Int,
  timetables: Timetables,
  earlier: Timetable,
  hours: Timetable,
) {
  spec cut = cut_at(periods, index, at)

  require 0 <= index < periods.size, periods[index].from <= at <= periods[index].to

  claim counted_within(cut, restarts, timetables, earlier, hours)
    == counted_within(periods, restarts, timetables, earlier, hours)
  claim used_within(cut, restarts, timetables, hours)
    == used_within(periods, restarts, timetables, hours)

  (last, period) = (periods.size - 1, periods[index])
  shared_time_adds_up(timetables.of(period.terms), earlier, hours, period.from, at, period.to)
  shared_time_adds_up(timetables.of(period.terms), hours, hours, period.from, at, period.to)
  if index < last {
    same_recount_after_cut(
      periods[..last],
      index,
      at,
      restarts,
      timetables,
      timetables.of(periods[last].terms),
      hours,
    )
  }
}

pub proof fn halves_make_a_whole(
  watch: Stopwatch,
  period: Period,
  at: Moment,
  timetable: Timetable,
) {
  require period.from <= at <= period.to
  claim watch
      .through(Period { ..period, to: at }, timetable)
      .through(Period { ..period, from: at }, timetable)
    == watch.through(period, timetable)

  period_settles(watch, Period { ..period, to: at }, timetable)

  // A breach in the second half falls at the same moment, since open time adds up across the cut.
  prove every moment: Moment {
    if at <= moment {
      timetable.open_time(period.from, moment)
        == timetable.open_time(period.from, at) + timetable.open_time(at, moment)
    }
  }
}
