// Why a pause never brings the due moment closer, for periods on the same timetables.

import ../src/history { Period, is_history }
import ../src/report { report_on }
import ../src/recount { recounted }
import ../src/rule_hours { Timetables }
import ../src/stopwatch { Stopwatch, due_after, handed_over, watch_after }
import ../src/timetable { Timetable, shared_time_adds_up }

// Having no due moment is later than having any.
pub spec fn is_no_later(due: Moment?, other: Moment?) -> Bool {
  limit = other else return true
  due is some(moment) and moment <= limit
}

// Whether `slower` is the same history, except that the clock may be stopped in more of its
// periods.
spec fn pauses_more(periods: [Period], slower: [Period]) -> Bool {
  periods.size == slower.size and every i in 0..periods.size { may_pause(periods[i], slower[i]) }
}

spec fn may_pause(period: Period, slower: Period) -> Bool {
  slower.from == period.from
    and slower.to == period.to
    and slower.terms.rule_index == period.terms.rule_index
    and slower.terms.recounts == period.terms.recounts
    and slower.terms.allowed == period.terms.allowed
    and slower.terms.restarts == period.terms.restarts
    and (slower.terms.is_paused or not period.terms.is_paused)
}

pub proof fn pausing_never_brings_due_closer(
  periods: [Period],
  slower: [Period],
  timetables: Timetables,
) {
  require is_history(periods), is_history(slower), pauses_more(periods, slower)
  claim if report_on(periods, timetables) returns usual
      and report_on(slower, timetables) returns paused {
    is_no_later(usual.due, paused.due)
  }

  last = periods[periods.size - 1]
  always_behind(periods, slower, timetables)
  behind_is_due_later(
    watch_after(periods, timetables),
    watch_after(slower, timetables),
    last.terms.allowed,
    last.to,
    timetables.of(last.terms),
  )
}

// What stays true of the two stopwatches: the slower has used no more time, and been overdue for no
// longer.
pub spec fn is_behind(watch: Stopwatch, slower: Stopwatch, now: Moment) -> Bool {
  slower.restarts == watch.restarts
    and slower.used <= watch.used
    and (watch.overdue_since else now) <= (slower.overdue_since else now) <= now
    and (slower.overdue_since is none or watch.overdue_since is not none)
}

proof fn always_behind(periods: [Period], slower: [Period], timetables: Timetables) {
  require is_history(periods), pauses_more(periods, slower)
  claim is_behind(
    watch_after(periods, timetables),
    watch_after(slower, timetables),
    periods[periods.size - 1].to,
  )

  last = periods.size - 1
  if last > 0 { always_behind(periods[..last], slower[..last], timetables) }
  terms = periods[last].terms
  recounts_less(periods[..last], slower[..last], terms.restarts, timetables, timetables.of(terms))
  stays_behind(
    handed_over(periods[..last], terms, timetables),
    handed_over(slower[..last], slower[last].terms, timetables),
    periods[last],
    slower[last],
    timetables.of(periods[last].terms),
  )
}

proof fn recounts_less(
  periods: [Period],
  slower: [Period],
  restarts: Int,
  timetables: Timetables,
  hours: Timetable,
) {
  require pauses_more(periods, slower)
  claim recounted(slower, restarts, timetables, hours)
    <= recounted(periods, restarts, timetables, hours)

  last = periods.size - 1
  if last >= 0 {
    recounts_less(periods[..last], slower[..last], restarts, timetables, hours)
  }
}

pub proof fn stays_behind(
  watch: Stopwatch,
  slower: Stopwatch,
  period: Period,
  paused: Period,
  timetable: Timetable,
) {
  require is_behind(watch, slower, period.from), may_pause(period, paused)
  claim is_behind(watch.through(period, timetable), slower.through(paused, timetable), period.to)
}

proof fn behind_is_due_later(
  watch: Stopwatch,
  slower: Stopwatch,
  allowed: Duration?,
  now: Moment,
  timetable: Timetable,
) {
  require is_behind(watch, slower, now)
  claim is_no_later(watch.due(allowed, now, timetable), slower.due(allowed, now, timetable))
}

// A new pause also cuts a period where it begins and ends. This shows that such a cut changes
// nothing by itself, so the law above covers a pause between any two moments.
pub proof fn a_cut_changes_nothing(
  periods: [Period],
  index: Int,
  at: Moment,
  timetables: Timetables,
) {
  require 0 <= index < periods.size, periods[index].from <= at <= periods[index].to
  claim due_after(cut_at(periods, index, at), timetables) == due_after(periods, timetables)

  same_watch_after_cut(periods, index, at, timetables)
}

spec fn cut_at(periods: [Period], index: Int, at: Moment) -> [Period] {
  require 0 <= index < periods.size, periods[index].from <= at <= periods[index].to

  halves = [Period { ..periods[index], to: at }, Period { ..periods[index], from: at }]
  periods[..index] + halves + periods[index + 1..]
}

proof fn same_watch_after_cut(periods: [Period], index: Int, at: Moment, timetables: Timetables) {
  require 0 <= index < periods.size, periods[index].from <= at <= periods[index].to
  claim watch_after(cut_at(periods, index, at), timetables) == watch_after(periods, timetables)

  last = periods.size - 1
  terms = periods[last].terms
  if index < last {
    same_watch_after_cut(periods[..last], index, at, timetables)
    same_recount_after_cut(
      periods[..last],
      index,
      at,
      terms.restarts,
      timetables,
      timetables.of(terms),
    )
  } else {
    halves_make_a_whole(
      handed_over(periods[..last], terms, timetables),
      periods[last],
      at,
      timetables.of(terms),
    )
  }
}

proof fn same_recount_after_cut(
  periods: [Period],
  index: Int,
  at: Moment,
  restarts: Int,
  timetables: Timetables,
  hours: Timetable,
) {
  require 0 <= index < periods.size, periods[index].from <= at <= periods[index].to
  claim recounted(cut_at(periods, index, at), restarts, timetables, hours)
    == recounted(periods, restarts, timetables, hours)

  period = periods[index]
  shared_time_adds_up(timetables.of(period.terms), hours, period.from, at, period.to)
}

pub proof fn halves_make_a_whole(
  watch: Stopwatch,
  period: Period,
  at: Moment,
  timetable: Timetable,
) {
  require period.from <= at <= period.to
  claim watch
      .through(Period { ..period, to: at }, timetable)
      .through(Period { ..period, from: at }, timetable)
    == watch.through(period, timetable)

  // A breach in the second half falls at the same moment, since open time adds up across the cut.
  prove every moment: Moment {
    if at <= moment {
      timetable.open_time(period.from, moment)
        == timetable.open_time(period.from, at) + timetable.open_time(at, moment)
    }
  }
}
