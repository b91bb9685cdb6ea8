// Compares the due moments of two calls of `assess`, which each have a timetable of their own.

import ../src/history_spec { a_period_has_its_moments_terms }
import ../src/schedule { is_right_until, open_time_is_working_time }
import ../src/stopwatch { Stopwatch, due_after }
import ../src/timetable { Opening, Timetable }
import ./status_changes { Course, is_paused_more, pausing_keeps_behind, same_allowance }
import ./timetables { same_past }

// Whether `due` is the case's due moment as of `now`, on a timetable that's right as far as both.
pub spec fn is_due_at(
  course: Course,
  now: Moment,
  due: Moment,
  timetable: Timetable,
  schedule: [Opening],
) -> Bool {
  is_right_until(timetable, schedule, max(now, due))
    and due_after(course.outset.periods_after(course.events, now), timetable) == due
}

// Whether the due moment, as of `now`, is no later than `moment`. This looks no further than those.
spec fn is_due_by(
  watch: Stopwatch,
  allowed: Duration,
  now: Moment,
  moment: Moment,
  timetable: Timetable,
) -> Bool {
  if watch.overdue_since is some(since) { return since <= moment }
  now <= moment and watch.used.micros() + timetable.open_time(now, moment) >= allowed.micros()
}

pub proof fn slower_is_due_later(
  usual: Course,
  slower: Course,
  now: Moment,
  due: Moment,
  other_due: Moment,
  timetable: Timetable,
  other: Timetable,
  schedule: [Opening],
) {
  require is_paused_more(usual, slower, now)
  require is_due_at(usual, now, due, timetable, schedule),
    is_due_at(slower, now, other_due, other, schedule)
  claim due <= other_due

  // If the slower were due first, the usual one would be due by then too, on either timetable.
  if other_due < due {
    allowed = usual.terms().allowed
    same_allowance(usual, slower)
    due_is_the_first(slower.watch(now, other), allowed, now, other_due, other)
    pausing_keeps_behind(usual, slower, now, other)
    prove is_due_by(usual.watch(now, other), allowed, now, other_due, other)
    a_period_has_its_moments_terms(usual.outset, usual.events, now, now)
    same_past(usual.outset.periods_after(usual.events, now), timetable, other, schedule, now)
    open_time_is_working_time(timetable, schedule, now, other_due)
    open_time_is_working_time(other, schedule, now, other_due)
    due_is_the_first(usual.watch(now, timetable), allowed, now, other_due, timetable)
  }
}

proof fn due_is_the_first(
  watch: Stopwatch,
  allowed: Duration,
  now: Moment,
  moment: Moment,
  timetable: Timetable,
) {
  claim if watch.due(allowed, now, timetable) is some(due) {
    (due <= moment) == is_due_by(watch, allowed, now, moment, timetable)
  }
}
