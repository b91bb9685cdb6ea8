// Compares the due moments of two calls of `assess`, which each have a timetable of their own.

import ../src/history { Period }
import ../src/history_spec { a_period_has_its_moments_terms }
import ../src/schedule { can_settle, is_open_or_closing, open_time_is_working_time }
import ../src/stopwatch { Stopwatch, a_delay_begins_in_working_hours, due_after }
import ../src/timetable { Opening, Timetable, open_time_adds_up }
import ./pauses { is_no_later }
import ./status_changes {
  Course, change_leaves_the_past, is_paused_more, pausing_keeps_behind, same_allowance,
  statuses_leave_the_watch, time_passes,
}
import ./timetables { same_past }

// Whether `due` is the case's due moment as of `now`, on a timetable that's right as far as both.
pub spec fn is_due_at(
  course: Course,
  now: Moment,
  due: Moment?,
  timetable: Timetable,
  schedule: [Opening],
) -> Bool {
  can_settle(timetable, schedule, now, course.terms().allowed, due)
    and due_after(course.outset.periods_after(course.events, now), timetable) == due
}

// Whether nothing but the status changes between two moments.
pub spec fn only_waits(course: Course, now: Moment, later: Moment) -> Bool {
  course.outset.opened <= now <= later
    and course.is_up_to(later)
    and every event in course.events { event.at <= now or event.change is :status(_) }
}

// Whether the due moment, as of `now`, is no later than this moment of working hours. This looks no
// further than those.
spec fn is_due_by(
  watch: Stopwatch,
  allowed: Duration?,
  now: Moment,
  moment: Moment,
  timetable: Timetable,
) -> Bool {
  if watch.overdue_since is some(since) { return since <= moment }
  watch.is_spent_by(allowed, now, moment, timetable)
}

pub proof fn slower_is_due_later(
  usual: Course,
  slower: Course,
  now: Moment,
  later: Moment,
  due: Moment?,
  slower_due: Moment?,
  timetable: Timetable,
  other: Timetable,
  schedule: [Opening],
) {
  require is_paused_more(usual, slower.until(now), now), only_waits(slower, now, later)
  require is_due_at(usual, now, due, timetable, schedule)
  require is_due_at(slower, later, slower_due, other, schedule)
  claim is_no_later(due, slower_due)

  // If the slower were due first, the usual one would be due by then too, on either timetable.
  if slower_due is some(other_due) and not is_no_later(due, other_due) {
    allowed = usual.terms().allowed
    same_allowance(usual, slower.until(now))
    a_delay_begins_in_working_hours(slower.outset.periods_after(slower.events, later), other)
    prove other.is_open_or_closing(other_due)
    prove is_open_or_closing(schedule, other_due)
    due_is_the_first(slower.watch(later, other), allowed, later, other_due, other)
    waiting_never_brings_due_closer(slower, now, later, other_due, other)
    pausing_keeps_behind(usual, slower.until(now), now, other)
    prove is_due_by(usual.watch(now, other), allowed, now, other_due, other)
    a_period_has_its_moments_terms(usual.outset, usual.events, now, now)
    same_past(usual.outset.periods_after(usual.events, now), timetable, other, schedule, now)
    open_time_is_working_time(timetable, schedule, now, other_due)
    open_time_is_working_time(other, schedule, now, other_due)
    prove timetable.is_open_or_closing(other_due)
    due_is_the_first(usual.watch(now, timetable), allowed, now, other_due, timetable)
  }
}

proof fn due_is_the_first(
  watch: Stopwatch,
  allowed: Duration?,
  now: Moment,
  moment: Moment,
  timetable: Timetable,
) {
  require timetable.is_open_or_closing(moment)
  claim is_no_later(watch.due(allowed, now, timetable), moment)
    == is_due_by(watch, allowed, now, moment, timetable)
}

proof fn waiting_never_brings_due_closer(
  course: Course,
  now: Moment,
  later: Moment,
  moment: Moment,
  timetable: Timetable,
) {
  spec allowed = course.terms().allowed

  require only_waits(course, now, later)
  decreases course.events.size

  claim course.until(now).terms().allowed == allowed
  claim if is_due_by(course.watch(later, timetable), allowed, later, moment, timetable) {
    is_due_by(course.until(now).watch(now, timetable), allowed, now, moment, timetable)
  }

  from = max(course.latest(), now)
  time_passes(course, from, later, timetable)
  due_by_before_a_period(
    course.watch(from, timetable),
    Period { from, to: later, terms: course.terms() },
    moment,
    timetable,
  )
  if from > now {
    change_leaves_the_past(course, from)
    statuses_leave_the_watch(course, from, timetable)
    waiting_never_brings_due_closer(course.before(from), now, from, moment, timetable)
  } else {
    prove course.until(now).events == course.events
  }
}

proof fn due_by_before_a_period(
  watch: Stopwatch,
  period: Period,
  moment: Moment,
  timetable: Timetable,
) {
  spec allowed = period.terms.allowed

  require watch.under(period.terms) == watch

  claim if is_due_by(watch.through(period, timetable), allowed, period.to, moment, timetable) {
    is_due_by(watch, allowed, period.from, moment, timetable)
  }

  if period.to <= moment { open_time_adds_up(timetable, period.from, period.to, moment) }
}
