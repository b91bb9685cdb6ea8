// Compares the due moments of two calls of `assess`, which each have timetables of their own.

import ../src/event_order_spec { up_to }
import ../src/history { Event, Period, Terms, a_period_has_its_moments_terms }
import ../src/rule_hours { Schedules, Timetables }
import ../src/schedule_spec { can_settle, is_open_or_closing, open_time_is_working_time }
import ../src/stopwatch { Stopwatch, due_after }
import ../src/timetable { Timetable, open_time_adds_up }
import ./pauses { behind_has_more_left, is_no_later, is_same_allowance, watch_is_settled }
import ./status_changes {
  Course, change_leaves_the_past, is_paused_more, pausing_keeps_behind, same_allowance,
  statuses_leave_the_watch, statuses_need_no_more, time_passes, without_statuses,
}
import ./timetables { same_past }

// Whether `due` is the case's due moment as of `now`, on timetables that are right as far as both.
pub spec fn is_due_at(
  course: Course,
  now: Moment,
  due: Moment?,
  timetables: Timetables,
  schedules: Schedules,
) -> Bool {
  terms = course.terms()
  timetables.are_right_for(course.periods(now), schedules, now)
    and can_settle(timetables.of(terms), schedules.of(terms), now, terms.allowed, due)
    and due_after(course.periods(now), timetables) == due
}

// Whether nothing but the status changes between two moments.
pub spec fn only_waits(course: Course, now: Moment, later: Moment) -> Bool {
  course.outset.opened <= now <= later
    and course.is_up_to(later)
    and every event in course.events { event.at <= now or event.change is :status(_) }
}

// Whether the case has been overdue since this moment, or else it's one of working hours at which
// there's no time left, if the clock runs from `now` on. This looks no further than those.
spec fn is_out_of_time_at(
  watch: Stopwatch,
  terms: Terms,
  now: Moment,
  moment: Moment,
  timetable: Timetable,
) -> Bool {
  if watch.overdue_since is some(since) { return since == moment }
  timetable.is_open_or_closing(moment)
    and watch.is_spent_by(watch.started(terms).allowed(terms), now, moment, timetable)
}

pub proof fn slower_is_due_later(
  usual: Course,
  slower: Course,
  now: Moment,
  later: Moment,
  due: Moment?,
  slower_due: Moment?,
  timetables: Timetables,
  others: Timetables,
  schedules: Schedules,
) {
  require is_paused_more(usual, slower.until(now), now), only_waits(slower, now, later)
  require is_due_at(usual, now, due, timetables, schedules)
  require is_due_at(slower, later, slower_due, others, schedules)
  claim is_no_later(due, slower_due)

  // If the slower were due first, the usual one would be due by then too, on either's timetables.
  if slower_due is some(other_due) and not is_no_later(due, other_due) {
    terms = usual.terms()
    (timetable, other, schedule) = (timetables.of(terms), others.of(terms), schedules.of(terms))
    same_allowance(usual, slower.until(now))
    waiting_never_brings_due_closer(slower, now, later, other_due, others)
    prove is_out_of_time_at(slower.watch(later, others), terms, later, other_due, other)
    pausing_keeps_behind(usual, slower.until(now), now, others)
    watch_is_settled(usual.periods(now), others)
    behind_has_more_left(usual.watch(now, others), slower.until(now).watch(now, others), terms, now)
    same_rules(usual, slower, now, later, others, schedules)
    a_period_has_its_moments_terms(usual.outset, usual.events, now, now)
    same_past(usual.periods(now), timetables, others, schedules, now)
    if usual.watch(now, others).overdue_since is none {
      prove is_out_of_time_at(usual.watch(now, others), terms, now, other_due, other)
      prove is_open_or_closing(schedule, other_due)
      open_time_is_working_time(timetable, schedule, now, other_due)
      open_time_is_working_time(other, schedule, now, other_due)
      prove timetable.is_open_or_closing(other_due)
    }
  }
}

proof fn same_rules(
  usual: Course,
  slower: Course,
  now: Moment,
  later: Moment,
  timetables: Timetables,
  schedules: Schedules,
) {
  require is_paused_more(usual, slower.until(now), now), only_waits(slower, now, later)
  require timetables.are_right_for(slower.periods(later), schedules, later)
  claim timetables.are_right_for(usual.periods(now), schedules, now)

  plain = Course { ..usual, events: without_statuses(usual.events) }
  later_statuses_are_left_out(slower.events, now)
  statuses_need_no_more(usual, plain, now, now, timetables, schedules, now)
  statuses_need_no_more(slower, plain, later, now, timetables, schedules, now)
}

proof fn later_statuses_are_left_out(events: [Event], now: Moment) {
  require every event in events { event.at <= now or event.change is :status(_) }
  claim without_statuses(up_to(events, now)) == without_statuses(events)

  if events.size > 0 { later_statuses_are_left_out(events[..events.size - 1], now) }
}

proof fn waiting_never_brings_due_closer(
  course: Course,
  now: Moment,
  later: Moment,
  moment: Moment,
  timetables: Timetables,
) {
  spec terms = course.terms()
  spec timetable = timetables.of(course.terms())

  require only_waits(course, now, later)
  decreases course.events.size

  claim is_same_allowance(course.until(now).terms(), terms)
  claim if is_out_of_time_at(course.watch(later, timetables), terms, later, moment, timetable) {
    is_out_of_time_at(course.until(now).watch(now, timetables), terms, now, moment, timetable)
  }

  from = max(course.latest(), now)
  time_passes(course, from, later, timetables)
  out_of_time_before_a_period(
    course.watch(from, timetables),
    Period { from, to: later, terms: course.terms() },
    moment,
    timetable,
  )
  if from > now {
    change_leaves_the_past(course, from)
    statuses_leave_the_watch(course, from, timetables)
    waiting_never_brings_due_closer(course.before(from), now, from, moment, timetables)
  } else {
    prove course.until(now).events == course.events
  }
}

proof fn out_of_time_before_a_period(
  watch: Stopwatch,
  period: Period,
  moment: Moment,
  timetable: Timetable,
) {
  require watch.under(period.terms) == watch
  claim if is_out_of_time_at(
    watch.through(period, timetable),
    period.terms,
    period.to,
    moment,
    timetable,
  ) {
    is_out_of_time_at(watch, period.terms, period.from, moment, timetable)
  }

  // The time that the period uses is no longer there to be used after it.
  if period.to <= moment { open_time_adds_up(timetable, period.from, period.to, moment) }
}
