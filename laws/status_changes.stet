// Carries the lemmas in pauses.stet over to two lists of events that differ only in their changes
// of status. proved.stet has the law itself.

import ../src/event_order { by_time, filtering_keeps_order, happened, is_in_order, up_to }
import ../src/history { Case, Event, Period, Terms }
import ../src/history_spec { Outset }
import ../src/stopwatch { Stopwatch, watch_after }
import ../src/timetable { Timetable }
import ./pauses { halves_make_a_whole, is_behind, stays_behind }

// A case as far as it has got.
pub spec data Course { outset: Outset, events: List<Event> }

pub spec fn Course.is_up_to(self, now: Moment) -> Bool {
  @outset.opened <= now
    and is_in_order(@events)
    and every event in @events { @outset.opened <= event.at <= now }
}

pub spec fn Course.watch(self, now: Moment, timetable: Timetable) -> Stopwatch {
  watch_after(@outset.periods_after(@events, now), timetable)
}

pub spec fn Course.terms(self) -> Terms { @outset.terms_after(@events) }
pub spec fn Course.latest(self) -> Moment { @outset.latest(@events) }

pub spec fn Course.without_last(self) -> Course {
  Course { ..self, events: @events[..max(0, @events.size - 1)] }
}

pub spec fn Course.until(self, moment: Moment) -> Course {
  Course { ..self, events: up_to(@events, moment) }
}

spec fn Course.is_paused_at(self, moment: Moment) -> Bool {
  @outset.terms_after(up_to(@events, moment)).is_paused
}

spec fn Course.ends_in_status_at(self, moment: Moment) -> Bool {
  @events.last() is some(last) and last.at == moment and last.change is :status(_)
}

pub spec fn without_statuses(events: [Event]) -> [Event] {
  events.filter(event => event.change is not :status(_))
}

// Whether `slower` differs only in its statuses, and is paused whenever `usual` is.
pub spec fn is_paused_more(usual: Course, slower: Course, now: Moment) -> Bool {
  usual.is_up_to(now)
    and slower.is_up_to(now)
    and slower.outset == Outset { ..usual.outset, status: slower.outset.status }
    and without_statuses(slower.events) == without_statuses(usual.events)
    and every moment: Moment {
      if usual.outset.opened <= moment < now and usual.is_paused_at(moment) {
        slower.is_paused_at(moment)
      }
    }
}

// Goes back through both lists together, first to the latest event in either, and then past it.
pub proof fn pausing_keeps_behind(
  usual: Course,
  slower: Course,
  now: Moment,
  timetable: Timetable,
) {
  require is_paused_more(usual, slower, now)
  decreases (usual.events.size + slower.events.size, now.micros() - usual.outset.opened.micros())
  claim is_behind(usual.watch(now, timetable), slower.watch(now, timetable), now)

  same_allowance(usual, slower)
  from = max(usual.latest(), slower.latest())
  (period, paused) = (
    Period { from, to: now, terms: usual.terms() },
    Period { from, to: now, terms: slower.terms() },
  )
  if from < now {
    back_to_latest(usual, slower, now)
    pausing_keeps_behind(usual, slower, from, timetable)
    time_passes(usual, from, now, timetable)
    time_passes(slower, from, now, timetable)
    stays_behind(
      usual.watch(from, timetable),
      slower.watch(from, timetable),
      period,
      paused,
      timetable,
    )
  } else if usual.ends_in_status_at(now) {
    last_event_leaves_the_past(usual, now)
    status_leaves_the_watch(usual, now, timetable)
    pausing_keeps_behind(usual.without_last(), slower, now, timetable)
  } else if slower.ends_in_status_at(now) {
    last_event_leaves_the_past(slower, now)
    status_leaves_the_watch(slower, now, timetable)
    pausing_keeps_behind(usual, slower.without_last(), now, timetable)
  } else if usual.events.size + slower.events.size > 0 {
    back_past_a_shared_event(usual, slower, now)
    pausing_keeps_behind(usual.without_last(), slower.without_last(), now, timetable)
  }
}

proof fn back_to_latest(usual: Course, slower: Course, now: Moment) {
  spec from = max(usual.latest(), slower.latest())

  require is_paused_more(usual, slower, now), from < now

  claim is_paused_more(usual, slower, from)
  claim if usual.terms().is_paused { slower.terms().is_paused }

  prove up_to(usual.events, from) == usual.events
}

proof fn back_past_a_shared_event(usual: Course, slower: Course, now: Moment) {
  require is_paused_more(usual, slower, now), max(usual.latest(), slower.latest()) == now
  require not usual.ends_in_status_at(now), not slower.ends_in_status_at(now)
  require usual.events.size + slower.events.size > 0
  claim usual.events.last()?.at == now and slower.events.last()?.at == now
  claim is_paused_more(usual.without_last(), slower.without_last(), now)

  last_event_leaves_the_past(usual, now)
  last_event_leaves_the_past(slower, now)
}

proof fn last_event_leaves_the_past(course: Course, now: Moment) {
  spec shorter = course.without_last()

  require course.is_up_to(now), course.events.last()?.at == now

  claim shorter.is_up_to(now)
  claim without_statuses(course.events)
    == without_statuses(shorter.events)
      + if course.ends_in_status_at(now) { [] } else { [course.events[course.events.size - 1]] }
  claim every moment: Moment {
    if moment < now { shorter.is_paused_at(moment) == course.is_paused_at(moment) }
  }
}

pub proof fn time_passes(course: Course, from: Moment, to: Moment, timetable: Timetable) {
  require course.latest() <= from <= to
  claim course.watch(to, timetable)
    == course.watch(from, timetable).through(Period { from, to, terms: course.terms() }, timetable)

  count = course.events.size
  periods = course.outset.periods_after(course.events, to)
  prove course.outset.periods_after(course.events, from)[..count] == periods[..count]
  halves_make_a_whole(watch_after(periods[..count], timetable), periods[count], from, timetable)
}

pub proof fn status_leaves_the_watch(course: Course, now: Moment, timetable: Timetable) {
  require course.is_up_to(now), course.ends_in_status_at(now)
  claim course.watch(now, timetable) == course.without_last().watch(now, timetable)
  claim course.terms().allowed == course.without_last().terms().allowed

  same_allowance(course, course.without_last())
}

pub proof fn statuses_leave_the_order(case: Case, now: Moment) {
  claim without_statuses(happened(case, now)) == by_time(without_statuses(up_to(case.events, now)))

  filtering_keeps_order(case.events, event => event.at <= now)
  filtering_keeps_order(up_to(case.events, now), event => event.change is not :status(_))
}

pub proof fn same_allowance(one: Course, other: Course) {
  require other.outset == Outset { ..one.outset, status: other.outset.status }
  require without_statuses(one.events) == without_statuses(other.events)
  claim one.terms().allowed == other.terms().allowed
  claim one.terms().restarts == other.terms().restarts

  statuses_leave_the_allowance(one.outset, one.outset, one.events)
  statuses_leave_the_allowance(other.outset, one.outset, other.events)
}

proof fn statuses_leave_the_allowance(outset: Outset, other: Outset, events: [Event]) {
  spec kept = without_statuses(events)

  require outset.rules == other.rules, outset.facts == other.facts

  claim outset.rule_after(events) == other.rule_after(kept)
  claim outset.restarts_after(events) == other.restarts_after(kept)
  claim outset.extended_after(events) == other.extended_after(kept)

  statuses_leave_the_rule(outset, other, events)
  if events.last() is some(last) {
    earlier = events[..events.size - 1]
    statuses_leave_the_allowance(outset, other, earlier)
  }
}

proof fn statuses_leave_the_rule(outset: Outset, other: Outset, events: [Event]) {
  require outset.rules == other.rules, outset.facts == other.facts
  claim outset.rule_after(events) == other.rule_after(without_statuses(events))

  prove every name: Text {
    outset.fact_after(events, name) == other.fact_after(without_statuses(events), name)
  } by {
    statuses_leave_a_fact(outset, other, events, name)
  }
}

proof fn statuses_leave_a_fact(outset: Outset, other: Outset, events: [Event], name: Text) {
  require outset.facts == other.facts
  claim outset.fact_after(events, name) == other.fact_after(without_statuses(events), name)

  if events.last() is some(last) {
    earlier = events[..events.size - 1]
    statuses_leave_a_fact(outset, other, earlier, name)
  }
}
