// Carries the lemmas in pauses.stet over to two lists of events that differ only in their changes
// of status. proved.stet has the law itself.

import ../src/account
import ../src/event_order_spec {
  before_latest, by_time, earlier_than, filtering_keeps_order, happened, is_in_order,
  looking_back_past, up_to,
}
import ../src/history { Case, Event, Outset, Period, Terms, extended_at, is_history }
import ../src/recount { counted_within, is_recount, recounted, used_within }
import ../src/rule_hours { Schedules, Timetables }
import ../src/stopwatch { Stopwatch, handed_over, used_is_what_was_charged, watch_after }
import ../src/timetable { Timetable, more_teams_share_less, shared_time_adds_up }
import ./pauses {
  change_keeps_behind, halves_make_a_whole, is_behind, is_counted_less, is_recounted_less,
  is_same_allowance, stays_behind, watch_is_settled,
}

// A case as far as it has got.
pub spec data Course { outset: Outset, events: List<Event> }

pub spec fn Course.is_up_to(self, now: Moment) -> Bool {
  @outset.opened <= now
    and is_in_order(@events)
    and every event in @events { @outset.opened <= event.at <= now }
}

pub spec fn Course.periods(self, now: Moment) -> [Period] { @outset.periods_after(@events, now) }

pub spec fn Course.watch(self, now: Moment, timetables: Timetables) -> Stopwatch {
  watch_after(@periods(now), timetables)
}

pub spec fn Course.terms(self) -> Terms { @outset.terms_after(@events) }
pub spec fn Course.latest(self) -> Moment { @outset.latest(@events) }

pub spec fn Course.before(self, moment: Moment) -> Course {
  Course { ..self, events: earlier_than(@events, moment) }
}

pub spec fn Course.until(self, moment: Moment) -> Course {
  Course { ..self, events: up_to(@events, moment) }
}

spec fn Course.is_paused_at(self, moment: Moment) -> Bool {
  @outset.terms_after(up_to(@events, moment)).is_paused
}

pub spec fn without_statuses(events: [Event]) -> [Event] {
  events.filter(event => event.change is not :status(_))
}

// Whether `slower` differs only in its statuses, and is paused whenever `usual` is.
pub spec fn is_paused_more(usual: Course, slower: Course, now: Moment) -> Bool {
  usual.is_up_to(now)
    and slower.is_up_to(now)
    and identical(slower.outset, Outset { ..usual.outset, status: slower.outset.status })
    and without_statuses(slower.events) == without_statuses(usual.events)
    and every moment: Moment {
      if usual.outset.opened <= moment < now and usual.is_paused_at(moment) {
        slower.is_paused_at(moment)
      }
    }
}

// Goes back through both lists together, first to the latest event in either, and then past its
// moment.
pub proof fn pausing_keeps_behind(
  usual: Course,
  slower: Course,
  now: Moment,
  timetables: Timetables,
) {
  require is_paused_more(usual, slower, now)
  decreases (usual.events.size + slower.events.size, now.micros() - usual.outset.opened.micros())
  claim is_behind(usual.watch(now, timetables), slower.watch(now, timetables), now)

  same_allowance(usual, slower)
  from = max(usual.latest(), slower.latest())
  (period, paused) = (
    Period { from, to: now, terms: usual.terms() },
    Period { from, to: now, terms: slower.terms() },
  )
  if from < now {
    back_to_latest(usual, slower, now)
    pausing_keeps_behind(usual, slower, from, timetables)

    // Both then go through the same time, in which neither has an event.
    time_passes(usual, from, now, timetables)
    time_passes(slower, from, now, timetables)
    watch_is_settled(usual.periods(from), timetables)
    watch_is_settled(slower.periods(from), timetables)
    used_grows(usual, from, now, timetables)
    stays_behind(
      usual.watch(from, timetables),
      slower.watch(from, timetables),
      period,
      paused,
      timetables.of(usual.terms()),
    )
  } else if usual.events.size + slower.events.size > 0 {
    back_past_a_change(usual, slower, now)
    change_comes_into_force(usual, now, timetables)
    change_comes_into_force(slower, now, timetables)
    pausing_keeps_behind(usual.before(now), slower.before(now), now, timetables)

    terms = usual.terms()
    same_allowance(usual.before(now), slower.before(now))
    pausing_recounts_less(
      usual.before(now),
      slower.before(now),
      now,
      terms.restarts,
      timetables,
      timetables.of(terms),
      timetables.of(terms),
    )
    course_is_a_history(usual.before(now), now)
    course_is_a_history(slower.before(now), now)
    change_keeps_behind(
      usual.before(now).periods(now),
      slower.before(now).periods(now),
      terms,
      slower.terms(),
      timetables,
    )
  }
}

proof fn course_is_a_history(course: Course, now: Moment) {
  require course.is_up_to(now)
  decreases course.events.size
  claim is_history(course.periods(now))

  if course.events.last() is some(last) { course_is_a_history(course.before(last.at), last.at) }
}

proof fn used_grows(course: Course, from: Moment, to: Moment, timetables: Timetables) {
  require course.is_up_to(from), course.is_up_to(to), from <= to
  claim course.watch(to, timetables).used.micros()
    == course.watch(from, timetables).used.micros() + account.chargeable(
      Period { from, to, terms: course.terms() },
      timetables.of(course.terms()),
    )

  course_is_a_history(course, from)
  used_is_what_was_charged(course.periods(from), timetables)
  time_passes(course, from, to, timetables)
}

// Goes back through both lists in the same way.
proof fn pausing_recounts_less(
  usual: Course,
  slower: Course,
  now: Moment,
  restarts: Int,
  timetables: Timetables,
  earlier: Timetable,
  hours: Timetable,
) {
  require is_paused_more(usual, slower, now)
  decreases (usual.events.size + slower.events.size, now.micros() - usual.outset.opened.micros())
  claim is_counted_less(
    usual.periods(now),
    slower.periods(now),
    restarts,
    timetables,
    earlier,
    hours,
  )
  claim is_recounted_less(usual.periods(now), slower.periods(now), restarts, timetables, hours)

  same_allowance(usual, slower)
  from = max(usual.latest(), slower.latest())
  own = timetables.of(usual.terms())
  if from < now {
    back_to_latest(usual, slower, now)
    pausing_recounts_less(usual, slower, from, restarts, timetables, earlier, hours)
    recount_grows(usual, from, now, restarts, timetables, earlier, hours)
    recount_grows(slower, from, now, restarts, timetables, earlier, hours)
    more_teams_share_less(own, [hours], [earlier, hours], from, now)
  } else if usual.events.size + slower.events.size > 0 {
    back_past_a_change(usual, slower, now)
    same_allowance(usual.before(now), slower.before(now))
    change_takes_no_time(usual, now, restarts, timetables, earlier, hours)
    change_takes_no_time(slower, now, restarts, timetables, earlier, hours)
    pausing_recounts_less(
      usual.before(now),
      slower.before(now),
      now,
      restarts,
      timetables,
      earlier,
      hours,
    )
    pausing_recounts_less(
      usual.before(now),
      slower.before(now),
      now,
      restarts,
      timetables,
      own,
      hours,
    )
  }
}

proof fn recount_grows(
  course: Course,
  from: Moment,
  to: Moment,
  restarts: Int,
  timetables: Timetables,
  earlier: Timetable,
  hours: Timetable,
) {
  spec own = timetables.of(course.terms())
  spec is_counted = course.terms().restarts == restarts and not course.terms().is_paused
  spec gained = if is_counted { own.shared_time([hours], from, to) } else { 0 }

  require course.latest() <= from <= to

  claim recounted(course.periods(to), restarts, timetables, hours)
    == recounted(course.periods(from), restarts, timetables, hours) + gained
  claim used_within(course.periods(to), restarts, timetables, hours)
    == used_within(course.periods(from), restarts, timetables, hours) + gained
  claim counted_within(course.periods(to), restarts, timetables, [earlier, hours])
    == counted_within(course.periods(from), restarts, timetables, [earlier, hours])
      + if is_counted { own.shared_time([earlier, hours], from, to) } else { 0 }

  shared_time_adds_up(own, [hours], course.latest(), from, to)
  shared_time_adds_up(own, [earlier, hours], course.latest(), from, to)
}

proof fn change_takes_no_time(
  course: Course,
  now: Moment,
  restarts: Int,
  timetables: Timetables,
  earlier: Timetable,
  hours: Timetable,
) {
  spec before = course.before(now).periods(now)

  require course.is_up_to(now)

  claim recounted(course.periods(now), restarts, timetables, hours)
    == recounted(before, restarts, timetables, hours)
  claim counted_within(course.periods(now), restarts, timetables, [earlier, hours])
    == counted_within(before, restarts, timetables, [earlier, hours])
  claim used_within(course.periods(now), restarts, timetables, hours)
    == if is_recount(course.before(now).terms(), course.terms()) {
      counted_within(before, restarts, timetables, [timetables.of(course.terms()), hours])
    } else {
      used_within(before, restarts, timetables, hours)
    }

  if course.events.last()?.at != now { prove course.before(now).events == course.events }
}

proof fn back_to_latest(usual: Course, slower: Course, now: Moment) {
  spec from = max(usual.latest(), slower.latest())

  require is_paused_more(usual, slower, now), from < now

  claim is_paused_more(usual, slower, from)
  claim if usual.terms().is_paused { slower.terms().is_paused }

  prove up_to(usual.events, from) == usual.events
}

proof fn back_past_a_change(usual: Course, slower: Course, now: Moment) {
  require is_paused_more(usual, slower, now)
  claim is_paused_more(usual.before(now), slower.before(now), now)

  change_leaves_the_past(usual, now)
  change_leaves_the_past(slower, now)
}

pub proof fn change_leaves_the_past(course: Course, now: Moment) {
  spec shorter = course.before(now)

  require course.is_up_to(now)

  claim shorter.is_up_to(now) and shorter.events.size <= course.events.size
  claim if course.events.last()?.at == now { shorter.events.size < course.events.size }
  claim without_statuses(shorter.events) == earlier_than(without_statuses(course.events), now)
  claim every moment: Moment {
    if moment < now {
      up_to(shorter.events, moment) == up_to(course.events, moment)
    }
  } by {
    looking_back_past(course.events, now, moment)
  }

  statuses_leave_the_past(course.events, now)
}

proof fn change_comes_into_force(course: Course, now: Moment, timetables: Timetables) {
  require course.is_up_to(now)
  claim course.watch(now, timetables)
    == handed_over(course.before(now).periods(now), course.terms(), timetables)
      .under(course.terms())

  watch_is_settled(course.periods(now), timetables)
  if course.events.last()?.at != now { prove course.before(now).events == course.events }
}

pub proof fn time_passes(course: Course, from: Moment, to: Moment, timetables: Timetables) {
  require course.latest() <= from <= to
  claim course.watch(to, timetables) == course.watch(from, timetables)
    .through(Period { from, to, terms: course.terms() }, timetables.of(course.terms()))

  periods = course.outset.periods_after(course.events, to)
  count = periods.size - 1
  halves_make_a_whole(
    handed_over(periods[..count], course.terms(), timetables),
    periods[count],
    from,
    timetables.of(course.terms()),
  )
}

pub proof fn statuses_leave_the_watch(course: Course, now: Moment, timetables: Timetables) {
  require course.is_up_to(now)
  require every event in course.events { event.at < now or event.change is :status(_) }
  claim course.watch(now, timetables).started(course.terms())
    == course.before(now).watch(now, timetables).started(course.terms())
  claim is_same_allowance(course.terms(), course.before(now).terms())

  change_comes_into_force(course, now, timetables)
  watch_is_settled(course.before(now).periods(now), timetables)
  change_leaves_the_past(course, now)
  filter_all(without_statuses(course.events), event => event.at < now)
  same_allowance(course, course.before(now))
}

pub proof fn statuses_leave_the_order(case: Case, now: Moment) {
  claim without_statuses(happened(case, now)) == by_time(without_statuses(up_to(case.events, now)))

  filtering_keeps_order(case.events, event => event.at <= now)
  filtering_keeps_order(up_to(case.events, now), event => event.change is not :status(_))
}

proof fn statuses_leave_the_past(events: [Event], now: Moment) {
  claim without_statuses(earlier_than(events, now)) == earlier_than(without_statuses(events), now)

  if events.size > 0 { statuses_leave_the_past(events[..events.size - 1], now) }
}

pub proof fn same_allowance(one: Course, other: Course) {
  require identical(other.outset, Outset { ..one.outset, status: other.outset.status })
  require is_in_order(one.events), is_in_order(other.events)
  require without_statuses(one.events) == without_statuses(other.events)
  claim is_same_allowance(one.terms(), other.terms())

  statuses_leave_the_allowance(one.outset, one.outset, one.events)
  statuses_leave_the_allowance(other.outset, one.outset, other.events)
}

proof fn statuses_leave_the_allowance(outset: Outset, other: Outset, events: [Event]) {
  spec kept = without_statuses(events)

  require identical(outset.rules, other.rules), outset.facts == other.facts, is_in_order(events)
  decreases events.size

  claim outset.rule_after(events) == other.rule_after(kept)
  claim outset.restarts_after(events) == other.restarts_after(kept)
  claim outset.extended_after(events) == other.extended_after(kept)

  statuses_leave_the_rule(outset, other, events)
  if events.last() is some(last) {
    earlier = before_latest(events)
    statuses_leave_the_allowance(outset, other, earlier)
    statuses_leave_the_rule(outset, other, earlier)
    statuses_leave_the_past(events, last.at)
    prove extended_at(events, last.at) == extended_at(kept, last.at)
    prove is_in_order(kept) and every event in kept { event.at <= last.at }
    if kept.last()?.at != last.at {
      prove every event in kept { event.at < last.at }
      prove earlier_than(kept, last.at) == kept and extended_at(kept, last.at) == 0
    }
  }
}

// A case comes to the same rules whatever its statuses, so it needs the same timetables.
pub proof fn statuses_need_no_more(
  course: Course,
  plain: Course,
  now: Moment,
  later: Moment,
  timetables: Timetables,
  schedules: Schedules,
  end: Moment,
) {
  require identical(plain.outset, Outset { ..course.outset, status: plain.outset.status })
  require is_in_order(course.events), plain.events == without_statuses(course.events)
  decreases course.events.size
  claim timetables.are_right_for(course.periods(now), schedules, end)
    == timetables.are_right_for(plain.periods(later), schedules, end)

  statuses_leave_the_allowance(course.outset, plain.outset, course.events)
  if course.events.last() is some(last) {
    statuses_leave_the_past(course.events, last.at)
    prove is_in_order(plain.events) and every event in plain.events { event.at <= last.at }
    if plain.events.last()?.at == last.at {
      statuses_need_no_more(
        course.before(last.at),
        plain.before(last.at),
        last.at,
        last.at,
        timetables,
        schedules,
        end,
      )
    } else {
      prove every event in plain.events { event.at < last.at }
      prove earlier_than(plain.events, last.at) == plain.events
      statuses_need_no_more(
        course.before(last.at),
        plain,
        last.at,
        later,
        timetables,
        schedules,
        end,
      )
    }
  }
}

proof fn statuses_leave_the_rule(outset: Outset, other: Outset, events: [Event]) {
  require identical(outset.rules, other.rules), outset.facts == other.facts
  claim outset.first_fit_after(events) == other.first_fit_after(without_statuses(events))

  prove every name: Text {
    outset.facts_after(events).get(name) == other.facts_after(without_statuses(events)).get(name)
  } by {
    statuses_leave_a_fact(outset, other, events, name)
  }
}

proof fn statuses_leave_a_fact(outset: Outset, other: Outset, events: [Event], name: Text) {
  require outset.facts == other.facts
  claim outset.facts_after(events).get(name)
    == other.facts_after(without_statuses(events)).get(name)

  if events.last() is some(last) {
    earlier = events[..events.size - 1]
    statuses_leave_a_fact(outset, other, earlier, name)
  }
}
