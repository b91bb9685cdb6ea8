// What graces add to a case's time, and when it's overdue, written for claims. Each is defined in
// terms of the other. It shares no steps with grace.stet or stopwatch.stet.

import ./account { chargeable }
import ./history { Period, Terms, as_duration, is_history }
import ./recount { used_after, used_on_entry, used_within, used_within_is_used }
import ./rule_hours { Timetables }
import ./rules { is_grace_within }
import ./stopwatch { handed_over, overdue_means_breached, used_is_what_was_charged, watch_after }

// The microseconds that graces have given, and how many of those have been spent.
pub spec data Graced { given: Int, spent: Int }

spec fn allowed_with(graced: Graced, terms: Terms) -> Duration? {
  terms.allowed.map(time => time + as_duration(graced.given))
}

pub spec fn allowed_after(periods: [Period], timetables: Timetables) -> Duration? {
  last = try periods.last()
  allowed_with(grace_after(periods, timetables), last.terms)
}

// The time allowed if the clock runs from the end of these periods on.
pub spec fn allowed_if_running(periods: [Period], timetables: Timetables) -> Duration? {
  last = try periods.last()
  graced = grace_after(periods, timetables)
  if not ends_in_pause(periods) or is_overdue_after(periods, timetables) {
    return allowed_with(graced, last.terms)
  }

  given = max(graced.given, shortfall(used_after(periods, timetables), last.terms))
  allowed_with(Graced { ..graced, given }, last.terms)
}

// Counted time comes out of a grace first, until the case has no time left.
pub spec fn grace_after(periods: [Period], timetables: Timetables) -> Graced {
  decreases (periods.size, 0)

  last = periods.last() else return Graced { given: 0, spent: 0 }
  earlier = periods[..periods.size - 1]
  entered = grace_on_entry(earlier, last.terms, timetables)
  counted = chargeable(last, timetables.of(last.terms))
  in_time = max(0, min(counted, time_left(earlier, last.terms, timetables) else counted))
  Graced { ..entered, spent: min(entered.given, entered.spent + in_time) }
}

// A case gets its grace when its clock starts again, unless it's still overdue.
spec fn grace_on_entry(earlier: [Period], terms: Terms, timetables: Timetables) -> Graced {
  decreases (earlier.size, 5)

  carried = grace_carried(earlier, terms, timetables)
  if terms.is_paused or not ends_in_pause(earlier) { return carried }
  if is_overdue_after(earlier, timetables) and leaves_no_time(earlier, terms, timetables) {
    return carried
  }

  given = max(carried.given, shortfall(used_on_entry(earlier, terms, timetables), terms))
  Graced { ..carried, given }
}

// What's kept of earlier graces when these terms come into force. A restart keeps nothing, and a
// recount takes off the used time that's outside its hours. What isn't spent is kept as far as it's
// needed, but not by an overdue case that changes rule.
pub spec fn grace_carried(earlier: [Period], terms: Terms, timetables: Timetables) -> Graced {
  decreases (earlier.size, 3)

  previous = earlier.last() else return Graced { given: 0, spent: 0 }
  if terms.restarts != previous.terms.restarts { return Graced { given: 0, spent: 0 } }

  used = used_on_entry(earlier, terms, timetables)
  lost = if terms.recounts and terms.rule_index != previous.terms.rule_index {
    used_after(earlier, timetables)
      - used_within(earlier, terms.restarts, timetables, timetables.of(terms))
  } else {
    0
  }

  before = grace_after(earlier, timetables)
  spent = max(0, before.spent - lost)
  if terms.rule_index != previous.terms.rule_index and is_overdue_after(earlier, timetables) {
    return Graced { given: spent, spent }
  }

  Graced { given: max(spent, min(before.given - lost, shortfall(used, terms))), spent }
}

// The microseconds by which the case's own time falls short of leaving it its rule's grace.
spec fn shortfall(used: Int, terms: Terms) -> Int {
  allowed = terms.allowed else return 0
  if terms.grace <= 0s { return 0 }
  as_duration(used + terms.grace.micros() - allowed.micros()).micros()
}

// Whether `since` is in the first period that the case has been late since, or is none if there's
// no such period. So a delay is never missed, and never begins again while it lasts.
pub spec fn is_start_of_delay(since: Moment?, periods: [Period], timetables: Timetables) -> Bool {
  due = since
    else return every start in 0..periods.size { not is_late_since(periods, start, timetables) }
  (any start in 0..periods.size {
    is_late_since(periods, start, timetables) and periods[start].from <= due
  })
    and every start in 0..periods.size {
      if is_late_since(periods, start, timetables) { due < periods[start].to }
    }
}

// Whether the clock ran on with no time left in this period's working hours, and no change since
// has left any. A new grace doesn't count for that.
spec fn is_late_since(periods: [Period], start: Int, timetables: Timetables) -> Bool {
  decreases (periods.size, 0)

  0 <= start < periods.size
    and runs_late(periods[..start], periods[start], timetables)
    and every later in start + 1..periods.size {
      leaves_no_time(periods[..later], periods[later].terms, timetables)
    }
}

spec fn runs_late(earlier: [Period], period: Period, timetables: Timetables) -> Bool {
  decreases (earlier.size, 7)

  not period.terms.is_paused
    and time_left(earlier, period.terms, timetables) is some(left)
    and any moment: Moment {
      period.from <= moment < period.to
        and timetables.of(period.terms).is_open_or_closing(moment)
        and left <= timetables.of(period.terms).open_time(period.from, moment)
    }
}

// The microseconds that a case has left when these terms come into force, if it has a deadline.
spec fn time_left(earlier: [Period], terms: Terms, timetables: Timetables) -> Int? {
  decreases (earlier.size, 6)

  allowed = try allowed_with(grace_on_entry(earlier, terms, timetables), terms)
  allowed.micros() - used_on_entry(earlier, terms, timetables)
}

// Whether the change to these terms leaves a case no time, before any new grace.
spec fn leaves_no_time(earlier: [Period], terms: Terms, timetables: Timetables) -> Bool {
  decreases (earlier.size, 4)

  allowed_with(grace_carried(earlier, terms, timetables), terms) is some(allowed)
    and allowed.micros() <= used_on_entry(earlier, terms, timetables)
}

spec fn is_overdue_after(periods: [Period], timetables: Timetables) -> Bool {
  decreases (periods.size, 1)

  any start in 0..periods.size { is_late_since(periods, start, timetables) }
}

// Whether the clock was stopped in the last of these periods that took any time.
pub spec fn ends_in_pause(periods: [Period]) -> Bool {
  last = periods.last() else return false
  if last.from < last.to {
    last.terms.is_paused
  } else {
    ends_in_pause(periods[..periods.size - 1])
  }
}

pub proof fn a_pause_reaches_the_end(periods: [Period]) {
  spec end = periods[periods.size - 1].to

  require is_history(periods)

  claim every period in periods { periods[0].from <= period.from }
  claim if periods[0].from == end {
    not ends_in_pause(periods)
  } else {
    any period in periods {
      period.from < end and period.to == end and period.terms.is_paused == ends_in_pause(periods)
    }
  }

  if periods.size > 1 { a_pause_reaches_the_end(periods[..periods.size - 1]) }
}

// The stopwatch's delays follow the definitions above.
pub proof fn overdue_means_late(periods: [Period], timetables: Timetables) {
  spec earlier = periods[..periods.size - 1]
  spec last = periods[periods.size - 1]

  require is_history(periods)
  decreases (periods.size, 1)

  claim is_start_of_delay(watch_after(periods, timetables).overdue_since, periods, timetables)

  if periods.size > 1 {
    overdue_means_late(earlier, timetables)
    used_is_what_was_charged(earlier, timetables)
    overdue_means_breached(earlier, timetables)
  }

  grace_is_right(periods, timetables)

  // An earlier delay goes on just if the last change leaves no time.
  prove every start in 0..earlier.size {
    is_late_since(periods, start, timetables)
      == (is_late_since(earlier, start, timetables)
        and leaves_no_time(earlier, last.terms, timetables))
  }
}

// So do its graces.
pub proof fn grace_is_right(periods: [Period], timetables: Timetables) {
  spec earlier = periods[..periods.size - 1]
  spec terms = periods[periods.size - 1].terms
  spec handed = handed_over(earlier, terms, timetables)
  spec watch = watch_after(periods, timetables)

  require is_history(periods)
  decreases (periods.size, 0)

  claim watch.was_paused == ends_in_pause(periods)
  claim watch.grace.given.micros() == grace_after(periods, timetables).given
  claim watch.grace.spent.micros() == grace_after(periods, timetables).spent
  claim handed.under(terms).allowed(terms)
    == allowed_with(grace_on_entry(earlier, terms, timetables), terms)
  claim handed.under(terms).overdue_since
    == if leaves_no_time(earlier, terms, timetables) { handed.overdue_since } else { none }

  used_is_what_was_charged(periods, timetables)
  if periods.size > 1 {
    grace_is_right(earlier, timetables)
    overdue_means_late(earlier, timetables)
    used_is_what_was_charged(earlier, timetables)
    used_within_is_used(earlier, timetables, timetables.of(terms))
    prove (handed.overdue_since is not none) == is_overdue_after(earlier, timetables)
  }

  carried = handed.under(Terms { ..terms, is_paused: true }).grace
  prove carried.spent.micros() == grace_carried(earlier, terms, timetables).spent
  prove carried.given.micros() == grace_carried(earlier, terms, timetables).given
  prove handed.under(terms).grace.given.micros() == grace_on_entry(earlier, terms, timetables).given
}

// A clock that's running has had its grace, and no case is given more than it has used.
pub proof fn grace_is_a_floor(periods: [Period], timetables: Timetables) {
  spec terms = periods[periods.size - 1].terms
  spec watch = watch_after(periods, timetables)

  require is_history(periods)

  claim if not terms.is_paused { watch.started(terms) == watch }
  claim watch.grace.spent <= watch.used
  claim if is_grace_within(terms.grace, terms.allowed) { watch.grace.given <= watch.used }

  used_is_what_was_charged(periods, timetables)
  if periods.size > 1 {
    grace_is_a_floor(periods[..periods.size - 1], timetables)
    recount.a_recount_finds_what_was_used(
      periods[..periods.size - 1],
      terms.restarts,
      timetables,
      timetables.of(terms),
    )
    used_is_what_was_charged(periods[..periods.size - 1], timetables)
  }
}

pub proof fn no_grace_gives_nothing(periods: [Period], timetables: Timetables) {
  spec is_never_paused = every period in periods {
    not period.terms.is_paused or period.from == period.to
  }

  require is_history(periods)

  claim if is_never_paused { not ends_in_pause(periods) }
  claim if is_never_paused or every period in periods { period.terms.grace == 0s } {
    grace_after(periods, timetables).given == 0 and grace_after(periods, timetables).spent == 0
  }

  if periods.size > 1 {
    no_grace_gives_nothing(periods[..periods.size - 1], timetables)
    used_within_is_used(
      periods[..periods.size - 1],
      timetables,
      timetables.of(periods[periods.size - 1].terms),
    )
  }
}
