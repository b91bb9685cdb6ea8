// How much time a case has used after its restarts and recounts, written for claims.

part of recount

import ./account { chargeable, chargeable_since }
import ./timetable { more_teams_share_less, shared_time_is_open_time }

// The microseconds that a case has used by the end of these periods.
pub spec fn used_after(periods: [Period], timetables: Timetables) -> Int {
  decreases (periods.size, 0)

  last = periods.last() else return 0
  used_on_entry(periods[..periods.size - 1], last.terms, timetables)
    + chargeable(last, timetables.of(last.terms))
}

// A restart clears the time used, a recount works it out again, and anything else leaves it.
pub spec fn used_on_entry(earlier: [Period], terms: Terms, timetables: Timetables) -> Int {
  decreases (earlier.size, 1)

  previous = earlier.last() else return 0
  if terms.restarts != previous.terms.restarts {
    0
  } else if terms.recounts and terms.rule_index != previous.terms.rule_index {
    recounted(earlier, terms.restarts, timetables, timetables.of(terms))
  } else {
    used_after(earlier, timetables)
  }
}

// The microseconds that were counted between this restart and the next, and lie in these hours.
pub spec fn recounted(
  periods: [Period],
  restarts: Int,
  timetables: Timetables,
  hours: Timetable,
) -> Int {
  counted_within(periods, restarts, timetables, [hours])
}

// Those that lie in all of several sets of hours.
pub spec fn counted_within(
  periods: [Period],
  restarts: Int,
  timetables: Timetables,
  hours: [Timetable],
) -> Int {
  claim result >= 0

  periods.sum(each => if each.terms.restarts == restarts and not each.terms.is_paused {
    timetables.of(each.terms).shared_time(hours, each.from, each.to)
  } else {
    0
  })
}

// The microseconds that lie in these hours, of those that are used after these periods. Those are
// what the latest recount found in its own hours, and all that's been counted since.
pub spec fn used_within(
  periods: [Period],
  restarts: Int,
  timetables: Timetables,
  hours: Timetable,
) -> Int {
  claim result >= 0

  last = periods.last() else return 0
  earlier = periods[..periods.size - 1]
  on_entry = if earlier.last() is some(previous) and is_recount(previous.terms, last.terms) {
    counted_within(earlier, restarts, timetables, [timetables.of(last.terms), hours])
  } else {
    used_within(earlier, restarts, timetables, hours)
  }

  on_entry + recounted([last], restarts, timetables, hours)
}

// The rest shows that the code finds this.

pub spec fn Recounts.are_right(self, periods: [Period], timetables: Timetables) -> Bool {
  @latest < periods.size and @has_right_owners(timetables) and every owners, tally in @tallies {
    tally.done <= @latest and tally.time == counted_before(periods, tally.done, timetables, owners)
  }
}

spec fn Recounts.has_right_owners(self, timetables: Timetables) -> Bool {
  every index, owner in @owners {
    timetables.owned_by(owner) == timetables.owned_by(:rule(index))
  }
}

spec fn counted_before(
  periods: [Period],
  end: Size,
  timetables: Timetables,
  owners: [Owner],
) -> Duration {
  require end < periods.size

  hours = owners.map(owner => timetables.owned_by(owner))
  as_duration(counted_within(periods[..end], periods[end].terms.restarts, timetables, hours))
}

// Whether the last recount in these periods began the one at `latest`, which is zero if none did.
pub spec fn is_latest_recount(periods: [Period], latest: Int) -> Bool {
  (latest == 0
      or (0 < latest < periods.size
        and is_recount(periods[latest - 1].terms, periods[latest].terms)))
    and every i in latest + 1..periods.size {
      not is_recount(periods[i - 1].terms, periods[i].terms)
    }
}

// A recount never adds time that was paused or closed.
pub proof fn a_recount_adds_no_time(
  periods: [Period],
  restarts: Int,
  timetables: Timetables,
  hours: Timetable,
) {
  claim recounted(periods, restarts, timetables, hours)
    <= chargeable_since(periods, restarts, timetables)

  if periods.last() is some(last) {
    a_recount_adds_no_time(periods[..periods.size - 1], restarts, timetables, hours)
    shared_time_is_open_time(timetables.of(last.terms), [hours], last.from, last.to)
  }
}

// A recount finds all the time that's used in its hours.
pub proof fn a_recount_finds_what_was_used(
  periods: [Period],
  restarts: Int,
  timetables: Timetables,
  hours: Timetable,
) {
  claim used_within(periods, restarts, timetables, hours)
    <= recounted(periods, restarts, timetables, hours)

  if periods.last() is some(last) {
    earlier = periods[..periods.size - 1]
    a_recount_finds_what_was_used(earlier, restarts, timetables, hours)
    both_hold_less(earlier, restarts, timetables, timetables.of(last.terms), hours)
  }
}

// Two sets of hours have no more in common than either has, and all of it if they're the same.
proof fn both_hold_less(
  periods: [Period],
  restarts: Int,
  timetables: Timetables,
  one: Timetable,
  other: Timetable,
) {
  spec in_both = counted_within(periods, restarts, timetables, [one, other])

  claim in_both <= recounted(periods, restarts, timetables, one)
  claim in_both <= recounted(periods, restarts, timetables, other)
  claim if one == other { in_both == recounted(periods, restarts, timetables, other) }

  if periods.last() is some(last) {
    own = timetables.of(last.terms)
    both_hold_less(periods[..periods.size - 1], restarts, timetables, one, other)
    more_teams_share_less(own, [one], [one, other], last.from, last.to)
    more_teams_share_less(own, [other], [one, other], last.from, last.to)
  }
}

// What a recount finds is never too long for a Duration.
pub proof fn a_recount_fits(
  periods: [Period],
  restarts: Int,
  timetables: Timetables,
  hours: Timetable,
) {
  require periods.is_empty() or is_history(periods)
  claim if periods.last() is some(last) {
    recounted(periods, restarts, timetables, hours) <= last.to.micros() - periods[0].from.micros()
  }

  if periods.size > 0 {
    a_recount_fits(periods[..periods.size - 1], restarts, timetables, hours)
  }
}

// Only a recount changes what's set aside.
proof fn set_aside_stays(
  periods: [Period],
  latest: Int,
  restarts: Int,
  timetables: Timetables,
  hours: Timetable,
) {
  require is_latest_recount(periods, latest), periods.size > 0
  claim recounted(periods, restarts, timetables, hours)
      - used_within(periods, restarts, timetables, hours)
    == recounted(periods[..latest], restarts, timetables, hours)
      - counted_within(periods[..latest], restarts, timetables, [
        timetables.of(periods[latest].terms),
        hours,
      ])

  if latest < periods.size - 1 {
    set_aside_stays(periods[..periods.size - 1], latest, restarts, timetables, hours)
  }
}

pub proof fn used_within_is_used(periods: [Period], timetables: Timetables, hours: Timetable) {
  spec earlier = periods[..periods.size - 1]
  spec last = periods[periods.size - 1]

  require is_history(periods)

  claim used_within(periods, last.terms.restarts, timetables, hours)
    <= used_after(periods, timetables)

  shared_time_is_open_time(timetables.of(last.terms), [hours], last.from, last.to)
  if periods.size > 1 {
    used_within_is_used(earlier, timetables, hours)
    a_recount_finds_what_was_used(earlier, last.terms.restarts, timetables, hours)
    both_hold_less(earlier, last.terms.restarts, timetables, timetables.of(last.terms), hours)
  }
}

// A restart is never undone, so the periods before it count for nothing after it.
proof fn nothing_counted_before_its_restart(
  periods: [Period],
  earlier: Int,
  later: Int,
  timetables: Timetables,
  hours: Timetable,
) {
  spec restarts = periods[later].terms.restarts

  require is_history(periods), 0 <= earlier <= later < periods.size

  claim if periods[earlier].terms.restarts != restarts {
    recounted(periods[..earlier], restarts, timetables, hours) == 0
  }
}
