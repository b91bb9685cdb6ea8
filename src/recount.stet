// How much of the time that a case was charged for lies in the hours of a rule that recounts.

import ./account { chargeable_since }
import ./history { Period, Terms, is_history }
import ./history_spec { as_duration }
import ./rule_hours { HoursId, Timetables }
import ./timetable { Timetable, shared_time_is_open_time }

// Whether these terms bring a case from another rule to one that recounts.
pub fn is_recount(previous: Terms, terms: Terms) -> Bool {
  terms.recounts and terms.rule_index != previous.rule_index
}

// What a case's recounts have found so far. `latest` is the position of the period that the last
// one began, or zero. Each tally goes on from where it stopped, so a long history is only gone
// through once for each set of hours, or pair of them.
pub type Recounts {
  pub readonly latest: Size = 0,
  hours: Map<Size, HoursId> = Map(),
  tallies: Map<(HoursId, HoursId), Tally> = Map(),
}

// The time that lies in both of two sets of hours, of what was counted before the period at `done`.
data Tally { done: Size = 0, time: Duration = 0s }

pub fn Recounts.new() -> Recounts { Recounts {} }

// Makes the recount that begins this period, and returns the time used after it.
pub fn Recounts.recount(
  edit self,
  index: Size,
  periods: [Period],
  timetables: Timetables,
) -> Duration {
  spec terms = periods[index].terms

  proved require is_history(periods) and @latest <= index < periods.size
  proved require @are_right(periods, timetables)
  claim @latest == index and @are_right(periods, timetables)
  claim result
    == as_duration(recounted(periods[..index], terms.restarts, timetables, timetables.of(terms)))

  hours = @hours_of(periods[index].terms, timetables)
  @latest = index
  @tally(hours, hours, periods, timetables)
}

// Returns how much of what's set aside lies in the hours of this period's rule.
pub fn Recounts.set_aside_within(
  edit self,
  index: Size,
  periods: [Period],
  timetables: Timetables,
) -> Duration {
  spec restarts = periods[index].terms.restarts
  spec within = timetables.of(periods[index].terms)

  proved require is_history(periods) and @latest < index < periods.size
  proved require @are_right(periods, timetables)
  proved require is_latest_recount(periods[..index], @latest)
  claim @latest == old @latest and @are_right(periods, timetables)
  claim result.micros()
    == recounted(periods[..index], restarts, timetables, within)
      - used_within(periods[..index], restarts, timetables, within)

  proof set_aside_stays(periods[..index], @latest, restarts, timetables, within)
  proof a_recount_fits(periods[..@latest], restarts, timetables, within)
  proof both_hold_less(
    periods[..@latest],
    restarts,
    timetables,
    timetables.of(periods[@latest].terms),
    within,
  )

  if periods[@latest].terms.restarts != periods[index].terms.restarts { return 0s }

  // What's set aside was counted before the latest recount, and lies outside that one's hours.
  hours = @hours_of(periods[index].terms, timetables)
  earlier = @hours_of(periods[@latest].terms, timetables)
  counted = @tally(hours, hours, periods, timetables)
  counted - @tally(earlier, hours, periods, timetables)
}

fn Recounts.hours_of(edit self, terms: Terms, timetables: Timetables) -> HoursId {
  proved require @are_named_right(timetables)
  claim @are_named_right(timetables) and timetables.with_id(result) == timetables.of(terms)
  claim @latest == old @latest and identical(@tallies, old @tallies)

  @hours.get_or_insert_by(terms.rule_index, () => timetables.id_of(terms))
}

// Returns the time that was counted before the latest recount, and lies in both sets of hours.
fn Recounts.tally(
  edit self,
  one: HoursId,
  other: HoursId,
  periods: [Period],
  timetables: Timetables,
) -> Duration {
  proved require is_history(periods) and @are_right(periods, timetables)
  claim @latest == old @latest and @are_right(periods, timetables)
  claim result == counted_before(periods, @latest, timetables, one, other)

  before = @tallies.get((one, other)) else Tally {}
  restarts = periods[@latest].terms.restarts
  first = timetables.with_id(one)
  second = timetables.with_id(other)
  var time = if periods[before.done].terms.restarts == restarts { before.time } else { 0s }
  for at in before.done..@latest {
    invariant time
      == as_duration(counted_within(periods[..at], restarts, timetables, first, second))

    Period { from, to, terms } = periods[at]
    if terms.restarts != restarts or terms.is_paused { continue }
    time += if one == other {
      timetables.of(terms).worked_with(first, from, to)
    } else {
      timetables.of(terms).worked_with_both(first, second, from, to)
    }
  }

  @tallies[(one, other)] = Tally { done: @latest, time }
  time
}

pub spec fn Recounts.are_right(self, periods: [Period], timetables: Timetables) -> Bool {
  @latest < periods.size and @are_named_right(timetables) and every pair, tally in @tallies {
    tally.done <= @latest
      and tally.time == counted_before(periods, tally.done, timetables, pair.0, pair.1)
  }
}

spec fn Recounts.are_named_right(self, timetables: Timetables) -> Bool {
  every rule, id in @hours { timetables.with_id(id) == timetables.with_id(rule) }
}

spec fn counted_before(
  periods: [Period],
  end: Size,
  timetables: Timetables,
  one: HoursId,
  other: HoursId,
) -> Duration {
  require end < periods.size

  as_duration(
    counted_within(
      periods[..end],
      periods[end].terms.restarts,
      timetables,
      timetables.with_id(one),
      timetables.with_id(other),
    )
  )
}

// Whether the last recount in these periods began the one at `latest`, which is zero if none did.
pub spec fn is_latest_recount(periods: [Period], latest: Int) -> Bool {
  (latest == 0
      or (0 < latest < periods.size
        and is_recount(periods[latest - 1].terms, periods[latest].terms)))
    and every i in latest + 1..periods.size {
      not is_recount(periods[i - 1].terms, periods[i].terms)
    }
}

// The microseconds that were counted between this restart and the next, and lie in these hours.
pub spec fn recounted(
  periods: [Period],
  restarts: Int,
  timetables: Timetables,
  hours: Timetable,
) -> Int {
  counted_within(periods, restarts, timetables, hours, hours)
}

// Those that lie in both of two sets of hours.
pub spec fn counted_within(
  periods: [Period],
  restarts: Int,
  timetables: Timetables,
  one: Timetable,
  other: Timetable,
) -> Int {
  claim result >= 0

  periods.sum(each => if each.terms.restarts == restarts and not each.terms.is_paused {
    timetables.of(each.terms).shared_time(one, other, each.from, each.to)
  } else {
    0
  })
}

// The microseconds that lie in these hours, of those that are used after these periods. Those are
// what the latest recount found in its own hours, and all that's been counted since.
pub spec fn used_within(
  periods: [Period],
  restarts: Int,
  timetables: Timetables,
  hours: Timetable,
) -> Int {
  claim result >= 0

  last = periods.last() else return 0
  earlier = periods[..periods.size - 1]
  on_entry = if earlier.last() is some(previous) and is_recount(previous.terms, last.terms) {
    counted_within(earlier, restarts, timetables, timetables.of(last.terms), hours)
  } else {
    used_within(earlier, restarts, timetables, hours)
  }

  on_entry + recounted([last], restarts, timetables, hours)
}

// A recount never adds time that was paused or closed.
pub proof fn a_recount_adds_no_time(
  periods: [Period],
  restarts: Int,
  timetables: Timetables,
  hours: Timetable,
) {
  claim recounted(periods, restarts, timetables, hours)
    <= chargeable_since(periods, restarts, timetables)

  if periods.last() is some(last) {
    a_recount_adds_no_time(periods[..periods.size - 1], restarts, timetables, hours)
    shared_time_is_open_time(timetables.of(last.terms), hours, hours, last.from, last.to)
  }
}

// A recount finds all the time that's used in its hours.
pub proof fn a_recount_finds_what_was_used(
  periods: [Period],
  restarts: Int,
  timetables: Timetables,
  hours: Timetable,
) {
  claim used_within(periods, restarts, timetables, hours)
    <= recounted(periods, restarts, timetables, hours)

  if periods.last() is some(last) {
    earlier = periods[..periods.size - 1]
    a_recount_finds_what_was_used(earlier, restarts, timetables, hours)
    both_hold_less(earlier, restarts, timetables, timetables.of(last.terms), hours)
  }
}

pub proof fn both_hold_less(
  periods: [Period],
  restarts: Int,
  timetables: Timetables,
  one: Timetable,
  other: Timetable,
) {
  claim counted_within(periods, restarts, timetables, one, other) <= min(
    recounted(periods, restarts, timetables, one),
    recounted(periods, restarts, timetables, other),
  )

  if periods.last() is some(last) {
    both_hold_less(periods[..periods.size - 1], restarts, timetables, one, other)
    shared_time_is_open_time(timetables.of(last.terms), one, other, last.from, last.to)
  }
}

// What a recount finds is never too long for a Duration.
pub proof fn a_recount_fits(
  periods: [Period],
  restarts: Int,
  timetables: Timetables,
  hours: Timetable,
) {
  require periods.is_empty() or is_history(periods)
  claim if periods.last() is some(last) {
    recounted(periods, restarts, timetables, hours) <= last.to.micros() - periods[0].from.micros()
  }

  if periods.size > 0 {
    a_recount_fits(periods[..periods.size - 1], restarts, timetables, hours)
  }
}

// Only a recount changes what's set aside.
proof fn set_aside_stays(
  periods: [Period],
  latest: Int,
  restarts: Int,
  timetables: Timetables,
  hours: Timetable,
) {
  require is_latest_recount(periods, latest), periods.size > 0
  claim recounted(periods, restarts, timetables, hours)
      - used_within(periods, restarts, timetables, hours)
    == recounted(periods[..latest], restarts, timetables, hours) - counted_within(
      periods[..latest],
      restarts,
      timetables,
      timetables.of(periods[latest].terms),
      hours,
    )

  if latest < periods.size - 1 {
    set_aside_stays(periods[..periods.size - 1], latest, restarts, timetables, hours)
  }
}
