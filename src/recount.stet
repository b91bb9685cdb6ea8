// How much of the time that a case was charged for lies in the hours of a rule that recounts.

import ./account { chargeable_since }
import ./history { Period, Terms, is_history }
import ./history_spec { as_duration }
import ./rule_hours { HoursId, Timetables }
import ./timetable { Timetable, shared_time_is_open_time }

// Whether these terms bring a case from another rule to one that recounts.
pub fn is_recount(previous: Terms, terms: Terms) -> Bool {
  terms.recounts and terms.rule_index != previous.rule_index
}

// What a case's recounts have found so far. `latest` is the position of the period that the last
// one began, or zero. Each tally goes on from where it stopped, so a long history is only gone
// through once for each set of hours, or pair of them.
pub type Recounts {
  pub readonly latest: Size = 0,
  hours: Map<Size, HoursId> = Map(),
  tallies: Map<(HoursId, HoursId), Tally> = Map(),
}

// The time that lies in both of two sets of hours, of what was counted before the period at `done`.
data Tally { done: Size = 0, time: Duration = 0s }

pub fn Recounts.new() -> Recounts { Recounts {} }

// Makes the recount that begins this period, and returns the time used after it.
pub fn Recounts.recount(
  edit self,
  index: Size,
  periods: [Period],
  timetables: Timetables,
) -> Duration {
  hours = @hours_of(periods[index].terms, timetables)
  @latest = index
  @tally(hours, hours, periods, timetables)
}

// Returns how much of what's set aside lies in the hours of this period's rule.
pub fn Recounts.set_aside_within(
  edit self,
  index: Size,
  periods: [Period],
  timetables: Timetables,
) -> Duration {
  if periods[@latest].terms.restarts != periods[index].terms.restarts { return 0s }

  // What's set aside was counted before the latest recount, and lies outside that one's hours.
  hours = @hours_of(periods[index].terms, timetables)
  earlier = @hours_of(periods[@latest].terms, timetables)
  counted = @tally(hours, hours, periods, timetables)
  counted - @tally(earlier, hours, periods, timetables)
}

fn Recounts.hours_of(edit self, terms: Terms, timetables: Timetables) -> HoursId {
  @hours.get_or_insert_by(terms.rule_index, () => timetables.id_of(terms))
}

// Returns the time that was counted before the latest recount, and lies in both sets of hours.
fn Recounts.tally(
  edit self,
  one: HoursId,
  other: HoursId,
  periods: [Period],
  timetables: Timetables,
) -> Duration {
  before = @tallies.get((one, other)) else Tally {}
  restarts = periods[@latest].terms.restarts
  first = timetables.with_id(one)
  second = timetables.with_id(other)
  var time = if periods[before.done].terms.restarts == restarts { before.time } else { 0s }
  for at in before.done..@latest {
    Period { from, to, terms } = periods[at]
    if terms.restarts != restarts or terms.is_paused { continue }
    time += if one == other {
      timetables.of(terms).worked_with(first, from, to)
    } else {
      timetables.of(terms).worked_with_both(first, second, from, to)
    }
  }

  @tallies[(one, other)] = Tally { done: @latest, time }
  time
}

// The microseconds that were counted between this restart and the next, and lie in these hours.
pub spec fn recounted(
  periods: [Period],
  restarts: Int,
  timetables: Timetables,
  hours: Timetable,
) -> Int {
  counted_within(periods, restarts, timetables, hours, hours)
}

// Those that lie in both of two sets of hours.
pub spec fn counted_within(
  periods: [Period],
  restarts: Int,
  timetables: Timetables,
  one: Timetable,
  other: Timetable,
) -> Int {
  claim result >= 0

  periods.sum(each => if each.terms.restarts == restarts and not each.terms.is_paused {
    timetables.of(each.terms).shared_time(one, other, each.from, each.to)
  } else {
    0
  })
}

// The microseconds that lie in these hours, of those that are used after these periods. Those are
// what the latest recount found in its own hours, and all that's been counted since.
pub spec fn used_within(
  periods: [Period],
  restarts: Int,
  timetables: Timetables,
  hours: Timetable,
) -> Int {
  claim result >= 0

  last = periods.last() else return 0
  earlier = periods[..periods.size - 1]
  on_entry = if earlier.last() is some(previous) and is_recount(previous.terms, last.terms) {
    counted_within(earlier, restarts, timetables, timetables.of(last.terms), hours)
  } else {
    used_within(earlier, restarts, timetables, hours)
  }

  on_entry + recounted([last], restarts, timetables, hours)
}

// A recount never adds time that was paused or closed.
pub proof fn a_recount_adds_no_time(
  periods: [Period],
  restarts: Int,
  timetables: Timetables,
  hours: Timetable,
) {
  claim recounted(periods, restarts, timetables, hours)
    <= chargeable_since(periods, restarts, timetables)

  if periods.last() is some(last) {
    a_recount_adds_no_time(periods[..periods.size - 1], restarts, timetables, hours)
    shared_time_is_open_time(timetables.of(last.terms), hours, hours, last.from, last.to)
  }
}
