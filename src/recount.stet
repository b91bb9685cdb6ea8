// How much of the time that a case was charged for lies in the hours of a rule that recounts.

part recount_spec

import ./history { Period, Terms, as_duration, is_history }
import ./rule_hours { HoursId, Timetables }

// Whether these terms bring a case from another rule to one that recounts.
pub fn is_recount(previous: Terms, terms: Terms) -> Bool {
  terms.recounts and terms.rule_index != previous.rule_index
}

// What a case's recounts have found so far. `latest` is the position of the period that the last
// one began, or zero. Each tally goes on from where it stopped, so a long history is only gone
// through once for each set of hours, or pair of them.
pub type Recounts {
  pub readonly latest: Size = 0,
  hours: Map<Size, HoursId> = Map(),
  tallies: Map<(HoursId, HoursId), Tally> = Map(),
}

// The time that lies in both of two sets of hours, of what was counted before the period at `done`.
data Tally { done: Size = 0, time: Duration = 0s }

pub fn Recounts.new() -> Recounts { Recounts {} }

// Makes the recount that begins this period, and returns the time used after it.
pub fn Recounts.recount(
  edit self,
  index: Size,
  periods: [Period],
  timetables: Timetables,
) -> Duration {
  spec terms = periods[index].terms

  proved require is_history(periods) and @latest <= index < periods.size
  proved require @are_right(periods, timetables)
  claim @latest == index and @are_right(periods, timetables)
  claim result
    == as_duration(recounted(periods[..index], terms.restarts, timetables, timetables.of(terms)))

  hours = @hours_of(periods[index].terms, timetables)
  @latest = index
  @tally(hours, hours, periods, timetables)
}

// Returns how much of what's set aside lies in the hours of this period's rule.
pub fn Recounts.set_aside_within(
  edit self,
  index: Size,
  periods: [Period],
  timetables: Timetables,
) -> Duration {
  spec restarts = periods[index].terms.restarts
  spec within = timetables.of(periods[index].terms)

  proved require is_history(periods) and @latest < index < periods.size
  proved require @are_right(periods, timetables)
  proved require is_latest_recount(periods[..index], @latest)
  claim @latest == old @latest and @are_right(periods, timetables)
  claim result.micros()
    == recounted(periods[..index], restarts, timetables, within)
      - used_within(periods[..index], restarts, timetables, within)

  proof set_aside_stays(periods[..index], @latest, restarts, timetables, within)
  proof a_recount_fits(periods[..@latest], restarts, timetables, within)
  proof both_hold_less(
    periods[..@latest],
    restarts,
    timetables,
    timetables.of(periods[@latest].terms),
    within,
  )

  if periods[@latest].terms.restarts != periods[index].terms.restarts { return 0s }

  // What's set aside was counted before the latest recount, and lies outside that one's hours.
  hours = @hours_of(periods[index].terms, timetables)
  earlier = @hours_of(periods[@latest].terms, timetables)
  counted = @tally(hours, hours, periods, timetables)
  counted - @tally(earlier, hours, periods, timetables)
}

fn Recounts.hours_of(edit self, terms: Terms, timetables: Timetables) -> HoursId {
  proved require @are_named_right(timetables)
  claim @are_named_right(timetables) and timetables.with_id(result) == timetables.of(terms)
  claim @latest == old @latest and identical(@tallies, old @tallies)

  @hours.get_or_insert_by(terms.rule_index, () => timetables.id_of(terms))
}

// Returns the time that was counted before the latest recount, and lies in both sets of hours.
fn Recounts.tally(
  edit self,
  one: HoursId,
  other: HoursId,
  periods: [Period],
  timetables: Timetables,
) -> Duration {
  proved require is_history(periods) and @are_right(periods, timetables)
  claim @latest == old @latest and @are_right(periods, timetables)
  claim result == counted_before(periods, @latest, timetables, one, other)

  before = @tallies.get((one, other)) else Tally {}
  restarts = periods[@latest].terms.restarts
  first = timetables.with_id(one)
  second = timetables.with_id(other)
  var time = if periods[before.done].terms.restarts == restarts { before.time } else { 0s }
  for at in before.done..@latest {
    invariant time
      == as_duration(counted_within(periods[..at], restarts, timetables, first, second))

    Period { from, to, terms } = periods[at]
    if terms.restarts != restarts or terms.is_paused { continue }
    time += if one == other {
      timetables.of(terms).worked_with(first, from, to)
    } else {
      timetables.of(terms).worked_with_both(first, second, from, to)
    }
  }

  @tallies[(one, other)] = Tally { done: @latest, time }
  time
}
