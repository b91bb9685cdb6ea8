// How much of the time that a case was charged for lies in the hours of a rule that recounts.

part recount_spec

import ./history { Period, Terms, as_duration, is_history }
import ./rule_hours { Owner, Timetables }
import ./timetable { Timetable }

// Whether these terms bring a case from another rule to one that recounts.
pub fn is_recount(previous: Terms, terms: Terms) -> Bool {
  terms.recounts and terms.rule_index != previous.rule_index
}

// What a case's recounts have found so far.
pub type Recounts {
  // The position of the period that the last recount began, or zero.
  pub readonly latest: Size = 0,

  // The first owner of each rule's hours, by the rule's position. Rules with the same hours share
  // their tallies through it. It's kept because finding it compares whole timetables.
  owners: Map<Size, Owner> = Map(),

  // Each goes on from where it stopped, so a long history is only gone through once for each key.
  tallies: Map<List<Owner>, Tally> = Map(),
}

// The time that lies in the hours of all of some owners, of what was counted before the period at
// `done`.
data Tally { done: Size = 0, time: Duration = 0s }

pub fn Recounts.new() -> Recounts { Recounts {} }

// Makes the recount that begins this period, and returns the time used after it.
pub fn Recounts.recount(
  edit self,
  index: Size,
  periods: [Period],
  timetables: Timetables,
) -> Duration {
  spec terms = periods[index].terms

  proved require is_history(periods) and @latest <= index < periods.size
  proved require @are_right(periods, timetables)
  claim @latest == index and @are_right(periods, timetables)
  claim result
    == as_duration(recounted(periods[..index], terms.restarts, timetables, timetables.of(terms)))

  owner = @owner_of(periods[index].terms, timetables)
  @latest = index
  @tally([owner], periods, timetables)
}

// Returns how much of what's set aside lies in the hours of this period's rule.
pub fn Recounts.set_aside_within(
  edit self,
  index: Size,
  periods: [Period],
  timetables: Timetables,
) -> Duration {
  spec restarts = periods[index].terms.restarts
  spec within = timetables.of(periods[index].terms)

  proved require is_history(periods) and @latest < index < periods.size
  proved require @are_right(periods, timetables)
  proved require is_latest_recount(periods[..index], @latest)
  claim @latest == old @latest and @are_right(periods, timetables)
  claim result.micros()
    == recounted(periods[..index], restarts, timetables, within)
      - used_within(periods[..index], restarts, timetables, within)

  proof set_aside_stays(periods[..index], @latest, restarts, timetables, within)
  proof a_recount_fits(periods[..@latest], restarts, timetables, within)
  proof both_hold_less(
    periods[..@latest],
    restarts,
    timetables,
    timetables.of(periods[@latest].terms),
    within,
  )

  proof nothing_counted_before_its_restart(periods, @latest, index, timetables, within)
  if periods[@latest].terms.restarts != periods[index].terms.restarts { return 0s }

  // What's set aside was counted before the latest recount, and lies outside that one's hours.
  earlier = @owner_of(periods[@latest].terms, timetables)
  owner = @owner_of(periods[index].terms, timetables)
  if owner == earlier { return 0s }
  counted = @tally([owner], periods, timetables)
  counted - @tally([earlier, owner], periods, timetables)
}

fn Recounts.owner_of(edit self, terms: Terms, timetables: Timetables) -> Owner {
  proved require @has_right_owners(timetables)
  claim @has_right_owners(timetables) and timetables.owned_by(result) == timetables.of(terms)
  claim @latest == old @latest and identical(@tallies, old @tallies)

  @owners.get_or_insert_by(terms.rule_index, () => timetables.first_owner(terms))
}

// Returns the time that was counted before the latest recount, and lies in all these owners' hours.
fn Recounts.tally(
  edit self,
  owners: [Owner],
  periods: [Period],
  timetables: Timetables,
) -> Duration {
  proved require is_history(periods) and @are_right(periods, timetables)
  claim @latest == old @latest and @are_right(periods, timetables)
  claim result == counted_before(periods, @latest, timetables, owners)

  edit tally = @tallies.get_or_insert(owners, Tally {})
  restarts = periods[@latest].terms.restarts
  hours: List<read Timetable> = owners.map(owner => timetables.owned_by(owner))
  var time = if periods[tally.done].terms.restarts == restarts { tally.time } else { 0s }
  for at in tally.done..@latest {
    invariant time == as_duration(counted_within(periods[..at], restarts, timetables, hours))

    Period { from, to, terms } = periods[at]
    if terms.restarts != restarts or terms.is_paused { continue }
    time += timetables.of(terms).worked_with(hours, from, to)
  }

  tally = Tally { done: @latest, time }
  time
}
