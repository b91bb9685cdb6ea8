// How much of the time that a case was charged for lies in the hours of a rule that recounts.

import ./account { chargeable_since }
import ./history { Period, Terms, is_history }
import ./history_spec { as_duration }
import ./rule_hours { Timetables }
import ./timetable { Timetable, shared_time_is_open_time }

// Whether these terms bring a case from another rule to one that recounts.
pub fn is_recount(previous: Terms, terms: Terms) -> Bool {
  terms.recounts and terms.rule_index != previous.rule_index
}

// What one rule's latest recount found, on entering the period at `done`. The next goes on from
// there, so a long history is only gone through once for each rule.
pub data Tally { done: Size = 0, time: Duration = 0s }

// Returns the tally of this period's rule, given the one that it had before.
pub fn Tally.brought_to(self, index: Size, periods: [Period], timetables: Timetables) -> Tally {
  proved require is_history(periods) and @done <= index < periods.size
  proved require @is_right(periods, timetables, timetables.of(periods[index].terms))
  claim result.done == index
  claim result.is_right(periods, timetables, timetables.of(periods[index].terms))

  restarts = periods[index].terms.restarts
  hours = timetables.of(periods[index].terms)
  var time = if periods[@done].terms.restarts == restarts { @time } else { 0s }
  for at in @done..index {
    invariant time == as_duration(recounted(periods[..at], restarts, timetables, hours))

    Period { from, to, terms } = periods[at]
    if terms.restarts == restarts and not terms.is_paused {
      time += timetables.of(terms).worked_with(hours, from, to)
    }
  }

  Tally { done: index, time }
}

pub spec fn Tally.is_right(
  self,
  periods: [Period],
  timetables: Timetables,
  hours: Timetable,
) -> Bool {
  @done < periods.size
    and @time
      == as_duration(recounted(periods[..@done], periods[@done].terms.restarts, timetables, hours))
}

// The microseconds that were counted between this restart and the next, and lie in these hours.
pub spec fn recounted(
  periods: [Period],
  restarts: Int,
  timetables: Timetables,
  hours: Timetable,
) -> Int {
  claim result >= 0

  periods.sum(each => if each.terms.restarts == restarts and not each.terms.is_paused {
    timetables.of(each.terms).shared_time(hours, each.from, each.to)
  } else {
    0
  })
}

// A recount never adds time that was paused or closed.
pub proof fn a_recount_adds_no_time(
  periods: [Period],
  restarts: Int,
  timetables: Timetables,
  hours: Timetable,
) {
  claim recounted(periods, restarts, timetables, hours)
    <= chargeable_since(periods, restarts, timetables)

  if periods.last() is some(last) {
    a_recount_adds_no_time(periods[..periods.size - 1], restarts, timetables, hours)
    shared_time_is_open_time(timetables.of(last.terms), hours, last.from, last.to)
  }
}
