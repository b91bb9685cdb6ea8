// The hours that each rule's timetable has to have, written for claims.

part of rule_hours

import ./timetable { Opening }

// The schedule that each rule has for a case that was opened at `from`.
pub spec data Schedules { rules: List<Rule>, usual: Calendar, from: Moment }

pub spec fn Schedules.of(self, terms: Terms) -> [Opening] {
  schedule_of(@rules.get(terms.rule_index)?.calendar else @usual, @from)
}

// Whether each period's rule has a timetable that agrees with its schedule until `end`.
pub spec fn Timetables.are_right_for(
  self,
  periods: [Period],
  schedules: Schedules,
  end: Moment,
) -> Bool {
  every period in periods {
    is_right_until(@of(period.terms), schedules.of(period.terms), end)
  }
}
