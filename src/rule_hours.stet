// The working hours of each rule that a case comes to.

part rule_hours_spec

import ./calendar { Calendar, is_in_range, schedule_of, timetable_of }
import ./history { Period, Terms }
import ./rules { Rule, is_some_time }
import ./schedule_spec { enough_reaches_now, is_enough_of, is_right_until }
import ./timetable { Timetable }

// `usual` is from the policy's calendar, and `own` has the rules with their own, by position.
pub data Timetables { usual: Timetable, own: Map<Size, Timetable> = Map() }

pub fn Timetables.of(self, terms: Terms) -> read Timetable {
  @own.get(terms.rule_index) else @usual
}

// Whose calendar a timetable follows: the policy's, or that of the rule at this position.
pub type Owner = policy | rule(Size)

// Returns the owner of the timetable for these terms. Where several rules have equal ones of their
// own, it's the first of those rules.
pub fn Timetables.first_owner(self, terms: Terms) -> Owner {
  claim @owned_by(result) == @of(terms)

  hours = @own.get(terms.rule_index) else return :policy
  for rule, timetable in @own {
    if timetable == hours { return :rule(rule) }
  }

  :rule(terms.rule_index)
}

pub fn Timetables.owned_by(self, owner: Owner) -> read Timetable {
  :rule(index) = owner else return @usual
  @own.get(index) else @usual
}

// Follows just the calendars that these periods have, each from the case's opening.
pub fn timetables_for(periods: [Period], rules: [Rule], calendar: Calendar) -> Timetables {
  spec last = periods[periods.size - 1]
  spec schedules = Schedules { rules, usual: calendar, from: periods[0].from }

  proved require periods.size > 0 and is_some_time(last.terms.allowed)
  proved require is_in_range(periods[0].from) and is_in_range(last.to)
  proved require every period in periods { period.terms.rule_index < rules.size }
  claim result.are_right_for(periods, schedules, last.to)
  claim is_enough_of(
    result.of(last.terms),
    schedules.of(last.terms),
    last.to,
    last.terms.allowed else 1us,
  )

  opened = periods[0].from
  Period { to: now, terms: present, .. } = periods[periods.size - 1]

  // Only the present rule's deadline lies ahead. Any other timetable just has to get past now.
  ahead = present.allowed else 1us
  var usual = Timetable(), own = Map<Size, Timetable>()
  if periods.any(period => rules[period.terms.rule_index].calendar is none) {
    spare = if rules[present.rule_index].calendar is none { ahead } else { 1us }
    usual = timetable_of(calendar, opened, now, spare)
    proof enough_reaches_now(usual, schedule_of(calendar, opened), now, spare)
  }

  for done, period in periods {
    invariant every index, timetable in own {
      rules.get(index)?.calendar is some(hours)
        and is_right_until(timetable, schedule_of(hours, opened), now)
        and if index == present.rule_index {
          is_enough_of(timetable, schedule_of(hours, opened), now, ahead)
        }
    }

    invariant every each in periods[..done] {
      rules[each.terms.rule_index].calendar is none or own.has(each.terms.rule_index)
    }

    index = period.terms.rule_index
    if rules[index].calendar is some(hours) and not own.has(index) {
      spare = if index == present.rule_index { ahead } else { 1us }
      timetable = timetable_of(hours, opened, now, spare)
      proof enough_reaches_now(timetable, schedule_of(hours, opened), now, spare)
      own[index] = timetable
    }
  }

  Timetables { usual, own }
}
