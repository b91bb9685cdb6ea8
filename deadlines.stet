// Picks the time allowed for a case from a rule table, and keeps its due moment right through
// pauses, extensions and reclassification.
//
// Make a Calendar and a Policy once, and then call `Policy.assess` with each case's history.

pub module

part src/policy_spec

import ./src/account
import ./src/calendar as calendars
import ./src/dead_rules
import ./src/event_order_spec { happened }
import ./src/grace_spec
import ./src/history { some_time_is_allowed }
import ./src/report { adds_up, report_on }
import ./src/rule_hours { Timetables, timetables_for }
import ./src/rules as rule_table
import ./src/stopwatch

pub type Calendar = calendars.Calendar
pub type CalendarError = calendars.CalendarError
pub type Shift = calendars.Shift
pub type SpecialDay = calendars.SpecialDay
pub type Weekday = calendars.Weekday

// Monday to Friday.
pub const weekdays: List<Weekday> = calendars.weekdays

pub type Rule = rule_table.Rule
pub type RuleError = rule_table.RuleError
pub type Handover = rule_table.Handover

pub type Case = history.Case
pub type Event = history.Event
pub type Change = history.Change
pub type HistoryError = history.HistoryError

pub type Report = report.Report
pub type Breach = stopwatch.Breach
pub type Stretch = account.Stretch
pub type Kind = account.Kind
pub type Totals = account.Totals

// A moment is outside the years 1 to 9998.
pub type RangeError = unsupported(Moment)

RangeError is Shown {
  fn text(self) -> Text {
    match self {
      :unsupported(moment) => "{moment} is outside the years 1 to 9998"
    }
  }
}

pub type Policy { rules: List<Rule>, calendar: Calendar, pausing: List<Text> }
  claim every rule in @rules { rule_table.is_some_time(rule.allowed) }
  claim every rule in @rules { rule_table.is_grace_within(rule.grace, rule.allowed) }

// A case gets the first rule that fits it. `calendar` is for the rules that have none of their own.
// `pausing` lists the statuses that stop the clock, including those of a finished case. It runs in
// any other, and in those that the case's rule runs through.
pub fn Policy.new(
  take rules: List<Rule>,
  take calendar: Calendar,
  take pausing: List<Text>,
) -> Policy fails RuleError {
  claim if succeeds {
    identical(result.rules, old rules)
      and identical(result.calendar, old calendar)
      and result.pausing == old pausing
  }

  // A table with no other fault is refused just if it has a rule that can never be picked.
  claim if not (rule_table.check_rules(old rules, old pausing) fails _) {
    succeeds == every index in 0..(old rules).size { dead_rules.can_be_picked(old rules, index) }
  }

  claim if not (rule_table.check_rules(old rules, old pausing) fails _) and fails RuleError(error) {
    dead_rules.names_first_dead_rule(error, old rules)
  }

  rule_table.check_rules(rules, pausing)
  dead_rules.check_each_can_be_picked(rules)
  Policy { rules, calendar, pausing }
}

// Reports on a case as it stood at `now`, which may be in the past or the future.
pub fn Policy.assess(self, case: Case, now: Moment) -> Report fails HistoryError | RangeError {
  spec is_supported = calendars.is_in_range(case.opened) and calendars.is_in_range(now)
  spec terms = @terms_at(case, now)

  // src/policy_spec.stet says what makes a report right.
  claim if succeeds { adds_up(result, case.opened, now) }
  claim if succeeds { @has_right_terms(case, now, result) }
  claim if succeeds { @has_right_account(case, result) }
  claim if succeeds { @has_right_due(case, now, result) }
  claim if succeeds { result.used >= 0s and result.set_aside >= 0s }
  claim if succeeds and @rules.all(rule => rule.on_entry is not :recount) { result.set_aside == 0s }
  claim if succeeds {
    every breach in result.breaches { @is_fair(case, now, breach) }
  }

  // A case that isn't overdue has its whole grace when its clock starts again.
  claim if succeeds and @was_paused(case, now) and not result.is_paused and not result.is_overdue {
    if terms.grace > 0s and result.allowed is some(allowed) { allowed >= result.used + terms.grace }
  }

  // Graces take no time away, and never leave a case more than it would have with none used.
  claim if succeeds and result.allowed is some(allowed) and terms.allowed is some(own) {
    own <= allowed <= own + result.used
  }

  // Nothing is added unless a rule has a grace and the case has been paused.
  claim if succeeds and @rules.all(rule => rule.grace == 0s) { result.allowed == terms.allowed }
  claim if succeeds and every moment: Moment {
    if moment <= now { not @was_paused(case, moment) }
  } {
    result.allowed == terms.allowed
  }

  claim if succeeds {
    any timetables: Timetables { @is_timed_on(case, now, timetables, result) }
  }

  // Events only matter through the periods that they make.
  claim if succeeds {
    result == report_on(@periods(case, now), timetables_for(@periods(case, now), @rules, @calendar))
  }

  // It only refuses a case for a reason that's true.
  claim (fails RangeError.unsupported(_)) == not is_supported
  claim (fails HistoryError)
    == (is_supported
      and not (case.opened <= now and @outset(case).makes_sense(happened(case, now))))
  claim if is_supported { succeeds or fails HistoryError }

  for moment in [case.opened, now] {
    if not calendars.is_in_range(moment) { fail RangeError.unsupported(moment) }
  }

  periods = history.periods_of(case, @rules, @pausing, now)
  proof some_time_is_allowed(@outset(case), happened(case, now))
  timetables = timetables_for(periods, @rules, @calendar)
  proof {
    limit_is_right(self, case, now, timetables)
    grace_spec.no_grace_gives_nothing(periods, timetables)
    pauses_are_seen(self, case, now)
    breaches_are_fair(self, case, now, timetables)
    if report_on(periods, timetables) returns answer {
      account_is_right(self, case, now, timetables, answer)
      due_is_right(self, case, now, timetables.of(terms), answer)
    }
  }

  report_on(periods, timetables)
}
