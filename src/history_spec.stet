// What a case's events mean, written for claims. It shares no steps with the code in history.stet.
// `events` is always those so far, in order, and `case` only says how the case was opened.

import ./event_order { is_in_order, up_to }
import ./history { Case, Event, Period, Terms }
import ./rules { Rule }

// There's one period before the first event, and one after each.
pub spec fn periods_after(
  case: Case,
  events: [Event],
  rules: [Rule],
  pausing: [Text],
  now: Moment,
) -> [Period] {
  claim result.size == events.size + 1

  period = Period {
    from: min(latest(case, events), now),
    to: now,
    terms: terms_after(case, events, rules, pausing),
  }

  last = events.last() else return [period]
  periods_after(case, events[..events.size - 1], rules, pausing, last.at) + [period]
}

pub spec fn latest(case: Case, events: [Event]) -> Moment { events.last()?.at else case.opened }

// A history is refused if it ever fits no rule, so what stands in for one here is never reported.
pub spec fn terms_after(case: Case, events: [Event], rules: [Rule], pausing: [Text]) -> Terms {
  rule = if rule_after(case, events, rules) is some(index) {
    rules[index]
  } else {
    Rule { name: "", allowed: 0s }
  }

  Terms {
    status: status_after(case, events),
    is_paused: pausing.has(status_after(case, events)),
    rule: rule.name,
    allowed: rule.allowed + extended_after(case, events, rules),
    restarts: min(restarts_after(case, events, rules), Int.max_value()),
  }
}

// Whether a rule always fits, no event is before the opening, and no extension is negative.
pub spec fn makes_sense(case: Case, events: [Event], rules: [Rule]) -> Bool {
  if rule_after(case, events, rules) is none { return false }
  last = events.last() else return true
  last.at >= case.opened
    and not (last.change is :extend(amount) and amount < 0s)
    and makes_sense(case, events[..events.size - 1], rules)
}

pub spec fn status_after(case: Case, events: [Event]) -> Text {
  last = events.last() else return case.status
  if last.change is :status(status) {
    status
  } else {
    status_after(case, events[..events.size - 1])
  }
}

pub spec fn fact_after(case: Case, events: [Event], name: Text) -> Text? {
  last = events.last() else return last_value(case.facts, name)
  if last.change is :reclassify(facts) and last_value(facts, name) is some(value) { return value }
  fact_after(case, events[..events.size - 1], name)
}

pub spec fn last_value(facts: [(Text, Text)], name: Text) -> Text? {
  last = try facts.last()
  if last.0 == name { last.1 } else { last_value(facts[..facts.size - 1], name) }
}

// The position of the first rule that fits the case's facts.
pub spec fn rule_after(case: Case, events: [Event], rules: [Rule]) -> Int? {
  rules.find_where(rule => fits_after(case, events, rule))
}

pub spec fn fits_after(case: Case, events: [Event], rule: Rule) -> Bool {
  every condition in rule.when {
    any value in condition.1 { fact_after(case, events, condition.0) == value }
  }
}

// Whether the last event moved the case to a different rule, and that's one that restarts the
// clock.
pub spec fn ends_in_restart(case: Case, events: [Event], rules: [Rule]) -> Bool {
  events.size > 0
    and rule_after(case, events, rules) is some(rule)
    and rule_after(case, events[..events.size - 1], rules) != rule
    and rules[rule].on_entry is :restart
}

pub spec fn restarts_after(case: Case, events: [Event], rules: [Rule]) -> Int {
  claim 0 <= result <= events.size

  if events.is_empty() { return 0 }
  earlier = restarts_after(case, events[..events.size - 1], rules)
  if ends_in_restart(case, events, rules) { earlier + 1 } else { earlier }
}

// The sum of the extensions since the latest restart.
pub spec fn extended_after(case: Case, events: [Event], rules: [Rule]) -> Duration {
  last = events.last() else return 0s
  if ends_in_restart(case, events, rules) { return 0s }
  earlier = extended_after(case, events[..events.size - 1], rules)
  if last.change is :extend(amount) { earlier + amount } else { earlier }
}

pub proof fn start_makes_sense(case: Case, events: [Event], count: Int, rules: [Rule]) {
  require 0 <= count <= events.size
  claim if makes_sense(case, events, rules) { makes_sense(case, events[..count], rules) }

  if count < events.size {
    start_makes_sense(case, events[..events.size - 1], count, rules)
  }
}

// A case always has some time, so its timetable goes on past now.
pub proof fn some_time_is_allowed(case: Case, events: [Event], rules: [Rule], pausing: [Text]) {
  require makes_sense(case, events, rules), every rule in rules { rule.allowed > 0s }
  claim extended_after(case, events, rules) >= 0s
  claim terms_after(case, events, rules, pausing).allowed > 0s

  if events.size > 0 {
    some_time_is_allowed(case, events[..events.size - 1], rules, pausing)
  }
}

pub proof fn a_period_has_its_moments_terms(
  case: Case,
  events: [Event],
  rules: [Rule],
  pausing: [Text],
  now: Moment,
  moment: Moment,
) {
  require is_in_order(events), every event in events { event.at <= now }
  claim every period in periods_after(case, events, rules, pausing, now) {
    period.to <= now
      and if period.from <= moment < period.to {
        period.terms == terms_after(case, up_to(events, moment), rules, pausing)
      }
  }

  if events.last() is some(last) {
    earlier = events[..events.size - 1]
    a_period_has_its_moments_terms(case, earlier, rules, pausing, last.at, moment)
    prove up_to(events, moment) == if moment < last.at { up_to(earlier, moment) } else { events }
  }
}
