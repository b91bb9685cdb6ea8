// What a case's events mean, written for claims. It shares no steps with the code in history.stet.

import ./event_order { is_in_order, up_to }
import ./history { Case, Event, Period, Terms }
import ./rules { Rule, is_some_time }

// All that's settled when a case is opened. Its methods take the events so far, in order.
pub data Outset {
  opened: Moment,
  status: Text,
  facts: List<(Text, Text)>,
  rules: List<Rule>,
  pausing: List<Text>,
}

pub spec fn Outset.new(case: Case, rules: [Rule], pausing: [Text]) -> Outset {
  Outset { opened: case.opened, status: case.status, facts: case.facts, rules, pausing }
}

// There's one period before the first event, and one after each.
pub spec fn Outset.periods_after(self, events: [Event], now: Moment) -> [Period] {
  claim result.size == events.size + 1

  period = Period { from: min(@latest(events), now), to: now, terms: @terms_after(events) }
  last = events.last() else return [period]
  @periods_after(events[..events.size - 1], last.at) + [period]
}

pub spec fn Outset.latest(self, events: [Event]) -> Moment { events.last()?.at else @opened }

// A case that's opened under no rule is refused, so what stands in for one here is never reported.
pub spec fn Outset.terms_after(self, events: [Event]) -> Terms {
  rule = if @rule_after(events) is some(index) {
    @rules[index]
  } else {
    Rule { name: "", allowed: 0s }
  }

  Terms {
    status: @status_after(events),
    is_paused: @pausing.has(@status_after(events)),
    rule: rule.name,
    fits_no_rule: @first_fit_after(events) is none,
    allowed: rule.allowed.map(time => time + @extended_after(events)),
    restarts: min(@restarts_after(events), Int.max_value()),
  }
}

// Whether a rule fits at the opening, no event is before that, and no extension is negative.
pub spec fn Outset.makes_sense(self, events: [Event]) -> Bool {
  claim if result {
    every event in events { event.at >= @opened }
  }

  last = events.last() else return @first_fit_after([]) is not none
  last.at >= @opened
    and not (last.change is :extend(amount) and amount < 0s)
    and @makes_sense(events[..events.size - 1])
}

pub spec fn Outset.status_after(self, events: [Event]) -> Text {
  last = events.last() else return @status
  if last.change is :status(status) { status } else { @status_after(events[..events.size - 1]) }
}

pub spec fn Outset.fact_after(self, events: [Event], name: Text) -> Text? {
  last = events.last() else return last_value(@facts, name)
  if last.change is :reclassify(facts) and last_value(facts, name) is some(value) { return value }
  @fact_after(events[..events.size - 1], name)
}

pub spec fn last_value(facts: [(Text, Text)], name: Text) -> Text? {
  last = try facts.last()
  if last.0 == name { last.1 } else { last_value(facts[..facts.size - 1], name) }
}

// The position of the case's rule. If none fits, it keeps the one that it had.
pub spec fn Outset.rule_after(self, events: [Event]) -> Int? {
  claim if result is some(index) { 0 <= index < @rules.size }

  if events.is_empty() { return @first_fit_after(events) }
  @first_fit_after(events) else @rule_after(events[..events.size - 1])
}

// The position of the first rule that fits the case's facts.
pub spec fn Outset.first_fit_after(self, events: [Event]) -> Int? {
  @rules.find_where(rule => @fits_after(events, rule))
}

pub spec fn Outset.fits_after(self, events: [Event], rule: Rule) -> Bool {
  every condition in rule.when {
    any value in condition.1 { @fact_after(events, condition.0) == value }
  }
}

// Whether the last event moved the case to a different rule, and that one restarts the clock.
pub spec fn Outset.ends_in_restart(self, events: [Event]) -> Bool {
  events.size > 0
    and @rule_after(events) is some(rule)
    and @rule_after(events[..events.size - 1]) != rule
    and @rules[rule].on_entry is :restart
}

pub spec fn Outset.restarts_after(self, events: [Event]) -> Int {
  claim 0 <= result <= events.size

  if events.is_empty() { return 0 }
  earlier = @restarts_after(events[..events.size - 1])
  if @ends_in_restart(events) { earlier + 1 } else { earlier }
}

// The sum of the extensions since the latest restart.
pub spec fn Outset.extended_after(self, events: [Event]) -> Duration {
  last = events.last() else return 0s
  if @ends_in_restart(events) { return 0s }
  earlier = @extended_after(events[..events.size - 1])
  if last.change is :extend(amount) { earlier + amount } else { earlier }
}

pub proof fn start_makes_sense(outset: Outset, events: [Event], count: Int) {
  require 0 <= count <= events.size
  claim if outset.makes_sense(events) { outset.makes_sense(events[..count]) }

  if count < events.size { start_makes_sense(outset, events[..events.size - 1], count) }
}

// A case always has some time, so its timetable goes on past now.
pub proof fn some_time_is_allowed(outset: Outset, events: [Event]) {
  require outset.makes_sense(events), every rule in outset.rules { is_some_time(rule.allowed) }
  claim outset.extended_after(events) >= 0s
  claim is_some_time(outset.terms_after(events).allowed)

  if events.size > 0 { some_time_is_allowed(outset, events[..events.size - 1]) }
}

pub proof fn a_period_has_its_moments_terms(
  outset: Outset,
  events: [Event],
  now: Moment,
  moment: Moment,
) {
  require is_in_order(events), every event in events { event.at <= now }
  claim every period in outset.periods_after(events, now) {
    period.to <= now
      and if period.from <= moment < period.to {
        period.terms == outset.terms_after(up_to(events, moment))
      }
  }

  if events.last() is some(last) {
    earlier = events[..events.size - 1]
    a_period_has_its_moments_terms(outset, earlier, last.at, moment)
    prove up_to(events, moment) == if moment < last.at { up_to(earlier, moment) } else { events }
  }
}
