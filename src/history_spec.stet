// What a case's events mean, written for claims. It shares no steps with the code in history.stet.

part of history

import ./event_order_spec { is_in_order, looking_back_past, up_to }
import ./rules { fits, is_some_time }

// All that's settled when a case is opened. Its methods take the events so far, in order.
pub data Outset {
  opened: Moment,
  status: Text,
  facts: List<(Text, Text)>,
  rules: List<Rule>,
  pausing: List<Text>,
}

pub spec fn Outset.new(case: Case, rules: [Rule], pausing: [Text]) -> Outset {
  Outset { opened: case.opened, status: case.status, facts: case.facts, rules, pausing }
}

// There's one period before the first event, and one after each moment that has any.
pub spec fn Outset.periods_after(self, events: [Event], now: Moment) -> [Period] {
  decreases events.size
  claim 1 <= result.size <= events.size + 1
  claim result[result.size - 1].terms == @terms_after(events)

  period = Period { from: min(@latest(events), now), to: now, terms: @terms_after(events) }
  last = events.last() else return [period]
  @periods_after(before_latest(events), last.at) + [period]
}

pub spec fn Outset.latest(self, events: [Event]) -> Moment { events.last()?.at else @opened }

// A case that's opened under no rule is refused, so what stands in for one here is never reported.
pub spec fn Outset.terms_after(self, events: [Event]) -> Terms {
  rule = if @rule_after(events) is some(index) {
    @rules[index]
  } else {
    Rule { name: "", allowed: 0s }
  }

  Terms {
    status: @status_after(events),
    is_paused: @pausing.has(@status_after(events))
      and not rule.runs_through.has(@status_after(events)),
    rule: rule.name,
    rule_index: @rule_after(events) else 0,
    recounts: rule.on_entry is :recount,
    fits_no_rule: @first_fit_after(events) is none,
    allowed: rule.allowed.map(time => time + as_duration(@extended_after(events))),
    grace: rule.grace,
    restarts: min(@restarts_after(events), Int.max_value()),
  }
}

// Whether a rule fits at the opening, no event is before that, and no extension is negative.
pub spec fn Outset.makes_sense(self, events: [Event]) -> Bool {
  @first_fit_after([]) is not none
    and every event in events { event.at >= @opened and extension_of(event) >= 0 }
}

pub spec fn Outset.status_after(self, events: [Event]) -> Text {
  last = events.last() else return @status
  if last.change is :status(status) { status } else { @status_after(events[..events.size - 1]) }
}

pub spec fn Outset.facts_after(self, events: [Event]) -> SpecMap<Text, Text> {
  last = events.last() else return with_facts(SpecMap<Text, Text>(), @facts)
  earlier = @facts_after(events[..events.size - 1])
  if last.change is :reclassify(facts) { with_facts(earlier, facts) } else { earlier }
}

spec fn with_facts(facts: SpecMap<Text, Text>, changes: [(Text, Text)]) -> SpecMap<Text, Text> {
  claim every name: Text {
    result.get(name) == (last_value(changes, name) else facts.get(name))
  }

  last = changes.last() else return facts
  with_facts(facts, changes[..changes.size - 1]).with_entry(last.0, last.1)
}

pub spec fn last_value(facts: [(Text, Text)], name: Text) -> Text? {
  last = try facts.last()
  if last.0 == name { last.1 } else { last_value(facts[..facts.size - 1], name) }
}

// The position of the case's rule. If none fits, it keeps the one that it had.
pub spec fn Outset.rule_after(self, events: [Event]) -> Int? {
  decreases events.size
  claim if result is some(index) { 0 <= index < @rules.size }

  if events.is_empty() { return @first_fit_after(events) }
  @first_fit_after(events) else @rule_after(before_latest(events))
}

// The position of the first rule that fits the case's facts.
pub spec fn Outset.first_fit_after(self, events: [Event]) -> Int? {
  @rules.find_where(rule => fits(rule, @facts_after(events)))
}

// Whether the latest change moved the case to a different rule, and that one restarts the clock.
pub spec fn Outset.ends_in_restart(self, events: [Event]) -> Bool {
  events.size > 0
    and @rule_after(events) is some(rule)
    and @rule_after(before_latest(events)) != rule
    and @rules[rule].on_entry is :restart
}

pub spec fn Outset.restarts_after(self, events: [Event]) -> Int {
  decreases events.size
  claim 0 <= result <= events.size

  if events.is_empty() { return 0 }
  earlier = @restarts_after(before_latest(events))
  if @ends_in_restart(events) { earlier + 1 } else { earlier }
}

// The microseconds of all the extensions from the moment of the latest restart on.
pub spec fn Outset.extended_after(self, events: [Event]) -> Int {
  decreases events.size

  last = events.last() else return 0
  kept = if @ends_in_restart(events) { 0 } else { @extended_after(before_latest(events)) }
  kept + extended_at(events, last.at)
}

pub spec fn extended_at(events: [Event], moment: Moment) -> Int {
  events.sum(event => if event.at == moment { extension_of(event) } else { 0 })
}

pub spec fn extension_of(event: Event) -> Int {
  if event.change is :extend(amount) { amount.micros() } else { 0 }
}

// Durations stop growing at the longest one, as they do in the code.
pub spec fn as_duration(micros: Int) -> Duration { 1us * max(0, min(micros, Int.max_value())) }

// Whether the periods follow one another with no gap or overlap, and no restart is ever undone.
pub spec fn is_history(periods: [Period]) -> Bool {
  periods.size > 0 and every i in 1..periods.size {
    periods[i - 1].to == periods[i].from
      and periods[i - 1].terms.restarts <= periods[i].terms.restarts
  }
}

spec fn Terms.follow_their_rule(self, rules: [Rule], pausing: [Text]) -> Bool {
  rules.get(@rule_index) is some(rule)
    and @rule == rule.name
    and @grace == rule.grace
    and @recounts == (rule.on_entry is :recount)
    and @is_paused == (pausing.has(@status) and not rule.runs_through.has(@status))
}

spec fn Standing.follows_from(self, outset: Outset, events: [Event]) -> Bool {
  @status == outset.status_after(events)
    and outset.rule_after(events) == @rule
    and @fits_no_rule == (outset.first_fit_after(events) is none)
    and outset.extended_after(events) >= 0
    and @extended == as_duration(outset.extended_after(events))
    and @restarts == outset.restarts_after(events)
    and every name: Text { @facts.get(name) == outset.facts_after(events).get(name) }
}

// A case always has some time, so its timetable goes on past now.
pub proof fn some_time_is_allowed(outset: Outset, events: [Event]) {
  require outset.makes_sense(events), every rule in outset.rules { is_some_time(rule.allowed) }
  decreases events.size
  claim outset.extended_after(events) >= 0
  claim is_some_time(outset.terms_after(events).allowed)

  if events.size > 0 { some_time_is_allowed(outset, before_latest(events)) }
}

pub proof fn a_period_has_its_moments_terms(
  outset: Outset,
  events: [Event],
  now: Moment,
  moment: Moment,
) {
  require is_in_order(events), every event in events { event.at <= now }
  decreases events.size
  claim every period in outset.periods_after(events, now) {
    period.to <= now
      and if period.from <= moment < period.to {
        period.terms == outset.terms_after(up_to(events, moment))
      }
  }

  if events.last() is some(last) {
    earlier = before_latest(events)
    a_period_has_its_moments_terms(outset, earlier, last.at, moment)
    looking_back_past(events, last.at, moment)
    prove up_to(events, moment) == if moment < last.at { up_to(earlier, moment) } else { events }
  }
}
