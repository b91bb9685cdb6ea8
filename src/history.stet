// A case's dated history, and the periods that its events divide it into.

import ./history_spec { Outset, last_value }
import ./rules { Rule, pick }
import ./event_order { by_time, happened }

// `status` and `facts` are those that the case was opened with. Events may be in any order, and
// those at the same moment apply in the order that they're listed.
pub data Case { opened: Moment, status: Text, facts: List<(Text, Text)>, events: List<Event> = [] }

pub data Event { at: Moment, change: Change }

// `reclassify` sets the facts that it lists, all at once, and leaves the others as they are.
pub type Change = status(Text) | reclassify(List<(Text, Text)>) | extend(Duration)

// Each case has the moment that's at fault. `no_rule` is only for the facts at a case's opening.
pub type HistoryError = before_opening(Moment) | no_rule(Moment) | negative_extension(Moment)

pub HistoryError is Shown {
  fn text(self) -> Text {
    match self {
      :before_opening(at) => "{at} is before the case was opened"
      :no_rule(at) => "no rule fits the case's facts at {at}"
      :negative_extension(at) => "the extension at {at} is negative"
    }
  }
}

// What's in force between two events. `allowed` includes extensions, and is none if the rule has no
// deadline. `restarts` counts the times that the clock has gone back to zero.
pub data Terms {
  status: Text,
  is_paused: Bool,
  rule: Text,
  fits_no_rule: Bool = false,
  allowed: Duration?,
  restarts: Int,
}

// A period is empty if two events are at the same moment.
pub data Period { from: Moment, to: Moment, terms: Terms } where from <= to

// Divides the time from a case's opening until now at each event. Events after now haven't happened
// yet, so they're left out.
pub fn periods_of(case: Case, rules: [Rule], pausing: [Text], now: Moment) -> List<Period>
    fails HistoryError {
  spec outset = Outset(case, rules, pausing)
  spec events = happened(case, now)

  claim succeeds == (case.opened <= now and outset.makes_sense(events))
  claim if succeeds { result == outset.periods_after(events, now) }

  claim if succeeds {
    is_history(result) and result[0].from == case.opened and result[result.size - 1].to == now
  }

  claim if succeeds {
    every period in result { period.terms.is_paused == pausing.has(period.terms.status) }
  }

  proof event_order.earlier_events_come_first(by_time(case.events), now)
  proof history_spec.start_makes_sense(outset, events, 0)

  if now < case.opened { fail :before_opening(now) }

  var standing = Standing(case, rules, proof_only(outset))
  var periods = List<Period>()
  var from = case.opened
  for done, event in in_order(case.events) {
    invariant done <= events.size
    invariant standing.follows_from(outset, events[..done])
    invariant outset.makes_sense(events[..done])
    invariant from == outset.latest(events[..done]) and case.opened <= from <= now
    invariant periods == if done == 0 { [] } else { outset.periods_after(events[..done - 1], from) }

    if event.at > now { break }
    prove done < events.size
      and events[done] == event
      and events[..done + 1] == events[..done] + [event]
    proof history_spec.start_makes_sense(outset, events, done + 1)
    if event.at < from { fail :before_opening(event.at) }
    periods.push(Period { from, to: event.at, terms: standing.terms(rules, pausing) })
    standing.apply(event, rules, proof_only(outset), proof_only(events[..done + 1]))
    from = event.at
  }

  periods.push(Period { from, to: now, terms: standing.terms(rules, pausing) })
  periods
}

fn in_order(events: [Event]) -> List<Event> {
  claim result == by_time(events)

  sorted = events.sorted_by(each => each.at)
  proof event_order.by_time_is_stable(events)
  proof stable_sorts_agree(sorted, by_time(events), events, (a, b) => a.at < b.at)
  sorted
}

// Where a case stands after some of its events. `rule` is a position in the table.
type Standing {
  status: Text,
  facts: Map<Text, Text>,
  rule: Size,
  fits_no_rule: Bool = false,
  extended: Duration = 0s,
  restarts: Int = 0,
}

fn Standing.new(case: Case, rules: [Rule], outset: ProofOnly<Outset>) -> Standing
    fails HistoryError {
  proved require outset == Outset(case, rules, outset.pausing)
  claim if succeeds { result.follows_from(outset, []) }
  claim fails == (outset.rule_after([]) is none)

  var facts = Map<Text, Text>()
  set_facts(edit facts, case.facts)
  rule = pick(rules, facts) else fail :no_rule(case.opened)
  Standing { status: case.status, facts, rule }
}

fn Standing.apply(
  edit self,
  event: Event,
  rules: [Rule],
  outset: ProofOnly<Outset>,
  events: ProofOnly<List<Event>>,
) fails HistoryError {
  proved require outset.rules == rules
  proved require events.last() == event and @follows_from(outset, events[..events.size - 1])
  claim if succeeds { @follows_from(outset, events) }
  claim fails == (event.change is :extend(amount) and amount < 0s)

  match event.change {
    :status(status) => @status = status
    :extend(amount) => {
      if amount < 0s { fail :negative_extension(event.at) }
      @extended += amount
    }
    :reclassify(facts) => {
      set_facts(edit @facts, facts)
      picked = pick(rules, @facts)
      @fits_no_rule = picked is none
      rule = picked else @rule
      if rule != @rule and rules[rule].on_entry is :restart {
        @restarts += 1
        @extended = 0s
      }

      @rule = rule
    }
  }
}

fn set_facts(edit facts: Map<Text, Text>, changes: [(Text, Text)]) {
  claim every name: Text {
    facts.get(name) == (last_value(changes, name) else (old facts).get(name))
  }

  for (fact, value) in changes { facts[fact] = value }
}

spec fn Standing.follows_from(self, outset: Outset, events: [Event]) -> Bool {
  @status == outset.status_after(events)
    and outset.rule_after(events) == @rule
    and @fits_no_rule == (outset.first_fit_after(events) is none)
    and @extended == outset.extended_after(events)
    and @restarts == outset.restarts_after(events)
    and every name: Text { @facts.get(name) == outset.fact_after(events, name) }
}

fn Standing.terms(self, rules: [Rule], pausing: [Text]) -> Terms {
  Terms {
    status: @status,
    is_paused: pausing.has(@status),
    rule: rules[@rule].name,
    fits_no_rule: @fits_no_rule,
    allowed: rules[@rule].allowed.map(time => time + @extended),
    restarts: @restarts,
  }
}

// Whether the periods follow one another with no gap or overlap, and no restart is ever undone.
pub spec fn is_history(periods: [Period]) -> Bool {
  periods.size > 0 and every i in 1..periods.size {
    periods[i - 1].to == periods[i].from
      and periods[i - 1].terms.restarts <= periods[i].terms.restarts
  }
}
