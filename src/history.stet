// A case's dated history, and the periods that its events divide it into.

part history_spec

import ./event_order_spec { before_latest, by_time, happened }
import ./rules { Rule, pick }

// `status` and `facts` are those that the case was opened with. Events may be in any order, and
// those at the same moment are one change, in which the last status and each fact's last value win.
pub data Case { opened: Moment, status: Text, facts: List<(Text, Text)>, events: List<Event> = [] }

pub data Event { at: Moment, change: Change }

// `reclassify` sets the facts that it lists, all at once, and leaves the others as they are.
pub type Change = status(Text) | reclassify(List<(Text, Text)>) | extend(Duration)

// Each case has the moment that's at fault. `no_rule` is only for the facts at a case's opening.
pub type HistoryError = before_opening(Moment) | no_rule(Moment) | negative_extension(Moment)

pub HistoryError is Shown {
  fn text(self) -> Text {
    match self {
      :before_opening(at) => "{at} is before the case was opened"
      :no_rule(at) => "no rule fits the case's facts at {at}"
      :negative_extension(at) => "the extension at {at} is negative"
    }
  }
}

// What's in force between two changes. `allowed` includes extensions but no grace, and is none if
// the rule has no deadline. `restarts` counts the times that the clock has gone back to zero.
// `rule_index` is the rule's position in the table, and `recounts` is whether it recounts on entry.
pub data Terms {
  status: Text,
  is_paused: Bool,
  rule: Text,
  rule_index: Size,
  recounts: Bool = false,
  fits_no_rule: Bool = false,
  allowed: Duration?,
  grace: Duration = 0s,
  restarts: Int,
}

// The first period is empty if there's an event at the opening, and the last if there's one now.
pub data Period { from: Moment, to: Moment, terms: Terms } where from <= to

// Divides the time from a case's opening until now at each moment that has events. Events after now
// haven't happened yet, so they're left out.
pub fn periods_of(case: Case, rules: [Rule], pausing: [Text], now: Moment) -> List<Period>
    fails HistoryError {
  spec outset = Outset(case, rules, pausing)
  spec events = happened(case, now)

  claim succeeds == (case.opened <= now and outset.makes_sense(events))
  claim if succeeds { result == outset.periods_after(events, now) }

  claim if succeeds {
    is_history(result) and result[0].from == case.opened and result[result.size - 1].to == now
  }

  claim if succeeds {
    every period in result { period.terms.follow_their_rule(rules, pausing) }
  }

  proof event_order_spec.earlier_events_come_first(by_time(case.events), now)

  if now < case.opened { fail :before_opening(now) }

  var standing = Standing(case, rules, proof_only(outset))
  var periods = List<Period>()
  var from = case.opened, done: Size = 0
  sorted = in_order(case.events)
  while done < sorted.size and sorted[done].at <= now {
    decreases sorted.size - done
    invariant done <= events.size
    invariant standing.follows_from(outset, events[..done])
    invariant outset.makes_sense(events[..done])
    invariant from == outset.latest(events[..done]) and case.opened <= from <= now
    invariant if 0 < done < events.size { from < events[done].at }

    // The claim is proved without this, but only by a long search.
    invariant every period in periods { period.terms.follow_their_rule(rules, pausing) }
    invariant periods
      == if done == 0 { [] } else { outset.periods_after(before_latest(events[..done]), from) }

    at = sorted[done].at
    if at < from { fail :before_opening(at) }

    end = end_of_moment(sorted, done)
    prove end <= events.size and events[..end] == events[..done] + sorted[done..end]
    proof event_order_spec.tied_events_come_last(events[..done], sorted[done..end], at)
    periods.push(Period { from, to: at, terms: standing.terms(rules, pausing) })
    standing.apply(sorted[done..end], rules, proof_only(outset), proof_only(events[..done]))
    from = at
    done = end
  }

  periods.push(Period { from, to: now, terms: standing.terms(rules, pausing) })
  periods
}

fn in_order(events: [Event]) -> List<Event> {
  claim result == by_time(events)

  sorted = events.sorted_by(each => each.at)
  proof event_order_spec.by_time_is_stable(events)
  proof stable_sorts_agree(sorted, by_time(events), events, (a, b) => a.at < b.at)
  sorted
}

// The position after the last event that's at the same moment as the one at `start`.
fn end_of_moment(sorted: [Event], start: Size) -> Size {
  require start < sorted.size
  claim start < result <= sorted.size
  claim every i in start..result { sorted[i].at == sorted[start].at }
  claim result == sorted.size or sorted[result].at != sorted[start].at

  for end in start + 1..sorted.size {
    if sorted[end].at != sorted[start].at { return end }
  }

  sorted.size
}

// Where a case stands after some of its events. `rule` is a position in the table.
type Standing {
  status: Text,
  facts: Map<Text, Text>,
  rule: Size,
  fits_no_rule: Bool = false,
  extended: Duration = 0s,
  restarts: Int = 0,
}

fn Standing.new(case: Case, rules: [Rule], outset: ProofOnly<Outset>) -> Standing
    fails HistoryError {
  proved require identical(outset, Outset(case, rules, outset.pausing))
  claim if succeeds { result.follows_from(outset, []) }
  claim fails == (outset.rule_after([]) is none)

  var facts = Map<Text, Text>()
  set_facts(edit facts, case.facts)
  rule = pick(rules, facts) else fail :no_rule(case.opened)
  Standing { status: case.status, facts, rule }
}

// Applies all the events of one moment, as one change.
fn Standing.apply(
  edit self,
  events: [Event],
  rules: [Rule],
  outset: ProofOnly<Outset>,
  earlier: ProofOnly<List<Event>>,
) fails HistoryError {
  proved require identical(outset.rules, rules) and @follows_from(outset, earlier)
  proved require events.size > 0 and before_latest(earlier + events) == earlier
  proved require every event in events { event.at == events[0].at }
  claim if succeeds { @follows_from(outset, earlier + events) }
  claim fails == any event in events { extension_of(event) < 0 }

  var extension = 0s, is_reclassified = false
  for done, event in events {
    spec so_far = earlier + events[..done]

    invariant @status == outset.status_after(so_far)
    invariant every name: Text { @facts.get(name) == outset.facts_after(so_far).get(name) }
    invariant is_reclassified or identical(@facts, old @facts)
    invariant every each in events[..done] { extension_of(each) >= 0 }
    invariant extension == as_duration(events[..done].sum(each => extension_of(each)))

    match event.change {
      :status(status) => @status = status
      :extend(amount) => {
        if amount < 0s { fail :negative_extension(event.at) }
        extension += amount
      }
      :reclassify(facts) => {
        set_facts(edit @facts, facts)
        is_reclassified = true
      }
    }
  }

  spec all = earlier + events
  prove extended_at(all, events[0].at) == events.sum(each => extension_of(each))
  prove if not is_reclassified {
    outset.first_fit_after(all) == outset.first_fit_after(earlier)
  }

  // The rule comes first, so that a restart doesn't drop this moment's extensions.
  if is_reclassified { @pick_rule(rules) }
  prove @fits_no_rule == (outset.first_fit_after(all) is none)
  prove outset.rule_after(all) == @rule
  @extended += extension
}

// Moves the case to the rule that its facts now fit, if there is one.
fn Standing.pick_rule(edit self, rules: [Rule]) {
  picked = pick(rules, @facts)
  @fits_no_rule = picked is none
  rule = picked else return
  if rule != @rule and rules[rule].on_entry is :restart {
    @restarts += 1
    @extended = 0s
  }

  @rule = rule
}

fn set_facts(edit facts: Map<Text, Text>, changes: [(Text, Text)]) {
  claim every name: Text {
    facts.get(name) == (last_value(changes, name) else (old facts).get(name))
  }

  for (fact, value) in changes { facts[fact] = value }
}

fn Standing.terms(self, rules: [Rule], pausing: [Text]) -> Terms {
  claim result.follow_their_rule(rules, pausing)

  Terms {
    status: @status,
    is_paused: pausing.has(@status) and not rules[@rule].runs_through.has(@status),
    rule: rules[@rule].name,
    rule_index: @rule,
    recounts: rules[@rule].on_entry is :recount,
    fits_no_rule: @fits_no_rule,
    allowed: rules[@rule].allowed.map(time => time + @extended),
    grace: rules[@rule].grace,
    restarts: @restarts,
  }
}
