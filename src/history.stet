// A case's dated history, and the periods that its events divide it into.

import ./rules { Rule, pick }

// `status` and `facts` are those that the case was opened with. Events may be in any order, and
// those at the same moment apply in the order that they're listed.
pub data Case { opened: Moment, status: Text, facts: List<(Text, Text)>, events: List<Event> = [] }

pub data Event { at: Moment, change: Change }

// `reclassify` sets the facts that it lists, all at once, and leaves the others as they are.
pub type Change = status(Text) | reclassify(List<(Text, Text)>) | extend(Duration)

// Each case has the moment that's at fault.
pub type HistoryError = before_opening(Moment) | no_rule(Moment) | negative_extension(Moment)

pub HistoryError is Shown {
  fn text(self) -> Text {
    match self {
      :before_opening(at) => "{at} is before the case was opened"
      :no_rule(at) => "no rule fits the case's facts at {at}"
      :negative_extension(at) => "the extension at {at} is negative"
    }
  }
}

// What's in force between two events. `allowed` includes extensions, and `restarts` counts the
// times that the clock has gone back to zero.
pub data Terms { status: Text, is_paused: Bool, rule: Text, allowed: Duration, restarts: Int }

// A period is empty if two events are at the same moment.
pub data Period { from: Moment, to: Moment, terms: Terms } where from <= to

// Divides the time from a case's opening until now at each event. Events after now haven't happened
// yet, so they're left out.
pub fn periods_of(case: Case, rules: [Rule], pausing: [Text], now: Moment) -> List<Period>
    fails HistoryError {
  claim if succeeds {
    is_history(result) and result[0].from == case.opened and result[result.size - 1].to == now
  }

  claim if succeeds {
    every period in result { period.terms.is_paused == pausing.has(period.terms.status) }
  }

  if now < case.opened { fail :before_opening(now) }

  var standing = Standing(case, rules), periods = List<Period>(), from = case.opened
  for event in case.events.sorted_by(each => each.at) {
    if event.at > now { break }
    if event.at < from { fail :before_opening(event.at) }
    periods.push(Period { from, to: event.at, terms: standing.terms(rules, pausing) })
    standing.apply(event, rules)
    from = event.at
  }

  periods.push(Period { from, to: now, terms: standing.terms(rules, pausing) })
  periods
}

// Where a case stands after some of its events. `rule` is a position in the table.
type Standing {
  status: Text,
  facts: Map<Text, Text>,
  rule: Size,
  extended: Duration = 0s,
  restarts: Int = 0,
}

fn Standing.new(case: Case, rules: [Rule]) -> Standing fails HistoryError {
  facts = Map.of_pairs(case.facts)
  rule = pick(rules, facts) else fail :no_rule(case.opened)
  Standing { status: case.status, facts, rule }
}

fn Standing.apply(edit self, event: Event, rules: [Rule]) fails HistoryError {
  match event.change {
    :status(status) => @status = status
    :extend(amount) => {
      if amount < 0s { fail :negative_extension(event.at) }
      @extended += amount
    }
    :reclassify(facts) => {
      for (fact, value) in facts { @facts[fact] = value }
      rule = pick(rules, @facts) else fail :no_rule(event.at)
      if rule != @rule and rules[rule].on_entry is :restart {
        @restarts += 1
        @extended = 0s
      }

      @rule = rule
    }
  }
}

fn Standing.terms(self, rules: [Rule], pausing: [Text]) -> Terms {
  Terms {
    status: @status,
    is_paused: pausing.has(@status),
    rule: rules[@rule].name,
    allowed: rules[@rule].allowed + @extended,
    restarts: @restarts,
  }
}

// Whether the periods follow one another with no gap or overlap, and no restart is ever undone.
pub spec fn is_history(periods: [Period]) -> Bool {
  periods.size > 0 and every i in 1..periods.size {
    periods[i - 1].to == periods[i].from
      and periods[i - 1].terms.restarts <= periods[i].terms.restarts
  }
}
