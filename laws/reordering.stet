// Why the order of one moment's events doesn't matter. proved.stet has the law itself.

import ../src/event_order_spec {
  by_time, earlier_than, filtering_keeps_order, happened, is_in_order, up_to,
}
import ../src/history { Case, Event, Outset, extended_at, last_value }

pub type Field = status | fact(Text)

// Whether the lists have the same events, and any that set one field at one moment are in the same
// order.
pub spec fn is_reordering(events: [Event], others: [Event]) -> Bool {
  is_permutation(events, others) and every moment: Moment {
    every field: Field {
      settings(events, moment, field) == settings(others, moment, field)
    }
  }
}

// The events that set this field at this moment.
spec fn settings(events: [Event], moment: Moment, field: Field) -> [Event] {
  events.filter(event => event.at == moment and value_in(event, field) is not none)
}

spec fn value_in(event: Event, field: Field) -> Text? {
  match (event.change, field) {
    (:status(status), :status) => status
    (:reclassify(facts), :fact(name)) => last_value(facts, name)
    else => none
  }
}

spec fn value_after(outset: Outset, events: [Event], field: Field) -> Text? {
  match field {
    :status => outset.status_after(events)
    :fact(name) => outset.facts_after(events).get(name)
  }
}

pub proof fn same_events_have_happened(case: Case, other: Case, now: Moment) {
  require is_reordering(case.events, other.events)
  claim is_reordering(happened(case, now), happened(other, now))

  event_order_spec.by_time_is_stable(case.events)
  event_order_spec.by_time_is_stable(other.events)
  prove every moment: Moment {
    every field: Field {
      settings(happened(case, now), moment, field) == settings(happened(other, now), moment, field)
    }
  } by {
    settings_that_have_happened(case, now, moment, field)
    settings_that_have_happened(other, now, moment, field)  // Sorting keeps both lists' ties.
  }
}

proof fn settings_that_have_happened(case: Case, now: Moment, moment: Moment, field: Field) {
  claim settings(happened(case, now), moment, field)
    == if moment <= now { settings(case.events, moment, field) } else { [] }

  filtering_keeps_order(
    case.events,
    event => event.at == moment and value_in(event, field) is not none,
  )
  ties_stay_as_listed(settings(case.events, moment, field), moment)
  earlier_settings(by_time(case.events), now, moment, field)
}

proof fn ties_stay_as_listed(events: [Event], moment: Moment) {
  require every event in events { event.at == moment }
  claim by_time(events) == events

  if events.size > 0 { ties_stay_as_listed(events[..events.size - 1], moment) }
}

proof fn earlier_settings(events: [Event], now: Moment, moment: Moment, field: Field) {
  spec all = settings(events, moment, field)

  claim settings(up_to(events, now), moment, field) == if moment <= now { all } else { [] }
  claim settings(earlier_than(events, now), moment, field) == if moment < now { all } else { [] }

  if events.size > 0 {
    earlier_settings(events[..events.size - 1], now, moment, field)
  }
}

// Goes back through both lists together, a moment at a time.
pub proof fn same_periods(outset: Outset, events: [Event], others: [Event], now: Moment) {
  require is_in_order(events), is_in_order(others), is_reordering(events, others)
  decreases events.size
  claim outset.rule_after(events) == outset.rule_after(others)
  claim outset.restarts_after(events) == outset.restarts_after(others)
  claim outset.extended_after(events) == outset.extended_after(others)
  claim outset.periods_after(events, now) == outset.periods_after(others, now)

  permutation_size(events, others)
  if events.last() is some(last) {
    back_a_moment(events, others, last.at)
    same_periods(outset, earlier_than(events, last.at), earlier_than(others, last.at), last.at)
    same_status_and_fit(outset, events, others)
    prove outset.rule_after(events) == outset.rule_after(others)
    prove outset.ends_in_restart(events) == outset.ends_in_restart(others)
    prove outset.restarts_after(events) == outset.restarts_after(others)
    prove outset.extended_after(events) == outset.extended_after(others)
    prove outset.terms_after(events) == outset.terms_after(others)
  } else {
    prove events == others
  }
}

proof fn back_a_moment(events: [Event], others: [Event], latest: Moment) {
  require is_in_order(events), is_in_order(others), is_reordering(events, others)
  require events.last()?.at == latest
  claim others.last()?.at == latest and extended_at(events, latest) == extended_at(others, latest)
  claim is_reordering(earlier_than(events, latest), earlier_than(others, latest))

  prove every moment: Moment {
    every field: Field {
      settings(earlier_than(events, latest), moment, field)
        == settings(earlier_than(others, latest), moment, field)
    }
  } by {
    earlier_settings(events, latest, moment, field)
    earlier_settings(others, latest, moment, field)
  }
}

proof fn same_status_and_fit(outset: Outset, events: [Event], others: [Event]) {
  require is_in_order(events), is_in_order(others), is_reordering(events, others)
  claim outset.status_after(events) == outset.status_after(others)
  claim outset.first_fit_after(events) == outset.first_fit_after(others)

  same_value(outset, events, others, :status)
  prove every name: Text {
    outset.facts_after(events).get(name) == outset.facts_after(others).get(name)
  } by {
    same_value(outset, events, others, :fact(name))
  }
}

proof fn same_value(outset: Outset, events: [Event], others: [Event], field: Field) {
  require is_in_order(events), is_in_order(others), is_reordering(events, others)
  decreases events.size
  claim value_after(outset, events, field) == value_after(outset, others, field)

  if events.last() is some(last) {
    back_a_moment(events, others, last.at)
    same_value(outset, earlier_than(events, last.at), earlier_than(others, last.at), field)
    last_setting_wins(outset, events, last.at, field)
    last_setting_wins(outset, others, last.at, field)
  }
}

proof fn last_setting_wins(outset: Outset, events: [Event], latest: Moment, field: Field) {
  require is_in_order(events), every event in events { event.at <= latest }
  claim value_after(outset, events, field) == match settings(events, latest, field).last() {
    some(setting) => value_in(setting, field)
    none => value_after(outset, earlier_than(events, latest), field)
  }

  if events.last()?.at == latest {
    last_setting_wins(outset, events[..events.size - 1], latest, field)
  }
}
