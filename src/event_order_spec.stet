// The order in which events apply, written for claims.

import ./history { Case, Event }

// The events up to and including `now`, in order.
pub spec fn happened(case: Case, now: Moment) -> [Event] {
  claim is_in_order(result)
  claim every event in result { event.at <= now }

  up_to(by_time(case.events), now)
}

// Each event goes after all those that are listed before it and aren't later than it.
pub spec fn by_time(events: [Event]) -> [Event] {
  claim result.size == events.size
  claim is_in_order(result)

  last = events.last() else return []
  with_event(by_time(events[..events.size - 1]), last)
}

spec fn with_event(events: [Event], added: Event) -> [Event] {
  up_to(events, added.at) + [added] + events.filter(event => event.at > added.at)
}

pub spec fn up_to(events: [Event], moment: Moment) -> [Event] {
  events.filter(event => event.at <= moment)
}

pub spec fn earlier_than(events: [Event], moment: Moment) -> [Event] {
  events.filter(event => event.at < moment)
}

// Leaves out the events at the last one's moment.
pub spec fn before_latest(events: [Event]) -> [Event] {
  claim events.is_empty() or result.size < events.size
  claim if is_in_order(events) { is_in_order(result) }

  last = events.last() else return []
  earlier_than(events, last.at)
}

pub spec fn is_in_order(events: [Event]) -> Bool {
  every j in 0..events.size {
    every i in 0..j { events[i].at <= events[j].at }
  }
}

pub proof fn earlier_events_come_first(events: [Event], moment: Moment) {
  spec count = up_to(events, moment).size

  require is_in_order(events)

  claim count <= events.size and up_to(events, moment) == events[..count]
  claim events.filter(event => event.at > moment) == events[count..]
  claim every index, event in events { (index < count) == (event.at <= moment) }

  if events.size > 0 { earlier_events_come_first(events[..events.size - 1], moment) }
}

pub proof fn tied_events_come_last(earlier: [Event], tied: [Event], moment: Moment) {
  require every event in earlier { event.at < moment }
  require tied.size > 0, every event in tied { event.at == moment }
  claim before_latest(earlier + tied) == earlier
}

pub proof fn looking_back(events: [Event], now: Moment, moment: Moment) {
  require moment <= now
  claim up_to(up_to(events, now), moment) == up_to(events, moment)
  claim earlier_than(up_to(events, now), moment) == earlier_than(events, moment)
}

pub proof fn looking_back_past(events: [Event], change: Moment, moment: Moment) {
  claim if moment < change {
    up_to(earlier_than(events, change), moment) == up_to(events, moment)
  }

  claim if moment <= change {
    earlier_than(earlier_than(events, change), moment) == earlier_than(events, moment)
  }

  if events.size > 0 { looking_back_past(events[..events.size - 1], change, moment) }
}

// Where each event in `by_time` was listed.
spec fn sources(events: [Event]) -> [Int] {
  claim result.size == events.size
  claim every source in result { 0 <= source < events.size }

  last = events.last() else return []
  others = sources(events[..events.size - 1])
  place = up_to(by_time(events[..events.size - 1]), last.at).size
  others[..place] + [events.size - 1] + others[place..]
}

proof fn sources_are_right(events: [Event]) {
  spec sorted = by_time(events)
  spec listed = sources(events)

  claim every i in 0..events.size { sorted[i] == events[listed[i]] }
  claim every j in 0..events.size {
    every i in 0..j { listed[i] < listed[j] or sorted[i].at < sorted[j].at }
  }

  if events.last() is some(last) {
    sources_are_right(events[..events.size - 1])
    earlier_events_come_first(by_time(events[..events.size - 1]), last.at)
  }
}

pub proof fn by_time_is_stable(events: [Event]) {
  claim keeps_ties(by_time(events), events, (a, b) => a.at < b.at)

  sources_are_right(events)
  keeps_ties_by_indexes(by_time(events), events, sources(events), (a, b) => a.at < b.at)
}

pub proof fn what_has_happened(case: Case, now: Moment) {
  claim every event in happened(case, now) { case.events.has(event) }
  claim every event in case.events {
    if event.at <= now { happened(case, now).has(event) }
  }

  by_time_is_stable(case.events)
}

// Leaving some events out doesn't change the order of the rest.
pub proof fn filtering_keeps_order(events: [Event], keep: fn(Event) -> Bool) {
  claim by_time(events).filter(keep) == by_time(events.filter(keep))

  if events.last() is some(last) {
    others = events[..events.size - 1]
    filtering_keeps_order(others, keep)
    filtering_keeps_place(by_time(others), last, keep)
  }
}

proof fn filtering_keeps_place(events: [Event], added: Event, keep: fn(Event) -> Bool) {
  require is_in_order(events)
  claim with_event(events, added).filter(keep)
    == if keep(added) { with_event(events.filter(keep), added) } else { events.filter(keep) }

  earlier_events_come_first(events, added.at)
  filters_swap(events, keep, added.at)
}

proof fn filters_swap(events: [Event], keep: fn(Event) -> Bool, moment: Moment) {
  claim up_to(events, moment).filter(keep) == up_to(events.filter(keep), moment)
  claim events.filter(event => event.at > moment).filter(keep)
    == events.filter(keep).filter(event => event.at > moment)

  if events.size > 0 { filters_swap(events[..events.size - 1], keep, moment) }
}

pub proof fn same_earlier_events(case: Case, now: Moment, changed: Case, later: Moment) {
  require earlier_than(changed.events, now) == earlier_than(case.events, now), now <= later
  claim earlier_than(happened(case, now), now) == earlier_than(happened(changed, later), now)

  filtering_keeps_order(case.events, event => event.at < now)
  filtering_keeps_order(changed.events, event => event.at < now)
  looking_back(by_time(case.events), now, now)
  looking_back(by_time(changed.events), later, now)
}
