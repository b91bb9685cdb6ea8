// Why a breach survives later events. proved.stet has the law itself.

import ../src/event_order_spec { before_latest, earlier_than, is_in_order, looking_back_past }
import ../src/history { Event, Outset }
import ../src/rule_hours { Schedules, Timetables }
import ../src/stopwatch { Breach, breaches_in }

// Whether `later` starts with the earlier breaches, and has no other from before this moment.
pub spec fn only_adds_from(moment: Moment, earlier: [Breach], later: [Breach]) -> Bool {
  earlier.is_prefix_of(later) and every i in earlier.size..later.size { later[i].due >= moment }
}

// The breaches by `now` only depend on the events before it, and stay whatever comes after.
pub proof fn later_events_keep_breaches(
  outset: Outset,
  events: [Event],
  now: Moment,
  later: Moment,
  timetables: Timetables,
) {
  spec so_far = breaches_in(outset.periods_after(earlier_than(events, now), now), timetables)
  spec in_all = breaches_in(outset.periods_after(events, later), timetables)

  require is_in_order(events), every event in events { event.at <= later }
  require outset.opened <= now <= later
  decreases events.size

  claim only_adds_from(now, so_far, in_all)
  claim if now == later { so_far == in_all }

  if events.last() is some(last) and last.at >= now {
    others = before_latest(events)
    looking_back_past(events, last.at, now)
    later_events_keep_breaches(outset, others, now, last.at, timetables)
  } else {
    prove earlier_than(events, now) == events
  }
}

// Leaving out the later events brings a case to no new rule.
pub proof fn earlier_events_need_no_more(
  outset: Outset,
  events: [Event],
  now: Moment,
  later: Moment,
  timetables: Timetables,
  schedules: Schedules,
) {
  require is_in_order(events)
  require timetables.are_right_for(outset.periods_after(events, later), schedules, now)
  decreases events.size
  claim timetables.are_right_for(
    outset.periods_after(earlier_than(events, now), now),
    schedules,
    now,
  )

  if events.last() is some(last) and last.at >= now {
    looking_back_past(events, last.at, now)
    earlier_events_need_no_more(outset, before_latest(events), now, last.at, timetables, schedules)
  } else {
    prove earlier_than(events, now) == events
  }
}
