// Why a breach survives: first for periods, and then for events. proved.stet has the law itself.

import ../src/event_order { before_latest, earlier_than, is_in_order, looking_back_past }
import ../src/history { Event, Period, is_history }
import ../src/history_spec { Outset }
import ../src/report { report_on }
import ../src/stopwatch { breaches_in }
import ../src/timetable { Timetable }

// Whether `later` is the same history seen later: its last period may have gone on, and anything at
// all may have followed.
spec fn continues(earlier: [Period], later: [Period]) -> Bool {
  last = earlier.size - 1
  0 <= last < later.size
    and earlier[..last] == later[..last]
    and later[last].from == earlier[last].from
    and later[last].terms == earlier[last].terms
    and later[last].to >= earlier[last].to
}

pub proof fn a_breach_survives(earlier: [Period], later: [Period], timetable: Timetable) {
  require is_history(earlier), is_history(later), continues(earlier, later)
  claim if report_on(earlier, timetable) returns before
      and report_on(later, timetable) returns after {
    before.breaches.is_prefix_of(after.breaches)
  }

  breaches_only_grow(later, earlier.size, timetable)
}

proof fn breaches_only_grow(periods: [Period], count: Int, timetable: Timetable) {
  require 0 <= count <= periods.size
  claim breaches_in(periods[..count], timetable).is_prefix_of(breaches_in(periods, timetable))

  if count < periods.size {
    breaches_only_grow(periods[..periods.size - 1], count, timetable)
  }
}

// The breaches by `now` only depend on the events before it, and stay whatever comes after.
pub proof fn later_events_keep_breaches(
  outset: Outset,
  events: [Event],
  now: Moment,
  later: Moment,
  timetable: Timetable,
) {
  spec so_far = breaches_in(outset.periods_after(earlier_than(events, now), now), timetable)
  spec in_all = breaches_in(outset.periods_after(events, later), timetable)

  require is_in_order(events), every event in events { event.at <= later }
  require outset.opened <= now <= later
  decreases events.size

  claim so_far.is_prefix_of(in_all)
  claim if now == later { so_far == in_all }

  if events.last() is some(last) and last.at >= now {
    others = before_latest(events)
    looking_back_past(events, last.at, now)
    later_events_keep_breaches(outset, others, now, last.at, timetable)
  } else {
    prove earlier_than(events, now) == events
  }
}
