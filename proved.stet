// Laws that compare two histories of one case. This file is only here for its proofs.

import ./src/history { Period, covers }
import ./src/report { report_on }
import ./src/stopwatch { Stopwatch, breaches_in, due_after, watch_after }
import ./src/timetable { Timetable, open_time_adds_up }

spec fn is_history(periods: [Period]) -> Bool {
  periods.size > 0 and covers(periods, periods[0].from, periods[periods.size - 1].to)
}

// Whether `later` is the same history seen later: its last period may have gone on, and anything at
// all may have followed.
spec fn continues(earlier: [Period], later: [Period]) -> Bool {
  last = earlier.size - 1
  0 <= last < later.size
    and earlier[..last] == later[..last]
    and later[last].from == earlier[last].from
    and later[last].terms == earlier[last].terms
    and later[last].to >= earlier[last].to
}

pub proof fn a_breach_survives(earlier: [Period], later: [Period], timetable: Timetable) {
  require is_history(earlier), is_history(later), continues(earlier, later)
  claim if report_on(earlier, timetable) returns some(before)
      and report_on(later, timetable) returns some(after) {
    before.breaches.is_prefix_of(after.breaches)
  }

  last = earlier.size - 1
  watch = watch_after(earlier[..last], timetable)
  breach_stays_as_period_grows(watch, earlier[last], later[last], timetable)
  prove breaches_in(earlier, timetable).is_prefix_of(breaches_in(later[..earlier.size], timetable))
  breaches_only_grow(later, earlier.size, timetable)
}

proof fn breach_stays_as_period_grows(
  watch: Stopwatch,
  short: Period,
  long: Period,
  timetable: Timetable,
) {
  require short.from == long.from, short.terms == long.terms, short.to <= long.to
  claim if watch.breach_in(short, timetable) is some(due) {
    watch.breach_in(long, timetable) == due
  }
}

proof fn breaches_only_grow(periods: [Period], count: Int, timetable: Timetable) {
  require 0 <= count <= periods.size
  claim breaches_in(periods[..count], timetable).is_prefix_of(breaches_in(periods, timetable))

  if count < periods.size {
    breaches_only_grow(periods[..periods.size - 1], count, timetable)
  }
}
