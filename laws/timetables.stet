// Each call of `assess` builds timetables of its own. These show that their length doesn't matter.

import ../src/history { Period, Terms }
import ../src/recount { recounted }
import ../src/rule_hours { Schedules, Timetables }
import ../src/schedule { is_right_until, open_time_is_working_time }
import ../src/stopwatch { Stopwatch, breaches_in, handed_over, watch_after }
import ../src/timetable { Opening, Timetable, covers }

pub proof fn same_past(
  periods: [Period],
  one: Timetables,
  other: Timetables,
  schedules: Schedules,
  now: Moment,
) {
  require one.are_right_for(periods, schedules, now), other.are_right_for(periods, schedules, now)
  require every period in periods { period.to <= now }
  claim watch_after(periods, one) == watch_after(periods, other)
  claim breaches_in(periods, one) == breaches_in(periods, other)

  if periods.last() is some(last) {
    earlier = periods[..periods.size - 1]
    same_past(earlier, one, other, schedules, now)
    same_recount(earlier, last.terms, one, other, schedules, now)
    same_period(
      handed_over(earlier, last.terms, one),
      last,
      one.of(last.terms),
      other.of(last.terms),
      schedules.of(last.terms),
    )
  }
}

proof fn same_period(
  watch: Stopwatch,
  period: Period,
  one: Timetable,
  other: Timetable,
  schedule: [Opening],
) {
  require is_right_until(one, schedule, period.to), is_right_until(other, schedule, period.to)
  claim watch.breach_in(period, one) == watch.breach_in(period, other)
  claim watch.through(period, one) == watch.through(period, other)

  prove every moment: Moment {
    if moment <= period.to {
      one.open_time(period.from, moment) == other.open_time(period.from, moment)
    }
  } by {
    open_time_is_working_time(one, schedule, period.from, moment)
    open_time_is_working_time(other, schedule, period.from, moment)
  }
}

proof fn same_recount(
  periods: [Period],
  terms: Terms,
  one: Timetables,
  other: Timetables,
  schedules: Schedules,
  now: Moment,
) {
  require one.are_right_for(periods, schedules, now), other.are_right_for(periods, schedules, now)
  require is_right_until(one.of(terms), schedules.of(terms), now)
  require is_right_until(other.of(terms), schedules.of(terms), now)
  require every period in periods { period.to <= now }
  claim recounted(periods, terms.restarts, one, one.of(terms))
    == recounted(periods, terms.restarts, other, other.of(terms))

  if periods.last() is some(last) {
    same_recount(periods[..periods.size - 1], terms, one, other, schedules, now)
    same_shared_time(
      (one.of(last.terms), other.of(last.terms)),
      (one.of(terms), other.of(terms)),
      last.from,
      last.to,
    )
  }
}

// Each pair is one calendar's timetables in two calls.
proof fn same_shared_time(
  first: (Timetable, Timetable),
  second: (Timetable, Timetable),
  from: Moment,
  to: Moment,
) {
  require every moment: Moment {
    if moment < to {
      covers(first.0.openings, moment) == covers(first.1.openings, moment)
        and covers(second.0.openings, moment) == covers(second.1.openings, moment)
    }
  }

  decreases max(0, to.micros() - from.micros())
  claim first.0.shared_time(second.0, second.0, from, to)
    == first.1.shared_time(second.1, second.1, from, to)

  if from < to { same_shared_time(first, second, from, to - 1us) }
}
