// Each call of `assess` builds timetables of its own. These show that their length doesn't matter.

import ../src/history { Period }
import ../src/rule_hours { Schedules, Timetables }
import ../src/schedule { is_right_until, open_time_is_working_time }
import ../src/stopwatch { Stopwatch, breaches_in, watch_after }
import ../src/timetable { Opening, Timetable }

pub proof fn same_past(
  periods: [Period],
  one: Timetables,
  other: Timetables,
  schedules: Schedules,
  now: Moment,
) {
  require one.are_right_for(periods, schedules, now), other.are_right_for(periods, schedules, now)
  require every period in periods { period.to <= now }
  claim watch_after(periods, one) == watch_after(periods, other)
  claim breaches_in(periods, one) == breaches_in(periods, other)

  if periods.last() is some(last) {
    earlier = periods[..periods.size - 1]
    same_past(earlier, one, other, schedules, now)
    same_period(
      watch_after(earlier, one),
      last,
      one.of(last.terms),
      other.of(last.terms),
      schedules.of(last.terms),
    )
  }
}

proof fn same_period(
  watch: Stopwatch,
  period: Period,
  one: Timetable,
  other: Timetable,
  schedule: [Opening],
) {
  require is_right_until(one, schedule, period.to), is_right_until(other, schedule, period.to)
  claim watch.breach_in(period, one) == watch.breach_in(period, other)
  claim watch.through(period, one) == watch.through(period, other)

  prove every moment: Moment {
    if moment <= period.to {
      one.open_time(period.from, moment) == other.open_time(period.from, moment)
    }
  } by {
    open_time_is_working_time(one, schedule, period.from, moment)
    open_time_is_working_time(other, schedule, period.from, moment)
  }
}
