// Each call of `assess` builds timetables of its own. These show that their length doesn't matter.

import ../src/history { Period, Terms }
import ../src/recount { counted_within, recounted, used_within }
import ../src/rule_hours { Schedules, Timetables }
import ../src/schedule_spec { is_right_until, open_time_is_working_time }
import ../src/stopwatch { Stopwatch, breaches_in, handed_over, watch_after }
import ../src/timetable { Opening, Timetable, covers }

pub proof fn same_past(
  periods: [Period],
  one: Timetables,
  other: Timetables,
  schedules: Schedules,
  now: Moment,
) {
  require one.are_right_for(periods, schedules, now), other.are_right_for(periods, schedules, now)
  require every period in periods { period.to <= now }
  claim watch_after(periods, one) == watch_after(periods, other)
  claim breaches_in(periods, one) == breaches_in(periods, other)

  if periods.last() is some(last) {
    earlier = periods[..periods.size - 1]
    same_past(earlier, one, other, schedules, now)
    same_recount(earlier, last.terms, last.terms, one, other, schedules, now)
    same_period(
      handed_over(earlier, last.terms, one),
      last,
      one.of(last.terms),
      other.of(last.terms),
      schedules.of(last.terms),
    )
  }
}

proof fn same_period(
  watch: Stopwatch,
  period: Period,
  one: Timetable,
  other: Timetable,
  schedule: [Opening],
) {
  require is_right_until(one, schedule, period.to), is_right_until(other, schedule, period.to)
  claim watch.breach_in(period, one) == watch.breach_in(period, other)
  claim watch.through(period, one) == watch.through(period, other)

  prove every moment: Moment {
    if moment <= period.to {
      one.open_time(period.from, moment) == other.open_time(period.from, moment)
    }
  } by {
    open_time_is_working_time(one, schedule, period.from, moment)
    open_time_is_working_time(other, schedule, period.from, moment)
  }
}

proof fn same_recount(
  periods: [Period],
  earlier: Terms,
  terms: Terms,
  one: Timetables,
  other: Timetables,
  schedules: Schedules,
  now: Moment,
) {
  require one.are_right_for(periods, schedules, now), other.are_right_for(periods, schedules, now)
  require agree_until(one.of(earlier), other.of(earlier), now)
  require agree_until(one.of(terms), other.of(terms), now)
  require every period in periods { period.to <= now }
  claim counted_within(periods, terms.restarts, one, [one.of(earlier), one.of(terms)])
    == counted_within(periods, terms.restarts, other, [other.of(earlier), other.of(terms)])
  claim recounted(periods, terms.restarts, one, one.of(terms))
    == recounted(periods, terms.restarts, other, other.of(terms))
  claim used_within(periods, terms.restarts, one, one.of(terms))
    == used_within(periods, terms.restarts, other, other.of(terms))

  if periods.last() is some(last) {
    same_recount(periods[..periods.size - 1], earlier, terms, one, other, schedules, now)
    same_recount(periods[..periods.size - 1], last.terms, terms, one, other, schedules, now)
    same_shared_time(last, earlier, terms, one, other, last.to)
  }
}

proof fn same_shared_time(
  period: Period,
  earlier: Terms,
  terms: Terms,
  one: Timetables,
  other: Timetables,
  to: Moment,
) {
  require agree_until(one.of(period.terms), other.of(period.terms), to)
  require agree_until(one.of(earlier), other.of(earlier), to)
  require agree_until(one.of(terms), other.of(terms), to)
  decreases max(0, to.micros() - period.from.micros())
  claim one.of(period.terms).shared_time([one.of(earlier), one.of(terms)], period.from, to)
    == other.of(period.terms).shared_time([other.of(earlier), other.of(terms)], period.from, to)
  claim one.of(period.terms).shared_time([one.of(terms)], period.from, to)
    == other.of(period.terms).shared_time([other.of(terms)], period.from, to)

  if period.from < to {
    same_shared_time(period, earlier, terms, one, other, to - 1us)
  }
}

spec fn agree_until(one: Timetable, other: Timetable, end: Moment) -> Bool {
  every moment: Moment {
    if moment < end {
      covers(one.openings, moment) == covers(other.openings, moment)
    }
  }
}
