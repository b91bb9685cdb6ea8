// A schedule is all of a calendar's openings until dates end, one for each shift, so they may
// overlap. It's only for claims. Each call builds a timetable from as much of it as that call
// needs.

import ./timetable { Opening, Timetable, covers, last_microsecond, reaches }

// The team is open if the first opening that hasn't ended has begun.
pub spec fn is_open(schedule: [Opening], moment: Moment) -> Bool {
  last = schedule.last() else return false
  earlier = schedule[..schedule.size - 1]
  if reaches(earlier, moment) { is_open(earlier, moment) } else { last.from <= moment < last.to }
}

// Working hours include the moment of closing, though no time is counted in it.
pub spec fn is_open_or_closing(schedule: [Opening], moment: Moment) -> Bool {
  is_open(schedule, moment) or is_open(schedule, moment - 1us)
}

// Whether `next` is the first such moment from this one on, or is none if there are no more.
pub spec fn is_next_working_moment(schedule: [Opening], from: Moment, next: Moment?) -> Bool {
  (if next is some(first) { from <= first and is_open_or_closing(schedule, first) })
    and every moment: Moment {
      if from <= moment and is_open_or_closing(schedule, moment) {
        next is some(first) and first <= moment
      }
    }
}

// The number of microseconds between two moments in which the team is open.
pub spec fn working_time(schedule: [Opening], from: Moment, to: Moment) -> Int {
  decreases max(0, to.micros() - from.micros())

  if to <= from { return 0 }
  working_time(schedule, from, to - 1us) + if is_open(schedule, to - 1us) { 1 } else { 0 }
}

pub spec fn starts_in_order(schedule: [Opening]) -> Bool {
  every j in 0..schedule.size {
    every i in 0..j { schedule[i].from <= schedule[j].from }
  }
}

// If the openings are in order, the team is open just when one of them covers the moment.
pub proof fn open_means_covered(schedule: [Opening], moment: Moment) {
  require starts_in_order(schedule)
  claim is_open(schedule, moment) == covers(schedule, moment)

  if schedule.size > 0 { open_means_covered(schedule[..schedule.size - 1], moment) }
}

// Whether the timetable is open just when the schedule is, as far as it goes.
pub spec fn is_start_of(timetable: Timetable, schedule: [Opening]) -> Bool {
  every moment: Moment {
    if reaches(timetable.openings, moment) {
      covers(timetable.openings, moment) == is_open(schedule, moment)
    }
  }
}

pub spec fn is_all_of(timetable: Timetable, schedule: [Opening]) -> Bool {
  every moment: Moment {
    covers(timetable.openings, moment) == is_open(schedule, moment)
      and reaches(timetable.openings, moment) == reaches(schedule, moment)
  }
}

// Whether the timetable goes on until there's been `spare` open time after `now`, if there ever is.
pub spec fn is_enough_of(
  timetable: Timetable,
  schedule: [Opening],
  now: Moment,
  spare: Duration,
) -> Bool {
  is_start_of(timetable, schedule)
    and (is_all_of(timetable, schedule) or timetable.open_time_after(now) >= spare.micros())
}

pub spec fn is_right_until(timetable: Timetable, schedule: [Opening], end: Moment) -> Bool {
  every moment: Moment {
    if moment < end {
      covers(timetable.openings, moment) == is_open(schedule, moment)
    }
  }
}

// Whether the timetable goes far enough to show that a case is due at `due`, or that it never is.
pub spec fn can_settle(
  timetable: Timetable,
  schedule: [Opening],
  now: Moment,
  allowed: Duration?,
  due: Moment?,
) -> Bool {
  is_start_of(timetable, schedule)
    and is_right_until(timetable, schedule, max(now, due else now))
    and if due is none and allowed is not none { is_all_of(timetable, schedule) }
}

pub proof fn all_of_a_prefix(timetable: Timetable, prefix: [Opening], schedule: [Opening]) {
  require is_all_of(timetable, prefix), prefix.is_prefix_of(schedule)
  claim is_start_of(timetable, schedule)

  if prefix.size < schedule.size {
    all_of_a_prefix(timetable, prefix, schedule[..schedule.size - 1])
  }
}

pub proof fn enough_reaches_now(
  timetable: Timetable,
  schedule: [Opening],
  now: Moment,
  spare: Duration,
) {
  require is_enough_of(timetable, schedule, now, spare), spare > 0s
  claim is_right_until(timetable, schedule, now)
}

pub proof fn open_time_is_working_time(
  timetable: Timetable,
  schedule: [Opening],
  from: Moment,
  to: Moment,
) {
  require is_right_until(timetable, schedule, to)
  decreases max(0, to.micros() - from.micros())
  claim timetable.open_time(from, to) == working_time(schedule, from, to)

  if from < to {
    // Both grow by one in the last microsecond if it's open, and otherwise stay as they are.
    last_microsecond(timetable, from, to)
    open_time_is_working_time(timetable, schedule, from, to - 1us)
  }
}

// Time that runs out within a timetable does so where the timetable can be trusted.
pub proof fn right_until_used_up(
  timetable: Timetable,
  schedule: [Opening],
  from: Moment,
  amount: Int,
  end: Moment,
) {
  require is_start_of(timetable, schedule), timetable.is_used_up_at(from, amount, end)
  claim is_right_until(timetable, schedule, end)
}
