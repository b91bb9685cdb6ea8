// A schedule is all of a calendar's openings until dates end, one for each shift, so they may
// overlap. It's only for claims. Each call builds a timetable from as much of it as that call
// needs.

import ./timetable { Opening, Timetable, covers, reaches }

// The team is open if the first opening that hasn't ended has begun.
pub spec fn is_open(schedule: [Opening], moment: Moment) -> Bool {
  last = schedule.last() else return false
  earlier = schedule[..schedule.size - 1]
  if reaches(earlier, moment) { is_open(earlier, moment) } else { last.from <= moment < last.to }
}

// If the openings are in order, that's just when one of them covers the moment.
pub proof fn open_means_covered(schedule: [Opening], moment: Moment) {
  require every j in 0..schedule.size {
    every i in 0..j { schedule[i].from <= schedule[j].from }
  }

  claim is_open(schedule, moment) == covers(schedule, moment)

  if schedule.size > 0 { open_means_covered(schedule[..schedule.size - 1], moment) }
}

// Whether the timetable is open just when the schedule is, as far as it goes.
pub spec fn is_start_of(timetable: Timetable, schedule: [Opening]) -> Bool {
  every moment: Moment {
    if reaches(timetable.openings, moment) {
      covers(timetable.openings, moment) == is_open(schedule, moment)
    }
  }
}

pub spec fn is_all_of(timetable: Timetable, schedule: [Opening]) -> Bool {
  every moment: Moment {
    covers(timetable.openings, moment) == is_open(schedule, moment)
      and reaches(timetable.openings, moment) == reaches(schedule, moment)
  }
}

pub proof fn all_of_a_prefix(timetable: Timetable, prefix: [Opening], schedule: [Opening]) {
  require is_all_of(timetable, prefix), prefix.is_prefix_of(schedule)
  claim is_start_of(timetable, schedule)

  if prefix.size < schedule.size {
    all_of_a_prefix(timetable, prefix, schedule[..schedule.size - 1])
  }
}
