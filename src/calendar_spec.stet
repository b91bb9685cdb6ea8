// The schedule that a calendar stands for, written for claims.

part of calendar

import ./local_clock { is_short_of, local_time }
import ./schedule_spec {
  all_of_a_prefix, is_all_of, is_open, is_start_of, open_means_covered, starts_in_order,
}
import ./timetable { covers, reaches }

// Special days replace a date's shifts, even on a holiday, and otherwise a holiday cancels them.
spec fn is_worked(
  date: Date,
  hours: Hours,
  shifts: [Shift],
  holidays: [Date],
  special_days: [SpecialDay],
) -> Bool {
  if is_special(special_days, date) { return has_special_hours(special_days, date, hours) }
  not holidays.has(date) and has_shift(shifts, date.weekday(), hours)
}

spec fn has_shift(shifts: [Shift], weekday: Int, hours: Hours) -> Bool {
  any shift in shifts {
    has_day(shift.days, weekday) and shift.opens == hours.opens and shift.closes == hours.closes
  }
}

// A date's weekday counts from 1 for Monday.
spec fn has_day(days: [Weekday], weekday: Int) -> Bool {
  any day in days { Int(day) + 1 == weekday }
}

spec fn is_special(days: [SpecialDay], date: Date) -> Bool {
  any day in days { day.date == date }
}

spec fn has_special_hours(days: [SpecialDay], date: Date, hours: Hours) -> Bool {
  any day in days {
    day.date == date and day.opens == hours.opens and day.closes == hours.closes
  }
}

// Whether each weekday's hours are apart, and cover just what its shifts do, in any zone.
spec fn follows_shifts(week: [List<Hours>; 7], shifts: [Shift]) -> Bool {
  every day in 0..7 {
    are_apart(week[day]) and every clock: LocalClock {
      every date: Date {
        every moment: Moment {
          is_within(clock, date, week[day], moment) == any hours: Hours {
            has_shift(shifts, day + 1, hours) and is_during(clock, date, hours, moment)
          }
        }
      }
    }
  }
}

// Whether just these dates are listed, with hours that are apart and cover what their special days
// do.
spec fn follows_exceptions(
  exceptions: Map<Date, List<Hours>>,
  holidays: [Date],
  days: [SpecialDay],
) -> Bool {
  every date: Date {
    exceptions.has(date) == (holidays.has(date) or is_special(days, date))
      and if exceptions.get(date) is some(listed) {
        are_apart(listed) and every clock: LocalClock {
          every moment: Moment {
            is_within(clock, date, listed, moment) == any hours: Hours {
              has_special_hours(days, date, hours) and is_during(clock, date, hours, moment)
            }
          }
        }
      }
  }
}

// Whether a day's hours are apart, and stay in order if the next ones open at this time.
spec fn can_take(listed: [Hours], opens: Duration) -> Bool {
  are_apart(listed) and if listed.last() is some(last) { last.opens <= opens }
}

spec fn opens_in_order(hours: [Hours]) -> Bool {
  every i in 1..hours.size { hours[i - 1].opens <= hours[i].opens }
}

spec fn are_apart(hours: [Hours]) -> Bool {
  every i in 1..hours.size { hours[i - 1].closes < hours[i].opens }
}

// Every opening from the local day before this moment until dates end.
pub spec fn schedule_of(calendar: Calendar, from: Moment) -> [Opening] {
  calendar.openings_between(calendar.clock.zone.to_local(from).date.day_number() - 1, last_day + 1)
}

spec fn Calendar.openings_between(self, first_day: Int, end_day: Int) -> [Opening] {
  decreases max(0, end_day - first_day)

  if end_day <= first_day { return [] }
  day = time.DayNumber.of(end_day - 1) else return []
  date = Date.from_day_number(day)
  @openings_between(first_day, day) + @openings_for(date, @hours_on(date))
}

spec fn Calendar.openings_for(self, date: Date, hours: [Hours]) -> [Opening] {
  last = hours.last() else return []
  (from, to) = (@clock.first_showing(date, last.opens), @clock.first_showing(date, last.closes))
  @openings_for(date, hours[..hours.size - 1]) + if from < to { [Opening { from, to }] } else { [] }
}

// From its first moment on, a schedule is open just in some date's hours. So it leaves out no
// earlier shift that's still going, and none of its openings hides another.
pub proof fn open_just_in_its_hours(calendar: Calendar, from: Moment, moment: Moment) {
  spec first_day = calendar.clock.zone.to_local(from).date.day_number() - 1

  require is_in_range(from), from <= moment

  claim is_open(schedule_of(calendar, from), moment)
    == any day: time.DayNumber { day <= last_day and calendar.works_at(day, moment) }

  days_open_in_order(calendar, first_day, last_day + 1)
  open_means_covered(schedule_of(calendar, from), moment)
  days_cover_their_hours(calendar, first_day, last_day + 1, moment)
  prove every day: time.DayNumber {
    if day < first_day { not calendar.works_at(day, moment) }
  } by {
    earlier_days_are_over(calendar, from, day, moment)
  }
}

spec fn Calendar.works_at(self, day: time.DayNumber, moment: Moment) -> Bool {
  date = Date.from_day_number(day)
  is_within(@clock, date, @hours_on(date), moment)
}

spec fn is_within(clock: LocalClock, date: Date, hours: [Hours], moment: Moment) -> Bool {
  any each in hours { is_during(clock, date, each, moment) }
}

spec fn is_during(clock: LocalClock, date: Date, hours: Hours, moment: Moment) -> Bool {
  clock.first_showing(date, hours.opens) <= moment < clock.first_showing(date, hours.closes)
}

// Whether `listed` covers what it did before, and these hours too, on any date and in any zone.
spec fn gains(listed: [Hours], before: [Hours], hours: Hours) -> Bool {
  every clock: LocalClock {
    every date: Date {
      every moment: Moment {
        is_within(clock, date, listed, moment)
          == (is_within(clock, date, before, moment) or is_during(clock, date, hours, moment))
      }
    }
  }
}

spec fn gains_on_days(
  week: [List<Hours>; 7],
  before: [List<Hours>; 7],
  days: [Weekday],
  hours: Hours,
) -> Bool {
  every day in 0..7 {
    if has_day(days, day + 1) {
      gains(week[day], before[day], hours)
    } else {
      week[day] == before[day]
    }
  }
}

proof fn earlier_days_are_over(
  calendar: Calendar,
  from: Moment,
  day: time.DayNumber,
  moment: Moment,
) {
  require is_in_range(from), from <= moment
  claim if day < calendar.clock.zone.to_local(from).date.day_number() - 1 {
    not calendar.works_at(day, moment)
  }
}

proof fn days_cover_their_hours(calendar: Calendar, first_day: Int, end_day: Int, moment: Moment) {
  require first_day >= -719_528, end_day <= last_day + 1
  decreases max(0, end_day - first_day)
  claim covers(calendar.openings_between(first_day, end_day), moment) == any day: time.DayNumber {
    first_day <= day < end_day and calendar.works_at(day, moment)
  }

  if first_day < end_day {
    date = Date.from_day_number(end_day - 1)
    days_cover_their_hours(calendar, first_day, end_day - 1, moment)
    openings_cover_their_hours(calendar, date, calendar.hours_on(date), moment)
  }
}

proof fn openings_cover_their_hours(
  calendar: Calendar,
  date: Date,
  hours: [Hours],
  moment: Moment,
) {
  claim covers(calendar.openings_for(date, hours), moment)
    == is_within(calendar.clock, date, hours, moment)

  if hours.size > 0 {
    openings_cover_their_hours(calendar, date, hours[..hours.size - 1], moment)
  }
}

proof fn days_open_in_order(calendar: Calendar, first_day: Int, end_day: time.DayNumber) {
  spec openings = calendar.openings_between(first_day, end_day)

  require first_day >= -719_528
  decreases max(0, end_day - first_day)

  claim starts_in_order(openings)
  claim every each in openings {
    each.from <= calendar.clock.first_showing(Date.from_day_number(end_day), 0s)
  }

  if first_day < end_day {
    date = Date.from_day_number(end_day - 1)
    days_open_in_order(calendar, first_day, end_day - 1)
    hours_open_in_order(calendar, date, calendar.hours_on(date))
  }
}

proof fn hours_open_in_order(calendar: Calendar, date: Date, hours: [Hours]) {
  spec openings = calendar.openings_for(date, hours)

  require opens_in_order(hours)

  claim starts_in_order(openings)
  claim every each in openings {
    calendar.clock.first_showing(date, 0s)
      <= each.from
      <= calendar.clock.first_showing(date, hours.last()?.opens else 0s)
  }

  if hours.size > 0 { hours_open_in_order(calendar, date, hours[..hours.size - 1]) }
}

// Whether the draft has to reach `to`, and `missing` is how much of `spare` it still lacks after
// that.
spec fn Draft.is_for(self, to: Moment, spare: Duration) -> Bool {
  @to == to and max(0, @missing.micros()) == max(0, spare.micros() - @timetable.open_time_after(to))
}

// Whether the timetable has the openings of the days before this one, and no others.
spec fn Calendar.has_reached(
  self,
  timetable: Timetable,
  first_day: Int,
  day: time.DayNumber,
) -> Bool {
  is_all_of(timetable, @openings_between(first_day, day))
    and @has_opened_by(timetable, Date.from_day_number(day), 0s)
}

// Whether it also has those of this day's hours that come before the ones at `index`.
spec fn Calendar.has_reached_hours(
  self,
  timetable: Timetable,
  first_day: Int,
  day: time.DayNumber,
  index: Int,
) -> Bool {
  date = Date.from_day_number(day)
  hours = @hours_on(date)
  0 <= index <= hours.size
    and is_all_of(
      timetable,
      @openings_between(first_day, day) + @openings_for(date, hours[..index]),
    )
    and @has_opened_by(timetable, date, hours.get(index)?.opens else 24h)
}

// The hours of the day before this one, if the timetable has that day.
spec fn Calendar.hours_before(self, first_day: Int, day: Int) -> [Hours] {
  if day <= first_day { return [] }
  previous = time.DayNumber.of(day - 1) else return []
  @hours_on(Date.from_day_number(previous))
}

spec fn are_within_night(today: [Hours], yesterday: [Hours]) -> Bool {
  every hours in today {
    yesterday.last() is some(night) and hours.closes + 24h <= night.closes
  }
}

// Whether the timetable's last opening began no later than this local time.
spec fn Calendar.has_opened_by(
  self,
  timetable: Timetable,
  date: Date,
  since_midnight: Duration,
) -> Bool {
  last = timetable.openings.last() else return true
  is_short_of(@clock.zone, local_time(date, since_midnight), last.from)
}

// A timetable that has the previous night's shift already has the hours within it.
proof fn the_night_has_them(
  calendar: Calendar,
  timetable: Timetable,
  first_day: Int,
  day: time.DayNumber,
  count: Int,
) {
  spec date = Date.from_day_number(day)
  spec today = calendar.hours_on(date)

  require first_day <= day <= last_day, calendar.has_reached(timetable, first_day, day)
  require 0 <= count <= today.size,
    are_within_night(today[..count], calendar.hours_before(first_day, day))
  decreases count

  claim calendar.has_reached_hours(timetable, first_day, day, count)

  if count > 0 {
    the_night_has_them(calendar, timetable, first_day, day, count - 1)
    opens = calendar.clock.first_showing(date, today[count - 1].opens)
    closes = calendar.clock.first_showing(date, today[count - 1].closes)
    if opens < closes {
      eve = Date.from_day_number(day - 1)
      night = calendar.hours_on(eve)[calendar.hours_on(eve).size - 1]
      prove calendar.clock.first_showing(eve, night.opens) <= opens
      prove closes <= calendar.clock.first_showing(eve, night.closes)
      prove reaches(calendar.openings_between(first_day, day), closes - 1us)
    }
  }
}

// The timetable is right as far as it goes, and the next hours open no earlier than its last did.
proof fn next_hours_follow(
  calendar: Calendar,
  timetable: Timetable,
  first_day: Int,
  day: time.DayNumber,
  index: Int,
) {
  spec date = Date.from_day_number(day)
  spec today = calendar.hours_on(date)
  spec whole = calendar.openings_between(first_day, last_day + 1)

  require first_day <= day <= last_day, 0 <= index < today.size
  require calendar.has_reached_hours(timetable, first_day, day, index)

  claim is_start_of(timetable, whole)
  claim if timetable.openings.last() is some(last) {
    last.from <= calendar.clock.first_showing(date, today[index].opens)
  }

  claim today[index].opens <= (today.get(index + 1)?.opens else 24h)

  done = calendar.openings_between(first_day, day) + calendar.openings_for(date, today[..index])
  walk_is_a_prefix(calendar, first_day, day, index, last_day + 1)
  all_of_a_prefix(timetable, done, whole)
}

proof fn walk_is_a_prefix(
  calendar: Calendar,
  first_day: Int,
  day: time.DayNumber,
  index: Int,
  end_day: Int,
) {
  spec date = Date.from_day_number(day)
  spec hours = calendar.hours_on(date)

  require first_day <= day < end_day <= last_day + 1, 0 <= index <= hours.size
  decreases end_day - day

  claim (
    calendar.openings_between(first_day, day) + calendar.openings_for(date, hours[..index])
  ).is_prefix_of(calendar.openings_between(first_day, end_day))

  if day + 1 < end_day {
    walk_is_a_prefix(calendar, first_day, day, index, end_day - 1)
  } else {
    earlier_hours_come_first(calendar, date, hours, index)
  }
}

proof fn earlier_hours_come_first(calendar: Calendar, date: Date, hours: [Hours], count: Int) {
  require 0 <= count <= hours.size
  claim calendar.openings_for(date, hours[..count]).is_prefix_of(calendar.openings_for(date, hours))

  if count < hours.size {
    earlier_hours_come_first(calendar, date, hours[..hours.size - 1], count)
  }
}
