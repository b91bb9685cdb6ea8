// The schedule that a calendar stands for, written for claims.

part of calendar

// Special days replace a date's shifts, even on a holiday, and otherwise a holiday cancels them.
spec fn is_worked(
  date: Date,
  hours: Hours,
  shifts: [Shift],
  holidays: [Date],
  special_days: [SpecialDay],
) -> Bool {
  if is_special(special_days, date) { return has_special_hours(special_days, date, hours) }
  not holidays.has(date) and has_shift(shifts, date.weekday(), hours)
}

spec fn has_shift(shifts: [Shift], weekday: Int, hours: Hours) -> Bool {
  any shift in shifts {
    has_day(shift.days, weekday) and shift.opens == hours.opens and shift.closes == hours.closes
  }
}

// A date's weekday counts from 1 for Monday.
spec fn has_day(days: [Weekday], weekday: Int) -> Bool {
  any day in days { Int(day) + 1 == weekday }
}

spec fn is_special(days: [SpecialDay], date: Date) -> Bool {
  any day in days { day.date == date }
}

spec fn has_special_hours(days: [SpecialDay], date: Date, hours: Hours) -> Bool {
  any day in days {
    day.date == date and day.opens == hours.opens and day.closes == hours.closes
  }
}

spec fn lists_exceptions(
  exceptions: Map<Date, List<Hours>>,
  holidays: [Date],
  days: [SpecialDay],
) -> Bool {
  every date: Date {
    exceptions.has(date) == (holidays.has(date) or is_special(days, date)) and every hours: Hours {
      (exceptions.get(date) is some(listed) and listed.has(hours))
        == has_special_hours(days, date, hours)
    }
  }
}

spec fn opens_in_order(hours: [Hours]) -> Bool {
  every i in 1..hours.size { hours[i - 1].opens <= hours[i].opens }
}

// Every opening from the local day before this moment until dates end.
pub spec fn schedule_of(calendar: Calendar, from: Moment) -> [Opening] {
  calendar.openings_between(calendar.clock.zone.to_local(from).date.day_number() - 1, last_day + 1)
}

spec fn Calendar.openings_between(self, first_day: Int, end_day: Int) -> [Opening] {
  decreases max(0, end_day - first_day)

  if end_day <= first_day { return [] }
  day = time.DayNumber.of(end_day - 1) else return []
  date = Date.from_day_number(day)
  @openings_between(first_day, day) + @openings_for(date, @hours_on(date))
}

spec fn Calendar.openings_for(self, date: Date, hours: [Hours]) -> [Opening] {
  last = hours.last() else return []
  (from, to) = (@clock.first_showing(date, last.opens), @clock.first_showing(date, last.closes))
  @openings_for(date, hours[..hours.size - 1]) + if from < to { [Opening { from, to }] } else { [] }
}

// Whether `covered` is where the timetable ends, and `missing` is how much of `spare` it still
// lacks.
spec fn is_tally_of(
  timetable: Timetable,
  to: Moment,
  spare: Duration,
  covered: Moment,
  missing: Duration,
) -> Bool {
  covered == timetable.end_or(to)
    and max(0, missing.micros()) == max(0, spare.micros() - timetable.open_time_after(to))
}

proof fn walk_is_a_prefix(
  calendar: Calendar,
  first_day: Int,
  day: time.DayNumber,
  index: Int,
  end_day: Int,
) {
  spec date = Date.from_day_number(day)
  spec hours = calendar.hours_on(date)

  require first_day <= day < end_day <= last_day + 1, 0 <= index <= hours.size
  decreases end_day - day

  claim (
    calendar.openings_between(first_day, day) + calendar.openings_for(date, hours[..index])
  ).is_prefix_of(calendar.openings_between(first_day, end_day))

  if day + 1 < end_day {
    walk_is_a_prefix(calendar, first_day, day, index, end_day - 1)
  } else {
    earlier_hours_come_first(calendar, date, hours, index)
  }
}

proof fn earlier_hours_come_first(calendar: Calendar, date: Date, hours: [Hours], count: Int) {
  require 0 <= count <= hours.size
  claim calendar.openings_for(date, hours[..count]).is_prefix_of(calendar.openings_for(date, hours))

  if count < hours.size {
    earlier_hours_come_first(calendar, date, hours[..hours.size - 1], count)
  }
}
