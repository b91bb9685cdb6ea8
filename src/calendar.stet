// A working calendar, which is written in local time, and the timetable that follows from it.

part calendar_spec

import time { Date }
import zone { Zone }
import ./local_clock { LocalClock }
import ./schedule_spec { is_enough_of }
import ./timetable { Opening, Timetable }

pub type Weekday = monday | tuesday | wednesday | thursday | friday | saturday | sunday

pub const weekdays: List<Weekday> = [:monday, :tuesday, :wednesday, :thursday, :friday]

// Hours that are worked each week. Times are what the local clock shows, as in `9h + 30m`. A night
// shift closes after 24h, so 22:00 to 06:00 is `opens: 22h, closes: 30h`.
pub data Shift { days: List<Weekday>, opens: Duration, closes: Duration }

// Hours that are worked on one date, in place of its shifts. A date may have several.
pub data SpecialDay { date: Date, opens: Duration, closes: Duration }

pub type CalendarError = never_open | bad_hours(Duration, Duration)

pub CalendarError is Shown {
  fn text(self) -> Text {
    match self {
      :never_open => "the calendar has no shift on any day of the week"
      :bad_hours(opens, closes) =>
        "can't open at {time.format_duration(opens)} and close at {time.format_duration(closes)}: "
          + "hours open before 24h and last up to 24h, so a night shift is written as 22h to 30h"
    }
  }
}

type Hours { opens: Duration, closes: Duration } where 0s <= opens < 24h and opens < closes <= 48h

// Each day's hours are in order and never touch, so no time is gone through twice. `week` starts on
// Monday.
pub type Calendar { clock: LocalClock, week: [List<Hours>; 7], exceptions: Map<Date, List<Hours>> }
  claim every hours in @week { are_apart(hours) }
  claim every _, hours in @exceptions { are_apart(hours) }

// A rule may hold a calendar, and a Zone can't be compared or printed. These keep both possible for
// rules.
pub Calendar is Equal {
  fn equals(self, other: Calendar) -> Bool {
    @week == other.week and @exceptions == other.exceptions and @clock.agrees_with(other.clock)
  }
}

pub Calendar is Shown {
  fn text(self) -> Text { "a calendar in {@clock.zone.name() else "an unnamed zone"}" }
}

// A holiday cancels the shifts that open on it. Special days apply even on a holiday.
pub fn Calendar.new(
  take local: Zone,
  shifts: [Shift],
  holidays: [Date] = [],
  special_days: [SpecialDay] = [],
) -> Calendar fails CalendarError {
  claim if succeeds {
    every date: Date {
      every moment: Moment {
        is_within(result.clock, date, result.hours_on(date), moment) == any hours: Hours {
          is_worked(date, hours, shifts, holidays, special_days)
            and is_during(result.clock, date, hours, moment)
        }
      }
    }
  }

  claim if succeeds { identical(result.clock.zone, old local) }

  week = weekly_hours(shifts)
  if week.all(day => day.is_empty()) { fail :never_open }
  exceptions = exceptional_hours(holidays, special_days)
  Calendar { clock: LocalClock(local), week, exceptions }
}

fn weekly_hours(shifts: [Shift]) -> [List<Hours>; 7] fails CalendarError {
  claim if succeeds { follows_shifts(result, shifts) }

  var week = [List<Hours>(); 7]
  sorted = shifts.sorted_by(each => each.opens)
  for done, shift in sorted {
    invariant follows_shifts(week, sorted[..done])

    // The shifts are sorted, so each can only need joining to the last of a day's hours.
    invariant every listed in week {
      listed.is_empty() or (done > 0 and can_take(listed, sorted[done - 1].opens))
    }

    add_to_days(edit week, shift.days, checked_hours(shift.opens, shift.closes))
  }

  week
}

fn add_to_days(edit week: [List<Hours>; 7], days: [Weekday], hours: Hours) {
  proved require every listed in week { can_take(listed, hours.opens) }
  claim every listed in week { can_take(listed, hours.opens) }
  claim gains_on_days(week, old week, days, hours)

  for day in days {
    invariant every listed in week { can_take(listed, hours.opens) }

    add_hours(edit week[Int(day)], hours)
  }
}

// Returns the hours of each date that doesn't have its weekday's.
fn exceptional_hours(holidays: [Date], special_days: [SpecialDay]) -> Map<Date, List<Hours>>
    fails CalendarError {
  claim if succeeds { follows_exceptions(result, holidays, special_days) }

  var exceptions = Map.of(holidays, date => (date, List<Hours>()))
  sorted = special_days.sorted_by(each => each.opens)
  for done, day in sorted {
    invariant follows_exceptions(exceptions, holidays, sorted[..done])
    invariant every _, listed in exceptions {
      listed.is_empty() or (done > 0 and can_take(listed, sorted[done - 1].opens))
    }

    hours = checked_hours(day.opens, day.closes)
    add_hours(edit exceptions.get_or_insert(day.date, []), hours)
  }

  exceptions
}

// Adds to a day's hours, and joins the new ones to the last if they overlap or touch.
fn add_hours(edit listed: List<Hours>, hours: Hours) {
  proved require can_take(listed, hours.opens)
  claim can_take(listed, hours.opens) and gains(listed, old listed, hours)

  if listed.last() is some(last) and hours.opens <= last.closes {
    listed[listed.size - 1] = Hours { ..last, closes: max(last.closes, hours.closes) }
  } else {
    listed.push(hours)
  }
}

pub fn Calendar.always_open() -> Calendar {
  claim every date: Date { result.hours_on(date) == [Hours { opens: 0s, closes: 24h }] }

  all_day: List<Hours> = [Hours { opens: 0s, closes: 24h }]
  Calendar { clock: LocalClock(Zone.new_utc()), week: [all_day; 7], exceptions: Map() }
}

// Closing before opening is refused, since swapped times would otherwise pass as a night shift.
fn checked_hours(opens: Duration, closes: Duration) -> Hours fails CalendarError {
  if not (0s <= opens < 24h and opens < closes <= opens + 24h) { fail :bad_hours(opens, closes) }
  Hours { opens, closes }
}

// Dates end at the years 0 and 9999, and a calendar has to look a few days either side of a moment.
pub fn is_in_range(moment: Moment) -> Bool { 1 <= time.date(moment).year <= 9998 }

// Returns every opening between two moments, and enough of the later ones to hold `spare` working
// time, or all that there are until dates end.
pub fn timetable_of(calendar: Calendar, from: Moment, to: Moment, spare: Duration) -> Timetable {
  require is_in_range(from), is_in_range(to)
  claim is_enough_of(result, schedule_of(calendar, from), to, spare)
  claim never panics

  // A night shift from the day before may still be open.
  first_day = calendar.clock.zone.to_local(from).date.day_number() - 1
  var draft = Draft { to, missing: spare }, yesterday: [Hours] = []
  for day in first_day..=last_day {
    invariant draft.is_for(to, spare) and calendar.has_reached(draft.timetable, first_day, day)
    invariant yesterday == calendar.hours_before(first_day, day)

    date = Date.from_day_number(day)
    today = calendar.hours_on(date)
    skipped = count_within_night(today, yesterday)
    proof the_night_has_them(calendar, draft.timetable, first_day, day, skipped)
    for index in skipped..today.size {
      invariant draft.is_for(to, spare)
      invariant calendar.has_reached_hours(draft.timetable, first_day, day, index)

      proof next_hours_follow(calendar, draft.timetable, first_day, day, index)
      opens = calendar.clock.first_showing(date, today[index].opens)
      closes = calendar.clock.first_showing(date, today[index].closes)
      if draft.is_enough_before(opens) { return draft.timetable }

      // The clocks may have skipped all of these hours.
      if opens < closes { draft.add(Opening { from: opens, to: closes }) }
    }

    yesterday = today
  }

  draft.timetable
}

// Returns how many of a day's hours are over by the time that the previous night's shift closes.
// They'd add nothing to a timetable, and skipping them keeps a long one quick to build.
fn count_within_night(today: [Hours], yesterday: [Hours]) -> Size {
  claim result <= today.size and are_within_night(today[..result], yesterday)

  night = yesterday.last() else return 0
  night_ends = night.closes - 24h
  today.find_where(hours => hours.closes > night_ends) else today.size
}

// A timetable that's being built. It has to reach `to`, and still lacks `missing` working time
// after that.
type Draft { timetable: Timetable = Timetable(), to: Moment, missing: Duration }

fn Draft.is_enough_before(self, opens: Moment) -> Bool { opens >= @to and @missing <= 0s }

fn Draft.add(edit self, opening: Opening) {
  covered = max(@timetable.openings.last()?.to else @to, @to)
  if opening.to > covered { @missing -= opening.to - max(opening.from, covered) }
  @timetable.add(opening)
}

// This leaves room for a night shift to close, in any zone.
const last_day = Date { year: 9999, month: 12, day: 1 }.day_number()

fn Calendar.hours_on(self, date: Date) -> [Hours] {
  @exceptions.get(date) else @week[date.weekday() - 1]
}
