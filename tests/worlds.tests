// Small generated calendars and histories, on a grid of half hours so that ties are common.

import deadlines { Calendar, Case, Change, Event, Policy, Rule, Shift, SpecialDay, Weekday }
import time
import tzdata
import zone { Zone }

pub const tick = 30m

pub type Ticks = Int where 0 <= it <= 47
pub type Status = open | working | waiting | solved
pub type Priority = low | high | urgent
pub type Plan = free | gold
pub type Act = status(Status) | priority(Priority) | plan(Plan) | extend(Ticks)

// Each of these starts a day or two before the clocks change.
pub table Place | name_of_zone: Str     | start: Str {
  spring        | "Europe/London"       | "2027-03-26T12:00:00Z"
  autumn        | "America/New_York"    | "2027-11-06T12:00:00Z"
  midnight      | "America/Havana"      | "2027-03-13T12:00:00Z"
  half_hour     | "Australia/Lord_Howe" | "2027-04-02T12:00:00Z"
}

pub data Span { opens: Ticks, extra: Ticks }
pub type DayOffset = Int where 0 <= it <= 5

pub data World {
  place: Place,
  daily: Span,
  days_off: (Weekday, Weekday),
  extra_shift: (Weekday, Span)?,
  holiday: DayOffset?,
  special_day: (DayOffset, Span)?,
  allowances: [Ticks; 4],
  restarting: [Bool; 4],

  // Each act comes after a wait, and so does the report.
  acts: List<(Ticks, Act)>,
  last_wait: Ticks,
}

pub const pausing: List<Text> = ["waiting", "solved"]

pub fn World.zone(self) -> Zone { tzdata.load(@place.name_of_zone) else panic("that's a zone") }
pub fn World.opened(self) -> Moment { time.parse(@place.start) else panic("that's a time") }
pub fn World.now(self) -> Moment { @opened() + tick * (@acts.sum(act => act.0) + @last_wait) }

fn World.date(self, offset: DayOffset) -> time.Date { time.date(@opened() + offset * 24h) }
fn Span.from(self) -> Duration { tick * @opens }
fn Span.to(self) -> Duration { tick * (@opens + @extra + 1) }

pub fn World.shifts(self) -> List<Shift> {
  days = Weekday.all.filter(day => day != @days_off.0 and day != @days_off.1)
  var shifts: List<Shift> = [Shift { days, opens: @daily.from(), closes: @daily.to() }]
  if @extra_shift is some((day, span)) {
    shifts.push(Shift { days: [day], opens: span.from(), closes: span.to() })
  }

  shifts
}

pub fn World.holidays(self) -> List<time.Date> {
  if @holiday is some(offset) { [@date(offset)] } else { [] }
}

pub fn World.special_days(self) -> List<SpecialDay> {
  (offset, span) = @special_day else return []
  [SpecialDay { date: @date(offset), opens: span.from(), closes: span.to() }]
}

pub fn World.rules(self) -> List<Rule> {
  conditions: List<List<(Text, List<Text>)>> = [
    [("priority", ["high", "urgent"]), ("plan", ["gold"])],
    [("priority", ["urgent"])],
    [("plan", ["gold"])],
    [],
  ]

  List.filled_by(4, index => Rule {
    name: "rule {index}",
    when: conditions[index],
    allowed: tick * (@allowances[index] + 1),
    on_entry: if @restarting[index] { :restart } else { :inherit },
  })
}

pub fn World.policy(self) -> Policy {
  Policy(@rules(), Calendar(@zone(), @shifts(), @holidays(), @special_days()), pausing)
}

pub fn World.case(self) -> Case {
  var events = List<Event>(), at = @opened()
  for (wait, act) in @acts {
    at += tick * wait
    events.push(Event { at, change: change_for(act) })
  }

  Case { opened: @opened(), status: "open", facts: [("priority", "low")], events }
}

fn change_for(act: Act) -> Change {
  match act {
    :status(status) => :status(status.name)
    :priority(priority) => :reclassify([("priority", priority.name)])
    :plan(plan) => :reclassify([("plan", plan.name)])
    :extend(ticks) => :extend(tick * ticks)
  }
}
