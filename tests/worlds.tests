// Small generated calendars and histories, on a grid of half hours so that ties are common.

import deadlines {
  Calendar, Case, Change, Event, Handover, Policy, Rule, Shift, SpecialDay, Weekday,
}
import time
import tzdata
import zone { Zone }

pub const tick = 30m

pub type Ticks = Int where 0 <= it <= 47
pub type Status = open | working | waiting | solved | frozen
pub type Priority = low | high | urgent
pub type Plan = free | gold
pub type Fact = priority(Priority) | plan(Plan)

// There may be none, or the same fact twice.
pub type Facts = List<Fact> where it.size <= 4
pub type Act = status(Status) | reclassify(Facts) | set(Fact) | extend(Ticks)

// An act comes after a wait. Events are listed by their `rank`, so they may be in any order.
pub data Step { wait: Ticks, act: Act, rank: u8 }

// Each of these starts a day or two before the clocks change.
pub table Place | name_of_zone: Str     | start: Str {
  spring        | "Europe/London"       | "2027-03-26T12:00:00Z"
  autumn        | "America/New_York"    | "2027-11-06T12:00:00Z"
  midnight      | "America/Havana"      | "2027-03-13T12:00:00Z"
  half_hour     | "Australia/Lord_Howe" | "2027-04-02T12:00:00Z"
  whole_day     | "Pacific/Apia"        | "2011-12-28T12:00:00Z"
}

pub data Span { opens: Ticks, extra: Ticks }
pub type RuleIndex = Int where 0 <= it <= 3
pub type DayOffset = Int where 0 <= it <= 5

// With many more, the calendar would hardly ever close.
pub type ExtraShifts = List<(Weekday, Span)> where it.size <= 4

// A rule's own calendar, which isn't usually in the policy's zone.
pub type OwnHours = always_open | daily(Place, Span, Weekday)

pub data World {
  place: Place,
  daily: Span,
  days_off: (Weekday, Weekday),
  extra_shifts: ExtraShifts,
  holiday_offsets: List<DayOffset>,
  special_spans: List<(DayOffset, Span)>,
  allowances: [Ticks; 4],

  // Each wraps round to fit its rule's allowance.
  graces: [Ticks; 4],
  handovers: [Handover; 4],
  rule_without_deadline: RuleIndex?,
  own_hours: [OwnHours?; 4],

  // Whether each rule runs through each of the first two pausing statuses.
  running_through: [[Bool; 2]; 4],

  // If so, the last rule is only for a low priority, and a change may leave facts that fit no rule.
  has_gap: Bool,

  // The case opens this long after its place's start, with this status and these facts.
  delay: (Ticks, Ticks),
  status: Status,
  facts: Facts,

  // The report comes a wait after `steps`, so `later_steps` are at that moment or still to come.
  steps: List<Step>,
  last_wait: Ticks,
  later_steps: List<Step>,
}

// No rule runs through the last of these.
pub const pausing: List<Text> = ["waiting", "solved", "frozen"]

fn Place.zone(self) -> Zone { tzdata.load(@name_of_zone) else panic("that's a zone") }
pub fn World.zone(self) -> Zone { @place.zone() }

pub fn World.opened(self) -> Moment {
  start = time.parse(@place.start) else panic("that's a time")
  start + tick * (@delay.0 + @delay.1)
}

pub fn World.now(self) -> Moment {
  @opened() + tick * (@steps.sum(step => step.wait) + @last_wait)
}

fn World.date(self, offset: DayOffset) -> time.Date { time.date(@opened() + offset * 24h) }
fn Span.from(self) -> Duration { tick * @opens }
fn Span.to(self) -> Duration { tick * (@opens + @extra + 1) }

pub fn World.shifts(self) -> List<Shift> {
  days = Weekday.all.filter(day => day != @days_off.0 and day != @days_off.1)
  var shifts: List<Shift> = [Shift { days, opens: @daily.from(), closes: @daily.to() }]
  for (day, span) in @extra_shifts {
    shifts.push(Shift { days: [day], opens: span.from(), closes: span.to() })
  }

  shifts
}

pub fn World.holidays(self) -> List<time.Date> { @holiday_offsets.map(offset => @date(offset)) }

pub fn World.special_days(self) -> List<SpecialDay> {
  @special_spans.map(((offset, span)) => {
    SpecialDay { date: @date(offset), opens: span.from(), closes: span.to() }
  })
}

pub fn OwnHours.zone(self) -> Zone {
  if self is :daily(place, _, _) { place.zone() } else { Zone.new_utc() }
}

pub fn OwnHours.shifts(self) -> List<Shift> {
  :daily(_, span, day_off) = self else return [Shift { days: Weekday.all, opens: 0s, closes: 24h }]
  [Shift { days: Weekday.all.filter(day => day != day_off), opens: span.from(), closes: span.to() }]
}

fn OwnHours.calendar(self) -> Calendar {
  if self is :always_open { Calendar.always_open() } else { Calendar(@zone(), @shifts()) }
}

pub fn World.rules(self) -> List<Rule> {
  conditions: List<List<(Text, List<Text>)>> = [
    [("priority", ["high", "urgent"]), ("plan", ["gold"])],
    [("priority", ["urgent"])],
    [("plan", ["gold"])],
    if @has_gap { [("priority", ["low"])] } else { [] },
  ]

  List.filled_by(4, index => Rule {
    name: "rule {index}",
    when: conditions[index],
    allowed: if @rule_without_deadline == index { none } else { tick * (@allowances[index] + 1) },
    on_entry: @handovers[index],
    calendar: @own_hours[index].map(hours => hours.calendar()),
    runs_through: [0, 1].filter(at => @running_through[index][at]).map(at => pausing[at]),
    grace: tick * (@graces[index] % (@allowances[index] + 2)),
  })
}

pub fn World.calendar(self) -> Calendar {
  Calendar(@zone(), @shifts(), @holidays(), @special_days())
}

pub fn World.policy(self) -> Policy { Policy(@rules(), @calendar(), pausing) }

pub fn World.case(self) -> Case {
  ranked = ranked_events(@steps, @opened()) + ranked_events(@later_steps, @now())
  events = ranked.sorted_by(each => each.0).map(each => each.1)
  var facts = @facts.map(pair_for)
  if @has_gap { facts.push(("priority", "low")) }  // A case has to be opened under some rule.
  Case { opened: @opened(), status: @status.name, facts, events }
}

// The same world, but with most of its steps at the same moment as the one before.
pub fn World.with_more_ties(self) -> World {
  steps = @steps.map(step => Step { ..step, wait: if step.wait % 3 == 0 { step.wait } else { 0 } })
  World { ..self, steps }
}

// The same world, but with the policy's calendar and statuses for every rule.
pub fn World.with_shared_hours(self) -> World {
  World { ..self, own_hours: [none; 4], running_through: [[false; 2]; 4] }
}

pub fn World.without_graces(self) -> World { World { ..self, graces: [0; 4] } }

// The same world, but with a short pause before each step, so that graces are common.
pub fn World.with_more_pauses(self) -> World {
  steps = @steps.flat_map(step => [
    Step { ..step, wait: step.wait % 5, act: :status(:frozen) },
    Step { ..step, wait: 1, act: :status(:open) },
    Step { ..step, wait: step.wait % 3 },
  ])

  World { ..self, steps }
}

// The same world, but with a pause and a change to any rule after each step, so that rules often
// change during a grace, or during the delay after one.
pub fn World.with_more_handovers(self) -> World {
  facts_for: List<Facts> = [
    [:priority(:high), :plan(:gold)],
    [:priority(:urgent), :plan(:free)],
    [:priority(:low), :plan(:gold)],
    [:priority(:low), :plan(:free)],
  ]

  steps = @steps.flat_map(step => [
    Step { ..step, wait: step.wait % 7 },
    Step { ..step, wait: 1, act: :status(:frozen) },
    Step { ..step, wait: 1, act: :status(:open) },
    Step { ..step, wait: step.wait / 3, act: :reclassify(facts_for[step.rank % 4]) },
  ])

  World { ..self, steps }
}

pub fn World.with_more_recounts(self) -> World {
  World { ..@with_more_handovers(), handovers: [:recount; 4] }
}

pub fn ranked_events(steps: [Step], from: Moment) -> List<(u8, Event)> {
  var events = List<(u8, Event)>(), at = from
  for step in steps {
    at += tick * step.wait
    events.push((step.rank, Event { at, change: change_for(step.act) }))
  }

  events
}

fn change_for(act: Act) -> Change {
  match act {
    :status(status) => :status(status.name)
    :reclassify(facts) => :reclassify(facts.map(pair_for))
    :set(fact) => :reclassify([pair_for(fact)])
    :extend(ticks) => :extend(tick * ticks)
  }
}

fn pair_for(fact: Fact) -> (Text, Text) {
  match fact {
    :priority(priority) => ("priority", priority.name)
    :plan(plan) => ("plan", plan.name)
  }
}
