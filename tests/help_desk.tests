// What the worked examples share. Each file of them brings its own table of rules.

import deadlines { Calendar, Case, Change, Event, Policy, Report, Rule, Shift, weekdays }
import time
import zone { Zone }

// Reads a time in 2027, in UTC. "01-08T13:00" is on a Friday, and "01-11T09:00" is on a Monday.
pub fn at(text: Str) -> Moment { time.parse("2027-{text}:00Z") else panic("not a time") }

pub fn event(when: Str, take change: Change) -> Event { Event { at: at(when), change } }
pub fn status(when: Str, name: Str) -> Event { event(when, :status(name)) }
pub fn priority(when: Str, value: Str) -> Event { event(when, :reclassify([("priority", value)])) }
pub fn pause(from: Str, to: Str) -> List<Event> { [status(from, "waiting"), status(to, "open")] }

// A rule that fits the priority of its own name.
pub fn rule(name: Str, allowed: Duration?, grace: Duration = 0s) -> Rule {
  Rule { name, when: [("priority", [name])], allowed, grace }
}

pub fn office(
  take local: Zone = Zone.new_utc(),
  opens: Duration = 9h,
  closes: Duration = 17h,
) -> Calendar {
  Calendar(local, [Shift { days: weekdays, opens, closes }])
}

pub fn help_desk(take rules: List<Rule>, take calendar: Calendar = office()) -> Policy {
  Policy(rules, calendar, pausing: ["waiting", "vendor", "solved"])
}

pub fn ticket(opened_as: Str, opened: Moment, take events: List<Event> = []) -> Case {
  Case { opened, status: "open", facts: [("priority", opened_as)], events }
}

// Reports on a ticket that's opened as normal on Monday morning, unless the call says otherwise.
pub fn report_under(
  policy: Policy,
  take events: List<Event>,
  now: Str,
  opened_as: Str = "normal",
  opened: Str = "01-11T09:00",
) -> Report {
  policy.assess(ticket(opened_as, at(opened), events), at(now))
}
