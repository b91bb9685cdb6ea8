// The laws in proved.stet, tried on whole cases with real calendars.

import deadlines { Calendar, Case, Event, Handover, Policy, Rule }
import time
import ./worlds { RuleIndex, Step, Ticks, World, pausing, ranked_events, tick }

test "a breach survives whatever happens next" (world: World, next: List<Step>) {
  (case, now) = (world.case(), world.now())
  before = world.policy().assess(case, now)

  later = Case { ..case, events: case.events + ranked_events(next, now).map(each => each.1) }
  after = world.policy().assess(later, now + tick * (next.sum(step => step.wait) + world.last_wait))
  expect after.breaches.first_items(before.breaches.size) == before.breaches
  expect after.breaches[before.breaches.size..].all(breach => breach.due >= now)

  // Looking back from the longer history gives the same breaches too.
  expect world.policy().assess(later, now).breaches == before.breaches
}

test "a breach survives a rule that allows any time at all" (world: World, minutes: u32) {
  // The case is moved close to the end of dates, so that it's quick to look that far.
  now = time.parse("9998-12-01T00:00:00Z") else panic("that's a time")
  (drawn, shift) = (world.case(), now - world.now())
  events = drawn.events.map(event => Event { ..event, at: event.at + shift })
  case = Case { ..drawn, opened: drawn.opened + shift, events }

  someday = Rule { name: "someday", when: [("plan", ["someday"])], allowed: 1m + 1m * minutes }
  policy = Policy([someday] + world.rules(), world.calendar(), pausing)
  shelving = Event { at: now, change: :reclassify([("plan", "someday")]) }
  after = policy.assess(Case { ..case, events: events + [shelving] }, now)
  expect after.rule == "someday" and after.breaches == policy.assess(case, now).breaches
}

// These cases are far from the end of dates, so a pause can't take a due moment away.
fn is_no_later(due: Moment?, other: Moment?) -> Bool {
  if due is some(first) and other is some(second) { first <= second } else { due == other }
}

test "a pause never brings the due moment closer" (world: World, delay: u8, length: u8) {
  from = world.opened() + 17m * delay
  expect_no_closer(world, from, to: from + 17m * length)
}

// Such a pause puts off a grace, or swallows it.
test "nor does a pause from one event until just after another" (drawn: World, skipped: u8) {
  world = drawn.with_more_pauses()
  moments = world.case().events.map(event => event.at).sorted()
  for index, from in moments.first_items(30) {
    until = moments[min(index + skipped % 4, moments.size - 1)]
    expect_no_closer(world, from, to: until + 1m)
  }
}

fn expect_no_closer(world: World, from: Moment, to: Moment) {
  case = world.case()

  // Other changes of status would end the pause, so the last of them waits until it's over.
  status = case.events
      .sorted_by(event => event.at)
      .filter_map(event => if event.at <= to and event.change is :status(name) {
        name
      } else {
        none
      })
      .last()
    else case.status
  kept = case.events.filter(event => not (event.change is :status(_) and from <= event.at <= to))
  pause = [Event { at: from, change: :status("frozen") }, Event { at: to, change: :status(status) }]

  usual = world.policy().assess(case, world.now())
  paused = world.policy().assess(Case { ..case, events: kept + pause }, world.now())
  expect is_no_later(usual.due, paused.due)
  expect usual.breaches.size > 0 or paused.breaches.is_empty()
}

test "changing only the status after a report never brings the due moment closer" (
  world: World,
  next: List<Step>,
) {
  (case, now) = (World { ..world, later_steps: [] }.case(), world.now())
  changes = ranked_events(next, now).map(each => each.1).filter(event => event.change is :status(_))
  later = now + tick * (next.sum(step => step.wait) + world.last_wait)
  after = world.policy().assess(Case { ..case, events: case.events + changes }, later)
  expect is_no_later(world.policy().assess(case, now).due, after.due)
}

test "no grace ends a delay" (drawn: World, next: List<Step>) {
  world = World { ..drawn, later_steps: [] }.with_more_pauses()
  (case, now) = (world.case(), world.now())
  before = world.policy().assess(case, now)

  changes = ranked_events(next, now).map(each => each.1).filter(event => event.change is :status(_))
  later = now + tick * (next.sum(step => step.wait) + world.last_wait)
  after = world.policy().assess(Case { ..case, events: case.events + changes }, later)
  if before.is_overdue {
    expect after.is_overdue and after.due == before.due and after.allowed == before.allowed
  }
}

test "graces leave the time used and the account as they'd be without them" (drawn: World) {
  world = drawn.with_more_pauses()
  plain = world.without_graces().policy().assess(world.case(), world.now())
  report = world.policy().assess(world.case(), world.now())
  expect report.used == plain.used and report.set_aside == plain.set_aside
  expect report.stretches == plain.stretches and report.totals == plain.totals
  expect report.restarts == plain.restarts and is_no_later(plain.due, report.due)
}

fn move_to(rule: Str, at: Moment) -> Event { Event { at, change: :reclassify([("team", rule)]) } }

// A rule with the terms of another, which a case only comes to by `move_to`.
fn team(name: Str, like: Rule, on_entry: Handover) -> Rule {
  Rule { ..like, name, when: [("team", [name])], on_entry }
}

// After one recount, a second in the same hours has nothing more to set aside.
test "a recount that sets nothing more aside does just what inheriting does" (
  drawn: World,
  like: (RuleIndex, RuleIndex),
  wait: Ticks,
) {
  world = World { ..drawn, later_steps: [] }.with_more_handovers()
  (case, start, rules) = (world.case(), world.now(), world.rules())
  now = start + tick * (2 + wait % 4)
  events = case.events + [
    move_to("first", at: start),
    Event { at: start, change: :status("frozen") },
    Event { at: start + tick, change: :status("open") },
    move_to("second", at: now),
  ]

  first = team("first", rules[like.0], :recount)
  reports = [Handover.recount, :inherit].map(on_entry => {
    second = Rule { ..team("second", rules[like.1], on_entry), calendar: first.calendar }
    Policy([first, second] + rules, world.calendar(), pausing).assess(Case { ..case, events }, now)
  })

  expect reports[0] == reports[1]
}

// The case's last grace may be far more than it can spend in time, since its rule allows so little.
test "however late an overdue case changes rule, it keeps no more than it had spent in time" (
  drawn: World,
  like: RuleIndex,
  on_entry: Handover,
  wait: Ticks,
) {
  world = World { ..drawn, later_steps: [] }.with_more_handovers()
  (case, start) = (world.case(), world.now())
  strict = Rule {
    name: "strict",
    when: [("team", ["strict"])],
    allowed: tick,
    calendar: Calendar.always_open(),
    grace: tick,
  }

  next = team("next", world.rules()[like], on_entry)
  bare = Rule { ..team("bare", next, on_entry), grace: 0s }
  policy = Policy([strict, next, bare] + world.rules(), world.calendar(), pausing)
  events = case.events + [
    Event { at: start, change: :status("frozen") },
    Event { at: start + tick, change: :status("open") },
    move_to("strict", at: start + tick),
  ]

  due = policy.assess(Case { ..case, events }, start + tick).due else panic("it has a deadline")
  in_time = max(due, start + tick + 1us)
  now = in_time + tick * (1 + wait)
  expect policy.assess(Case { ..case, events }, now).is_overdue

  // A rule with no grace keeps just what's been spent, so moving to one in time shows how much.
  prompt = policy.assess(Case { ..case, events: events + [move_to("bare", at: in_time)] }, in_time)
  late = policy.assess(Case { ..case, events: events + [move_to("next", at: now)] }, now)
  expect (late.allowed else 0s) <= (prompt.allowed else 0s)
}

fn clash(one: Event, other: Event) -> Bool {
  one.at == other.at and match (one.change, other.change) {
    (:status(_), :status(_)) => true
    (:reclassify(these), :reclassify(those)) => these.any(a => those.any(b => a.0 == b.0))
    else => false
  }
}

test "the order of events only matters if they clash" (world: World, swaps: List<u8>) {
  tied = world.with_more_ties()
  case = tied.case()

  // Each event moves toward the front, by its own number of places or until it meets a clash.
  var events = copy case.events
  for index, places in swaps.first_items(events.size) {
    for place in reverse max(0, index - places)..index {
      if clash(events[place], events[place + 1]) { break }
      events.swap(place, place + 1)
    }
  }

  expect tied.policy().assess(Case { ..case, events }, tied.now())
    == tied.policy().assess(case, tied.now())
}
