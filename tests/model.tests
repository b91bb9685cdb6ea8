// Compares the package with a slow model, which lives through a case half an hour at a time.

import deadlines { Breach, Calendar, Change, Kind, Policy, Rule, Shift, SpecialDay, Weekday }
import time
import zone { Zone }
import ./worlds { World, pausing, tick }

type Office {
  zone: Zone,
  shifts: List<Shift>,
  holidays: List<time.Date>,
  special_days: List<SpecialDay>,
}

fn Office.is_open(self, moment: Moment) -> Bool {
  // A time that the clock shows again has already been passed.
  shown = [0, 1, 2].map(back => @shown_at(moment - tick * back)).max() else panic("not empty")
  [time.date(shown), time.date(shown - 24h)].any(date => @works(date, shown - date.start_of_day()))
}

fn Office.is_open_or_closing(self, moment: Moment) -> Bool {
  @is_open(moment) or @is_open(moment - tick)
}

fn Office.shown_at(self, moment: Moment) -> Moment { moment + 1s * @zone.offset_at(moment).seconds }

fn Office.works(self, date: time.Date, since_midnight: Duration) -> Bool {
  if @special_days.any(day => day.date == date) {
    return @special_days.any(day => day.date == date and day.opens <= since_midnight < day.closes)
  }

  not @holidays.has(date) and @shifts.any(shift => {
    shift.days.any(day => Int(day) + 1 == date.weekday())
      and shift.opens <= since_midnight < shift.closes
  })
}

// The model counts down, where the package counts up. `balance` is the extensions less the time
// used. `counted` has each half hour that was counted since the latest restart, and whether it's
// used. Of the time that graces gave, `spare` is still to be spent, and `graced` has been.
type Model {
  rules: List<Rule>,
  offices: Map<Text, Office>,
  rule: Rule,
  balance: Duration = 0s,
  counted: List<(Moment, Bool)> = [],
  spare: Duration = 0s,
  graced: Duration = 0s,
  was_stopped: Bool = false,
  facts: List<(Text, Text)>,
  status: Text,
  restarts: Int = 0,
  is_overdue: Bool = false,
  breaches: List<Breach> = [],
}

fn rule_for(rules: [Rule], facts: [(Text, Text)]) -> Rule? {
  rules.first_where(rule => rule.when.all(((name, values)) => {
    facts.last_where(fact => fact.0 == name) is some(latest) and values.has(latest.1)
  }))
}

fn Model.is_running(self) -> Bool { @rule.runs_through.has(@status) or not pausing.has(@status) }
fn Model.own_left(self) -> Duration? { @rule.allowed.map(allowed => allowed + @balance + @graced) }
fn Model.left(self) -> Duration? { @own_left().map(own => own + @spare) }
fn Model.is_out_of_time(self) -> Bool { @left() is some(left) and left <= 0s }

// Takes all the changes of one moment.
fn Model.apply(edit self, changes: [Change]) {
  for change in changes {
    if change is :status(status) { @status = status }
    if change is :reclassify(facts) { @facts.extend(facts) }
  }

  rule = rule_for(@rules, @facts) else @rule
  if rule.name != @rule.name and rule.on_entry is :restart {
    @balance = 0s
    @counted = []
    @spare = 0s
    @graced = 0s
    @restarts += 1
  }

  if rule.name != @rule.name and rule.on_entry is :recount {
    for edit half_hour in @counted {
      was_used = half_hour.1
      half_hour.1 = @offices[rule.name].is_open(half_hour.0)
      if half_hour.1 and not was_used { @balance -= tick }
      if was_used and not half_hour.1 {
        @balance += tick
        if @graced > 0s { @graced -= tick } else if @spare > 0s { @spare -= tick }
      }
    }
  }

  if rule.name != @rule.name and @is_overdue { @spare = 0s }
  @rule = rule
  for change in changes {
    if change is :extend(amount) { @balance += amount }
  }

  while @spare > 0s and not (@rule.grace > 0s and @left() is some(left) and left <= @rule.grace) {
    @spare -= tick
  }

  if not @is_out_of_time() { @is_overdue = false }
  if @is_running() { @start() }
}

fn Model.start(edit self) {
  if not @was_stopped or @is_overdue or @rule.grace == 0s { return }
  while @left() is some(left) and left < @rule.grace { @spare += tick }
}

fn Model.live_through(edit self, moment: Moment, office: Office) -> Kind {
  @was_stopped = not @is_running()
  if not @is_running() { return :paused }
  if @is_out_of_time() and not @is_overdue and office.is_open_or_closing(moment) {
    @is_overdue = true
    @breaches.push(Breach { due: moment, rule: @rule.name })
  }

  if not office.is_open(moment) { return :closed }
  @balance -= tick
  @counted.push((moment, true))
  if @spare > 0s and not @is_overdue {
    @spare -= tick
    @graced += tick
  }

  :counted
}

fn Model.due(self, office: Office, now: Moment) -> Moment? {
  if @is_overdue { return @breaches[@breaches.size - 1].due }

  var started = copy self
  started.start()

  var due = now, left = try started.left()
  while left > 0s or not office.is_open_or_closing(due) {
    if office.is_open(due) { left -= tick }
    due += tick
  }

  due
}

test "a report agrees with the model" (world: World) {
  office = Office {
    zone: world.zone(),
    shifts: world.shifts(),
    holidays: world.holidays(),
    special_days: world.special_days(),
  }

  compare(world, world.policy(), office)
  compare(world.with_more_ties(), world.policy(), office)
  compare(world.with_shared_hours(), world.with_shared_hours().policy(), office)
  compare(world.with_more_pauses(), world.policy(), office)
  compare(world.with_more_handovers(), world.policy(), office)
  compare(world.with_more_recounts(), world.with_more_recounts().policy(), office)
  compare(world.without_graces(), world.without_graces().policy(), office)
}

test "a report agrees with the model if the calendar is always open" (world: World) {
  shifts = [Shift { days: Weekday.all, opens: 0s, closes: 24h }]
  office = Office { zone: Zone.new_utc(), shifts, holidays: [], special_days: [] }
  compare(world, Policy(world.rules(), Calendar.always_open(), pausing), office)
}

// The office of each rule, by its name.
fn offices_of(world: World, usual: Office) -> Map<Text, Office> {
  var offices = Map<Text, Office>()
  for index, rule in world.rules() {
    offices[rule.name] = match world.own_hours[index] {
      some(own) => Office { zone: own.zone(), shifts: own.shifts(), holidays: [], special_days: [] }
      none => usual
    }
  }

  offices
}

fn compare(world: World, policy: Policy, office: Office) {
  offices = offices_of(world, office)
  (case, now) = (world.case(), world.now())
  rule = rule_for(world.rules(), case.facts) else panic("a case is opened under some rule")
  var model = Model { rules: world.rules(), offices, rule, facts: case.facts, status: case.status }

  var lived = List<(Kind, Text, Text, Int)>(), moment = case.opened
  loop {
    model.apply(case.events.filter(event => event.at == moment).map(event => event.change))
    if moment == now { break }
    kind = model.live_through(moment, offices[model.rule.name])
    lived.push((kind, model.status, model.rule.name, model.restarts))
    moment += tick
  }

  report = policy.assess(case, now)
  expect report.due == model.due(offices[model.rule.name], now)
  expect report.breaches == model.breaches
  expect report.allowed.map(allowed => allowed - report.used) == model.left()
  expect report.used == tick * model.counted.count(half_hour => half_hour.1)
  expect report.set_aside == tick * model.counted.count(half_hour => not half_hour.1)
  expect report.is_overdue == model.is_overdue and report.is_paused != model.is_running()
  expect report.rule == model.rule.name and report.restarts == model.restarts
  expect report.fits_no_rule == (rule_for(model.rules, model.facts) is none)
  expect lived == report.stretches.flat_map(each => {
    List.filled((each.to - each.from) / tick, (each.kind, each.status, each.rule, each.restarts))
  })
}
