// Which rule tables are refused for having a rule that can never be picked.

import deadlines { Calendar, Case, Policy, Rule, RuleError }

fn rule(name: Str, take when: List<(Text, List<Text>)>) -> Rule { Rule { name, when, allowed: 4h } }
fn policy_of(rules: [Rule]) -> Policy fails RuleError { Policy(rules, Calendar.always_open(), []) }

fn refusal(rules: [Rule]) -> Text? {
  _ = policy_of(rules) catch error { return "{error}" }
  none
}

const standard = rule("standard", [])
const high = rule("high", [("priority", ["high"])])
const urgent = rule("urgent", [("priority", ["urgent"])])
const fast = rule("fast", [("priority", ["high", "urgent"])])
const gold = rule("gold", [("priority", ["urgent"]), ("tier", ["gold"])])
const both = rule("both", [("priority", ["high"]), ("priority", ["urgent"])])

test "a rule is refused if an earlier one fits every case that it does" {
  expect refusal([standard, urgent])
    == "the rule urgent can never be picked, since the earlier rule standard fits every case that it does"
  expect refusal([fast, gold])
    == "the rule gold can never be picked, since the earlier rule fast fits every case that it does"
}

test "a rule is refused if no facts can fit it" {
  expect refusal([both]) == "the rule both can never be picked, since no facts can fit it"
  expect refusal([rule("blank", [("priority", [])])])
    == "the rule blank can never be picked, since no facts can fit it"
}

test "a narrower rule may come before a wider one" {
  opened = Moment.epoch()
  case = Case { opened, status: "open", facts: [("priority", "urgent")] }
  expect policy_of([gold, fast, standard]).assess(case, now: opened).rule == "fast"
}

test "a rule that's only hidden by several others together is accepted" {
  expect refusal([high, urgent, fast]) is none
}

test "a table that has another fault is refused for that" {
  expect policy_of([standard, urgent, standard]) fails RuleError.repeated_name("standard")
}

type Name = priority | tier | region
type Value = a | b | c
type Values = List<Value> where it.size <= 3
type Conditions = List<(Name, Values)> where it.size <= 3
type Table = List<Conditions> where it.size <= 20

// Every way for a case to have, or lack, each of the three facts.
fn all_facts() -> List<[Value?; 3]> {
  choices: List<Value?> = [none, :a, :b, :c]
  choices.flat_map(x => choices.flat_map(y => choices.map(z => [x, y, z])))
}

fn fits(when: Conditions, facts: [Value?; 3]) -> Bool {
  when.all(((name, values)) => facts[Int(name)] is some(value) and values.has(value))
}

// What's wrong with the last rule of a table, found by trying all facts.
fn fault_of_last(rules: [Conditions]) -> Text? {
  last = rules.size - 1
  start = "the rule {last} can never be picked, since"
  cases = all_facts().filter(facts => fits(rules[last], facts))
  if cases.is_empty() { return "{start} no facts can fit it" }
  earlier = try rules[..last].find_where(when => cases.all(facts => fits(when, facts)))
  "{start} the earlier rule {earlier} fits every case that it does"
}

fn rules_for(conditions: [Conditions]) -> List<Rule> {
  List.filled_by(
    conditions.size,
    index => rule("{index}", conditions[index].map(((name, values)) => {
      ("{name}", values.map(value => "{value}"))
    })),
  )
}

test "a table is refused just for the first rule that trying all facts finds dead" (drawn: Table) {
  compare(drawn)

  // A rule with no conditions would hide all the rest.
  compare(drawn.filter(when => when.size > 0))
  compare(drawn.filter(when => when.size > 1) + drawn.reversed())
}

// A rule that's refused is left out, so that the table goes on growing.
fn compare(drawn: [Conditions]) {
  var sound = List<Conditions>()
  for index, when in drawn {
    fault = fault_of_last(sound + [when])
    if fault is none {
      sound.push(when)
      expect refusal(rules_for(sound)) is none
    } else {
      expect refusal(rules_for(sound + drawn[index..])) == fault
    }
  }
}
