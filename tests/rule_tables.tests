// Which rule tables are refused for having a rule that can never be picked.

import deadlines { Calendar, Case, Policy, Rule, RuleError }

fn rule(name: Str, take when: List<(Text, List<Text>)>) -> Rule { Rule { name, when, allowed: 4h } }
fn policy_of(rules: [Rule]) -> Policy fails RuleError { Policy(rules, Calendar.always_open(), []) }

fn refusal(rules: [Rule]) -> Text? {
  _ = policy_of(rules) catch error { return "{error}" }
  none
}

const standard = rule("standard", [])
const high = rule("high", [("priority", ["high"])])
const urgent = rule("urgent", [("priority", ["urgent"])])
const fast = rule("fast", [("priority", ["high", "urgent"])])
const gold = rule("gold", [("priority", ["urgent"]), ("tier", ["gold"])])
const both = rule("both", [("priority", ["high"]), ("priority", ["urgent"])])

test "a rule is refused if an earlier one fits every case that it does" {
  expect refusal([standard, urgent])
    == "the rule urgent can never be picked, since the earlier rule standard fits every case that it does"
  expect refusal([fast, gold])
    == "the rule gold can never be picked, since the earlier rule fast fits every case that it does"
}

test "a rule is refused if no facts can fit it" {
  expect refusal([both]) == "the rule both can never be picked, since no facts can fit it"
  expect refusal([rule("blank", [("priority", [])])])
    == "the rule blank can never be picked, since no facts can fit it"
}

test "a narrower rule may come before a wider one" {
  opened = Moment.epoch()
  case = Case { opened, status: "open", facts: [("priority", "urgent")] }
  expect policy_of([gold, fast, standard]).assess(case, now: opened).rule == "fast"
}

test "a rule that's only hidden by several others together is accepted" {
  expect refusal([high, urgent, fast]) is none
}

test "a table that has another fault is refused for that" {
  expect policy_of([standard, urgent, standard]) fails RuleError.repeated_name("standard")
}
