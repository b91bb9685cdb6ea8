// The rule table, which picks the time allowed from a case's facts.

part rules_spec

import ./calendar { Calendar }

// What happens to the clock when a case comes to a rule from another one. `recount` takes as the
// time used just what was counted since the latest restart and lies in this rule's working hours.
pub type Handover = inherit | restart | recount

// A rule fits a case if each fact in `when` has one of the values beside it. With no `when`, it
// fits every case. A rule with `allowed: none` has no deadline, and one with no `calendar` has the
// policy's. `runs_through` lists those of the policy's stopping statuses that don't stop its clock.
// `grace` is the least time that a case has left when its clock starts again, unless it's overdue.
pub data Rule {
  name: Text,
  when: List<(Text, List<Text>)> = [],
  allowed: Duration?,
  on_entry: Handover = :inherit,
  calendar: Calendar? = none,
  runs_through: List<Text> = [],
  grace: Duration = 0s,
}

// `not_a_stopping_status` has the rule's name, and then the status that it runs through.
// `hidden_by` has its name, and then that of an earlier rule that fits every case that it does.
pub type RuleError =
  | no_rules
  | repeated_name(Text)
  | no_time_allowed(Text)
  | not_a_stopping_status(Text, Text)
  | negative_grace(Text)
  | grace_too_long(Text)
  | fits_no_case(Text)
  | hidden_by(Text, Text)

pub RuleError is Shown {
  fn text(self) -> Text {
    match self {
      :no_rules => "the rule table is empty"
      :repeated_name(name) => "more than one rule is named {name}"
      :no_time_allowed(name) => "the rule {name} allows no time"
      :not_a_stopping_status(name, status) =>
        "the rule {name} runs through \"{status}\", which isn't a status that stops the clock"
      :negative_grace(name) => "the rule {name} has a negative grace"
      :grace_too_long(name) => "the rule {name} has a grace that's longer than the time it allows"
      :fits_no_case(name) => "the rule {name} can never be picked, since no facts can fit it"
      :hidden_by(name, earlier) => "the rule {name} can never be picked, since the earlier rule {earlier} fits every case that it does"
    }
  }
}

// Names have to differ because a report identifies a rule by its name.
pub fn check_rules(rules: [Rule], pausing: [Text]) fails RuleError {
  claim succeeds
    == (rules.size > 0 and rules.all_distinct(rule => rule.name) and every rule in rules {
      is_some_time(rule.allowed)
        and is_grace_within(rule.grace, rule.allowed)
        and every status in rule.runs_through { pausing.has(status) }
    })

  if rules.is_empty() { fail :no_rules }

  var names = Set<Text>()
  for done, rule in rules {
    invariant every name: Text {
      names.has(name) == any i in 0..done { rules[i].name == name }
    }

    if names.has(rule.name) { fail :repeated_name(rule.name) }
    if rule.allowed is some(allowed) and allowed <= 0s { fail :no_time_allowed(rule.name) }
    if rule.grace < 0s { fail :negative_grace(rule.name) }
    if rule.allowed is some(allowed) and rule.grace > allowed { fail :grace_too_long(rule.name) }
    if rule.runs_through.first_where(each => not pausing.has(each)) is some(status) {
      fail :not_a_stopping_status(rule.name, status)
    }

    names.add(rule.name)
  }
}

// Returns the position of the first rule that fits these facts.
pub fn pick(rules: [Rule], facts: Map<Text, Text>) -> Size? {
  claim if result is some(chosen) {
    chosen < rules.size and fits(rules[chosen], SpecMap.of(facts))
  }

  claim every index, rule in rules {
    if fits(rule, SpecMap.of(facts)) { result is some(chosen) and chosen <= index }
  }

  rules.find_where(rule => {
    rule.when.all(((fact, values)) => facts.get(fact) is some(value) and values.has(value))
  })
}
