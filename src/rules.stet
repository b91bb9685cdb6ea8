// The rule table, which picks the time allowed from a case's facts.

// What happens to the clock when a case comes to a rule from another one.
pub type Handover = inherit | restart

// A rule fits a case if each fact in `when` has one of the values beside it. With no `when`, it
// fits every case. A rule with `allowed: none` has no deadline.
pub data Rule {
  name: Text,
  when: List<(Text, List<Text>)> = [],
  allowed: Duration?,
  on_entry: Handover = :inherit,
}

pub type RuleError = no_rules | repeated_name(Text) | no_time_allowed(Text)

pub RuleError is Shown {
  fn text(self) -> Text {
    match self {
      :no_rules => "the rule table is empty"
      :repeated_name(name) => "more than one rule is named {name}"
      :no_time_allowed(name) => "the rule {name} allows no time"
    }
  }
}

// Names have to differ because a report identifies a rule by its name.
pub fn check_rules(rules: [Rule]) fails RuleError {
  claim succeeds
    == (rules.size > 0
      and rules.all_distinct(rule => rule.name)
      and every rule in rules { is_some_time(rule.allowed) })

  if rules.is_empty() { fail :no_rules }

  var names = Set<Text>()
  for done, rule in rules {
    invariant every name: Text {
      names.has(name) == any i in 0..done { rules[i].name == name }
    }

    if names.has(rule.name) { fail :repeated_name(rule.name) }
    if rule.allowed is some(allowed) and allowed <= 0s { fail :no_time_allowed(rule.name) }
    names.add(rule.name)
  }
}

pub spec fn is_some_time(allowed: Duration?) -> Bool { not (allowed is some(time) and time <= 0s) }

// Returns the position of the first rule that fits these facts.
pub fn pick(rules: [Rule], facts: Map<Text, Text>) -> Size? {
  claim if result is some(chosen) { chosen < rules.size and fits(rules[chosen], facts) }
  claim every index, rule in rules {
    if fits(rule, facts) { result is some(chosen) and chosen <= index }
  }

  rules.find_where(rule => {
    rule.when.all(((fact, values)) => facts.get(fact) is some(value) and values.has(value))
  })
}

spec fn fits(rule: Rule, facts: Map<Text, Text>) -> Bool {
  every condition in rule.when {
    any value in condition.1 { facts.get(condition.0) == value }
  }
}
