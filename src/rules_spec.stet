// When a rule is sound, and when it fits a case, written for claims.

part of rules

pub spec fn is_some_time(allowed: Duration?) -> Bool { not (allowed is some(time) and time <= 0s) }

pub spec fn is_grace_within(grace: Duration, allowed: Duration?) -> Bool {
  0s <= grace <= (allowed else grace)
}

// Every claim about picking a rule, or about one that can never be picked, rests on this.
pub spec fn fits(rule: Rule, facts: SpecMap<Text, Text>) -> Bool {
  every condition in rule.when {
    facts.get(condition.0) is some(value) and condition.1.has(value)
  }
}
