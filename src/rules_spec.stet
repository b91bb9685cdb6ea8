// When a rule is sound, and when it fits a case, written for claims.

part of rules

pub spec fn is_some_time(allowed: Duration?) -> Bool { not (allowed is some(time) and time <= 0s) }

pub spec fn is_grace_within(grace: Duration, allowed: Duration?) -> Bool {
  0s <= grace <= (allowed else grace)
}

spec fn fits(rule: Rule, facts: Map<Text, Text>) -> Bool {
  every condition in rule.when {
    any value in condition.1 { facts.get(condition.0) == value }
  }
}
