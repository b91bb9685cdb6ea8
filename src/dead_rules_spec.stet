// When a rule can never be picked, written for claims in terms of all the facts that a case may
// have.

part of dead_rules

import ./rules { fits }

pub spec fn can_be_picked(rules: [Rule], index: Int) -> Bool {
  require 0 <= index < rules.size

  can_fit(rules[index]) and every earlier in 0..index { not hides(rules[earlier], rules[index]) }
}

// Whether the error names the first rule that can't be picked, and the first that hides it.
pub spec fn names_first_dead_rule(error: RuleError, rules: [Rule]) -> Bool {
  any index in 0..rules.size {
    (every earlier in 0..index { can_be_picked(rules, earlier) })
      and if can_fit(rules[index]) {
        rules[..index].first_where(each => hides(each, rules[index])) is some(earlier)
          and error == :hidden_by(rules[index].name, earlier.name)
      } else {
        error == :fits_no_case(rules[index].name)
      }
  }
}

spec fn can_fit(rule: Rule) -> Bool {
  any facts: SpecMap<Text, Text> { fits(rule, facts) }
}

spec fn hides(earlier: Rule, rule: Rule) -> Bool {
  every facts: SpecMap<Text, Text> {
    if fits(rule, facts) { fits(earlier, facts) }
  }
}

// The rest shows that the code finds this.

spec fn is_scope_of(scope: Scope, conditions: [(Text, List<Text>)]) -> Bool {
  every fact: Text {
    scope.has(fact) == conditions.any(condition => condition.0 == fact)
      and if scope.get(fact) is some(values) {
        every value: Text {
          values.has(value)
            == every condition in conditions { condition.0 != fact or condition.1.has(value) }
        }
      }
  }
}

spec fn is_possible(scope: Scope) -> Bool {
  every _, values in scope { not values.is_empty() }
}

spec fn is_within(facts: SpecMap<Text, Text>, scope: Scope) -> Bool {
  every fact, values in scope { facts.get(fact) is some(value) and values.has(value) }
}

spec fn is_wider(wider: Scope, scope: Scope) -> Bool {
  every fact, values in wider {
    scope.get(fact) is some(own) and every value in own { values.has(value) }
  }
}

// Whether each of the first `count` rules is filed as it should be, in order, and no other is.
spec fn are_filed(files: Files, scopes: [Scope], count: Int) -> Bool {
  count <= scopes.size
    and are_in_order(files, count)
    and every index in 0..count { is_filed(files, scopes[index], index) }
}

spec fn are_in_order(files: Files, count: Int) -> Bool {
  every _, filed in files {
    every j in 0..filed.size {
      filed[j] < count and every i in 0..j { filed[i] <= filed[j] }
    }
  }
}

spec fn is_filed(files: Files, scope: Scope, index: Int) -> Bool {
  is_under(files, none, index) or any fact, values in scope {
    every value in values { is_under(files, (fact, value), index) }
  }
}

spec fn is_under(files: Files, label: Label, index: Int) -> Bool {
  files.get(label) is some(filed) and any each in filed { each == index }
}

// Facts that give each of these names some value in the scope.
spec fn example(scope: Scope, names: [Text]) -> SpecMap<Text, Text> {
  claim every name in names {
    if scope.get(name) is some(values) and not values.is_empty() {
      result.get(name) is some(value) and values.has(value)
    }
  }

  name = names.last() else return SpecMap<Text, Text>()
  others = example(scope, names[..names.size - 1])
  values = scope.get(name) else return others
  if values.is_empty() { others } else { others.with_entry(name, values.key_at(0)) }
}

proof fn fitting_is_being_within(rule: Rule, scope: Scope) {
  require is_scope_of(scope, rule.when)
  claim every facts: SpecMap<Text, Text> { fits(rule, facts) == is_within(facts, scope) }
  claim can_fit(rule) == is_possible(scope)

  prove if is_possible(scope) { is_within(example(scope, scope.keys()), scope) }
  prove if is_possible(scope) { fits(rule, example(scope, scope.keys())) }
}

proof fn hiding_is_being_wider(earlier: Rule, rule: Rule, wider: Scope, scope: Scope) {
  require is_scope_of(wider, earlier.when), is_scope_of(scope, rule.when), is_possible(scope)
  claim hides(earlier, rule) == is_wider(wider, scope)

  fitting_is_being_within(earlier, wider)
  fitting_is_being_within(rule, scope)
  facts = example(scope, scope.keys())
  prove is_within(facts, scope)
  if hides(earlier, rule) {
    // The example still fits without a fact that's outside the scope, or with another value in it.
    prove every fact: Text {
      if wider.has(fact) { scope.has(fact) }
    } by {
      prove if not scope.has(fact) { fits(rule, facts.without(fact)) }
    }

    prove every fact: Text {
      every value: Text {
        if wider.get(fact) is some(values) and scope.get(fact) is some(own) and own.has(value) {
          values.has(value)
        }
      }
    } by {
      prove is_within(facts.with_entry(fact, value), scope)
      prove fits(rule, facts.with_entry(fact, value))
    }
  }
}
