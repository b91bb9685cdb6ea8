// Finds a rule that can never be picked, without comparing every rule with every other.

part dead_rules_spec

import ./rules { Rule, RuleError }

// The values that a rule accepts for each fact that it has any condition on.
type Scope = Map<Text, Set<Text>>

// A fact and one of its values, or none, which stands for any case at all.
type Label = (Text, Text)?

// Each rule's position is filed under enough labels that any case which fits it has one of them.
type Files = Map<Label, List<Size>>

// Refuses the first rule that no facts can fit, or that a single earlier rule hides.
pub fn check_each_can_be_picked(rules: [Rule]) fails RuleError {
  claim succeeds == every index in 0..rules.size { can_be_picked(rules, index) }
  claim if fails RuleError(error) { names_first_dead_rule(error, rules) }

  scopes = rules.map(scope_of)
  var files = Files()
  for index, scope in scopes {
    // Just the earlier rules have been filed.
    invariant are_filed(files, scopes, index)
    invariant every earlier in 0..index { can_be_picked(rules, earlier) }

    name = rules[index].name
    proof fitting_is_being_within(rules[index], scope)
    if scope.any((_, values) => values.is_empty()) { fail :fits_no_case(name) }
    prove every earlier in 0..index {
      hides(rules[earlier], rules[index]) == is_wider(scopes[earlier], scope)
    } by {
      hiding_is_being_wider(rules[earlier], rules[index], scopes[earlier], scope)
    }

    if first_to_hide(scope, scopes[..index], files) is some(earlier) {
      fail :hidden_by(name, rules[earlier].name)
    }

    file(edit files, scopes, index)
  }
}

fn file(edit files: Files, scopes: [Scope], index: Size) {
  proved require index < scopes.size and are_filed(files, scopes, index)
  claim are_filed(files, scopes, index + 1)

  labels = labels_to_file(scopes[index], files)
  for done, label in labels {
    invariant are_in_order(files, index + 1)
    invariant every each in labels[..done] { is_under(files, each, index) }
    invariant every other: Label {
      every earlier in 0..index {
        if is_under(old files, other, earlier) { is_under(files, other, earlier) }
      }
    }

    files.get_or_insert(label, []).push(index)
  }

  prove is_filed(files, scopes[index], index)
}

fn scope_of(rule: Rule) -> Scope {
  claim is_scope_of(result, rule.when)

  var scope = Scope()
  for done, (fact, values) in rule.when {
    invariant is_scope_of(scope, rule.when[..done])

    listed = Set.of(values)
    scope[fact] = if scope.get(fact) is some(earlier) {
      listed.intersection(earlier)
    } else {
      listed
    }
  }

  scope
}

// A rule that hides this one fits any example of it, so it's filed under one of that one's labels.
fn first_to_hide(scope: Scope, scopes: [Scope], files: Files) -> Size? {
  proved require is_possible(scope) and are_filed(files, scopes, scopes.size)
  claim if result is some(first) { first < scopes.size and is_wider(scopes[first], scope) }
  claim every index in 0..scopes.size {
    if is_wider(scopes[index], scope) { result is some(first) and first <= index }
  }

  labels = labels_of_example(scope, files)
  prove every index in 0..scopes.size {
    if is_wider(scopes[index], scope) {
      any label in labels { is_under(files, label, index) }
    }
  }

  var first: Size? = none
  for done, label in labels {
    invariant if first is some(found) { found < scopes.size and is_wider(scopes[found], scope) }
    invariant every each in labels[..done] {
      every index in 0..scopes.size {
        if is_under(files, each, index) and is_wider(scopes[index], scope) {
          first is some(found) and found <= index
        }
      }
    }

    filed = files.get(label) else continue
    earlier = filed.first_where(each => includes(scopes[each], scope)) else continue
    first = min(earlier, first else earlier)
  }

  first
}

fn includes(wider: Scope, scope: Scope) -> Bool {
  claim result == is_wider(wider, scope)

  wider.all((fact, values) => scope.get(fact) is some(own) and values.has_all(own))
}

// Any values will do, so this takes those with the fewest rules to look through.
fn labels_of_example(scope: Scope, files: Files) -> List<Label> {
  proved require is_possible(scope)
  claim result.has(none)
  claim every fact, values in scope {
    any value in values { result.has((fact, value)) }
  }

  var labels: List<Label> = [none]
  for fact, values in scope {
    labels.push(
      labels_for(fact, values).min_by(label => count_under(label, files))
        else panic("some value is accepted")
    )
  }

  labels
}

// Any one fact will do, so this takes the one that sets the rule apart best.
fn labels_to_file(scope: Scope, files: Files) -> List<Label> {
  claim result.has(none) or any fact, values in scope {
    every value in values { result.has((fact, value)) }
  }

  choices = scope.map((fact, values) => labels_for(fact, values))
  choices.min_by(labels => labels.sum(label => count_under(label, files))) else [none]
}

fn labels_for(fact: Text, values: Set<Text>) -> List<Label> {
  values.map(value => some((fact, value)))
}

fn count_under(label: Label, files: Files) -> Size { files.get(label)?.size else 0 }
