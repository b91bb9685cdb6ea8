// Finds a rule that can never be picked, without comparing every rule with every other.

import ./rules { Rule, RuleError }

// The values that a rule accepts for each fact that it has any condition on.
type Scope = Map<Text, Set<Text>>

// A fact and one of its values, or none, which stands for any case at all.
type Label = (Text, Text)?

// Each rule's position is filed under enough labels that any case which fits it has one of them.
type Files = Map<Label, List<Size>>

// Refuses the first rule that no facts can fit, or that a single earlier rule hides.
pub fn check_each_can_be_picked(rules: [Rule]) fails RuleError {
  scopes = rules.map(scope_of)
  var files = Files()
  for index, scope in scopes {
    name = rules[index].name
    if scope.any((_, values) => values.is_empty()) { fail :fits_no_case(name) }
    if first_to_hide(scope, scopes, files) is some(earlier) {
      fail :hidden_by(name, rules[earlier].name)
    }

    for label in labels_to_file(scope, files) { files.get_or_insert(label, []).push(index) }
  }
}

fn scope_of(rule: Rule) -> Scope {
  var scope = Scope()
  for (fact, values) in rule.when {
    listed = Set.of(values)
    scope[fact] = if scope.get(fact) is some(earlier) {
      listed.intersection(earlier)
    } else {
      listed
    }
  }

  scope
}

// A rule that hides this one fits any example of it, so it's filed under one of that one's labels.
fn first_to_hide(scope: Scope, scopes: [Scope], files: Files) -> Size? {
  var first: Size? = none
  for label in labels_of_example(scope, files) {
    filed = files.get(label) else continue
    earlier = filed.first_where(each => includes(scopes[each], scope)) else continue
    first = min(earlier, first else earlier)
  }

  first
}

fn includes(wider: Scope, scope: Scope) -> Bool {
  wider.all((fact, values) => scope.get(fact) is some(own) and values.has_all(own))
}

// Any values will do, so this takes those with the fewest rules to look through.
fn labels_of_example(scope: Scope, files: Files) -> List<Label> {
  var labels: List<Label> = [none]
  for fact, values in scope {
    labels.push(
      labels_for(fact, values).min_by(label => count_under(label, files))
        else panic("some value is accepted")
    )
  }

  labels
}

// Any one fact will do, so this takes the one that sets the rule apart best.
fn labels_to_file(scope: Scope, files: Files) -> List<Label> {
  choices = scope.map((fact, values) => labels_for(fact, values))
  choices.min_by(labels => labels.sum(label => count_under(label, files))) else [none]
}

fn labels_for(fact: Text, values: Set<Text>) -> List<Label> {
  values.map(value => some((fact, value)))
}

fn count_under(label: Label, files: Files) -> Size { files.get(label)?.size else 0 }
