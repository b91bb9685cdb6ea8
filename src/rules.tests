const gold = Rule {
  name: "gold",
  when: [("priority", ["high", "urgent"]), ("plan", ["gold"])],
  allowed: 1h,
}

const urgent = Rule { name: "urgent", when: [("priority", ["urgent"])], allowed: 4h }
const other = Rule { name: "other", allowed: 16h }

fn picked(rules: [Rule], facts: [(Text, Text)]) -> Size? { pick(rules, Map.of_pairs(facts)) }

test "the first rule that fits wins" {
  facts: List<(Text, Text)> = [("priority", "urgent"), ("plan", "gold")]
  expect picked([gold, urgent, other], facts) == 0
  expect picked([other, gold], facts) == 0
}

test "every fact has to have one of its values" {
  expect picked([gold, urgent, other], [("priority", "high"), ("plan", "gold")]) == 0
  expect picked([gold, urgent, other], [("priority", "urgent"), ("plan", "free")]) == 1
  expect picked([gold, urgent, other], [("priority", "high")]) == 2
  expect picked([gold, urgent], [("priority", "Urgent")]) is none
}

test "a table that makes no sense is refused" {
  check_rules([gold, urgent, other], [])
  check_rules([Rule { ..other, allowed: none }], [])
  expect check_rules([], []) fails :no_rules
  expect check_rules([gold, other, gold], []) fails :repeated_name("gold")
  expect check_rules([Rule { ..other, allowed: each(0s, -1h) }], []) fails :no_time_allowed("other")
}
