// A table of 10,000 rules, one for each customer, is accepted within a second, even if they all
// share a condition or a value as well.

import deadlines { Calendar, Policy, Rule }

fn conditions_for(customer: Text) -> List<List<(Text, List<Text>)>> {
  [
    [("customer", [customer])],
    [("tier", ["gold"]), ("customer", [customer]), ("priority", ["high", "urgent"])],
    [("customer", ["on trial", customer])],
  ]
}

fn main() -> u8 {
  for shape in 0..3 {
    rules = List.filled_by(10_000, index => Rule {
      name: "rule {index}",
      when: conditions_for("customer {index}")[shape],
      allowed: 8h,
    })

    started = Clock.monotonic()
    _ = Policy(rules, Calendar.always_open(), [])
    taken = Clock.monotonic() - started
    Console.print("accepted in {taken}")
    if taken >= 1s { return 1 }
  }

  0
}
