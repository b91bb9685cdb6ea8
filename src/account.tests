import ./samples { hour, office }

fn period(from: Int, to: Int, is_paused: Bool = false) -> Period {
  terms = Terms { status: "any", is_paused, rule: "any", rule_index: 0, allowed: 1h, restarts: 0 }
  Period { from: hour(from), to: hour(to), terms }
}

fn two_days() -> Timetables { Timetables { usual: office(days: 2) } }

test "running time is cut at opening and closing, and a pause isn't" {
  stretches =
    stretches_of([period(8, 16), period(16, 34, is_paused: true), period(34, 45)], two_days())
  expect stretches.map(stretch => (stretch.kind, stretch.to)) == [
    (:closed, hour(9)),
    (:counted, hour(16)),
    (:paused, hour(34)),
    (:counted, hour(41)),
    (:closed, hour(45)),
  ]

  expect totals_of(stretches) == Totals { counted: 14h, paused: 18h, closed: 5h }
}

test "an empty period leaves no stretch" {
  expect stretches_of([period(10, 10, each(false, true))], two_days()).is_empty()
  expect totals_of([]) == Totals {}
}
