import ./samples { hour }

fn period(rule_index: Size, from: Int, to: Int) -> Period {
  terms = Terms {
    status: "any",
    is_paused: false,
    rule: "any",
    rule_index,
    allowed: 1h,
    restarts: 0,
  }

  Period { from: hour(from), to: hour(to), terms }
}

test "just the calendars that a case has had are followed" {
  usual = Rule { name: "usual", allowed: 1h }
  own = Rule { ..usual, name: "own", calendar: Calendar.always_open() }
  rules = [usual, own, Rule { ..own, name: "other" }]

  without_usual = timetables_for([period(1, 0, 5)], rules, Calendar.always_open())
  expect without_usual.usual.openings.is_empty() and without_usual.own.keys() == [1]

  with_usual = timetables_for([period(0, 0, 5), period(2, 5, 9)], rules, Calendar.always_open())
  expect with_usual.usual.openings.size > 0 and with_usual.own.keys() == [2]
}
