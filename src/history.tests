import ./samples { hour }

fn event(n: Int, take change: Change) -> Event { Event { at: hour(n), change } }
fn priority(n: Int, value: Str) -> Event { event(n, :reclassify([("priority", value)])) }

const table_of_rules: List<Rule> = [
  Rule { name: "gold", when: [("priority", ["high"]), ("plan", ["gold"])], allowed: 2h },
  Rule { name: "high", when: [("priority", ["high", "urgent"])], allowed: 4h, on_entry: :restart },
  Rule { name: "low", when: [("priority", ["low"])], allowed: 16h },
]

// The periods up to hour 10 of a low-priority case that was opened at hour 0.
fn periods_after(take events: List<Event>) -> List<Period> {
  case = Case { opened: hour(0), status: "open", facts: [("priority", "low")], events }
  periods_of(case, table_of_rules, ["waiting"], hour(10))
}

fn terms_after(take events: List<Event>) -> (Text, Duration?, Int) {
  terms = (periods_after(events).last() else panic("there's always a period")).terms
  (terms.rule, terms.allowed, terms.restarts)
}

test "events are put in order, ties are one change, and later ones are left out" {
  periods = periods_after([
    event(11, :status("solved")),
    event(5, :status("open")),
    event(2, :status("new")),
    event(2, :status("waiting")),
  ])

  expect periods.map(period => (period.to, period.terms.is_paused))
    == [(hour(2), false), (hour(5), true), (hour(10), false)]
}

test "an event at this very moment has happened" {
  expect terms_after([event(10, :extend(1h))]) == ("low", 17h, 0)
}

test "a restart drops extensions, and inheriting keeps them" {
  expect terms_after([event(1, :extend(1h)), priority(2, "high")]) == ("high", 4h, 1)
  expect terms_after([priority(1, "high"), event(2, :extend(1h)), priority(3, "low")])
    == ("low", 17h, 1)
}

test "facts that pick the same rule again don't restart the clock" {
  expect terms_after([priority(1, "high"), event(2, :extend(1h)), priority(3, "urgent")])
    == ("high", 5h, 1)
}

test "facts that aren't mentioned are kept, and those in one event change together" {
  expect terms_after([event(1, :reclassify([("plan", "gold")])), priority(2, "high")])
    == ("gold", 2h, 0)
  expect terms_after([event(1, :reclassify([("priority", "high"), ("plan", "gold")]))])
    == ("gold", 2h, 0)
}

test "facts that fit no rule are kept, and so are the rule and its extensions" {
  expect terms_after([event(1, :extend(1h)), priority(3, "unheard of")]) == ("low", 17h, 0)

  slip = event(1, :reclassify([("priority", "hihg"), ("plan", "gold")]))
  expect terms_after([slip, priority(2, "high")]) == ("gold", 2h, 0)
}

test "a history that makes no sense is refused" {
  expect periods_after([priority(-1, "high")]) fails HistoryError.before_opening(hour(-1))
  expect periods_after([event(3, :extend(-1h))]) fails HistoryError.negative_extension(hour(3))

  case = Case { opened: hour(2), status: "open", facts: [] }
  expect periods_of(case, table_of_rules, [], hour(1)) fails HistoryError.before_opening(hour(1))
  expect periods_of(case, table_of_rules, [], hour(2)) fails HistoryError.no_rule(hour(2))
}
