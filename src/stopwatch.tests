import ./samples { hour, office }

fn running(allowed: Duration, restarts: Int = 0) -> Terms {
  Terms { status: "open", is_paused: false, rule: "any", rule_index: 0, allowed, restarts }
}

fn paused(allowed: Duration) -> Terms { Terms { ..running(allowed), is_paused: true } }

// Takes each period's last hour and terms, starting at 9. Returns the hours that the case is due at
// and that it was breached at.
fn outcome(ends: [(Int, Terms)]) -> (Int, List<Int>) {
  var periods = List<Period>(), now = hour(9), allowed: Duration? = none
  for (end, terms) in ends {
    periods.push(Period { from: now, to: hour(end), terms })
    now = hour(end)
    allowed = terms.allowed
  }

  (watch, breaches) = run(periods, Timetables { usual: office(days: 5) })
  due = watch.due(allowed, now, office(days: 5)) else panic("the office is open for long enough")
  ((due - hour(0)) / 1h, breaches.map(breach => (breach.due - hour(0)) / 1h))
}

test "a pause puts the due moment back by the working time that it takes" {
  expect outcome([(10, running(4h))]) == (13, [])
  expect outcome([(10, running(4h)), (15, paused(4h)), (16, running(4h))]) == (34, [])
}

test "reaching the due moment is on time, and going past it isn't, even after closing" {
  expect outcome([(17, running(8h))]) == (17, [])
  expect outcome([(18, running(8h))]) == (17, [17])
}

test "a clock that's stopped with no time left is due as soon as it runs again" {
  expect outcome([(13, running(4h)), (15, paused(4h))]) == (15, [])
  expect outcome([(13, running(4h)), (15, paused(4h)), (16, running(4h))]) == (15, [15])
}

test "a shorter rule doesn't breach a case before it applied, or while it's paused" {
  expect outcome([(15, running(8h)), (16, running(2h))]) == (15, [15])
  expect outcome([(15, running(8h)), (16, paused(2h))]) == (16, [])
}

test "a case stays overdue until it has time again, and can then be breached again" {
  expect outcome([(14, running(2h)), (15, paused(2h)), (16, running(5h))]) == (11, [11])
  expect outcome([(14, running(2h)), (15, running(7h))]) == (16, [11])
  expect outcome([(14, running(2h)), (17, running(1h, restarts: 1))]) == (15, [11, 15])
}
