// Puts the stopwatch and the account together into one answer.

import ./account { Stretch, Totals, fills, stretches_of, time_in, totals_of }
import ./history { Period, covers }
import ./stopwatch { Breach, breaches_in, due_after }
import ./timetable { Timetable }

pub data Report {
  rule: Text,

  // The rule's time, with any extensions.
  allowed: Duration,

  // The time counted since the latest restart.
  used: Duration,
  restarts: Int,

  // If the case is overdue, this is when it became so. Otherwise it's when the time will run out
  // if the clock runs from now on, so it keeps moving back during a pause.
  due: Moment,
  is_overdue: Bool,
  is_paused: Bool,

  // Each time that the case became overdue, oldest first, even if it no longer is.
  breaches: List<Breach>,

  // These cover all the time since the case was opened, including any before a restart.
  totals: Totals,
  stretches: List<Stretch>,
}

// Reports on a case as it is at the end of its last period. Returns none if the timetable ends
// before the case is due.
pub fn report_on(periods: [Period], timetable: Timetable) -> Report? {
  proved require periods.size > 0 and covers(periods, periods[0].from, periods[periods.size - 1].to)
  claim if result is some(report) {
    adds_up(report, periods[0].from, periods[periods.size - 1].to)
  }

  claim if result is some(report) {
    report.breaches == breaches_in(periods, timetable)
      and report.due == due_after(periods, timetable)
  }

  Period { to: now, terms, .. } = periods[periods.size - 1]
  (watch, breaches) = stopwatch.run(periods, timetable)
  due = try watch.due(terms.allowed, now, timetable)
  stretches = stretches_of(periods, timetable)
  Report {
    rule: terms.rule,
    allowed: terms.allowed,
    used: watch.used,
    restarts: terms.restarts,
    due,
    is_overdue: watch.overdue_since is not none,
    is_paused: terms.is_paused,
    breaches,
    totals: totals_of(stretches),
    stretches,
  }
}

pub spec fn adds_up(report: Report, opened: Moment, now: Moment) -> Bool {
  report.totals.sum() == now.micros() - opened.micros()
    and fills(report.stretches, opened, now)
    and report.totals.counted.micros() == time_in(report.stretches, :counted)
    and report.totals.paused.micros() == time_in(report.stretches, :paused)
    and report.totals.closed.micros() == time_in(report.stretches, :closed)
}
