// What a report has to say of its periods and timetables, written for claims.

part of report

import ./account { fills, time_in }
import ./grace_spec { is_start_of_delay }
import ./timetable { Timetable }

pub spec fn adds_up(report: Report, opened: Moment, now: Moment) -> Bool {
  report.totals.sum() == now.micros() - opened.micros()
    and fills(report.stretches, opened, now)
    and report.totals.counted.micros() == time_in(report.stretches, :counted)
    and report.totals.paused.micros() == time_in(report.stretches, :paused)
    and report.totals.closed.micros() == time_in(report.stretches, :closed)
}

// `limit` is the time allowed if the clock runs from now on.
pub spec fn is_rightly_due(
  report: Report,
  limit: Duration?,
  now: Moment,
  timetable: Timetable,
) -> Bool {
  allowed = limit else return report.due is none and not report.is_overdue
  left = allowed.micros() - report.used.micros()
  if report.is_overdue {
    left <= 0 and report.due is some(due) and due < now and report.breaches.last()?.due == due
  } else if left <= 0 {
    timetable.is_next_working_moment(now, report.due)
  } else if report.due is some(due) {
    timetable.is_used_up_at(now, left, due)
  } else {
    every moment: Moment { timetable.open_time(now, moment) < left }
  }
}

pub spec fn is_rightly_overdue(report: Report, periods: [Period], timetables: Timetables) -> Bool {
  is_start_of_delay(if report.is_overdue { report.due } else { none }, periods, timetables)
}
