// Why a case spends no grace while it's overdue. proved.stet has the law itself.

import ../src/history { Period, is_history }
import ../src/recount { used_within_is_used }
import ../src/rule_hours { Timetables }
import ../src/stopwatch { overdue_means_breached, used_is_what_was_charged, watch_after }

// The history as it stood at this moment.
pub spec fn until(periods: [Period], moment: Moment) -> [Period] {
  last = periods.last() else return []
  earlier = periods[..periods.size - 1]
  if moment < last.from { return until(earlier, moment) }
  earlier + [Period { ..last, to: min(last.to, moment) }]
}

pub proof fn a_delay_spends_no_grace(periods: [Period], timetables: Timetables) {
  spec earlier = periods[..periods.size - 1]
  spec watch = watch_after(periods, timetables)

  require is_history(periods)

  claim if watch.overdue_since is some(since) {
    is_history(until(periods, since))
      and watch.grace.spent <= watch_after(until(periods, since), timetables).grace.spent
  }

  if periods.size > 1 {
    a_delay_spends_no_grace(earlier, timetables)
    overdue_means_breached(earlier, timetables)
    used_is_what_was_charged(earlier, timetables)
    used_within_is_used(earlier, timetables, timetables.of(periods[periods.size - 1].terms))
  }
}
