// The clock that runs against a case, and the moments at which its time runs out.

part stopwatch_spec

import ./grace { GraceTime }
import ./history { Period, Terms, is_history }
import ./recount { Recounts, is_latest_recount, is_recount }
import ./rule_hours { Timetables }
import ./timetable { Timetable }

// The case went past `due` while it was under this rule.
pub data Breach { due: Moment, rule: Text }

// The time counted since the latest restart is `used`, apart from what a recount has `set_aside`.
// A case stays overdue, even through a pause, until a change leaves it some time again or takes its
// deadline away. `was_paused` is whether the clock was stopped until this very moment.
// `rule_index` and `restarts` are those of the terms that it's under.
pub data Stopwatch {
  rule_index: Size = 0,
  restarts: Int = 0,
  used: Duration = 0s,
  set_aside: Duration = 0s,
  overdue_since: Moment? = none,
  grace: GraceTime = GraceTime {},
  was_paused: Bool = false,
} where used >= 0s

// Runs a stopwatch through the periods, and lists each time that the case became overdue.
pub fn run(periods: [Period], timetables: Timetables) -> (Stopwatch, List<Breach>) {
  proved require is_history(periods)
  claim result.0 == watch_after(periods, timetables)
  claim result.1 == breaches_in(periods, timetables)

  var watch = Stopwatch {}, breaches = List<Breach>(), recounts = Recounts()
  for index, period in periods {
    invariant watch == watch_after(periods[..index], timetables)
    invariant breaches == breaches_in(periods[..index], timetables)
    invariant recounts.are_right(periods, timetables)
    invariant is_latest_recount(periods[..index], recounts.latest)

    if index > 0 and is_recount(periods[index - 1].terms, period.terms) {
      proof recount.a_recount_fits(
        periods[..index],
        period.terms.restarts,
        timetables,
        timetables.of(period.terms),
      )

      // Only a grace depends on how much time comes back, and finding that can be slow.
      has_grace = watch.grace.given > 0s
      brought_back = if has_grace {
        recounts.set_aside_within(index, periods, timetables)
      } else {
        none
      }

      used = recounts.recount(index, periods, timetables)
      watch = watch.after_recount(used, still_used: brought_back.map(time => used - time))
    }

    timetable = timetables.of(period.terms)
    if watch.breach_in(period, timetable) is some(due) {
      breaches.push(Breach { due, rule: period.terms.rule })
    }

    watch = watch.through(period, timetable)
  }

  (watch, breaches)
}

// Returns the time that these terms allow, with what graces have given.
pub fn Stopwatch.allowed(self, terms: Terms) -> Duration? {
  terms.allowed.map(time => time + @grace.given)
}

// Returns the stopwatch as it is once its clock runs, with the grace that's due after a pause.
pub fn Stopwatch.started(self, terms: Terms) -> Stopwatch {
  if terms.grace <= 0s or not @was_paused or @overdue_since is not none { return self }
  Stopwatch { ..self, grace: @grace.topped_up(@used, terms) }
}

// Returns the moment at which the case became overdue, or else when it will if the clock runs from
// now on. Returns none if it has no deadline, or the timetable ends before that.
pub fn Stopwatch.due(self, allowed: Duration?, now: Moment, timetable: Timetable) -> Moment? {
  // It's the first moment of working hours at which there's no time left.
  claim if @overdue_since is none and result is some(due) {
    now <= due and timetable.is_open_or_closing(due)
  }

  claim every moment: Moment {
    if @overdue_since is none and timetable.is_open_or_closing(moment) {
      (result is some(due) and due <= moment) == @is_spent_by(allowed, now, moment, timetable)
    }
  }

  if @overdue_since is some(since) { return since }
  limit = try allowed
  if @used >= limit {
    timetable.next_working_moment(now)
  } else {
    timetable.after(now, limit - @used)
  }
}

// Returns the stopwatch after a recount, which sets aside the rest of what was counted. Of the time
// that was used just before it, `still_used` lies in the new hours. Only a grace needs that.
pub fn Stopwatch.after_recount(self, used: Duration, still_used: Duration?) -> Stopwatch {
  require used >= 0s, still_used is not none or @grace.given == 0s

  grace = if still_used is some(time) { @grace.after_recount(@used - time) } else { @grace }
  Stopwatch { ..self, used, set_aside: @used + @set_aside - used, grace }
}

// Returns the stopwatch as it is when these terms come into force. The order of the steps matters.
pub fn Stopwatch.under(self, terms: Terms) -> Stopwatch {
  // A restart is first, since the other steps go by the time used and the grace that it leaves.
  restarted = @after_any_restart(terms)

  // This goes by whether the case was overdue until now, so it comes before a delay can end.
  moved = restarted.after_any_change_of_rule(terms)

  // Only the grace that's kept under the new terms may help to end a delay.
  cut = moved.with_grace_cut(terms)

  // This comes before any new grace, which mustn't end a delay.
  settled = cut.with_any_delay_ended(terms)

  // A case whose delay has just ended gets its grace too.
  if terms.is_paused { settled } else { settled.started(terms) }
}

// A restart clears the time counted, and all that graces gave.
fn Stopwatch.after_any_restart(self, terms: Terms) -> Stopwatch {
  if terms.restarts == @restarts { return self }
  Stopwatch { ..self, restarts: terms.restarts, used: 0s, set_aside: 0s, grace: GraceTime {} }
}

// An overdue case that changes rule keeps just the grace that it had spent.
fn Stopwatch.after_any_change_of_rule(self, terms: Terms) -> Stopwatch {
  if terms.rule_index == @rule_index { return self }
  grace = if @overdue_since is none { @grace } else { @grace.without_unspent() }
  Stopwatch { ..self, rule_index: terms.rule_index, grace }
}

// Grace that isn't spent yet is only kept as far as these terms need it.
fn Stopwatch.with_grace_cut(self, terms: Terms) -> Stopwatch {
  Stopwatch { ..self, grace: @grace.kept_under(@used, terms) }
}

// A delay ends once the case has some time left, or no deadline.
fn Stopwatch.with_any_delay_ended(self, terms: Terms) -> Stopwatch {
  is_out_of_time = @allowed(terms) is some(limit) and @used >= limit
  if is_out_of_time { self } else { Stopwatch { ..self, overdue_since: none } }
}

// Returns the due moment that the case goes past in this period, if it wasn't overdue already.
// Reaching the due moment isn't a breach, so a reply at that very moment is on time.
pub fn Stopwatch.breach_in(self, period: Period, timetable: Timetable) -> Moment? {
  spec entered = @under(period.terms)

  claim never panics
  claim if result is some(due) {
    period.from <= due < period.to and timetable.is_open_or_closing(due)
  }

  // In the period's working hours, the case is late exactly when its time is all used up.
  claim if period.terms.is_paused or entered.overdue_since is not none {
    result is none
  } else {
    every moment: Moment {
      if period.from <= moment < period.to and timetable.is_open_or_closing(moment) {
        (result is some(due) and due <= moment)
          == entered.is_spent_by(entered.allowed(period.terms), period.from, moment, timetable)
      }
    }
  }

  if period.terms.is_paused { return none }
  start = @under(period.terms)
  if start.overdue_since is not none { return none }
  limit = try start.allowed(period.terms)

  // This saves searching far beyond each of a long history's periods.
  if start.used + timetable.worked(period.from, period.to) < limit { return none }

  due = try start.due(limit, period.from, timetable)
  if due < period.to { due } else { none }
}

// Returns the stopwatch as it is at the end of this period.
pub fn Stopwatch.through(self, period: Period, timetable: Timetable) -> Stopwatch {
  claim never panics

  start = @under(period.terms)
  if period.from == period.to { return start }
  if period.terms.is_paused { return Stopwatch { ..start, was_paused: true } }

  worked = timetable.worked(period.from, period.to)

  // A case is overdue for any work beyond the time that it has left, and spends no grace on that.
  left = start.allowed(period.terms).map(limit => max(0s, limit - start.used))
  Stopwatch {
    ..start,
    used: start.used + worked,
    overdue_since: start.overdue_since else @breach_in(period, timetable),
    grace: start.grace.after_working(min(worked, left else worked)),
    was_paused: false,
  }
}
