// The account of where a case's time went.

part account_spec

import ./history { Period, Terms, is_history }
import ./rule_hours { Timetables }
import ./timetable { Timetable, length }

// Time in a status that stops the rule's clock is paused, whether or not the calendar is open.
pub type Kind = counted | paused | closed

// `restarts` is how often the clock had gone back to zero before this stretch.
pub data Stretch { from: Moment, to: Moment, kind: Kind, status: Text, rule: Text, restarts: Int }
  where from < to

pub data Totals { counted: Duration = 0s, paused: Duration = 0s, closed: Duration = 0s }

// Cuts the periods wherever their rule's calendar opens or closes while the clock is running.
pub fn stretches_of(periods: [Period], timetables: Timetables) -> List<Stretch> {
  proved require is_history(periods)
  claim fills(result, periods[0].from, periods[periods.size - 1].to)
  claim every stretch in result {
    any period in periods { is_part_of(stretch, period, timetables.of(period.terms)) }
  }

  claim time_in(result, :counted)
    == periods.sum(period => chargeable(period, timetables.of(period.terms)))
  claim every restarts: Int {
    counted_since(result, restarts) == chargeable_since(periods, restarts, timetables)
  }

  var stretches = List<Stretch>()
  for index, period in periods {
    invariant fills(
      stretches,
      periods[0].from,
      if index == 0 { periods[0].from } else { periods[index - 1].to },
    )

    stretches.append(cut(period, timetables.of(period.terms)))
  }

  stretches
}

fn cut(period: Period, timetable: Timetable) -> List<Stretch> {
  claim fills(result, period.from, period.to)
  claim every stretch in result { is_part_of(stretch, period, timetable) }
  claim time_in(result, :counted) == chargeable(period, timetable)
  claim every restarts: Int {
    counted_since(result, restarts)
      == if period.terms.restarts == restarts { time_in(result, :counted) } else { 0 }
  }

  if period.from == period.to { return [] }
  if period.terms.is_paused {
    return [stretch_of(period.from, period.to, :paused, period.terms)]
  }

  parts = timetable.between(period.from, period.to)
  var stretches = List<Stretch>(), reached = period.from
  for index, part in parts {
    invariant reached == if index == 0 { period.from } else { parts[index - 1].to }
    invariant time_in(stretches, :counted) == parts[..index].sum(each => length(each))

    if reached < part.from {
      stretches.push(stretch_of(reached, part.from, :closed, period.terms))
    }

    stretches.push(stretch_of(part.from, part.to, :counted, period.terms))
    reached = part.to
  }

  if reached < period.to {
    stretches.push(stretch_of(reached, period.to, :closed, period.terms))
  }

  stretches
}

fn stretch_of(from: Moment, to: Moment, kind: Kind, terms: Terms) -> Stretch {
  require from < to

  Stretch { from, to, kind, status: terms.status, rule: terms.rule, restarts: terms.restarts }
}

pub fn totals_of(stretches: [Stretch]) -> Totals {
  proved require is_unbroken(stretches)
  claim result.counted.micros() == time_in(stretches, :counted)
  claim result.paused.micros() == time_in(stretches, :paused)
  claim result.closed.micros() == time_in(stretches, :closed)
  claim result.sum() == extent(stretches)

  var totals = Totals {}
  for index, stretch in stretches {
    invariant totals.counted >= 0s and totals.paused >= 0s and totals.closed >= 0s
    invariant totals.sum() == extent(stretches[..index])

    match stretch.kind {
      :counted => totals.counted += stretch.to - stretch.from
      :paused => totals.paused += stretch.to - stretch.from
      :closed => totals.closed += stretch.to - stretch.from
    }
  }

  totals
}
