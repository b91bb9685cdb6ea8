// What an account adds up to, written for claims. Amounts are in microseconds, so that their
// arithmetic is exact.

part of account

import ./timetable { covers }

pub spec fn Totals.sum(self) -> Int { @counted.micros() + @paused.micros() + @closed.micros() }

pub spec fn time_in(stretches: [Stretch], kind: Kind) -> Int {
  stretches.sum(each => if each.kind == kind { each.to.micros() - each.from.micros() } else { 0 })
}

pub spec fn chargeable(period: Period, timetable: Timetable) -> Int {
  if period.terms.is_paused { 0 } else { timetable.open_time(period.from, period.to) }
}

// The time that's counted between this restart and the next, if there is one.
pub spec fn counted_since(stretches: [Stretch], restarts: Int) -> Int {
  stretches.sum(each => if each.kind is :counted and each.restarts == restarts {
    each.to.micros() - each.from.micros()
  } else {
    0
  })
}

pub spec fn chargeable_since(periods: [Period], restarts: Int, timetables: Timetables) -> Int {
  periods.sum(each => if each.terms.restarts == restarts {
    chargeable(each, timetables.of(each.terms))
  } else {
    0
  })
}

// Whether the stretches run from one moment to another, with no gap or overlap.
pub spec fn fills(stretches: [Stretch], from: Moment, to: Moment) -> Bool {
  last = stretches.last() else return from == to
  stretches[0].from == from and last.to == to and is_unbroken(stretches)
}

pub spec fn is_unbroken(stretches: [Stretch]) -> Bool {
  every i in 1..stretches.size { stretches[i - 1].to == stretches[i].from }
}

pub spec fn extent(stretches: [Stretch]) -> Int {
  last = stretches.last() else return 0
  last.to.micros() - stretches[0].from.micros()
}

// Whether a stretch lies in this period, and is labeled truly.
pub spec fn is_part_of(stretch: Stretch, period: Period, timetable: Timetable) -> Bool {
  period.from <= stretch.from
    and stretch.to <= period.to
    and stretch.status == period.terms.status
    and stretch.rule == period.terms.rule
    and stretch.restarts == period.terms.restarts
    and (stretch.kind is :paused) == period.terms.is_paused
    and (stretch.kind is not :counted or timetable.is_open_throughout(stretch.from, stretch.to))
    and (stretch.kind is not :closed or every moment: Moment {
      if stretch.from <= moment < stretch.to { not covers(timetable.openings, moment) }
    })
}
