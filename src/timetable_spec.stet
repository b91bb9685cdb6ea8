// When a timetable is open, and for how long, written for claims.

part of timetable

// The microseconds of open time between two moments. All claims about working time rest on this.
pub spec fn Timetable.open_time(self, from: Moment, to: Moment) -> Int {
  claim result >= 0
  claim if to <= from { result == 0 }

  @openings.sum(each => overlap(each, from, to))
}

// The number of microseconds between two moments in which this and all the others are open.
pub spec fn Timetable.shared_time(self, others: [Timetable], from: Moment, to: Moment) -> Int {
  decreases max(0, to.micros() - from.micros())
  claim 0 <= result <= max(0, to.micros() - from.micros())

  if to <= from { return 0 }
  is_shared = covers(@openings, to - 1us)
    and every other in others { covers(other.openings, to - 1us) }
  @shared_time(others, from, to - 1us) + if is_shared { 1 } else { 0 }
}

pub spec fn Timetable.open_time_after(self, from: Moment) -> Int {
  @openings.sum(each => overlap(each, from, each.to))
}

// The end of the last opening, or this moment if it's later.
pub spec fn Timetable.end_or(self, moment: Moment) -> Moment {
  max(@openings.last()?.to else moment, moment)
}

pub spec fn reaches(openings: [Opening], moment: Moment) -> Bool {
  any opening in openings { moment < opening.to }
}

pub spec fn covers(openings: [Opening], moment: Moment) -> Bool {
  any opening in openings { opening.from <= moment < opening.to }
}

pub spec fn Timetable.is_open_or_closing(self, moment: Moment) -> Bool {
  covers(@openings, moment) or covers(@openings, moment - 1us)
}

pub spec fn Timetable.is_next_working_moment(self, from: Moment, next: Moment?) -> Bool {
  (if next is some(first) { from <= first and @is_open_or_closing(first) })
    and every moment: Moment {
      if from <= moment and @is_open_or_closing(moment) { next is some(first) and first <= moment }
    }
}

pub spec fn Timetable.is_open_throughout(self, from: Moment, to: Moment) -> Bool {
  any opening in @openings { opening.from <= from and to <= opening.to }
}

spec fn overlap(opening: Opening, from: Moment, to: Moment) -> Int {
  max(0, min(opening.to, to).micros() - max(opening.from, from).micros())
}

pub spec fn length(opening: Opening) -> Int { opening.to.micros() - opening.from.micros() }

// Whether `end` is the first moment by which there has been this much open time since `from`.
pub spec fn Timetable.is_used_up_at(self, from: Moment, amount: Int, end: Moment) -> Bool {
  end > from and @open_time(from, end) == amount and @open_time(from, end - 1us) < amount
}

// Open time up to a moment in one opening is that of the earlier openings, and part of that one.
proof fn open_time_within(timetable: Timetable, index: Int, from: Moment, to: Moment) {
  require 0 <= index < timetable.openings.size
  require timetable.openings[index].from <= to <= timetable.openings[index].to
  claim timetable.open_time(from, to)
    == overlap(timetable.openings[index], from, to)
      + timetable.openings[..index].sum(each => overlap(each, from, each.to))
}

pub proof fn open_time_adds_up(timetable: Timetable, from: Moment, middle: Moment, to: Moment) {
  require from <= middle <= to
  claim timetable.open_time(from, to)
    == timetable.open_time(from, middle) + timetable.open_time(middle, to)
}

pub proof fn last_microsecond(timetable: Timetable, from: Moment, to: Moment) {
  require from < to
  claim timetable.open_time(from, to)
    == timetable.open_time(from, to - 1us)
      + if covers(timetable.openings, to - 1us) { 1 } else { 0 }
}

pub proof fn open_time_to_the_end(timetable: Timetable, from: Moment) {
  claim timetable.open_time_after(from) == timetable.open_time(from, timetable.end_or(from))
}

pub proof fn shared_time_adds_up(
  own: Timetable,
  others: [Timetable],
  from: Moment,
  middle: Moment,
  to: Moment,
) {
  require from <= middle <= to
  decreases to.micros() - middle.micros()
  claim own.shared_time(others, from, to)
    == own.shared_time(others, from, middle) + own.shared_time(others, middle, to)

  if middle < to { shared_time_adds_up(own, others, from, middle, to - 1us) }
}

pub proof fn shared_time_is_open_time(
  own: Timetable,
  others: [Timetable],
  from: Moment,
  to: Moment,
) {
  decreases max(0, to.micros() - from.micros())
  claim own.shared_time(others, from, to) <= own.open_time(from, to)
  claim if others.is_empty() { own.shared_time(others, from, to) == own.open_time(from, to) }

  if from < to { shared_time_is_open_time(own, others, from, to - 1us) }
}

pub proof fn more_teams_share_less(
  own: Timetable,
  few: [Timetable],
  many: [Timetable],
  from: Moment,
  to: Moment,
) {
  require every each in few { many.has(each) }
  decreases max(0, to.micros() - from.micros())
  claim own.shared_time(many, from, to) <= own.shared_time(few, from, to)

  if from < to { more_teams_share_less(own, few, many, from, to - 1us) }
}

proof fn nothing_shared_while_closed(
  own: Timetable,
  others: [Timetable],
  from: Moment,
  to: Moment,
) {
  require every moment: Moment {
    if from <= moment < to { not covers(own.openings, moment) }
  }

  decreases max(0, to.micros() - from.micros())
  claim own.shared_time(others, from, to) == 0

  if from < to { nothing_shared_while_closed(own, others, from, to - 1us) }
}

proof fn all_shared_while_open(own: Timetable, others: [Timetable], from: Moment, to: Moment) {
  require own.is_open_throughout(from, to), others.size > 0
  decreases max(0, to.micros() - from.micros())
  claim own.shared_time(others, from, to) == others[0].shared_time(others[1..], from, to)

  if from < to { all_shared_while_open(own, others, from, to - 1us) }
}

// Where the openings before this one end, kept between the two moments.
spec fn Timetable.reached_before(self, index: Int, from: Moment, to: Moment) -> Moment {
  max(from, min(@openings.get(index - 1)?.to else from, to))
}

// An opening adds the time in it that the others share. One that's too late ends the count.
proof fn one_more_opening(
  own: Timetable,
  others: [Timetable],
  index: Int,
  from: Moment,
  to: Moment,
) {
  spec reached = own.reached_before(index, from, to)
  spec start = max(own.openings[index].from, from)
  spec end = min(own.openings[index].to, to)

  require others.size > 0, from <= to, 0 <= index < own.openings.size, from < own.openings[index].to

  claim own.shared_time(others, from, end)
    == own.shared_time(others, from, reached) + others[0].shared_time(others[1..], start, end)

  shared_time_adds_up(own, others, from, reached, min(start, to))
  nothing_shared_while_closed(own, others, reached, min(start, to))
  if start < to {
    shared_time_adds_up(own, others, from, start, end)
    all_shared_while_open(own, others, start, end)
  }
}

proof fn nothing_shared_at_the_end(own: Timetable, others: [Timetable], from: Moment, to: Moment) {
  spec reached = own.reached_before(own.openings.size, from, to)

  require from <= to

  claim own.shared_time(others, from, to) == own.shared_time(others, from, reached)
}
