// The times when a team is open, as plain moments, and the arithmetic of working time on them.

pub data Opening { from: Moment, to: Moment } where from < to

// Openings are in order, and never touch.
pub type Timetable { pub readonly openings: List<Opening> = [] }
  claim every j in 0..@openings.size {
    every i in 0..j { @openings[i].to < @openings[j].from }
  }

pub fn Timetable.new() -> Timetable { Timetable {} }

// Adds an opening, and joins it to the last one if they touch or overlap.
pub fn Timetable.add(edit self, opening: Opening) {
  require @openings.is_empty() or @openings[@openings.size - 1].from <= opening.from
  claim @openings.last() is some(last) and last.from <= opening.from

  // It keeps the open time that it had, gains the opening's, and has no other.
  claim every moment: Moment {
    covers(@openings, moment)
      == (covers(old @openings, moment) or opening.from <= moment < opening.to)
  }

  // It only changes beyond where it ended.
  claim every moment: Moment {
    reaches(@openings, moment) == (reaches(old @openings, moment) or moment < opening.to)
      and if reaches(old @openings, moment) {
        covers(@openings, moment) == covers(old @openings, moment)
      }
  }

  claim every from: Moment {
    @end_or(from) == max((old self).end_or(from), opening.to)
      and @open_time_after(from)
        == (old self).open_time_after(from) + overlap(opening, (old self).end_or(from), opening.to)
  }

  if @openings.last() is some(last) and opening.from <= last.to {
    @openings[@openings.size - 1] = Opening { from: last.from, to: max(last.to, opening.to) }
  } else {
    @openings.push(opening)
  }
}

// Returns the parts of the openings that lie between two moments.
pub fn Timetable.between(self, from: Moment, to: Moment) -> List<Opening> {
  claim every part in result { from <= part.from and part.to <= to }
  claim every i in 1..result.size { result[i - 1].to < result[i].from }
  claim every part in result { @is_open_throughout(part.from, part.to) }
  claim every moment: Moment {
    if from <= moment < to and covers(@openings, moment) { covers(result, moment) }
  }

  claim result.sum(part => length(part)) == @open_time(from, to)

  var parts = List<Opening>()
  for index in @first_unfinished(from)..@openings.size {
    invariant parts.sum(part => length(part))
      == @openings[..index].sum(each => overlap(each, from, to))

    start = max(@openings[index].from, from)
    if start >= to { break }
    parts.push(Opening { from: start, to: min(@openings[index].to, to) })
  }

  parts
}

// Returns how long the team is open between two moments.
pub fn Timetable.worked(self, from: Moment, to: Moment) -> Duration {
  require from <= to
  claim result.micros() == @open_time(from, to)
  claim 0s <= result <= to - from

  var total = 0s
  for index in @first_unfinished(from)..@openings.size {
    invariant total.micros() == @openings[..index].sum(each => overlap(each, from, to))
    invariant 0s <= total <= to - from
    invariant total == 0s or (index > 0 and total <= @openings[index - 1].to - from)

    start = max(@openings[index].from, from)
    if start >= to { break }
    total += min(@openings[index].to, to) - start
  }

  total
}

// Returns how long both teams are open between two moments.
pub fn Timetable.worked_with(self, other: Timetable, from: Moment, to: Moment) -> Duration {
  require from <= to
  claim result.micros() == @shared_time(other, other, from, to)

  parts = @between(from, to)
  var total = 0s
  for index, part in parts {
    spec reached = if index == 0 { from } else { parts[index - 1].to }

    invariant total.micros() == @shared_time(other, other, from, reached)

    proof shared_time_adds_up(self, other, other, from, reached, part.from)
    proof shared_time_adds_up(self, other, other, from, part.from, part.to)
    proof nothing_shared_while_closed(self, other, other, reached, part.from)
    proof all_shared_while_open(self, other, other, part.from, part.to)
    total += other.worked(part.from, part.to)
  }

  proof shared_time_adds_up(self, other, other, from, parts.last()?.to else from, to)
  proof nothing_shared_while_closed(self, other, other, parts.last()?.to else from, to)
  total
}

// Returns how long all three teams are open between two moments.
pub fn Timetable.worked_with_both(
  self,
  one: Timetable,
  other: Timetable,
  from: Moment,
  to: Moment,
) -> Duration {
  require from <= to
  claim result.micros() == @shared_time(one, other, from, to)

  parts = @between(from, to)
  var total = 0s
  for index, part in parts {
    spec reached = if index == 0 { from } else { parts[index - 1].to }

    invariant total.micros() == @shared_time(one, other, from, reached)

    proof shared_time_adds_up(self, one, other, from, reached, part.from)
    proof shared_time_adds_up(self, one, other, from, part.from, part.to)
    proof nothing_shared_while_closed(self, one, other, reached, part.from)
    proof all_shared_while_open(self, one, other, part.from, part.to)
    total += one.worked_with(other, part.from, part.to)
  }

  proof shared_time_adds_up(self, one, other, from, parts.last()?.to else from, to)
  proof nothing_shared_while_closed(self, one, other, parts.last()?.to else from, to)
  total
}

// Returns the first moment by which there has been this much open time since `from`, or none if the
// openings run out before that.
pub fn Timetable.after(self, from: Moment, amount: Duration) -> Moment? {
  require amount > 0s
  claim match result {
    some(end) => @is_used_up_at(from, amount.micros(), end)
    none => every moment: Moment { @open_time(from, moment) < amount.micros() }
  }

  var left = amount
  for index in @first_unfinished(from)..@openings.size {
    invariant left > 0s
    invariant left.micros()
      == amount.micros() - @openings[..index].sum(each => overlap(each, from, each.to))

    start = max(@openings[index].from, from)
    available = @openings[index].to - start
    if left <= available {
      proof open_time_within(self, index, from, start + left)
      proof open_time_within(self, index, from, start + left - 1us)
      return start + left
    }

    left -= available
  }

  none
}

// Returns the first moment from this one on at which the team is open or just closing, or none if
// the openings have run out.
pub fn Timetable.next_working_moment(self, from: Moment) -> Moment? {
  claim @is_next_working_moment(from, result)

  opening = try @openings.get(@openings.partition_point(each => each.to < from))
  max(opening.from, from)
}

// The position of the first opening that ends after this moment.
fn Timetable.first_unfinished(self, moment: Moment) -> Size {
  claim result <= @openings.size
  claim every index, opening in @openings { (index < result) == (opening.to <= moment) }

  @openings.partition_point(opening => opening.to <= moment)
}

// The microseconds of open time between two moments. All claims about working time rest on this.
pub spec fn Timetable.open_time(self, from: Moment, to: Moment) -> Int {
  claim result >= 0
  claim if to <= from { result == 0 }

  @openings.sum(each => overlap(each, from, to))
}

// The number of microseconds between two moments in which all three are open.
pub spec fn Timetable.shared_time(
  self,
  one: Timetable,
  other: Timetable,
  from: Moment,
  to: Moment,
) -> Int {
  decreases max(0, to.micros() - from.micros())
  claim 0 <= result <= max(0, to.micros() - from.micros())

  if to <= from { return 0 }
  is_shared = covers(@openings, to - 1us)
    and covers(one.openings, to - 1us)
    and covers(other.openings, to - 1us)
  @shared_time(one, other, from, to - 1us) + if is_shared { 1 } else { 0 }
}

pub spec fn Timetable.open_time_after(self, from: Moment) -> Int {
  @openings.sum(each => overlap(each, from, each.to))
}

// The end of the last opening, or this moment if it's later.
pub spec fn Timetable.end_or(self, moment: Moment) -> Moment {
  max(@openings.last()?.to else moment, moment)
}

pub spec fn reaches(openings: [Opening], moment: Moment) -> Bool {
  any opening in openings { moment < opening.to }
}

pub spec fn covers(openings: [Opening], moment: Moment) -> Bool {
  any opening in openings { opening.from <= moment < opening.to }
}

pub spec fn Timetable.is_open_or_closing(self, moment: Moment) -> Bool {
  covers(@openings, moment) or covers(@openings, moment - 1us)
}

pub spec fn Timetable.is_next_working_moment(self, from: Moment, next: Moment?) -> Bool {
  (if next is some(first) { from <= first and @is_open_or_closing(first) })
    and every moment: Moment {
      if from <= moment and @is_open_or_closing(moment) { next is some(first) and first <= moment }
    }
}

pub spec fn Timetable.is_open_throughout(self, from: Moment, to: Moment) -> Bool {
  any opening in @openings { opening.from <= from and to <= opening.to }
}

spec fn overlap(opening: Opening, from: Moment, to: Moment) -> Int {
  max(0, min(opening.to, to).micros() - max(opening.from, from).micros())
}

pub spec fn length(opening: Opening) -> Int { opening.to.micros() - opening.from.micros() }

// Whether `end` is the first moment by which there has been this much open time since `from`.
pub spec fn Timetable.is_used_up_at(self, from: Moment, amount: Int, end: Moment) -> Bool {
  end > from and @open_time(from, end) == amount and @open_time(from, end - 1us) < amount
}

// Open time up to a moment in one opening is that of the earlier openings, and part of that one.
proof fn open_time_within(timetable: Timetable, index: Int, from: Moment, to: Moment) {
  require 0 <= index < timetable.openings.size
  require timetable.openings[index].from <= to <= timetable.openings[index].to
  claim timetable.open_time(from, to)
    == overlap(timetable.openings[index], from, to)
      + timetable.openings[..index].sum(each => overlap(each, from, each.to))
}

pub proof fn open_time_adds_up(timetable: Timetable, from: Moment, middle: Moment, to: Moment) {
  require from <= middle <= to
  claim timetable.open_time(from, to)
    == timetable.open_time(from, middle) + timetable.open_time(middle, to)
}

pub proof fn last_microsecond(timetable: Timetable, from: Moment, to: Moment) {
  require from < to
  claim timetable.open_time(from, to)
    == timetable.open_time(from, to - 1us)
      + if covers(timetable.openings, to - 1us) { 1 } else { 0 }
}

pub proof fn open_time_to_the_end(timetable: Timetable, from: Moment) {
  claim timetable.open_time_after(from) == timetable.open_time(from, timetable.end_or(from))
}

pub proof fn shared_time_adds_up(
  own: Timetable,
  one: Timetable,
  other: Timetable,
  from: Moment,
  middle: Moment,
  to: Moment,
) {
  require from <= middle <= to
  decreases to.micros() - middle.micros()
  claim own.shared_time(one, other, from, to)
    == own.shared_time(one, other, from, middle) + own.shared_time(one, other, middle, to)

  if middle < to { shared_time_adds_up(own, one, other, from, middle, to - 1us) }
}

pub proof fn shared_time_is_open_time(
  own: Timetable,
  one: Timetable,
  other: Timetable,
  from: Moment,
  to: Moment,
) {
  decreases max(0, to.micros() - from.micros())
  claim own.shared_time(one, other, from, to)
    <= own.shared_time(other, other, from, to)
    <= own.open_time(from, to)
  claim own.shared_time(one, other, from, to) <= own.shared_time(one, one, from, to)

  if from < to { shared_time_is_open_time(own, one, other, from, to - 1us) }
}

proof fn nothing_shared_while_closed(
  own: Timetable,
  one: Timetable,
  other: Timetable,
  from: Moment,
  to: Moment,
) {
  require every moment: Moment {
    if from <= moment < to { not covers(own.openings, moment) }
  }

  decreases max(0, to.micros() - from.micros())
  claim own.shared_time(one, other, from, to) == 0

  if from < to { nothing_shared_while_closed(own, one, other, from, to - 1us) }
}

proof fn all_shared_while_open(
  own: Timetable,
  one: Timetable,
  other: Timetable,
  from: Moment,
  to: Moment,
) {
  require own.is_open_throughout(from, to)
  decreases max(0, to.micros() - from.micros())
  claim own.shared_time(one, other, from, to) == one.shared_time(other, other, from, to)
  claim own.shared_time(other, other, from, to) == other.open_time(from, to)

  if from < to { all_shared_while_open(own, one, other, from, to - 1us) }
}
