// The times when a team is open, as plain moments, and the arithmetic of working time on them.

part timetable_spec

pub data Opening { from: Moment, to: Moment } where from < to

// Openings are in order, and never touch.
pub type Timetable { pub readonly openings: List<Opening> = [] }
  claim every j in 0..@openings.size {
    every i in 0..j { @openings[i].to < @openings[j].from }
  }

pub fn Timetable.new() -> Timetable { Timetable {} }

// Adds an opening, and joins it to the last one if they touch or overlap.
pub fn Timetable.add(edit self, opening: Opening) {
  require @openings.is_empty() or @openings[@openings.size - 1].from <= opening.from
  claim @openings.last() is some(last) and last.from <= opening.from

  // It keeps the open time that it had, gains the opening's, and has no other.
  claim every moment: Moment {
    covers(@openings, moment)
      == (covers(old @openings, moment) or opening.from <= moment < opening.to)
  }

  // It only changes beyond where it ended.
  claim every moment: Moment {
    reaches(@openings, moment) == (reaches(old @openings, moment) or moment < opening.to)
      and if reaches(old @openings, moment) {
        covers(@openings, moment) == covers(old @openings, moment)
      }
  }

  claim every from: Moment {
    @end_or(from) == max((old self).end_or(from), opening.to)
      and @open_time_after(from)
        == (old self).open_time_after(from) + overlap(opening, (old self).end_or(from), opening.to)
  }

  if @openings.last() is some(last) and opening.from <= last.to {
    @openings[@openings.size - 1] = Opening { from: last.from, to: max(last.to, opening.to) }
  } else {
    @openings.push(opening)
  }
}

// Returns the parts of the openings that lie between two moments.
pub fn Timetable.between(self, from: Moment, to: Moment) -> List<Opening> {
  claim every part in result { from <= part.from and part.to <= to }
  claim every i in 1..result.size { result[i - 1].to < result[i].from }
  claim every part in result { @is_open_throughout(part.from, part.to) }
  claim every moment: Moment {
    if from <= moment < to and covers(@openings, moment) { covers(result, moment) }
  }

  claim result.sum(part => length(part)) == @open_time(from, to)

  var parts = List<Opening>()
  for index in @first_unfinished(from)..@openings.size {
    invariant parts.sum(part => length(part))
      == @openings[..index].sum(each => overlap(each, from, to))

    start = max(@openings[index].from, from)
    if start >= to { break }
    parts.push(Opening { from: start, to: min(@openings[index].to, to) })
  }

  parts
}

// Returns how long the team is open between two moments.
pub fn Timetable.worked(self, from: Moment, to: Moment) -> Duration {
  require from <= to
  claim result.micros() == @open_time(from, to)
  claim 0s <= result <= to - from

  var total = 0s
  for index in @first_unfinished(from)..@openings.size {
    invariant total.micros() == @openings[..index].sum(each => overlap(each, from, to))
    invariant 0s <= total <= to - from
    invariant total == 0s or (index > 0 and total <= @openings[index - 1].to - from)

    start = max(@openings[index].from, from)
    if start >= to { break }
    total += min(@openings[index].to, to) - start
  }

  total
}

// Returns how long this team and all the others are open together, between two moments.
pub fn Timetable.worked_with(self, others: [read Timetable], from: Moment, to: Moment) -> Duration {
  require from <= to
  claim result.micros() == @shared_time(others, from, to)
  claim terminates

  proof shared_time_is_open_time(self, others, from, to)
  if others.is_empty() { return @worked(from, to) }

  var total = 0s
  for index in @first_unfinished(from)..@openings.size {
    invariant total.micros() == @shared_time(others, from, @reached_before(index, from, to))

    proof one_more_opening(self, others, index, from, to)
    start = max(@openings[index].from, from)
    if start >= to { break }

    // allow(deep-input): It goes one level down for each of the others, and a recount has at most two.
    total += others[0].worked_with(others[1..], start, min(@openings[index].to, to))
  }

  proof nothing_shared_at_the_end(self, others, from, to)
  total
}

// Returns the first moment by which there has been this much open time since `from`, or none if the
// openings run out before that.
pub fn Timetable.after(self, from: Moment, amount: Duration) -> Moment? {
  require amount > 0s
  claim match result {
    some(end) => @is_used_up_at(from, amount.micros(), end)
    none => every moment: Moment { @open_time(from, moment) < amount.micros() }
  }

  var left = amount
  for index in @first_unfinished(from)..@openings.size {
    invariant left > 0s
    invariant left.micros()
      == amount.micros() - @openings[..index].sum(each => overlap(each, from, each.to))

    start = max(@openings[index].from, from)
    available = @openings[index].to - start
    if left <= available {
      proof open_time_within(self, index, from, start + left)
      proof open_time_within(self, index, from, start + left - 1us)
      return start + left
    }

    left -= available
  }

  none
}

// Returns the first moment from this one on at which the team is open or just closing, or none if
// the openings have run out.
pub fn Timetable.next_working_moment(self, from: Moment) -> Moment? {
  claim @is_next_working_moment(from, result)

  opening = try @openings.get(@openings.partition_point(each => each.to < from))
  max(opening.from, from)
}

// The position of the first opening that ends after this moment.
fn Timetable.first_unfinished(self, moment: Moment) -> Size {
  claim result <= @openings.size
  claim every index, opening in @openings { (index < result) == (opening.to <= moment) }

  @openings.partition_point(opening => opening.to <= moment)
}
