// A time zone's clocks, and the moment that a local time stands for.

part local_clock_spec

import time { Date }
import zone { Zone }

// If a zone keeps summer time all year, finding its next change means a search through every year
// up to 9999. So the spell that it's in by then is looked up once, and kept.
pub type LocalClock { pub readonly zone: Zone, last_spell_from: Moment, last_spell_to: Moment? }
  claim @last_spell_to == @zone.next_change(@last_spell_from)

pub fn LocalClock.new(take local: Zone) -> LocalClock {
  claim identical(result.zone, old local)

  last_spell_from = local.previous_change(Date { year: 9999, month: 7, day: 1 }.start_of_day())
    else Date { year: 0, month: 1, day: 1 }.start_of_day()
  last_spell_to = local.next_change(last_spell_from)
  LocalClock { zone: local, last_spell_from, last_spell_to }
}

// Returns the first moment at which the clock shows this time or a later one. Opening and closing
// follow the same rule, so shifts that meet on the clock still meet when the clocks change.
pub fn LocalClock.first_showing(self, date: Date, since_midnight: Duration) -> Moment {
  claim if 0s <= since_midnight <= 48h {
    is_first_to_reach(@zone, local_time(date, since_midnight), result)
  }

  shown = date.start_of_day() + 1ms * since_midnight.ms()

  // Each pass covers a spell with one offset. `Zone.to_moment` won't do, since it doesn't say when
  // the clocks jumped over a time, or whether they did so before they showed it.
  var from = shown - largest_offset
  loop {
    invariant is_short_of(@zone, shown.micros(), from)
    decreases (shown + largest_offset - from).micros()

    reached = max(from, shown - 1s * @zone.offset_at(from).seconds)
    change = @next_change(from) else return reached
    if reached < change { return reached }
    from = change
  }
}

// Whether the two zones have the same offsets and changes, for as long as there are dates.
pub fn LocalClock.agrees_with(self, other: LocalClock) -> Bool {
  var from = Date { year: 0, month: 1, day: 1 }.start_of_day()
  while @zone.offset_at(from) == other.zone.offset_at(from) {
    change = @next_change(from)
    if change != other.next_change(from) { return false }
    from = change else return true
  }

  false
}

// No `zone.OffsetSeconds` is further from UTC than this.
const largest_offset = 170h

fn LocalClock.next_change(self, after: Moment) -> Moment? {
  is_in_last_spell =
    @last_spell_from <= after and not (@last_spell_to is some(end) and end <= after)
  if is_in_last_spell { @last_spell_to } else { @zone.next_change(after) }
}
