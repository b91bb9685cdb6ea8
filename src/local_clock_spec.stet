// What a zone's clocks show at each moment, written for claims.

part of local_clock

// A local time counts microseconds as a moment in UTC does. Hours are read to the millisecond.
pub spec fn local_time(date: Date, since_midnight: Duration) -> Int {
  date.start_of_day().micros() + 1000 * since_midnight.ms()
}

spec fn clock_at(local: Zone, moment: Moment) -> Int {
  moment.micros() + 1_000_000 * local.offset_at(moment).seconds
}

// Whether the clock shows this time or a later one at the moment, and never has before.
spec fn is_first_to_reach(local: Zone, shown: Int, moment: Moment) -> Bool {
  clock_at(local, moment) >= shown and is_short_of(local, shown, moment)
}

pub spec fn is_short_of(local: Zone, shown: Int, end: Moment) -> Bool {
  every moment: Moment {
    if moment < end { clock_at(local, moment) < shown }
  }
}
