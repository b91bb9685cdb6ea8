// Moments and timetables that the modules' tests share.

import time
import ./timetable { Opening, Timetable }

// Reads a time such as "2027-01-08T13:00".
pub fn utc(text: Str) -> Moment { time.parse("{text}:00Z") else panic("not a time") }

// Hours count from the first midnight, so 33 is 09:00 on the second day.
pub fn hour(n: Int) -> Moment { Moment.epoch() + n * 1h }
pub fn opening(from: Int, to: Int) -> Opening { Opening { from: hour(from), to: hour(to) } }

// Open from 9 to 17 on each of the first few days.
pub fn office(days: Int) -> Timetable {
  var timetable = Timetable()
  for day in 0..days { timetable.add(opening(day * 24 + 9, day * 24 + 17)) }
  timetable
}
