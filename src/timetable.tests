import ./samples { hour, office, opening }

const two_days = office(days: 2)

test "openings that touch or overlap become one" {
  var timetable = Timetable()
  for (from, to) in [(1, 3), (3, 6), (4, 5), (5, 8), (9, 10)] { timetable.add(opening(from, to)) }
  expect timetable.openings == [opening(1, 8), opening(9, 10)]
}

test "openings are cut to the moments asked for" {
  expect two_days.between(hour(10), hour(35)) == [opening(10, 17), opening(33, 35)]
  expect two_days.between(hour(17), hour(33)).is_empty()
  expect two_days.between(hour(10), hour(10)).is_empty()
}

test "only open time is worked" {
  expect two_days.worked(hour(10), hour(35)) == 9h
  expect two_days.worked(hour(17), hour(33)) == 0s
}

test "time that runs out at closing ends then, and not the next morning" {
  expect two_days.after(hour(10), 7h) == hour(17)
  expect two_days.after(hour(10), 7h + 1us) == hour(33) + 1us
}

test "there's no answer beyond the last opening" {
  expect two_days.after(hour(0), 16h) == hour(41)
  expect two_days.after(hour(0), 17h) is none
}

test "a closing is a working moment, and after it the next one is the opening" {
  working = hour(each(9, 12, 17, 41))
  expect two_days.next_working_moment(working) == working
  expect two_days.next_working_moment(hour(17) + 1us) == hour(33)
  expect two_days.next_working_moment(hour(41) + 1us) is none
}

test "time is shared only while all are open" {
  var other = Timetable()
  for (from, to) in [(0, 10), (12, 13), (16, 34)] { other.add(opening(from, to)) }
  expect two_days.worked_with([other], hour(0), hour(48)) == 4h
  expect other.worked_with([two_days], hour(10), hour(33)) == 2h
  expect two_days.worked_with([other], hour(13), hour(16)) == 0s

  var third = Timetable()
  third.add(opening(12, 48))
  expect two_days.worked_with([other, third], hour(0), hour(48)) == 3h
  expect third.worked_with([two_days, other], hour(13), hour(33)) == 1h
}
