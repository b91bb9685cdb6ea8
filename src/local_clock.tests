import tzdata
import ./samples { utc }

fn clock_shows(local: Zone, moment: Moment) -> Moment {
  moment + 1s * local.offset_at(moment).seconds
}

// Each moment from 1840 to 2040 at which a zone's clocks change.
fn changes_in(local: Zone) -> List<Moment> {
  var changes = List<Moment>(), moment = utc("1840-01-01T00:00")
  end = utc("2041-01-01T00:00")
  while local.next_change(moment) is some(change) and change < end {
    changes.push(change)
    moment = change
  }

  changes
}

test "around every clock change in every zone, a time means the first moment that reaches it" {
  set_time_limit(120s)
  for name in tzdata.names() {
    local = tzdata.load(name) else panic("not a zone")
    clock = LocalClock(local)
    for change in changes_in(local) {
      (left, entered) = (clock_shows(local, change - 1s) + 1s, clock_shows(local, change))
      for shown in [
        left - 1ms,
        left,
        left + 1ms,
        left + (entered - left) / 2,
        entered - 1ms,
        entered,
        entered + 1ms,
      ] {
        expected = if shown < left {
          change - (left - shown)
        } else {
          change + max(0s, shown - entered)
        }

        date = time.date(shown)
        expect (name, clock.first_showing(date, shown - date.start_of_day())) == (name, expected)
      }
    }
  }
}

// This takes minutes if each call searches the zone for its next change. The second zone has one at
// the very end of 9999, and the first has none.
test "a zone that keeps summer time all year is as quick as any other" {
  (rule, offset) = each(("EST5EDT,0/0,J365/25", -4h), ("XXX-2<+01>-1,0/0,J365/23", 1h))
  clock = LocalClock(zone.parse_posix(rule) else panic("not a zone"))
  for day in 0..500_000 {
    date = Date.from_day_number(day)
    expect clock.first_showing(date, 9h) == date.start_of_day() + 9h - offset
  }
}
