import tzdata
import ./samples { utc }

fn on(text: Str) -> Date { Date.parse(text) else panic("not a date") }
fn zone_named(name: Str) -> Zone { tzdata.load(name) else panic("not a zone") }

const office = Shift { days: weekdays, opens: 9h, closes: 17h }

// The openings between two times, all in UTC.
fn Calendar.listed(self, from: Str, to: Str) -> List<Text> {
  timetable_of(self, utc(from), utc(to), 0s)
    .between(utc(from), utc(to))
    .map(part => "{zone.format("%a %R", part.from)} to {zone.format("%a %R", part.to)}")
}

test "shifts may be in any order, and overlap" {
  calendar = Calendar(Zone.new_utc(), [
    Shift { days: [:monday], opens: 13h, closes: 17h },
    Shift { days: [:monday], opens: 10h, closes: 12h },
    Shift { days: [:friday, :monday, :monday], opens: 9h, closes: 11h },
  ])

  expect calendar.listed("2027-01-08T00:00", "2027-01-12T00:00")
    == ["Fri 09:00 to Fri 11:00", "Mon 09:00 to Mon 12:00", "Mon 13:00 to Mon 17:00"]
}

test "hours that overlap, touch or repeat make the same calendar as when they're written once" {
  (opens, closes) = each((9h, 12h), (10h, 12h), (12h, 17h), (9h, 17h))
  parts = [(12h, 17h), (opens, closes), (9h, 12h)]
  date = on("2027-01-09")
  expect Calendar(
    Zone.new_utc(),
    parts.map(part => Shift { ..office, opens: part.0, closes: part.1 }),
    special_days: parts.map(part => SpecialDay { date, opens: part.0, closes: part.1 }),
  )
    == Calendar(Zone.new_utc(), [office], special_days: [
      SpecialDay { date, opens: 9h, closes: 17h },
    ])
}

test "shifts that overlap may together last more than a day" {
  shifts = [0h, 23h].map(opens => Shift { days: [:monday], opens, closes: opens + 24h })
  expect Calendar(Zone.new_utc(), shifts).listed("2027-01-10T00:00", "2027-01-14T00:00")
    == ["Mon 00:00 to Tue 23:00"]
}

test "a shift within the previous night's is still worked if that one is canceled" {
  shifts = [
    Shift { days: [:monday], opens: 22h, closes: 42h },
    Shift { ..office, days: [:tuesday] },
  ]
  (holidays, expected): (List<Date>, Text) =
    each(([], "Mon 22:00 to Tue 18:00"), ([on("2027-01-11")], "Tue 09:00 to Tue 17:00"))
  expect Calendar(Zone.new_utc(), shifts, holidays).listed("2027-01-10T00:00", "2027-01-14T00:00")
    == [expected]
}

test "holidays and special days replace a date's shifts" {
  calendar = Calendar(
    Zone.new_utc(),
    [office],
    [on("2027-01-07"), on("2027-01-08")],
    [
      SpecialDay { date: on("2027-01-06"), opens: 14h, closes: 15h },
      SpecialDay { date: on("2027-01-06"), opens: 9h, closes: 12h },
      SpecialDay { date: on("2027-01-08"), opens: 10h, closes: 11h },
    ],
  )

  expect calendar.listed("2027-01-06T00:00", "2027-01-11T00:00")
    == ["Wed 09:00 to Wed 12:00", "Wed 14:00 to Wed 15:00", "Fri 10:00 to Fri 11:00"]
}

test "a night shift belongs to the day that it opens on" {
  nights = Shift { days: weekdays, opens: 22h, closes: 30h }
  calendar = Calendar(Zone.new_utc(), [nights], [on("2027-01-07")])
  expect calendar.listed("2027-01-07T03:00", "2027-01-11T00:00")
    == ["Thu 03:00 to Thu 06:00", "Fri 22:00 to Sat 06:00"]
}

test "hours follow the local clock when it changes" {
  expect Calendar(zone_named("Europe/London"), [office])
      .listed("2027-03-26T00:00", "2027-03-30T00:00")
    == ["Fri 09:00 to Fri 17:00", "Mon 08:00 to Mon 16:00"]
}

fn london_sunday(opens: Duration, closes: Duration, date: Str) -> List<Text> {
  Calendar(zone_named("Europe/London"), [Shift { days: [:sunday], opens, closes }])
    .listed("{date}T00:00", "{date}T12:00")
}

// London skips from 01:00 to 02:00 on March 28, and shows that hour twice on October 31.
test "a skipped time is the moment of the jump, and a repeated one is its first showing" {
  expect london_sunday(90m, 3h, "2027-03-28") == ["Sun 01:00 to Sun 02:00"]
  expect london_sunday(70m, 110m, "2027-03-28").is_empty()
  expect london_sunday(90m, 3h, "2027-10-31") == ["Sun 00:30 to Sun 03:00"]
  expect london_sunday(1h, 90m, "2027-10-31") == ["Sun 00:00 to Sun 00:30"]
}

// Samoa skipped a whole day in 2011, and Sao Paulo and Havana change at midnight.
test "shifts that go round the clock leave no gap in any zone" {
  name = each(
    "Europe/London",
    "Pacific/Apia",
    "America/Sao_Paulo",
    "America/Havana",
    "Australia/Lord_Howe",
  )
  handover = each(0s, 90m, 150m, 23h + 30m)
  calendar = Calendar(zone_named(name), [
    Shift { days: Weekday.all, opens: handover, closes: handover + 24h },
  ])
  (from, to) = (utc("2010-01-01T00:00"), utc("2013-01-01T00:00"))
  expect timetable_of(calendar, from, to, 0s).between(from, to) == [Opening { from, to }]
}

test "a calendar that's always open has no gap in a whole leap year" {
  (from, to) = (utc("2028-01-01T00:00"), utc("2029-01-01T00:00"))
  expect timetable_of(Calendar.always_open(), from, to, 0s).between(from, to)
    == [Opening { from, to }]
}

test "a timetable holds the spare time, even where shifts overlap" {
  calendar = Calendar(Zone.new_utc(), [office, office, Shift { ..office, opens: 12h }])
  now = utc("2027-01-08T16:00")
  expect timetable_of(calendar, now, now, 17h).after(now, 17h) == utc("2027-01-12T17:00")
}

test "the first and last moments in range have a timetable" {
  name = each("Pacific/Kiritimati", "Etc/GMT+12")
  now = each(utc("0001-01-01T00:00"), utc("9998-12-31T23:59"))
  calendar = Calendar(zone_named(name), [Shift { days: Weekday.all, opens: 23h, closes: 47h }])
  expect timetable_of(calendar, now, now, 48h).after(now, 48h) == now + 48h
  expect timetable_of(Calendar.always_open(), now, now, 1h).after(now, 1h) == now + 1h
  expect not is_in_range(utc("0000-12-31T23:59")) and not is_in_range(utc("9999-01-01T00:00"))
}

test "a calendar that makes no sense is refused" {
  (opens, closes) = each((17h, 9h), (9h, 9h), (-1h, 9h), (24h, 25h), (9h, 34h))
  expect Calendar(Zone.new_utc(), [Shift { days: weekdays, opens, closes }]) fails :bad_hours(_, _)
  special = SpecialDay { date: on("2027-01-08"), opens, closes }
  expect Calendar(Zone.new_utc(), [office], special_days: [special]) fails :bad_hours(_, _)
  expect Calendar(Zone.new_utc(), [Shift { ..office, days: [] }]) fails :never_open
}

test "a case that opens at the very end of the longest night shift is in it, in any zone" {
  local = zone_named(each("Pacific/Kiritimati", "Etc/GMT+12", "Asia/Kathmandu", "UTC"))
  calendar = Calendar(local, [Shift { days: [:friday], opens: 24h - 1ms, closes: 48h - 1ms }])
  from = local.start_of_day(on("2027-01-10")) - 2ms
  expect timetable_of(calendar, from, from + 1h, 0s).between(from, from + 1h)
    == [Opening { from, to: from + 1ms }]
}

// The claims share the order of Weekday with the code, so they wouldn't notice a slip in it.
test "a shift is worked on the day that it names" {
  day = each(Weekday.all)
  calendar = Calendar(Zone.new_utc(), [Shift { ..office, days: [day] }])
  now = utc("2027-01-08T00:00")
  opens = timetable_of(calendar, now, now, 1h).openings[0].from
  expect zone.format("%A", opens).lower_ascii() == day.name
  expect weekdays.has(day) == (day is not :saturday and day is not :sunday)
}

test "opening hours are read to the millisecond" {
  calendar =
    Calendar(Zone.new_utc(), [Shift { ..office, opens: 9h + 1999us, closes: 17h + 2999us }])
  (from, to) = (utc("2027-01-08T00:00"), utc("2027-01-09T00:00"))
  expect timetable_of(calendar, from, to, 0s).between(from, to)
    == [Opening { from: from + 9h + 1ms, to: from + 17h + 2ms }]
}

test "calendars are equal if their hours, holidays and clocks are" {
  london = Calendar(zone_named("Europe/London"), [office])
  expect london == Calendar(zone_named("Europe/London"), [office])
  expect london != Calendar(zone_named(each("UTC", "Europe/Paris", "Europe/Dublin")), [office])
  expect london != Calendar(zone_named("Europe/London"), [Shift { ..office, closes: 18h }])
  expect london != Calendar(zone_named("Europe/London"), [office], [on("2027-01-07")])
  expect "{london}" == "a calendar in Europe/London"
}
