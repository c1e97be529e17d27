// Local days as a caller sees them.

import bandwindow {
  Band, BeyondCalendar, Forecast, LocalDay, LocalOpening, Megahertz, Place, RadioPath, Unknown,
}
import time { Date }
import ./fixtures { delhi, january, london, new_york, quiet, sydney }

fn forecast_at(
  frequency: Megahertz,
  to: Place = new_york,
  first: Date = january(7),
  last: Date = january(10),
  missing: [Date] = [],
) -> Forecast {
  bands = [Band { name: "any", frequency }]
  bandwindow.search(RadioPath(london, to), first, last, bands, date => {
    if missing.has(date) { none } else { quiet }
  })[0]
}

fn dates(days: [LocalDay]) -> List<Date> { days.map(day => day.date) }

fn texts(openings: [LocalOpening]) -> List<Text> { openings.map(opening => "{opening}") }

fn whole(day: LocalDay) -> List<LocalOpening> {
  :openings(found) = day.outlook else panic("all of that day is known")
  found
}

fn partial(day: LocalDay) -> (List<Text>, Unknown) {
  :partial(found, unknown) = day.outlook else panic("part of that day is known")
  (texts(found), unknown)
}

test "a Saturday in New York has the ends of two nights" {
  days = forecast_at(3.6).local_days(-300)
  expect dates(days) == january(6).through(january(10))
  expect texts(whole(days[3]))
    == ["2027-01-08 15:00 to 2027-01-09 05:06", "2027-01-09 15:01 to 2027-01-10 05:05"]
}

test "with no offset, the days are the forecast's own" {
  forecast = forecast_at(3.6)
  days = forecast.local_days(0)
  expect dates(days) == january(7).through(january(10))
  for i, day in days {
    expect forecast.days[i].outlook == :openings(whole(day).map(opening => opening.utc))
    expect whole(day).all(opening => "{opening}" == "{opening.utc}")
  }

  expect texts(whole(days[2]))
    == ["2027-01-08 20:00 to 2027-01-09 10:06", "2027-01-09 20:01 to 2027-01-10 10:05"]
}

test "Delhi is five and a half hours ahead" {
  days = forecast_at(21.1, delhi).local_days(330)
  expect dates(days) == january(7).through(january(11))
  expect texts(whole(days[1])) == ["2027-01-08 15:13 to 2027-01-08 18:44"]
}

test "an opening that ends at 00:00 reaches the next day, and one that ends at 23:59 doesn't" {
  days = forecast_at(14.1, sydney).local_days(713)
  expect dates(days[1..4]) == january(8).through(january(10))
  expect texts(whole(days[1])) == ["2027-01-08 20:30 to 2027-01-08 23:59"]
  expect texts(whole(days[2])) == ["2027-01-09 20:31 to 2027-01-10 00:00"]
  expect texts(whole(days[3]))
    == ["2027-01-09 20:31 to 2027-01-10 00:00", "2027-01-10 20:32 to 2027-01-11 00:00"]
}

test "a day is only closed if all of it was searched" {
  before = Unknown { first: 0, last: 19 * 60 - 1, reason: :not_searched }
  after = Unknown { first: 19 * 60, last: 1439, reason: :not_searched }
  expect forecast_at(28.2).local_days(-300) == [
    LocalDay { date: january(6), outlook: :partial([], before) },
    LocalDay { date: january(7), outlook: :openings([]) },
    LocalDay { date: january(8), outlook: :openings([]) },
    LocalDay { date: january(9), outlook: :openings([]) },
    LocalDay { date: january(10), outlook: :partial([], after) },
  ]
}

test "the furthest offsets, around a leap day" {
  leap_day = Date { year: 2028, month: 2, day: 29 }
  march = Date { year: 2028, month: 3, day: 1 }
  forecast = forecast_at(14.1, first: Date { ..leap_day, day: 27 }, last: Date { ..march, day: 2 })

  ahead = forecast.local_days(840)[3]
  expect ahead.date == march and texts(whole(ahead)) == ["2028-03-01 00:54 to 2028-03-01 11:54"]

  behind = forecast.local_days(-720)[3]
  expect behind.date == leap_day
  expect texts(whole(behind))
    == ["2028-02-28 22:54 to 2028-02-29 09:54", "2028-02-29 22:52 to 2028-03-01 09:56"]
}

test "a local date beyond the calendar is a failure, even on a closed or a missing day" {
  (date, offset, minute) = each(
    (Date { year: 9999, month: 12, day: 31 }, 1, 1439),
    (Date { year: 0, month: 1, day: 1 }, -1, 0),
  )

  expect forecast_at(28.2, first: date, last: date).openings.is_empty()

  forecast = forecast_at(each(3.6, 28.2), first: date, last: date, missing: [date][..each(0, 1)])
  expect forecast.local_days(offset) fails BeyondCalendar {
    at: bandwindow.UtcMinute { date, minute },
    offset,
  }

  expect dates(forecast.local_days(0)) == [date]

  // The other way, only minutes that weren't searched are beyond the calendar in UTC.
  expect forecast.local_days(-offset).size == 2
}

test "a missing UTC day is shown in both local days that it falls on, beside their openings" {
  days = forecast_at(3.6, missing: [january(9)]).local_days(-300)
  expect partial(days[2])
    == (
      ["2027-01-07 14:59 to 2027-01-08 05:07", "2027-01-08 15:00 to 2027-01-08 18:59"],
      Unknown { first: 19 * 60, last: 1439, reason: :missing },
    )

  expect partial(days[3])
    == (
      ["2027-01-09 19:00 to 2027-01-10 05:05"],
      Unknown { first: 0, last: 19 * 60 - 1, reason: :missing },
    )
}

test "a local day with no known minute is missing" {
  forecast = forecast_at(3.6, missing: [january(7), january(8)])
  expect forecast.local_days(each(-720, -1, 1, 840)).map(day => day.outlook is :missing)
    == [true, true, false, false, false]
  expect forecast.local_days(0).map(day => day.outlook is :missing) == [true, true, false, false]
}

test "a caller can ask whether a local opening was cut off" {
  forecast = forecast_at(3.6, missing: [january(9)])
  :partial(found, _) = forecast.local_days(-300)[2].outlook else panic("the 8th is partly missing")
  expect found.map(opening => forecast.may_end_later(opening.utc)) == [false, true]
}

test "a band that never closes has its one opening under every local day" {
  days = forecast_at(10.1).local_days(330)
  always_open: List<Text> = ["2027-01-07 05:30 to 2027-01-11 05:29"]
  expect partial(days[0]) == (always_open, Unknown { first: 0, last: 329, reason: :not_searched })
  expect days[1..4].all(day => texts(whole(day)) == always_open)
  expect partial(days[4])
    == (always_open, Unknown { first: 330, last: 1439, reason: :not_searched })
}

test "README.md's example finds the days that it shows" {
  forecast = forecast_at(3.6, first: january(9))
  days = forecast.local_days(-300)
  expect dates(days) == january(8).through(january(10))
  expect partial(days[0])
    == (
      ["2027-01-08 19:00 to 2027-01-09 05:06"],
      Unknown { first: 0, last: 1139, reason: :not_searched },
    )
  expect texts(whole(days[1]))
    == ["2027-01-08 19:00 to 2027-01-09 05:06", "2027-01-09 15:01 to 2027-01-10 05:05"]
  expect whole(days[1]).map(opening => forecast.may_start_earlier(opening.utc)) == [true, false]
  expect partial(days[2])
    == (
      ["2027-01-09 15:01 to 2027-01-10 05:05", "2027-01-10 15:02 to 2027-01-10 18:59"],
      Unknown { first: 1140, last: 1439, reason: :not_searched },
    )
}

test "one known UTC day between missing ones is two partial days in Kathmandu" {
  kathmandu = Place { latitude: 27.717, longitude: 85.324 }
  forecast = forecast_at(7.1, kathmandu, last: january(9), missing: [january(7), january(9)])
  days = forecast.local_days(345)
  expect dates(days) == january(7).through(january(10))
  expect days[0].outlook is :missing and days[3].outlook is :missing

  morning: Text = "2027-01-08 05:45 to 2027-01-08 10:28"
  night: Text = "2027-01-08 17:46 to 2027-01-09 05:44"
  expect partial(days[1]) == ([morning, night], Unknown { first: 0, last: 344, reason: :missing })
  expect partial(days[2]) == ([night], Unknown { first: 345, last: 1439, reason: :missing })
}
