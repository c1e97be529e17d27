import /tests/fixtures { utc }

fn joined(minutes: [UtcMinute]) -> List<Opening> {
  var openings = List<Opening>()
  for at in minutes { add_minute(edit openings, at) }
  openings
}

fn shown(openings: [Opening]) -> List<Text> { openings.map(opening => "{opening}") }

test "neighboring minutes are joined, and one closed minute keeps two openings apart" {
  openings = joined([60, 61, 62, 64].map(minute => utc("2027-01-07", minute)))
  expect shown(openings)
    == ["2027-01-07 01:00 to 2027-01-07 01:02", "2027-01-07 01:04 to 2027-01-07 01:04"]
  expect openings.map(opening => opening.minutes()) == [3, 1]
}

test "an opening runs through midnight, whatever the calendar does there" {
  (evening, morning) = each(
    ("2027-01-07", "2027-01-08"),
    ("2027-02-28", "2027-03-01"),
    ("2028-02-28", "2028-02-29"),
    ("2027-12-31", "2028-01-01"),
    ("1969-12-31", "1970-01-01"),
  )

  openings = joined([utc(evening, 1439), utc(morning, 0)])
  expect shown(openings) == ["{evening} 23:59 to {morning} 00:00"]
  expect openings[0].minutes() == 2
}

test "an opening doesn't jump a day, or a closed minute at midnight" {
  expect joined([utc("2028-02-28", 1439), utc("2028-03-01", 0)]).size == 2
  expect joined([utc("2027-01-07", 1439), utc("2027-01-08", 1)]).size == 2
  expect joined([utc("2027-01-07", 1438), utc("2027-01-08", 0)]).size == 2
}

test "an opening has its first and last minutes, and none beyond them" {
  opening = Opening { first: utc("2027-01-07", 1380), last: utc("2027-01-08", 60) }
  expect opening.has(opening.first) and opening.has(opening.last)
  expect not opening.has(utc("2027-01-07", 1379)) and not opening.has(utc("2027-01-08", 61))
}
