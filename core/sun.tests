import /tests/fixtures { london, utc }

fn latitude_at(at: UtcMinute) -> F64 { overhead(at).z.asin().to_degrees() }

fn longitude_at(at: UtcMinute) -> F64 { overhead(at).y.atan2(overhead(at).x).to_degrees() }

test "the sun is over the equator at an equinox, and a tropic at a solstice" {
  expect latitude_at(utc("2024-03-20", 3 * 60 + 6)).is_near(0.0, 0.02)
  expect latitude_at(utc("2024-06-20", 20 * 60 + 51)).is_near(23.44, 0.02)
  expect latitude_at(utc("2024-12-21", 9 * 60 + 20)).is_near(-23.44, 0.02)
}

// The sun is 14.2 minutes late on February 11 and 16.4 early on November 3, at 4 minutes a degree.
test "the sun at noon is off Greenwich by the equation of time" {
  expect longitude_at(utc("2027-02-11", 720)).is_near(3.55, 0.05)
  expect longitude_at(utc("2027-11-03", 720)).is_near(-4.11, 0.05)
}

// Sunrise is when the sun's center is 0.83 degrees below the horizon.
test "midsummer's sun rises on London at 03:43 and sets at 20:21" {
  place = globe.direction(london.latitude, london.longitude)
  at = utc("2027-06-21", each(3 * 60 + 43, 20 * 60 + 21))
  expect overhead(at).dot(place).asin().to_degrees().is_near(-0.83, 0.15)
}

test "on any date, the sun is over the tropics, and near Greenwich at noon" (at: UtcMinute) {
  expect overhead(at).length().is_near(1.0, 1e-9)
  expect latitude_at(at).abs() < 24.0
  expect longitude_at(UtcMinute { ..at, minute: 720 }).abs() < 6.0
}
