import ./globe { Place, Route }
import /tests/fixtures { atlantic, london, new_york, quiet, quieter, sydney, utc }
import /tests/bearings { far_end }

const equinox = "2027-03-20"
const noon_mid_atlantic = 14 * 60 + 30
const night_mid_atlantic = 4 * 60

fn atlantic_limits(indices: Indices, minute: Int) -> Limits {
  limits_at(atlantic(), indices, utc(equinox, minute))
}

// These were worked out separately, with bearings and hour angles in place of vectors.
test "the limits match values worked out by spherical trigonometry" {
  expect atlantic_limits(quieter, noon_mid_atlantic)
    == Limits { lowest: 11.856, optimum: 22.827, maximum: 26.856 }
  expect atlantic_limits(Indices { solar_flux: 70, a_index: 60 }, night_mid_atlantic)
    == Limits { lowest: 4.387, optimum: 6.006, maximum: 7.066 }

  long_way = RadioPath(london, sydney, :long)
  expect limits_at(long_way, Indices { solar_flux: 230, a_index: 20 }, utc("2027-01-07", 480))
    == Limits { lowest: 6.612, optimum: 12.313, maximum: 14.486 }

  straight_up = RadioPath(sydney, sydney)
  expect limits_at(straight_up, Indices { solar_flux: 110, a_index: 0 }, utc("2027-01-07", 120))
    == Limits { lowest: 3.454, optimum: 6.863, maximum: 8.075 }
}

fn noon_on_equator(longitude: F64, route: Route = :short) -> Limits {
  path =
    RadioPath(Place { latitude: 0.0, longitude: 0.0 }, Place { latitude: 0.0, longitude }, route)
  limits_at(path, quiet, utc("2027-03-21", 12 * 60))
}

test "a path gains its second hop gradually, from 3,500 km to 4,000" {
  expect noon_on_equator(31.476) == Limits { lowest: 10.838, optimum: 28.307, maximum: 33.303 }
  expect noon_on_equator(31.477) == Limits { lowest: 10.838, optimum: 28.306, maximum: 33.302 }
  expect noon_on_equator(33.725) == Limits { lowest: 11.494, optimum: 25.562, maximum: 30.073 }
  expect noon_on_equator(35.98) == Limits { lowest: 12.559, optimum: 23.596, maximum: 27.761 }
}

test "a path gains its later hops gradually too, by either route" {
  to_topeka = RadioPath(london, Place { latitude: 39.05, longitude: -95.68 })
  expect to_topeka.distance_km.is_near(7059.98, 0.005) and to_topeka.hops() == 3
  expect limits_at(to_topeka, quiet, utc("2027-03-21", 18 * 60))
    == Limits { lowest: 11.4, optimum: 22.751, maximum: 26.767 }

  expect noon_on_equator(12.0, :long) == Limits { lowest: 22.308, optimum: 11.324, maximum: 13.323 }
}

test "a blend of two lowests of 1.4 MHz isn't rounded up to 1.401" {
  from = Place { latitude: 0.0, longitude: 0.0 }
  for km in 3501..4000 {
    (to, route) = far_end(from, 90.0, F64(km))
    expect limits_at(RadioPath(from, to, route), quiet, utc("2027-03-21", 0)).lowest == 1.4
  }
}

test "the Atlantic carries 20 m by day and 80 m by night" {
  by_day = atlantic_limits(quieter, noon_mid_atlantic)
  by_night = atlantic_limits(quieter, night_mid_atlantic)
  expect 3.6 < by_day.lowest < 14.1 < by_day.optimum
  expect by_night.lowest < 3.6 < by_night.optimum < 14.1
}

test "a severe storm closes the Atlantic" {
  limits = atlantic_limits(
    Indices { ..quieter, a_index: 400 },
    each(noon_mid_atlantic, night_mid_atlantic),
  )
  expect limits.lowest > limits.optimum
}

fn noon_at_flux(solar_flux: SolarFlux) -> Limits {
  atlantic_limits(Indices { ..quieter, solar_flux }, noon_mid_atlantic)
}

test "every flux from 50 to 63 counts as a spotless sun" {
  expect noon_at_flux(each(50..63)) == noon_at_flux(63)
  expect noon_at_flux(64).lowest > noon_at_flux(63).lowest
  expect noon_at_flux(64).maximum > noon_at_flux(63).maximum
}

test "beyond a flux of 203, more adds absorption but no longer raises the maximum" {
  expect noon_at_flux(203).maximum > noon_at_flux(202).maximum

  brighter = noon_at_flux(each(204, 300, 998))
  expect brighter.maximum == noon_at_flux(203).maximum
    and brighter.lowest > noon_at_flux(203).lowest
}

test "the flux runs from 50 to 998, which leaves out typos and the marks for no reading" {
  expect SolarFlux.of(50) == 50 and SolarFlux.of(998) == 998
  expect SolarFlux.of(each(-1, 0, 1, 15, 49)) is none
  expect SolarFlux.of(each(999, 1000, 504_771_036_062_067, Int.max_value())) is none
}

test "the A index runs from 0 to 400, which leaves out the marks for no reading" {
  expect AIndex.of(0) == 0 and AIndex.of(400) == 400
  expect AIndex.of(each(-1, 401, 999)) is none
}

test "any path, indices and minute have limits" (
  from: Place,
  to: Place,
  route: Route,
  indices: Indices,
  at: UtcMinute,
) {
  path = RadioPath(from, to, route) catch _ { return }
  limits = limits_at(path, indices, at)
  expect limits.lowest >= 1.4 and 0 < limits.optimum < limits.maximum < 41
}

test "the most extreme indices have limits" {
  solar_flux: SolarFlux = each(50, 998)
  path = RadioPath(london, new_york, each(Route.all))
  limits = limits_at(path, Indices { solar_flux, a_index: each(0, 400) }, utc("9999-12-31", 1439))
  expect limits.lowest >= 1.4 and limits.optimum > 0
}

test "more flux raises both limits, and more disturbance narrows them" (
  from: Place,
  to: Place,
  a: Indices,
  b: Indices,
  at: UtcMinute,
) {
  path = RadioPath(from, to) catch _ { return }
  low = Indices { solar_flux: min(a.solar_flux, b.solar_flux), a_index: min(a.a_index, b.a_index) }
  base = limits_at(path, low, at)

  brighter = limits_at(path, Indices { ..low, solar_flux: max(a.solar_flux, b.solar_flux) }, at)
  expect brighter.lowest >= base.lowest and brighter.maximum >= base.maximum

  stormier = limits_at(path, Indices { ..low, a_index: max(a.a_index, b.a_index) }, at)
  expect stormier.lowest >= base.lowest and stormier.maximum <= base.maximum
}
