import ./globe { Place, Route }
import ./helpers { london, new_york, sydney, utc }

const quiet = Indices { solar_flux: 150, a_index: 5 }
const equinox = "2027-03-20"
const noon_mid_atlantic = 14 * 60 + 30
const night_mid_atlantic = 4 * 60

fn atlantic(indices: Indices, minute: Int) -> Limits {
  limits_at(RadioPath(london, new_york), indices, utc(equinox, minute))
}

// These were worked out separately, with bearings and hour angles in place of vectors.
test "the limits match values worked out by spherical trigonometry" {
  expect atlantic(quiet, noon_mid_atlantic)
    == Limits { lowest: 11.856, optimum: 22.827, maximum: 26.856 }
  expect atlantic(Indices { solar_flux: 70, a_index: 60 }, night_mid_atlantic)
    == Limits { lowest: 4.387, optimum: 6.006, maximum: 7.066 }

  long_way = RadioPath(london, sydney, :long)
  expect limits_at(long_way, Indices { solar_flux: 230, a_index: 20 }, utc("2027-01-07", 480))
    == Limits { lowest: 6.612, optimum: 12.313, maximum: 14.486 }

  straight_up = RadioPath(sydney, sydney)
  expect limits_at(straight_up, Indices { solar_flux: 110, a_index: 0 }, utc("2027-01-07", 120))
    == Limits { lowest: 3.454, optimum: 6.863, maximum: 8.075 }
}

test "the Atlantic carries 20 m by day and 80 m by night" {
  by_day = atlantic(quiet, noon_mid_atlantic)
  by_night = atlantic(quiet, night_mid_atlantic)
  expect 3.6 < by_day.lowest < 14.1 < by_day.optimum
  expect by_night.lowest < 3.6 < by_night.optimum < 14.1
}

test "a severe storm closes the Atlantic" {
  limits = atlantic(Indices { ..quiet, a_index: 400 }, each(noon_mid_atlantic, night_mid_atlantic))
  expect limits.lowest > limits.optimum
}

fn noon_at_flux(solar_flux: SolarFlux) -> Limits {
  atlantic(Indices { ..quiet, solar_flux }, noon_mid_atlantic)
}

test "every flux under 64 counts as a spotless sun" {
  expect noon_at_flux(each(1..63)) == noon_at_flux(63)
  expect noon_at_flux(64).lowest > noon_at_flux(63).lowest
  expect noon_at_flux(64).maximum > noon_at_flux(63).maximum
}

test "beyond a flux of 203, more adds absorption but no longer raises the maximum" {
  expect noon_at_flux(203).maximum > noon_at_flux(202).maximum

  brighter = noon_at_flux(each(204, 300, 1000))
  expect brighter.maximum == noon_at_flux(203).maximum
    and brighter.lowest > noon_at_flux(203).lowest
}

test "the marks that tables use for no reading aren't indices" {
  expect SolarFlux.of(0) is none and SolarFlux.of(-1) is none
  expect AIndex.of(-1) is none and AIndex.of(999) is none
}

test "the flux starts at 1, and the A index runs from 0 to 400" {
  expect SolarFlux.of(1) == 1
  expect AIndex.of(0) == 0 and AIndex.of(400) == 400 and AIndex.of(401) is none
}

test "any path, indices and minute have limits" (
  from: Place,
  to: Place,
  route: Route,
  indices: Indices,
  at: UtcMinute,
) {
  path = RadioPath(from, to, route) catch _ { return }
  limits = limits_at(path, indices, at)
  expect limits.lowest >= 1.4 and 0 < limits.optimum < limits.maximum < 41
}

test "the most extreme indices have limits" {
  solar_flux: SolarFlux = each(1, Int.max_value())
  path = RadioPath(london, new_york, each(Route.all))
  limits = limits_at(path, Indices { solar_flux, a_index: each(0, 400) }, utc("9999-12-31", 1439))
  expect limits.lowest >= 1.4 and limits.optimum > 0
}

test "more flux raises both limits, and more disturbance narrows them" (
  from: Place,
  to: Place,
  a: Indices,
  b: Indices,
  at: UtcMinute,
) {
  path = RadioPath(from, to) catch _ { return }
  low = Indices { solar_flux: min(a.solar_flux, b.solar_flux), a_index: min(a.a_index, b.a_index) }
  base = limits_at(path, low, at)

  brighter = limits_at(path, Indices { ..low, solar_flux: max(a.solar_flux, b.solar_flux) }, at)
  expect brighter.lowest >= base.lowest and brighter.maximum >= base.maximum

  stormier = limits_at(path, Indices { ..low, a_index: max(a.a_index, b.a_index) }, at)
  expect stormier.lowest >= base.lowest and stormier.maximum <= base.maximum
}
