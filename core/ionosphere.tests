import math { pi }
import time
import ./globe { Place, Route }
import /tests/fixtures { atlantic, day, london, new_york, quiet, quieter, sydney, utc }

const equinox = "2027-03-20"
const noon_mid_atlantic = 14 * 60 + 30
const night_mid_atlantic = 4 * 60

fn atlantic_limits(indices: Indices, minute: Int) -> Limits {
  limits_at(atlantic(), indices, utc(equinox, minute))
}

// These were worked out separately, with bearings and hour angles in place of vectors.
test "the limits match values worked out by spherical trigonometry" {
  expect atlantic_limits(quieter, noon_mid_atlantic)
    == Limits { lowest: 11.856, optimum: 22.827, maximum: 26.856 }
  expect atlantic_limits(Indices { solar_flux: 70, a_index: 60 }, night_mid_atlantic)
    == Limits { lowest: 4.387, optimum: 6.006, maximum: 7.066 }

  long_way = RadioPath(london, sydney, :long)
  expect limits_at(long_way, Indices { solar_flux: 230, a_index: 20 }, utc("2027-01-07", 480))
    == Limits { lowest: 6.612, optimum: 12.313, maximum: 14.486 }

  straight_up = RadioPath(sydney, sydney)
  expect limits_at(straight_up, Indices { solar_flux: 110, a_index: 0 }, utc("2027-01-07", 120))
    == Limits { lowest: 3.454, optimum: 6.863, maximum: 8.075 }
}

fn noon_on_equator(longitude: F64, route: Route = :short) -> Limits {
  path =
    RadioPath(Place { latitude: 0.0, longitude: 0.0 }, Place { latitude: 0.0, longitude }, route)
  limits_at(path, quiet, utc("2027-03-21", 12 * 60))
}

test "a path gains its second hop gradually, from 3,500 km to 4,000" {
  expect noon_on_equator(31.476) == Limits { lowest: 10.838, optimum: 28.307, maximum: 33.303 }
  expect noon_on_equator(31.477) == Limits { lowest: 10.838, optimum: 28.306, maximum: 33.302 }
  expect noon_on_equator(33.725) == Limits { lowest: 11.494, optimum: 25.562, maximum: 30.073 }
  expect noon_on_equator(35.98) == Limits { lowest: 12.559, optimum: 23.596, maximum: 27.761 }
}

test "a path gains its later hops gradually too, by either route" {
  to_topeka = RadioPath(london, Place { latitude: 39.05, longitude: -95.68 })
  expect to_topeka.distance_km.is_near(7059.98, 0.005) and to_topeka.hops() == 3
  expect limits_at(to_topeka, quiet, utc("2027-03-21", 18 * 60))
    == Limits { lowest: 11.4, optimum: 22.751, maximum: 26.767 }

  expect noon_on_equator(12.0, :long) == Limits { lowest: 22.308, optimum: 11.324, maximum: 13.323 }
}

test "a blend of two lowests of 1.4 MHz isn't rounded up to 1.401" {
  from = Place { latitude: 0.0, longitude: 0.0 }
  for km in 3501..4000 {
    (to, route) = far_end(from, 90.0, F64(km))
    expect limits_at(RadioPath(from, to, route), quiet, utc("2027-03-21", 0)).lowest == 1.4
  }
}

test "the Atlantic carries 20 m by day and 80 m by night" {
  by_day = atlantic_limits(quieter, noon_mid_atlantic)
  by_night = atlantic_limits(quieter, night_mid_atlantic)
  expect 3.6 < by_day.lowest < 14.1 < by_day.optimum
  expect by_night.lowest < 3.6 < by_night.optimum < 14.1
}

test "a severe storm closes the Atlantic" {
  limits = atlantic_limits(
    Indices { ..quieter, a_index: 400 },
    each(noon_mid_atlantic, night_mid_atlantic),
  )
  expect limits.lowest > limits.optimum
}

fn noon_at_flux(solar_flux: SolarFlux) -> Limits {
  atlantic_limits(Indices { ..quieter, solar_flux }, noon_mid_atlantic)
}

test "every flux from 50 to 63 counts as a spotless sun" {
  expect noon_at_flux(each(50..63)) == noon_at_flux(63)
  expect noon_at_flux(64).lowest > noon_at_flux(63).lowest
  expect noon_at_flux(64).maximum > noon_at_flux(63).maximum
}

test "beyond a flux of 203, more adds absorption but no longer raises the maximum" {
  expect noon_at_flux(203).maximum > noon_at_flux(202).maximum

  brighter = noon_at_flux(each(204, 300, 998))
  expect brighter.maximum == noon_at_flux(203).maximum
    and brighter.lowest > noon_at_flux(203).lowest
}

test "the marks that tables use for no reading aren't indices" {
  expect SolarFlux.of(0) is none and SolarFlux.of(-1) is none
  expect SolarFlux.of(999) is none and SolarFlux.of(1000) is none
  expect AIndex.of(-1) is none and AIndex.of(999) is none
}

test "the flux runs from 50 to 998, and the A index from 0 to 400" {
  expect SolarFlux.of(50) == 50 and SolarFlux.of(998) == 998
  expect SolarFlux.of(each(1, 15, 49)) is none
  expect SolarFlux.of(each(999, 1000, 504_771_036_062_067, Int.max_value())) is none
  expect AIndex.of(0) == 0 and AIndex.of(400) == 400 and AIndex.of(401) is none
}

test "any path, indices and minute have limits" (
  from: Place,
  to: Place,
  route: Route,
  indices: Indices,
  at: UtcMinute,
) {
  path = RadioPath(from, to, route) catch _ { return }
  limits = limits_at(path, indices, at)
  expect limits.lowest >= 1.4 and 0 < limits.optimum < limits.maximum < 41
}

test "the most extreme indices have limits" {
  solar_flux: SolarFlux = each(50, 998)
  path = RadioPath(london, new_york, each(Route.all))
  limits = limits_at(path, Indices { solar_flux, a_index: each(0, 400) }, utc("9999-12-31", 1439))
  expect limits.lowest >= 1.4 and limits.optimum > 0
}

test "more flux raises both limits, and more disturbance narrows them" (
  from: Place,
  to: Place,
  a: Indices,
  b: Indices,
  at: UtcMinute,
) {
  path = RadioPath(from, to) catch _ { return }
  low = Indices { solar_flux: min(a.solar_flux, b.solar_flux), a_index: min(a.a_index, b.a_index) }
  base = limits_at(path, low, at)

  brighter = limits_at(path, Indices { ..low, solar_flux: max(a.solar_flux, b.solar_flux) }, at)
  expect brighter.lowest >= base.lowest and brighter.maximum >= base.maximum

  stormier = limits_at(path, Indices { ..low, a_index: max(a.a_index, b.a_index) }, at)
  expect stormier.lowest >= base.lowest and stormier.maximum <= base.maximum
}

// What follows is the whole model again, with bearings and hour angles in place of vectors. It
// shares no function or constant with the real one, so that a slip in either shows.

// In radians.
data Spot { north: F64, east: F64 }

fn spot(latitude: F64, longitude: F64) -> Spot {
  Spot { north: latitude.to_radians(), east: longitude.to_radians() }
}

// The cosine of the angle between two spots.
fn nearness(a: Spot, b: Spot) -> F64 {
  a.north.sin() * b.north.sin() + a.north.cos() * b.north.cos() * (b.east - a.east).cos()
}

// The bearing to set off on, and the angle to travel.
fn course(from: Spot, to: Spot, route: Route) -> (F64, F64) {
  apart = to.east - from.east
  eastward = to.north.cos() * apart.sin()
  northward = from.north.cos() * to.north.sin() - from.north.sin() * to.north.cos() * apart.cos()
  bearing = eastward.atan2(northward)
  angle = eastward.hypot(northward).atan2(nearness(from, to))
  match route {
    :short => (bearing, angle)
    :long => (bearing + pi, 2.0 * pi - angle)
  }
}

fn traveled(from: Spot, bearing: F64, angle: F64) -> Spot {
  up = from.north.sin() * angle.cos() + from.north.cos() * angle.sin() * bearing.cos()
  across = bearing.sin() * angle.sin()
  along = from.north.cos() * angle.cos() - from.north.sin() * angle.sin() * bearing.cos()
  Spot { north: up.atan2(across.hypot(along)), east: from.east + across.atan2(along) }
}

// By the sun's declination and right ascension.
fn under_sun(at: UtcMinute) -> Spot {
  days = F64(time.days_between(day("2000-01-01"), at.date) * 1440 + at.minute - 720) / 1440.0
  g = (357.528 + 0.9856003 * days).to_radians()
  ecliptic = (280.460 + 0.9856474 * days + 1.915 * g.sin() + 0.020 * (2.0 * g).sin()).to_radians()
  tilt = (23.439 - 0.0000004 * days).to_radians()
  ascension = (tilt.cos() * ecliptic.sin()).atan2(ecliptic.cos())

  // Whole turns are dropped first, since subtracting from millions of radians would lose digits.
  turned = (280.46061837 + 360.98564736629 * days).to_radians()
  sidereal = turned.sin().atan2(turned.cos())
  Spot { north: (tilt.sin() * ecliptic.sin()).asin(), east: ascension - sidereal }
}

// The lowest and the maximum frequency in MHz, before they're rounded.
fn plain_range(
  from: Place,
  to: Place,
  route: Route,
  indices: Indices,
  at: UtcMinute,
) -> (F64, F64) {
  start = spot(from.latitude, from.longitude)
  (bearing, angle) = course(start, spot(to.latitude, to.longitude), route)
  var hops = 1
  while angle * 6371.0 / F64(hops) > 3500.0 { hops += 1 }
  half_hop = angle / F64(hops) / 2.0
  own = plain_hops(start, bearing, hops, half_hop, half_hop, indices, at)

  for n in 1..=11 {
    d = angle * 6371.0 - 3500.0 * F64(n)
    if 0.0 < d < 500.0 {
      fewer = plain_hops(start, bearing, n, angle / F64(n) / 2.0, 1750.0 / 6371.0, indices, at)
      return (
        (d * own.0 + (500.0 - d) * fewer.0) / 500.0,
        (d * own.1 + (500.0 - d) * fewer.1) / 500.0,
      )
    }
  }

  own
}

// The same for one count of hops. `half_hop` places them, and `half_aim` sets their angle.
fn plain_hops(
  start: Spot,
  bearing: F64,
  hops: Int,
  half_hop: F64,
  half_aim: F64,
  indices: Indices,
  at: UtcMinute,
) -> (F64, F64) {
  flux = max(F64(indices.solar_flux), 63.7)
  sunspots = 2.0 * (flux - 63.7) / (0.728 + (0.529984 + 0.00356 * (flux - 63.7)).sqrt())
  activity = min(sunspots / 160.0, 1.0)
  now = under_sun(at)
  earlier = Spot { ..now, east: now.east + 1.5 * pi / 12.0 }

  var criticals = List<F64>(), absorbed = 0.0
  for hop in 0..hops {
    middle = traveled(start, bearing, F64(2 * hop + 1) * half_hop)
    storm = 0.01 * F64(indices.a_index) * nearness(middle, spot(80.8, -72.7)).powi(4)
    high_light = max((nearness(middle, earlier) + 0.3) / 1.3, 0.0)
    low_light = max((nearness(middle, now) + 0.1) / 1.1, 0.0)
    calm = 2.8 + 1.8 * activity + (3.2 + 4.2 * activity) * high_light.sqrt()
    criticals.push(calm / (1.0 + storm))
    absorbed += 0.02 + low_light + 0.0037 * sunspots * low_light + storm / 2.0
  }

  // The ray, from the ground to the reflection 6,671 km from the Earth's center, passes this close
  // to that center when it's extended. That gives its angle at each layer.
  ray_km = (6371.0.powi(2) + 6671.0.powi(2) - 2.0 * 6371.0 * 6671.0 * half_aim.cos()).sqrt()
  closest_km = 6371.0 * 6671.0 * half_aim.sin() / ray_km
  loss_db = 677.2 * absorbed / (closest_km / 6471.0).asin().cos()
  weakest = criticals.min_by(critical => critical) else panic("there's a hop")
  (max((loss_db / 35.0).sqrt() - 1.4, 1.4), weakest / (closest_km / 6671.0).asin().cos())
}

// The lowest is rounded up and the maximum down, each by less than a kilohertz.
fn expect_plain_limits(from: Place, to: Place, route: Route, indices: Indices, at: UtcMinute) {
  limits = limits_at(RadioPath(from, to, route), indices, at)
  (lowest, maximum) = plain_range(from, to, route, indices, at)

  // If the ends are centimeters from having no single route, neither version knows the bearing to
  // more than 7 or 8 digits. On other paths this adds next to nothing.
  (_, angle) = course(spot(from.latitude, from.longitude), spot(to.latitude, to.longitude), route)
  bearing_error = if angle > 1.0 { 1e-14 / angle.sin().abs() } else { 0.0 }

  expect is_rounded_up(F64(limits.lowest.units), 1000.0 * lowest, bearing_error)
  expect is_rounded_up(-F64(limits.maximum.units), -1000.0 * maximum, bearing_error)
}

fn is_rounded_up(whole_khz: F64, exact_khz: F64, relative_error: F64) -> Bool {
  error_khz = 0.01 + relative_error * exact_khz.abs()
  -error_khz < whole_khz - exact_khz < 1.0 + error_khz
}

test "the limits agree with a second calculation, round the clock on real paths" {
  (from, to) = each((london, new_york), (new_york, sydney), (sydney, london))
  route = each(Route.all)
  indices =
    each(quieter, Indices { solar_flux: 50, a_index: 0 }, Indices { solar_flux: 280, a_index: 90 })
  for minute in 0..24 * 60 by 7 {
    expect_plain_limits(from, to, route, indices, utc("2027-06-21", minute))
  }
}

// The end of the path that sets off on this bearing, in degrees, and the route that it takes.
fn far_end(from: Place, bearing: F64, km: F64) -> (Place, Route) {
  end = traveled(spot(from.latitude, from.longitude), bearing.to_radians(), km / 6371.0)
  longitude = end.east.sin().atan2(end.east.cos()).to_degrees()
  (
    Place { latitude: end.north.to_degrees(), longitude },
    if km > pi * 6371.0 { :long } else { :short },
  )
}

test "the limits agree with a second calculation, all through the gain of each hop" {
  indices =
    each(quieter, Indices { solar_flux: 50, a_index: 0 }, Indices { solar_flux: 998, a_index: 90 })
  for n in 0..=11 {  // With n at 0, this shows that a path under 500 km isn't blended.
    for d in [-0.1, 0.1, 11.0, 250.0, 499.0, 499.9, 500.1, 501.0] {
      (to, route) = far_end(london, 290.0, (3500.0 * F64(n) + d).abs())
      for hour in 0..24 {
        expect_plain_limits(london, to, route, indices, utc("2027-06-21", hour * 60))
      }
    }
  }
}

test "the limits agree with a second calculation, where the most flux magnifies any difference" {
  from = Place { latitude: 0.0, longitude: -65.0 }
  to = Place { latitude: 2.0, longitude: 1.0 }
  indices = Indices { solar_flux: 998, a_index: 2 }
  expect_plain_limits(from, to, :long, indices, utc("8591-02-01", 998))
}

test "the limits agree with a second calculation, the long way between ends 3 cm apart" {
  from = Place { latitude: -71.0, longitude: 8e-7 }
  indices = Indices { solar_flux: each(150, 998), a_index: 10 }
  expect_plain_limits(from, Place { ..from, longitude: 0.0 }, :long, indices, utc("0000-01-01", 32))
}

test "the limits agree with a second calculation, anywhere and on any date" (
  from: Place,
  to: Place,
  route: Route,
  indices: Indices,
  at: UtcMinute,
) {
  _ = RadioPath(from, to, route) catch _ { return }
  expect_plain_limits(from, to, route, indices, at)
}

// The most that any limit moves when a path is made 100 m longer in the same direction.
fn step_in_100_m(from: Place, bearing: F64, km: F64, indices: Indices, at: UtcMinute) -> Megahertz {
  [before, after] = [km, km + 0.1].map(length => {
    (to, route) = far_end(from, bearing, length)
    path = RadioPath(from, to, route)
    expect path.distance_km.is_near(length, 0.001)
    limits_at(path, indices, at)
  }) else panic("there are two lengths")

  max(
    (after.lowest - before.lowest).abs(),
    max((after.optimum - before.optimum).abs(), (after.maximum - before.maximum).abs()),
  )
}

type Bearing = F64 where 0.0 <= it <= 360.0

// Whole meters, so neither end is within 6 mm of halfway round the Earth, where a path is refused.
type Meters = Int where 0 <= it <= 40_030_000

test "100 m more never moves a limit by over 0.1 MHz, anywhere" (
  from: Place,
  bearing: Bearing,
  meters: Meters,
  indices: Indices,
  at: UtcMinute,
) {
  expect step_in_100_m(from, bearing, F64(meters) / 1000.0, indices, at) <= 0.1
}

test "100 m more never moves a limit by over 0.1 MHz, as any hop is gained" (
  from: Place,
  bearing: Bearing,
  indices: Indices,
  at: UtcMinute,
) {
  for n in 1..=11 {
    for d in [-0.1, -0.05, 0.0, 250.0, 499.9, 499.95, 500.0] {
      expect step_in_100_m(from, bearing, 3500.0 * F64(n) + d, indices, at) <= 0.1
    }
  }
}

test "100 m more never moves a limit by over 0.1 MHz, from the shortest path to the longest" {
  indices = Indices { solar_flux: each(50, 998), a_index: each(0, 400) }
  at = utc("2027-06-21", each(0, 12 * 60))
  for km in 0..=40_030 by 10 {
    expect step_in_100_m(london, 340.0, F64(km), indices, at) <= 0.1
  }

  // Halfway round the Earth, the short route becomes the long one.
  expect step_in_100_m(london, 340.0, pi * 6371.0 - 0.05, indices, at) <= 0.1
}

// The maximum goes by the square root of the light, so it's steepest where the light runs out. The
// last reflection moves the furthest, and beyond 7 hops the first would be in the dark already.
test "100 m more comes closest to 0.1 MHz where it takes the last reflection into the dark" {
  at = utc(equinox, 12 * 60)
  sun = under_sun(at)
  dusk = sun.east + pi / 8.0 + (-0.3 / sun.north.cos()).acos()

  hops = F64(each(1..=7))
  km = 3500.0 * hops + each(-0.1, 0.1)
  last_midpoint = (km + 0.099) / 6371.0 * (hops - 0.5) / hops
  from = Place { latitude: 0.0, longitude: (dusk - last_midpoint).to_degrees() }
  expect 0.05 < step_in_100_m(from, 90.0, km, Indices { solar_flux: 998, a_index: 0 }, at) <= 0.1
}
