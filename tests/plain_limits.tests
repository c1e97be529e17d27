// Compares `limits_at` with a second calculation of the whole model. That shares no function or
// constant with the real one, so that a slip in either shows.

import bandwindow { Indices, Place, RadioPath, Route, UtcMinute, limits_at }
import math { pi }
import ./bearings { Spot, course, far_end, nearness, spot, traveled, under_sun }
import ./fixtures { london, new_york, quieter, sydney, utc }

// The lowest and the maximum frequency in MHz, before they're rounded.
fn plain_range(
  from: Place,
  to: Place,
  route: Route,
  indices: Indices,
  at: UtcMinute,
) -> (F64, F64) {
  start = spot(from.latitude, from.longitude)
  (bearing, angle) = course(start, spot(to.latitude, to.longitude), route)
  var hops = 1
  while angle * 6371.0 / F64(hops) > 3500.0 { hops += 1 }
  half_hop = angle / F64(hops) / 2.0
  own = plain_hops(start, bearing, hops, half_hop, half_hop, indices, at)

  for n in 1..=11 {
    d = angle * 6371.0 - 3500.0 * F64(n)
    if 0.0 < d < 500.0 {
      fewer = plain_hops(start, bearing, n, angle / F64(n) / 2.0, 1750.0 / 6371.0, indices, at)
      return (
        (d * own.0 + (500.0 - d) * fewer.0) / 500.0,
        (d * own.1 + (500.0 - d) * fewer.1) / 500.0,
      )
    }
  }

  own
}

// The same for one count of hops. `half_hop` places them, and `half_aim` sets their angle.
fn plain_hops(
  start: Spot,
  bearing: F64,
  hops: Int,
  half_hop: F64,
  half_aim: F64,
  indices: Indices,
  at: UtcMinute,
) -> (F64, F64) {
  flux = max(F64(indices.solar_flux), 63.7)
  sunspots = 2.0 * (flux - 63.7) / (0.728 + (0.529984 + 0.00356 * (flux - 63.7)).sqrt())
  activity = min(sunspots / 160.0, 1.0)
  now = under_sun(at)
  earlier = Spot { ..now, east: now.east + 1.5 * pi / 12.0 }

  var criticals = List<F64>(), absorbed = 0.0
  for hop in 0..hops {
    middle = traveled(start, bearing, F64(2 * hop + 1) * half_hop)
    storm = 0.01 * F64(indices.a_index) * nearness(middle, spot(80.8, -72.7)).powi(4)
    high_light = max((nearness(middle, earlier) + 0.3) / 1.3, 0.0)
    low_light = max((nearness(middle, now) + 0.1) / 1.1, 0.0)
    calm = 2.8 + 1.8 * activity + (3.2 + 4.2 * activity) * high_light.sqrt()
    criticals.push(calm / (1.0 + storm))
    absorbed += 0.02 + low_light + 0.0037 * sunspots * low_light + storm / 2.0
  }

  // The ray, from the ground to the reflection 6,671 km from the Earth's center, passes this close
  // to that center when it's extended. That gives its angle at each layer.
  ray_km = (6371.0.powi(2) + 6671.0.powi(2) - 2.0 * 6371.0 * 6671.0 * half_aim.cos()).sqrt()
  closest_km = 6371.0 * 6671.0 * half_aim.sin() / ray_km
  loss_db = 677.2 * absorbed / (closest_km / 6471.0).asin().cos()
  weakest = criticals.min_by(critical => critical) else panic("there's a hop")
  (max((loss_db / 35.0).sqrt() - 1.4, 1.4), weakest / (closest_km / 6671.0).asin().cos())
}

// The lowest is rounded up and the maximum down, each by less than a kilohertz.
fn expect_plain_limits(from: Place, to: Place, route: Route, indices: Indices, at: UtcMinute) {
  limits = limits_at(RadioPath(from, to, route), indices, at)
  (lowest, maximum) = plain_range(from, to, route, indices, at)

  // If the ends are centimeters from having no single route, neither version knows the bearing to
  // more than 7 or 8 digits. On other paths this adds next to nothing.
  (_, angle) = course(spot(from.latitude, from.longitude), spot(to.latitude, to.longitude), route)
  bearing_error = if angle > 1.0 { 1e-14 / angle.sin().abs() } else { 0.0 }

  expect is_rounded_up(F64(limits.lowest.units), 1000.0 * lowest, bearing_error)
  expect is_rounded_up(-F64(limits.maximum.units), -1000.0 * maximum, bearing_error)
}

fn is_rounded_up(whole_khz: F64, exact_khz: F64, relative_error: F64) -> Bool {
  error_khz = 0.01 + relative_error * exact_khz.abs()
  -error_khz < whole_khz - exact_khz < 1.0 + error_khz
}

test "the limits agree with a second calculation, round the clock on real paths" {
  (from, to) = each((london, new_york), (new_york, sydney), (sydney, london))
  route = each(Route.all)
  indices =
    each(quieter, Indices { solar_flux: 50, a_index: 0 }, Indices { solar_flux: 280, a_index: 90 })
  for minute in 0..24 * 60 by 7 {
    expect_plain_limits(from, to, route, indices, utc("2027-06-21", minute))
  }
}

test "the limits agree with a second calculation, all through the gain of each hop" {
  indices =
    each(quieter, Indices { solar_flux: 50, a_index: 0 }, Indices { solar_flux: 998, a_index: 90 })
  for n in 0..=11 {  // With n at 0, this shows that a path under 500 km isn't blended.
    for d in [-0.1, 0.1, 11.0, 250.0, 499.0, 499.9, 500.1, 501.0] {
      (to, route) = far_end(london, 290.0, (3500.0 * F64(n) + d).abs())
      for hour in 0..24 {
        expect_plain_limits(london, to, route, indices, utc("2027-06-21", hour * 60))
      }
    }
  }
}

test "the limits agree with a second calculation, where the most flux magnifies any difference" {
  from = Place { latitude: 0.0, longitude: -65.0 }
  to = Place { latitude: 2.0, longitude: 1.0 }
  indices = Indices { solar_flux: 998, a_index: 2 }
  expect_plain_limits(from, to, :long, indices, utc("8591-02-01", 998))
}

test "the limits agree with a second calculation, the long way between ends 3 cm apart" {
  from = Place { latitude: -71.0, longitude: 8e-7 }
  indices = Indices { solar_flux: each(150, 998), a_index: 10 }
  expect_plain_limits(from, Place { ..from, longitude: 0.0 }, :long, indices, utc("0000-01-01", 32))
}

test "the limits agree with a second calculation, anywhere and on any date" (
  from: Place,
  to: Place,
  route: Route,
  indices: Indices,
  at: UtcMinute,
) {
  _ = RadioPath(from, to, route) catch _ { return }
  expect_plain_limits(from, to, route, indices, at)
}
