import /tests/fixtures { london, new_york, sydney }

fn on_equator(longitude: Longitude) -> Place { Place { latitude: 0.0, longitude } }

fn is_at(point: Vec3<F64>, latitude: F64, longitude: F64) -> Bool {
  (point - direction(latitude, longitude)).length() < 1e-9
}

test "distances agree with the published ones" {
  expect RadioPath(london, new_york).distance_km.is_near(5570.0, 2.0)
  expect RadioPath(london, sydney).distance_km.is_near(16_994.0, 2.0)
  expect RadioPath(london, sydney, :long).distance_km.is_near(23_036.0, 2.0)
}

test "a path takes the fewest hops of up to 3,500 km" {
  expect RadioPath(on_equator(0.0), on_equator(31.4)).hops() == 1
  expect RadioPath(on_equator(0.0), on_equator(31.5)).hops() == 2
  expect RadioPath(on_equator(0.0), on_equator(31.476)).hops() == 1  // 3,499.97 km
  expect RadioPath(on_equator(0.0), on_equator(31.477)).hops() == 2  // 3,500.08 km
  expect RadioPath(on_equator(0.0), on_equator(0.001), :long).hops() == 12
}

test "a path that's gaining a hop reports its own length and count of hops" {
  path = RadioPath(on_equator(0.0), on_equator(12.0), :long)
  expect path.distance_km.is_near(38_695.83, 0.005) and path.hops() == 12
}

test "the short route crosses the date line" {
  path = RadioPath(on_equator(160.0), on_equator(-160.0))
  expect path.hops() == 2
  expect is_at(path.own_hops.midpoints[0], 0.0, 170.0)
    and is_at(path.own_hops.midpoints[1], 0.0, -170.0)
}

test "the short route crosses a pole" {
  path = RadioPath(
    Place { latitude: 80.0, longitude: 10.0 },
    Place { latitude: 80.0, longitude: -170.0 },
  )
  expect path.hops() == 1 and is_at(path.own_hops.midpoints[0], 90.0, 0.0)
}

test "the long route sets off the other way" {
  path = RadioPath(on_equator(0.0), on_equator(60.0), :long)
  expect path.hops() == 10
  expect is_at(path.own_hops.midpoints[0], 0.0, -15.0)
    and is_at(path.own_hops.midpoints[9], 0.0, 75.0)
}

test "a path to the same place goes straight up and down" {
  path = RadioPath(on_equator(180.0), on_equator(-180.0))
  expect path.distance_km == 0.0
    and path.hops() == 1
    and is_at(path.own_hops.midpoints[0], 0.0, 180.0)
}

test "ends that every great circle joins are refused" {
  opposite = Place { latitude: -51.507, longitude: 179.872 }
  expect RadioPath(london, opposite, each(Route.all)) fails NoSingleRoute {}
  expect RadioPath(london, london, :long) fails NoSingleRoute {}
  expect RadioPath(london, Place { ..opposite, latitude: -51.506 }) succeeds
}

test "ends are refused within 6 mm of having no single route, and accepted at 7 mm" {
  millimeter = 360.0 / 40_030e6
  (longitude, route) = each((180.0, Route.short), (180.0, Route.long), (0.0, Route.long))
  end = on_equator(longitude)
  expect RadioPath(on_equator(6.0 * millimeter), end, route) fails NoSingleRoute {}
  expect RadioPath(on_equator(7.0 * millimeter), end, route) succeeds
}

// By haversines, which keep their digits over short distances.
fn millimeters_between(a: Place, latitude: F64, longitude: F64) -> F64 {
  north = ((latitude - a.latitude).to_radians() / 2.0).sin()
  east = ((longitude - a.longitude).to_radians() / 2.0).sin()
  narrowing = a.latitude.to_radians().cos() * latitude.to_radians().cos()
  2.0 * 6371e6 * min(north * north + narrowing * east * east, 1.0).sqrt().asin()
}

// The limit is 6.371 mm, and float error may settle a case that's right on it either way.
fn expect_refused_only_with_no_single_route(from: Place, to: Place, route: Route) {
  var gap = millimeters_between(from, -to.latitude, to.longitude + 180.0)
  if route is :long {
    gap = min(gap, millimeters_between(from, to.latitude, to.longitude))
  }

  if gap < 6.37 { expect RadioPath(from, to, route) fails NoSingleRoute {} }
  if gap > 6.372 { expect RadioPath(from, to, route) succeeds }
}

test "only ends with no single route are refused, on the poles, the equator and the date line" {
  places = [-90.0, -45.0, 0.0, 45.0, 90.0].flat_map(latitude => {
    [-180.0, -90.0, 0.0, 90.0, 180.0].map(longitude => Place { latitude, longitude })
  })

  route = each(Route.all)
  for from in places {
    for to in places { expect_refused_only_with_no_single_route(from, to, route) }
  }
}

test "only ends with no single route are refused, anywhere" (from: Place, to: Place, route: Route) {
  expect_refused_only_with_no_single_route(from, to, route)
}

test "a refusal says what to do about it" {
  refusal = NoSingleRoute {}
  expect "{refusal}" == "every great circle joins those ends, so move one of them a little"
}

test "a place off the globe is refused" {
  expect Latitude.of(90.1) is none and Longitude.of(-180.1) is none
  expect Latitude.of(F64.nan()) is none and Longitude.of(F64.nan()) is none
}

test "latitude runs from pole to pole, and longitude to the date line on each side" {
  sign = each(1.0, -1.0)
  expect Latitude.of(sign * 90.0) is not none and Latitude.of(sign * 90.000_001) is none
  expect Longitude.of(sign * 180.0) is not none and Longitude.of(sign * 180.000_001) is none
}

test "both stations see the same path" (from: Place, to: Place, route: Route) {
  out = RadioPath(from, to, route) catch _ {
    expect RadioPath(to, from, route) fails NoSingleRoute {}
    return
  }

  back = RadioPath(to, from, route)
  expect out.distance_km.is_near(back.distance_km, 1e-6) and out.hops() == back.hops()
  for hop, point in out.own_hops.midpoints {
    expect point.length().is_near(1.0, 1e-9)
    expect (point - back.own_hops.midpoints[back.hops() - 1 - hop]).length() < 1e-6
  }
}

test "a hop's slant is 1 straight up, and the customary 3.3 at 3,000 km" {
  expect RadioPath(london, london).own_hops.slant(300.0, 300.0).is_near(1.0, 1e-9)
  path = RadioPath(on_equator(0.0), on_equator(26.98))
  expect path.own_hops.slant(300.0, 300.0).is_near(3.28, 0.01)
  expect path.own_hops.slant(300.0, 100.0) > path.own_hops.slant(300.0, 300.0)
}
