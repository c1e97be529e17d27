// Making a path 100 m longer, in the same direction, never moves a limit by more than 0.1 MHz.

import bandwindow { Indices, Megahertz, Place, RadioPath, UtcMinute, limits_at }
import math { pi }
import ./bearings { far_end, under_sun }
import ./fixtures { london, utc }

// The most that any limit moves when a path is made 100 m longer in the same direction.
fn step_in_100_m(from: Place, bearing: F64, km: F64, indices: Indices, at: UtcMinute) -> Megahertz {
  [before, after] = [km, km + 0.1].map(length => {
    (to, route) = far_end(from, bearing, length)
    path = RadioPath(from, to, route)
    expect path.distance_km.is_near(length, 0.001)
    limits_at(path, indices, at)
  }) else panic("there are two lengths")

  max(
    (after.lowest - before.lowest).abs(),
    max((after.optimum - before.optimum).abs(), (after.maximum - before.maximum).abs()),
  )
}

type Bearing = F64 where 0.0 <= it <= 360.0

// Whole meters, so neither end is within 6 mm of halfway round the Earth, where a path is refused.
type Meters = Int where 0 <= it <= 40_030_000

test "100 m more never moves a limit by over 0.1 MHz, anywhere" (
  from: Place,
  bearing: Bearing,
  meters: Meters,
  indices: Indices,
  at: UtcMinute,
) {
  expect step_in_100_m(from, bearing, F64(meters) / 1000.0, indices, at) <= 0.1
}

test "100 m more never moves a limit by over 0.1 MHz, as any hop is gained" (
  from: Place,
  bearing: Bearing,
  indices: Indices,
  at: UtcMinute,
) {
  for n in 1..=11 {
    for d in [-0.1, -0.05, 0.0, 250.0, 499.9, 499.95, 500.0] {
      expect step_in_100_m(from, bearing, 3500.0 * F64(n) + d, indices, at) <= 0.1
    }
  }
}

test "100 m more never moves a limit by over 0.1 MHz, from the shortest path to the longest" {
  indices = Indices { solar_flux: each(50, 998), a_index: each(0, 400) }
  at = utc("2027-06-21", each(0, 12 * 60))
  for km in 0..=40_030 by 10 {
    expect step_in_100_m(london, 340.0, F64(km), indices, at) <= 0.1
  }

  // Halfway round the Earth, the short route becomes the long one.
  expect step_in_100_m(london, 340.0, pi * 6371.0 - 0.05, indices, at) <= 0.1
}

// The maximum goes by the square root of the light, so it's steepest where the light runs out. The
// last reflection moves the furthest, and beyond 7 hops the first would be in the dark already.
test "100 m more comes closest to 0.1 MHz where it takes the last reflection into the dark" {
  at = utc("2027-03-20", 12 * 60)  // Noon at the equinox.
  sun = under_sun(at)
  dusk = sun.east + pi / 8.0 + (-0.3 / sun.north.cos()).acos()

  hops = F64(each(1..=7))
  km = 3500.0 * hops + each(-0.1, 0.1)
  last_midpoint = (km + 0.099) / 6371.0 * (hops - 0.5) / hops
  from = Place { latitude: 0.0, longitude: (dusk - last_midpoint).to_degrees() }
  expect 0.05 < step_in_100_m(from, 90.0, km, Indices { solar_flux: 998, a_index: 0 }, at) <= 0.1
}
