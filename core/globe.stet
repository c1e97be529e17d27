// Places on a spherical Earth, and the hops that a signal makes between two of them.

import math { tau }
import vectors { Vec3 }

const earth_radius_km = 6371.0

// The claims in this file write out 3,500 and 500 on purpose, and don't use the next two constants.
// So a slip in either one fails a proof, where it would otherwise change the claims too.

// A hop this long leaves the ground at about 1.5 degrees, which is as low as antennas reach.
const longest_hop_km = 3500.0

// A path gains each hop gradually, over this distance, so that its limits don't jump.
const blend_km = 500.0

// Ends within this angle (about 6 mm) of being the same or opposite give no direction to go in.
const smallest_angle = 1e-9

// Degrees north of the equator.
pub type Latitude = F64 where -90.0 <= it <= 90.0

// Degrees east of Greenwich.
pub type Longitude = F64 where -180.0 <= it <= 180.0

pub data Place { latitude: Latitude, longitude: Longitude }

// Which way round the great circle a signal goes.
pub type Route = short | long

// The ends are opposite each other, or the same on the long route. Every direction then leads
// there, and each has other openings, so to pick one would be a guess.
pub data NoSingleRoute {}

pub NoSingleRoute is Shown {
  fn text(self) -> Text {
    "every great circle joins those ends, so move one of them a little"
  }
}

// One way to cover a path in equal hops. Each leaves the ground at the angle of a hop of `aim_km`.
internal type Hops { internal readonly midpoints: List<Vec3<F64>>, aim_km: F64 }
  where midpoints.size >= 1

// A path that has only just gained a hop is still partly judged as if it had one fewer. Its own
// hops count for `own_share`, from 0 to 1, and these for the rest.
internal data Blend { fewer_hops: Hops, own_share: F64 }

// A great circle between two places, which a signal covers in hops of equal length.
pub type RadioPath {
  pub readonly distance_km: F64,
  internal readonly own_hops: Hops,
  internal readonly blend: Blend? = none,
}
  // No hop is longer than 3,500 km, give or take a millimeter of rounding.
  claim 0.0 <= @distance_km <= 3500.000_001 * F64(@own_hops.midpoints.size)

  // It's blended exactly if it's less than 500 km too long for one hop fewer.
  claim (@blend is not none)
    == (@own_hops.midpoints.size > 1
      and km_beyond(@distance_km, @own_hops.midpoints.size - 1) < 500.0)
  claim if @blend is some(blend) {
    blend.fewer_hops.midpoints.size == @own_hops.midpoints.size - 1
      and blend.fewer_hops.aim_km == 3500.0
      and (blend.own_share * 500.0 - km_beyond(@distance_km, @own_hops.midpoints.size - 1)).abs()
        <= 1e-6
  }

// How much longer a path is than this many hops could cover.
spec fn km_beyond(distance_km: F64, hops: Int) -> F64 { distance_km - F64(hops) * 3500.0 }

pub fn RadioPath.new(from: Place, to: Place, route: Route = :short) -> RadioPath
    fails NoSingleRoute {
  start = direction(from.latitude, from.longitude)
  end = direction(to.latitude, to.longitude)
  axis = start.cross(end)
  if axis.length() < smallest_angle {
    if start.dot(end) < 0.0 or route is :long { fail NoSingleRoute {} }
    return RadioPath { distance_km: 0.0, own_hops: Hops { midpoints: [start], aim_km: 0.0 } }
  }

  // The long route turns the other way about the same axis, so its angle is negative.
  short_angle = axis.length().atan2(start.dot(end))
  angle = match route {
    :short => short_angle
    :long => short_angle - tau
  }

  distance_km = angle.abs() * earth_radius_km
  hops = fewest_hops(distance_km)

  ahead = axis.scale(1.0 / axis.length()).cross(start)
  own_hops = Hops {
    midpoints: midpoints_of(hops, start, ahead, angle),
    aim_km: distance_km / F64(hops),
  }

  own_share = share_gained(distance_km, hops) else return RadioPath { distance_km, own_hops }

  // These are a little longer than any antenna can aim for, so they take the longest hop's angle.
  fewer_hops = Hops {
    midpoints: midpoints_of(hops - 1, start, ahead, angle),
    aim_km: longest_hop_km,
  }

  RadioPath { distance_km, own_hops, blend: Blend { fewer_hops, own_share } }
}

fn fewest_hops(distance_km: F64) -> Int {
  claim 1 <= result <= 12
  claim 3499.999_999 * F64(result - 1) <= distance_km <= 3500.000_001 * F64(result)

  (distance_km / longest_hop_km).ceil().to_int(1, 12)
    else panic("12 hops go all the way round the Earth")
}

// How much of its last hop a path has gained, or none if it has all of it.
fn share_gained(distance_km: F64, hops: Int) -> F64? {
  spec over_km = km_beyond(distance_km, hops - 1)

  proved require 1 <= hops <= 12, 0.0 <= distance_km <= 50_000.0

  claim (result is not none) == (hops > 1 and over_km < 500.0)
  claim if result is some(share) { (share * 500.0 - over_km).abs() <= 1e-6 }

  excess_km = distance_km - F64(hops - 1) * longest_hop_km
  if hops > 1 and excess_km < blend_km { excess_km / blend_km } else { none }
}

// The midpoints of equal hops along an arc, which turns through `angle` from `start` toward
// `ahead`.
fn midpoints_of(hops: Size, start: Vec3<F64>, ahead: Vec3<F64>, angle: F64) -> List<Vec3<F64>> {
  claim result.size == hops

  List.filled_by(hops, hop => {
    turned = angle * (F64(hop) + 0.5) / F64(hops)
    start.scale(turned.cos()) + ahead.scale(turned.sin())
  })
}

pub fn RadioPath.hops(self) -> Int { @own_hops.midpoints.size }

// The secant of the angle at which each hop meets a layer, if it's reflected at `peak_km`. It's 1
// for a signal that goes straight up, and grows as the hop gets longer and flatter.
internal fn Hops.slant(self, peak_km: F64, layer_km: F64) -> F64 {
  half_hop = @aim_km / 2.0 / earth_radius_km
  rise = half_hop.cos() - earth_radius_km / (earth_radius_km + peak_km)
  elevation = rise.atan2(half_hop.sin())
  sine = elevation.cos() * earth_radius_km / (earth_radius_km + layer_km)
  1.0 / (1.0 - sine * sine).sqrt()
}

// The unit vector from the Earth's center to a place, in degrees. Its z points north.
pub fn direction(latitude: F64, longitude: F64) -> Vec3<F64> {
  north = latitude.to_radians()
  east = longitude.to_radians()
  Vec3 { x: north.cos() * east.cos(), y: north.cos() * east.sin(), z: north.sin() }
}

// The point at the same latitude that's this many degrees further east.
pub fn turned_east(point: Vec3<F64>, degrees: F64) -> Vec3<F64> {
  cos = degrees.to_radians().cos()
  sin = degrees.to_radians().sin()
  Vec3 { x: point.x * cos - point.y * sin, y: point.x * sin + point.y * cos, z: point.z }
}
