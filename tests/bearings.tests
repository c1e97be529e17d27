// Helpers that find places and the sun by bearings and hour angles, where the package uses vectors.
// They share no function or constant with it, so that a slip in either shows.

import bandwindow { Place, Route, UtcMinute }
import math { pi }
import time
import ./fixtures { day }

// In radians.
pub data Spot { north: F64, east: F64 }

pub fn spot(latitude: F64, longitude: F64) -> Spot {
  Spot { north: latitude.to_radians(), east: longitude.to_radians() }
}

// The cosine of the angle between two spots.
pub fn nearness(a: Spot, b: Spot) -> F64 {
  a.north.sin() * b.north.sin() + a.north.cos() * b.north.cos() * (b.east - a.east).cos()
}

// The bearing to set off on, and the angle to travel.
pub fn course(from: Spot, to: Spot, route: Route) -> (F64, F64) {
  apart = to.east - from.east
  eastward = to.north.cos() * apart.sin()
  northward = from.north.cos() * to.north.sin() - from.north.sin() * to.north.cos() * apart.cos()
  bearing = eastward.atan2(northward)
  angle = eastward.hypot(northward).atan2(nearness(from, to))
  match route {
    :short => (bearing, angle)
    :long => (bearing + pi, 2.0 * pi - angle)
  }
}

pub fn traveled(from: Spot, bearing: F64, angle: F64) -> Spot {
  up = from.north.sin() * angle.cos() + from.north.cos() * angle.sin() * bearing.cos()
  across = bearing.sin() * angle.sin()
  along = from.north.cos() * angle.cos() - from.north.sin() * angle.sin() * bearing.cos()
  Spot { north: up.atan2(across.hypot(along)), east: from.east + across.atan2(along) }
}

// By the sun's declination and right ascension.
pub fn under_sun(at: UtcMinute) -> Spot {
  days = F64(time.days_between(day("2000-01-01"), at.date) * 1440 + at.minute - 720) / 1440.0
  g = (357.528 + 0.9856003 * days).to_radians()
  ecliptic = (280.460 + 0.9856474 * days + 1.915 * g.sin() + 0.020 * (2.0 * g).sin()).to_radians()
  tilt = (23.439 - 0.0000004 * days).to_radians()
  ascension = (tilt.cos() * ecliptic.sin()).atan2(ecliptic.cos())

  // Whole turns are dropped first, since subtracting from millions of radians would lose digits.
  turned = (280.46061837 + 360.98564736629 * days).to_radians()
  sidereal = turned.sin().atan2(turned.cos())
  Spot { north: (tilt.sin() * ecliptic.sin()).asin(), east: ascension - sidereal }
}

// The end of the path that sets off on this bearing, in degrees, and the route that it takes.
pub fn far_end(from: Place, bearing: F64, km: F64) -> (Place, Route) {
  end = traveled(spot(from.latitude, from.longitude), bearing.to_radians(), km / 6371.0)
  longitude = end.east.sin().atan2(end.east.cos()).to_degrees()
  (
    Place { latitude: end.north.to_degrees(), longitude },
    if km > pi * 6371.0 { :long } else { :short },
  )
}
