// Where the sun is, by the Astronomical Almanac's low-precision formulas.

import vectors { Vec3 }
import ./globe
import ./minutes { UtcMinute, minutes_per_day }

// The formulas count days from noon on 2000-01-01. This is that minute's number.
const epoch_minute = 10_957 * minutes_per_day + 720

// The unit vector to the place that has the sun overhead at the start of a minute. Its dot product
// with another place's vector is the sine of the sun's height there.
pub fn overhead(at: UtcMinute) -> Vec3<F64> {
  days = F64(at.number() - epoch_minute) / F64(minutes_per_day)
  anomaly = (357.528 + 0.9856003 * days).to_radians()
  mean_longitude = 280.460 + 0.9856474 * days
  longitude = (mean_longitude + 1.915 * anomaly.sin() + 0.020 * (2.0 * anomaly).sin()).to_radians()
  tilt = (23.439 - 0.0000004 * days).to_radians()

  among_stars = Vec3 {
    x: longitude.cos(),
    y: longitude.sin() * tilt.cos(),
    z: longitude.sin() * tilt.sin(),
  }

  sidereal_degrees = 280.46061837 + 360.98564736629 * days
  globe.turned_east(among_stars, -sidereal_degrees)
}
