// A simple model of the frequencies that a path will carry.
//
// Each hop is reflected by the F2 layer above its midpoint, and the weakest reflection sets the
// maximum usable frequency. Each hop is also absorbed lower down, and the total sets the lowest.
// The formulas have the textbook shapes, with round constants that give typical mid-latitude
// values.

import vectors { Vec3 }
import ./globe { Hops, RadioPath }
import ./minutes { UtcMinute }
import ./sun

// A frequency, exact to the kilohertz, so that a band is never open or closed by a rounding error.
pub type Megahertz = Decimal(3)

// The 10.7 cm solar flux, in whole units as bulletins give it. It's usually from 65 to 300. Some
// tables write 999.9 for a day with no reading, so the range leaves that out however it's rounded.
// The sun is never quiet enough for under 50, so that would be a mistake, such as a lost digit.
pub type SolarFlux = Int where 50 <= it <= 998

// The daily planetary A index, Ap, whose scale ends at 400. Under 8 is quiet, and 30 is a storm.
pub type AIndex = Int where 0 <= it <= 400

// The indices of one UTC day.
pub data Indices { solar_flux: SolarFlux, a_index: AIndex }

// What a path will carry in one minute. If `lowest` is above `optimum`, no band is open.
pub data Limits { lowest: Megahertz, optimum: Megahertz, maximum: Megahertz }

const optimum_percent = 85

const reflection_height_km = 300.0
const absorption_height_km = 100.0

// The F2 layer peaks an hour and a half after local noon, when the sun has moved on by this much.
const reflection_lag_degrees = 22.5

// A layer is still lit until the sine of the sun's depth below the horizon reaches this.
const reflection_twilight = 0.3
const absorption_twilight = 0.1

// The absorption that two ordinary stations can overcome.
const tolerable_loss_db = 35.0

const gyrofrequency_mhz = 1.4
const magnetic_pole = globe.direction(80.8, -72.7)

pub fn limits_at(path: RadioPath, indices: Indices, at: UtcMinute) -> Limits {
  // The optimum is 85% of the maximum, rounded down to a kilohertz.
  claim 0 <= result.maximum.units * 85 - result.optimum.units * 100 < 100

  (lowest, maximum) = usable_range(path, indices, at)
  optimum =
    maximum.mul_div(optimum_percent, 100, :floor) else panic("a part is less than the whole")
  Limits { lowest, optimum, maximum }
}

// The lowest and the maximum usable frequency. Each is rounded toward a narrower range.
fn usable_range(path: RadioPath, indices: Indices, at: UtcMinute) -> (Megahertz, Megahertz) {
  var (lowest, maximum) = range_mhz(path.own_hops, indices, at)
  if path.blend is some(blend) {
    (fewer_lowest, fewer_maximum) = range_mhz(blend.fewer_hops, indices, at)
    lowest = mix(fewer_lowest, lowest, blend.own_share)
    maximum = mix(fewer_maximum, maximum, blend.own_share)
  }

  (to_megahertz(lowest, :ceiling), to_megahertz(maximum, :floor))
}

// `share` of `to`, and the rest of `from`. It's written as a step so that two equal figures, such
// as two lowests of 1.4 MHz, give exactly that. The least error would be rounded to a whole
// kilohertz.
fn mix(from: F64, to: F64, share: F64) -> F64 { from + (to - from) * share }

// The lowest and the maximum for one way of covering a path, before any rounding.
fn range_mhz(hops: Hops, indices: Indices, at: UtcMinute) -> (F64, F64) {
  sun_now = sun.overhead(at)
  sun_earlier = globe.turned_east(sun_now, reflection_lag_degrees)
  sunspots = sunspot_number(indices.solar_flux)

  var weakest_mhz = F64.infinity(), total_absorption = 0.0
  for point in hops.midpoints {
    storm = disturbance(point, indices.a_index)
    weakest_mhz = min(weakest_mhz, critical_mhz(point, sun_earlier, sunspots, storm))
    total_absorption += absorption(point, sun_now, sunspots, storm)
  }

  maximum = weakest_mhz * hops.slant(reflection_height_km, reflection_height_km)

  // The loss in decibels is 677.2 * slant * absorption / (frequency + gyrofrequency)^2. The formula
  // doesn't hold below the gyrofrequency, so nothing is called usable there.
  slant = hops.slant(reflection_height_km, absorption_height_km)
  just_tolerable = (677.2 * slant * total_absorption / tolerable_loss_db).sqrt() - gyrofrequency_mhz
  lowest = max(just_tolerable, gyrofrequency_mhz)

  (lowest, maximum)
}

// Solves flux = 63.7 + 0.728 R + 0.00089 R^2 for R. A lower flux than 63.7 is a spotless sun.
fn sunspot_number(flux: SolarFlux) -> F64 {
  claim if flux < 64 { result == 0.0 } else { result > 0.0 }

  excess = max(F64(flux) - 63.7, 0.0)
  ((0.728 * 0.728 + 4.0 * 0.00089 * excess).sqrt() - 0.728) / (2.0 * 0.00089)
}

// How hard geomagnetic activity hits a point. It's 0 on the magnetic equator, and 1 over a magnetic
// pole when the A index is 100.
fn disturbance(point: Vec3<F64>, a_index: AIndex) -> F64 {
  F64(a_index) / 100.0 * point.dot(magnetic_pole).powi(4)
}

// The highest frequency that the F2 layer sends straight back down, known as foF2.
fn critical_mhz(point: Vec3<F64>, sun_overhead: Vec3<F64>, sunspots: F64, storm: F64) -> F64 {
  activity = min(sunspots, 160.0) / 160.0  // The layer stops responding beyond 160.
  night = 2.8 + 1.8 * activity
  noon = 6.0 + 6.0 * activity
  light = sunlight(point, sun_overhead, reflection_twilight)
  (night + (noon - night) * light.sqrt()) / (1.0 + storm)
}

// One hop's absorption, where 1 is that under a spotless sun overhead. A little lasts all night.
fn absorption(point: Vec3<F64>, sun_overhead: Vec3<F64>, sunspots: F64, storm: F64) -> F64 {
  0.02
    + (1.0 + 0.0037 * sunspots) * sunlight(point, sun_overhead, absorption_twilight)
    + 0.5 * storm
}

// From 0 at the end of twilight to 1 with the sun overhead.
fn sunlight(point: Vec3<F64>, sun_overhead: Vec3<F64>, twilight: F64) -> F64 {
  max(point.dot(sun_overhead) + twilight, 0.0) / (1.0 + twilight)
}

fn to_megahertz(mhz: F64, rounding: Round) -> Megahertz {
  Megahertz.from_float(mhz, rounding)
    else panic("the model's frequencies are finite, and far from huge")
}
