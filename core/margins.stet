// How safely each band is open on each path, in each minute that both operators are free.

import ./globe { RadioPath }
import ./ionosphere { Limits, Megahertz, limits_at }
import ./openings { UtcMinute, minutes_per_day }
import ./operators { Operator, SharedTime }
import ./scan { Reading }

// A band's distance from the nearer of the lowest and the optimum, as a whole percentage of its own
// frequency. The lowest is above 0, so that's under 100.
pub type Margin = Int where 0 <= it <= 99

// A minute's margin, or else `unusable`. That's under any margin, so the worst of a run of minutes
// is `unusable` if any one of them is. It's a byte, since a year has millions.
pub type Score = i8 where -1 <= it <= 99

pub const unusable: Score = -1

// The scores by path, then by band, and then by minutes since the start of the range.
pub type Scores = List<List<List<Score>>>

pub fn scores_of(
  paths: [RadioPath],
  readings: [Reading],
  frequencies: [Megahertz],
  operators: [Operator; 2],
) -> Scores {
  shared_time = SharedTime(operators)
  paths.map(path => path_scores(path, readings, frequencies, shared_time))
}

// The model is the costly part, so all the frequencies share it, and it's only run in free minutes.
fn path_scores(
  path: RadioPath,
  readings: [Reading],
  frequencies: [Megahertz],
  shared_time: SharedTime,
) -> List<List<Score>> {
  var rows = List.filled(frequencies.size, List.filled(readings.size * minutes_per_day, unusable))
  for minute in 0..readings.size * minutes_per_day {
    at = utc_minute(readings, minute)
    if readings[minute / minutes_per_day].indices is some(indices) and shared_time.has(at) {
      limits = limits_at(path, indices, at)
      for band, frequency in frequencies { rows[band][minute] = score_of(limits, frequency) }
    }
  }

  rows
}

// The minute that's this many after the start of the range.
pub fn utc_minute(readings: [Reading], minute: Size) -> UtcMinute {
  proved require minute < readings.size * minutes_per_day

  UtcMinute { date: readings[minute / minutes_per_day].date, minute: minute % minutes_per_day }
}

fn score_of(limits: Limits, frequency: Megahertz) -> Score {
  if not (limits.lowest <= frequency <= limits.optimum) { return unusable }
  if limits.lowest <= 0 { panic("the model's lowest frequency is never under 1.4 MHz") }

  nearer = min(frequency - limits.lowest, limits.optimum - frequency)
  Score(i128(nearer.units) * 100 / frequency.units)
}
