// How safely each band is open on each path, in each minute that both operators are free.

import ./globe { RadioPath }
import ./ionosphere { Indices, Limits, Megahertz, limits_at }
import ./minutes { UtcMinute, minutes_per_day }
import ./operators { Operator, SharedTime, are_free }
import ./readings { Reading, are_consecutive, utc_minute }

// A band's distance from the nearer of the lowest and the optimum, as a whole percentage of its own
// frequency. The lowest is above 0, so that's under 100.
pub type Margin = Int where 0 <= it <= 99

// A minute's margin, or else `unusable`. That's under any margin, so the worst of a run of minutes
// is `unusable` if any one of them is. It's a byte, since a year has millions.
pub type Score = i8 where -1 <= it <= 99

pub const unusable: Score = -1

// The scores by path, then by band, and then by minutes since the start of the range.
pub type Scores = List<List<List<Score>>>

// There's a row of this many minutes for each path and band.
pub spec fn has_shape(scores: Scores, paths: Int, bands: Int, minutes: Int) -> Bool {
  scores.size == paths and every rows in scores {
    rows.size == bands and every row in rows { row.size == minutes }
  }
}

// The rule for a margin, in kilohertz. It's -1 if the band is closed.
pub spec fn margin_within(limits: Limits, frequency: Megahertz) -> Int {
  above = frequency.units - limits.lowest.units
  below = limits.optimum.units - frequency.units
  if above < 0 or below < 0 or frequency <= 0 { return -1 }
  (min(above, below) * 100).floor_div(frequency.units)
}

// The same in one minute. It's also -1 if the day has no indices, or an operator isn't free.
pub spec fn margin_at(
  path: RadioPath,
  frequency: Megahertz,
  pair: [Operator; 2],
  indices: Indices?,
  at: UtcMinute,
) -> Int {
  known = indices else return -1
  if are_free(pair, at) { margin_within(limits_at(path, known, at), frequency) } else { -1 }
}

// The row has the margin in each minute of the range.
pub spec fn is_row_of(
  row: [Score],
  path: RadioPath,
  frequency: Megahertz,
  pair: [Operator; 2],
  readings: [Reading],
) -> Bool {
  row.size == readings.size * minutes_per_day and every minute, score in row {
    indices = readings[minute / minutes_per_day].indices
    score == margin_at(path, frequency, pair, indices, utc_minute(readings, minute))
  }
}

pub fn scores_of(
  paths: [RadioPath],
  readings: [Reading],
  frequencies: [Megahertz],
  pair: [Operator; 2],
) -> Scores {
  proved require are_consecutive(readings)

  claim has_shape(result, paths.size, frequencies.size, readings.size * minutes_per_day)
  claim every path, rows in result {
    every band, row in rows {
      is_row_of(row, paths[path], frequencies[band], pair, readings)
    }
  }

  shared_time = SharedTime(pair)
  List.filled_by(paths.size, path => path_scores(paths[path], readings, frequencies, shared_time))
}

// The model is the costly part, so all the frequencies share it, and it's only run in free minutes.
fn path_scores(
  path: RadioPath,
  readings: [Reading],
  frequencies: [Megahertz],
  shared_time: SharedTime,
) -> List<List<Score>> {
  proved require are_consecutive(readings)

  claim result.size == frequencies.size
  claim every band, row in result {
    row.size == readings.size * minutes_per_day and every minute, score in row {
      score == score_in(path, frequencies[band], shared_time, readings, minute)
    }
  }

  var rows = List.filled(frequencies.size, List.filled(readings.size * minutes_per_day, unusable))
  for minute in 0..readings.size * minutes_per_day {
    invariant every band, row in rows {
      row.size == readings.size * minutes_per_day and every other, score in row {
        score
          == if other < minute {
            score_in(path, frequencies[band], shared_time, readings, other)
          } else {
            -1
          }
      }
    }

    at = utc_minute(readings, minute)
    if readings[minute / minutes_per_day].indices is some(indices) and shared_time.has(at) {
      score_minute(edit rows, minute, limits_at(path, indices, at), frequencies)
    }
  }

  rows
}

spec fn score_in(
  path: RadioPath,
  frequency: Megahertz,
  shared_time: SharedTime,
  readings: [Reading],
  minute: Int,
) -> Int {
  if not (0 <= minute < readings.size * minutes_per_day) { return -1 }
  reading = readings[minute / minutes_per_day]
  at = UtcMinute { date: reading.date, minute: minute % minutes_per_day }
  indices = reading.indices else return -1
  if shared_time.has(at) { margin_within(limits_at(path, indices, at), frequency) } else { -1 }
}

fn score_minute(
  edit rows: List<List<Score>>,
  minute: Size,
  limits: Limits,
  frequencies: [Megahertz],
) {
  proved require rows.size == frequencies.size, every row in rows { minute < row.size }

  claim rows.size == frequencies.size
  claim every band, row in rows {
    row.size == (old rows)[band].size and every other, score in row {
      score
        == if other == minute {
          margin_within(limits, frequencies[band])
        } else {
          (old rows)[band][other]
        }
    }
  }

  for band, frequency in frequencies { rows[band][minute] = score_of(limits, frequency) }
}

fn score_of(limits: Limits, frequency: Megahertz) -> Score {
  claim result == margin_within(limits, frequency)

  if not (limits.lowest <= frequency <= limits.optimum) { return unusable }
  if limits.lowest <= 0 { panic("the model's lowest frequency is never under 1.4 MHz") }

  nearer = min(frequency - limits.lowest, limits.optimum - frequency)
  Score(i128(nearer.units) * 100 / frequency.units)
}
