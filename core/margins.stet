// How safely each band is open on each path, in each minute that both operators are free.

import ./globe { RadioPath }
import ./ionosphere { Indices, Limits, Megahertz, limits_at }
import ./minutes { UtcMinute, minutes_per_day }
import ./operators { Operator, SharedTime, are_free }
import ./readings { Reading, are_consecutive, utc_minute }

// A band's distance from the nearer of the lowest and the optimum, as a whole percentage of its own
// frequency. The lowest is above 0, so that's under 100.
pub type Margin = Int where 0 <= it <= 99

// A minute's margin, or else `unusable`. That's under any margin, so the worst of a run of minutes
// is `unusable` if any one of them is. It's a byte, since a year has millions.
pub type Score = i8 where -1 <= it <= 99

pub const unusable: Score = -1

// The scores by path, then by band, and then by minutes since the start of the range.
pub type Scores = List<List<List<Score>>>

// Every row of scores has this many minutes.
pub spec fn has_row_size(scores: Scores, minutes: Int) -> Bool {
  every rows in scores {
    every row in rows { row.size == minutes }
  }
}

// The rule for a margin, in kilohertz. It's `unusable` if the band is closed.
pub spec fn margin_within(limits: Limits, frequency: Megahertz) -> Int {
  above = frequency.units - limits.lowest.units
  below = limits.optimum.units - frequency.units
  if above < 0 or below < 0 or frequency <= 0 { return unusable }
  (min(above, below) * 100).floor_div(frequency.units)
}

// The same in one minute. It's also `unusable` if the day has no indices, or an operator is busy.
pub spec fn margin_at(
  path: RadioPath,
  frequency: Megahertz,
  indices: Indices?,
  at: UtcMinute,
  are_both_free: Bool,
) -> Int {
  known = indices else return unusable
  if are_both_free { margin_within(limits_at(path, known, at), frequency) } else { unusable }
}

// The row has the margin in each minute of the range.
pub spec fn is_row_of(
  row: [Score],
  path: RadioPath,
  frequency: Megahertz,
  pair: [Operator; 2],
  readings: [Reading],
) -> Bool {
  row.size == readings.size * minutes_per_day and every minute, score in row {
    indices = readings[minute / minutes_per_day].indices
    at = utc_minute(readings, minute)
    score == margin_at(path, frequency, indices, at, are_free(pair, at))
  }
}

pub fn scores_of(
  paths: [RadioPath],
  readings: [Reading],
  frequencies: [Megahertz],
  pair: [Operator; 2],
) -> Scores {
  proved require are_consecutive(readings)

  claim result.size == paths.size and has_row_size(result, readings.size * minutes_per_day)
  claim every path, rows in result {
    rows.size == frequencies.size and every band, row in rows {
      is_row_of(row, paths[path], frequencies[band], pair, readings)
    }
  }

  shared_time = SharedTime(pair)
  List.filled_by(paths.size, path => path_scores(paths[path], readings, frequencies, shared_time))
}

// The model is the costly part, so all the frequencies share it, and it's only run in free minutes.
fn path_scores(
  path: RadioPath,
  readings: [Reading],
  frequencies: [Megahertz],
  shared_time: SharedTime,
) -> List<List<Score>> {
  proved require are_consecutive(readings)

  claim result.size == frequencies.size
  claim every band, row in result {
    row.size == readings.size * minutes_per_day and every minute, score in row {
      indices = readings[minute / minutes_per_day].indices
      at = utc_minute(readings, minute)
      score == margin_at(path, frequencies[band], indices, at, shared_time.has(at))
    }
  }

  var rows = List.filled(frequencies.size, List.filled(readings.size * minutes_per_day, unusable))
  for minute in 0..readings.size * minutes_per_day {
    invariant every band, row in rows {
      row.size == readings.size * minutes_per_day and every other, score in row {
        indices = readings[other / minutes_per_day].indices
        at = utc_minute(readings, other)
        score
          == if other < minute {
            margin_at(path, frequencies[band], indices, at, shared_time.has(at))
          } else {
            unusable
          }
      }
    }

    at = utc_minute(readings, minute)
    if readings[minute / minutes_per_day].indices is some(indices) and shared_time.has(at) {
      score_minute(edit rows, minute, limits_at(path, indices, at), frequencies)
    }
  }

  rows
}

fn score_minute(
  edit rows: List<List<Score>>,
  minute: Size,
  limits: Limits,
  frequencies: [Megahertz],
) {
  proved require rows.size == frequencies.size, every row in rows { minute < row.size }

  claim rows.size == frequencies.size
  claim every band, row in rows {
    row.size == (old rows)[band].size and every other, score in row {
      score
        == if other == minute {
          margin_within(limits, frequencies[band])
        } else {
          (old rows)[band][other]
        }
    }
  }

  for band, frequency in frequencies { rows[band][minute] = score_of(limits, frequency) }
}

fn score_of(limits: Limits, frequency: Megahertz) -> Score {
  claim result == margin_within(limits, frequency)

  if not (limits.lowest <= frequency <= limits.optimum) { return unusable }
  if limits.lowest <= 0 { panic("the model's lowest frequency is never under 1.4 MHz") }

  nearer = min(frequency - limits.lowest, limits.optimum - frequency)
  Score(i128(nearer.units) * 100 / frequency.units)
}
