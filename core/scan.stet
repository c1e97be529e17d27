// Goes through a run of days minute by minute, and collects each frequency's openings.

import time { Date }
import ./globe { RadioPath }
import ./ionosphere { Indices, Limits, Megahertz, limits_at }
import ./minutes { UtcMinute, minutes_per_day }
import ./openings { Opening, add_minute, are_sorted_and_apart, covers, end_before }
import ./readings { Reading, are_consecutive }

// The rule for when a frequency is open, on a day that has these indices.
pub spec fn is_usable(
  path: RadioPath,
  indices: Indices,
  at: UtcMinute,
  frequency: Megahertz,
) -> Bool {
  limits = limits_at(path, indices, at)
  limits.lowest <= frequency <= limits.optimum
}

// The same over several days. Nothing is open on a day that has no indices, or isn't among them.
pub spec fn is_open(
  path: RadioPath,
  readings: [Reading],
  at: UtcMinute,
  frequency: Megahertz,
) -> Bool {
  any reading in readings {
    reading.date == at.date
      and reading.indices is some(indices)
      and is_usable(path, indices, at, frequency)
  }
}

// Returns the openings of each frequency.
pub fn scan(path: RadioPath, readings: [Reading], frequencies: [Megahertz]) -> List<List<Opening>> {
  proved require are_consecutive(readings)

  claim result.size == frequencies.size
  claim every found in result { are_sorted_and_apart(found) }
  claim every i, found in result {
    every at: UtcMinute {
      covers(found, at) == is_open(path, readings, at, frequencies[i])
    }
  }

  var all_found = List.filled(frequencies.size, List<Opening>())
  for done, reading in readings {
    invariant every found in all_found { are_sorted_and_apart(found) }

    // Nothing reaches today yet, so today's minutes go on the end.
    invariant every found in all_found {
      done == readings.size or end_before(found, readings[done].date.day_number() * minutes_per_day)
    }

    invariant every i, found in all_found {
      every at: UtcMinute {
        covers(found, at) == is_open(path, readings[..done], at, frequencies[i])
      }
    }

    if reading.indices is some(indices) {
      scan_day(edit all_found, path, reading.date, indices, frequencies)
    }
  }

  all_found
}

// The model is the costly part, so it's run once for the day, and all the frequencies share it.
fn scan_day(
  edit all_found: List<List<Opening>>,
  path: RadioPath,
  date: Date,
  indices: Indices,
  frequencies: [Megahertz],
) {
  spec midnight = date.day_number() * minutes_per_day

  proved require all_found.size == frequencies.size
  proved require every found in all_found {
    are_sorted_and_apart(found) and end_before(found, midnight)
  }

  claim all_found.size == frequencies.size
  claim every found in all_found {
    are_sorted_and_apart(found) and end_before(found, midnight + minutes_per_day)
  }

  claim every i, found in all_found {
    every at: UtcMinute {
      covers(found, at)
        == (covers((old all_found)[i], at)
          or (at.date == date and is_usable(path, indices, at, frequencies[i])))
    }
  }

  limits =
    List.filled_by(minutes_per_day, minute => limits_at(path, indices, UtcMinute { date, minute }))
  for i, frequency in frequencies { add_day(edit all_found[i], date, limits, frequency) }
}

// Adds the minutes of one day in which the frequency is within that minute's limits.
fn add_day(edit found: List<Opening>, date: Date, limits: [Limits], frequency: Megahertz) {
  spec midnight = date.day_number() * minutes_per_day

  proved require limits.size == minutes_per_day
  proved require are_sorted_and_apart(found), end_before(found, midnight)

  claim are_sorted_and_apart(found) and end_before(found, midnight + minutes_per_day)
  claim every at: UtcMinute {
    covers(found, at)
      == (covers(old found, at)
        or (at.date == date and limits[at.minute].lowest <= frequency <= limits[at.minute].optimum))
  }

  for minute, limit in limits {
    // This minute is later than all that have been added, as `add_minute` requires.
    invariant are_sorted_and_apart(found) and end_before(found, midnight + minute)
    invariant every at: UtcMinute {
      covers(found, at)
        == (covers(old found, at)
          or (at.date == date
            and at.minute < minute
            and limits[at.minute].lowest <= frequency <= limits[at.minute].optimum))
    }

    if limit.lowest <= frequency <= limit.optimum {
      add_minute(edit found, UtcMinute { date, minute })
    }
  }
}
