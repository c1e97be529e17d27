// What a caller's lookup said about each date of a range. A search and a plan both start from this.

import time { Date }
import ./ionosphere { Indices }
import ./minutes { UtcMinute, minutes_per_day }

// What the lookup said about one date.
pub data Reading { date: Date, indices: Indices? }

pub spec fn are_consecutive(readings: [Reading]) -> Bool {
  every i, reading in readings {
    reading.date.day_number() == readings[0].date.day_number() + i
  }
}

// The minute that's this many after the start of the range.
pub fn utc_minute(readings: [Reading], minute: Size) -> UtcMinute {
  proved require minute < readings.size * minutes_per_day

  claim if are_consecutive(readings) {
    result.number() == readings[0].date.day_number() * minutes_per_day + minute
  }

  UtcMinute { date: readings[minute / minutes_per_day].date, minute: minute % minutes_per_day }
}
