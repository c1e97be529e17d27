// What a caller's lookup said about each date of a range. A search and a plan both start from this.

import time { Date }
import ./ionosphere { Indices }
import ./minutes { UtcMinute, minutes_per_day }

// What the lookup said about one date.
pub data Reading { date: Date, indices: Indices? }

pub spec fn are_consecutive(readings: [Reading]) -> Bool {
  every i, reading in readings {
    reading.date.day_number() == readings[0].date.day_number() + i
  }
}

pub spec fn have_indices_on(readings: [Reading], date: Date) -> Bool {
  any reading in readings { reading.date == date and reading.indices is not none }
}

// The last date is before the first. An empty answer would look as if no band ever opened.
pub data BackwardDates { first: Date, last: Date }

pub BackwardDates is Shown {
  fn text(self) -> Text { "the last date, {@last}, is before the first, {@first}" }
}

// Asks the lookup about each date from `first` through `last`.
pub fn read_range<E>(
  first: Date,
  last: Date,
  lookup: readonly fn(Date) -> Indices? fails E,
) -> List<Reading> fails BackwardDates | E {
  claim succeeds == (first <= last and every date in first.through(last) { lookup(date) returns _ })
  claim if succeeds {
    identical(result, first.through(last).map(date => Reading { date, indices: lookup(date) }))
  }

  // This follows from that, but a search's proofs are much quicker for it.
  claim if succeeds {
    every date: Date {
      have_indices_on(result, date) == (first <= date <= last and lookup(date) is not none)
    }
  }

  if last < first { fail BackwardDates { first, last } }
  first.through(last).map(date => ask(date, lookup))
}

// A claim can't count a parameter's calls, so the lookup is always called through this.
pub fn ask<E>(date: Date, lookup: readonly fn(Date) -> Indices? fails E) -> Reading fails E {
  Reading { date, indices: lookup(date) }
}

pub fn missing_dates(readings: [Reading]) -> List<Date> {
  proved require are_consecutive(readings)

  claim every date: Date {
    result.has(date) == readings.has(Reading { date, indices: none })
  }

  claim every j in 0..result.size {
    every i in 0..j { result[i] < result[j] }
  }

  readings.filter(reading => reading.indices is none).map(reading => reading.date)
}

// The minute that's this many after the start of the range.
pub fn utc_minute(readings: [Reading], minute: Size) -> UtcMinute {
  proved require minute < readings.size * minutes_per_day

  claim if are_consecutive(readings) {
    result.number() == readings[0].date.day_number() * minutes_per_day + minute
  }

  UtcMinute { date: readings[minute / minutes_per_day].date, minute: minute % minutes_per_day }
}
