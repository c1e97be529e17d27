// Finds the UTC minutes in which each amateur band is open over a radio path.
//
// A band is open in a minute if its frequency is at or above the path's lowest usable frequency,
// and at or below its optimum. Start with `search`, or with `plan` to arrange a contact.

pub module

must only panic explicitly

import time { Date }
import ./core/days { is_known, why_unknown }
import ./core/globe
import ./core/ionosphere
import ./core/local_days { are_share_of, have_the_dates_of }
import ./core/local_times { has_local_date }
import ./core/margins { Scores, margin_at, unusable }
import ./core/minutes { minutes_per_day }
import ./core/openings { are_sorted_and_apart, covers }
import ./core/operators { are_free }
import ./core/readings {
  Reading, are_consecutive, ask, have_indices_on, missing_dates, read_range, utc_minute,
}
import ./core/scan { is_open, is_usable }
import ./core/slots { Slot }
import ./core/trimming

part planning, planning_terms, proofs/planning_lemmas

pub type Latitude = globe.Latitude
pub type Longitude = globe.Longitude
pub type Place = globe.Place
pub type Route = globe.Route
pub type RadioPath = globe.RadioPath
pub type NoSingleRoute = globe.NoSingleRoute

pub type Megahertz = ionosphere.Megahertz
pub type SolarFlux = ionosphere.SolarFlux
pub type AIndex = ionosphere.AIndex
pub type Indices = ionosphere.Indices
pub type Limits = ionosphere.Limits

pub type MinuteOfDay = minutes.MinuteOfDay
pub type UtcMinute = minutes.UtcMinute
pub type Opening = openings.Opening

pub type BackwardDates = readings.BackwardDates

pub type Day = days.Day
pub type Outlook = days.Outlook

pub type UtcOffset = local_times.UtcOffset
pub type Weekday = local_times.Weekday
pub type LocalTime = local_times.LocalTime
pub type LocalMinute = local_times.LocalMinute
pub type LocalOpening = local_times.LocalOpening
pub type BeyondCalendar = local_times.BeyondCalendar

pub type LocalDay = local_days.LocalDay
pub type LocalOutlook = local_days.LocalOutlook
pub type Unknown = local_days.Unknown
pub type UnknownReason = days.UnknownReason

// The frequencies that the model covers. It could only show any other as closed.
pub type BandFrequency = Megahertz where 1.4 <= it <= 30

// A band is judged by one frequency, so give the one that you'd call on. The field is a plain
// Megahertz, so that a caller's sums and lists of them aren't held to a band's range.
pub data Band { name: Text, frequency: Megahertz } where BandFrequency.of(frequency) is not none

// The amateur bands from 160 m to 10 m, each at a frequency near its lower end.
pub const hf_bands: List<Band> = [
  Band { name: "160 m", frequency: 1.84 },
  Band { name: "80 m", frequency: 3.6 },
  Band { name: "60 m", frequency: 5.357 },
  Band { name: "40 m", frequency: 7.1 },
  Band { name: "30 m", frequency: 10.12 },
  Band { name: "20 m", frequency: 14.1 },
  Band { name: "17 m", frequency: 18.1 },
  Band { name: "15 m", frequency: 21.1 },
  Band { name: "12 m", frequency: 24.92 },
  Band { name: "10 m", frequency: 28.2 },
]

// The lowest, optimum and maximum frequencies that a search goes by in one minute.
pub fn limits_at(path: RadioPath, indices: Indices, at: UtcMinute) -> Limits {
  claim result == ionosphere.limits_at(path, indices, at)

  ionosphere.limits_at(path, indices, at)
}

// What a search found for one band.
pub type Forecast {
  pub readonly band: Band,

  // Each opening in the whole range, once and in order.
  pub readonly openings: List<Opening>,

  // Each date in the range, in order.
  pub readonly days: List<Day>,
}
  claim are_sorted_and_apart(@openings)
  claim every day in @days { day.lists_its_share(@openings) }
  claim days.are_consecutive(@days)
  claim days.are_on_known_days(@openings, @days)

// Whether the opening starts at 00:00 only because nothing is known about the day before, which is
// missing or outside the range. The band may really have opened earlier.
pub fn Forecast.may_start_earlier(self, opening: Opening) -> Bool {
  spec start = opening.first.number()

  claim if is_known(@days, start) { result == not is_known(@days, start - 1) }

  opening.first.minute == 0 and why_unknown(@days, opening.first.number() - 1) is not none
}

// The same for an opening that ends at 23:59, and the day after. The band may really stay open.
pub fn Forecast.may_end_later(self, opening: Opening) -> Bool {
  spec end = opening.last.number()

  claim if is_known(@days, end) { result == not is_known(@days, end + 1) }

  opening.last.minute == minutes_per_day - 1
    and why_unknown(@days, opening.last.number() + 1) is not none
}

// The forecast by the days of a clock that's `offset` minutes ahead of UTC. It has each local date
// on which any minute of the range falls, in order, and fails if one is beyond the calendar.
pub fn Forecast.local_days(self, offset: UtcOffset) -> List<LocalDay> fails BeyondCalendar {
  claim never panics
  claim terminates

  claim succeeds == every at: UtcMinute {
    if days.is_searched(@days, at.number()) { has_local_date(at.number(), offset) }
  }

  claim if succeeds { have_the_dates_of(result, @days, offset) }

  // Each opening is under just the days that it reaches, at its UTC times plus the offset.
  claim if succeeds {
    every day in result { are_share_of(day.listed(), @openings, day.date, offset) }
  }

  // A minute is shown as open or closed exactly if it's in the range and its UTC day isn't missing.
  claim if succeeds {
    every day in result { day.shows_what_is_known(@days, offset) }
  }

  local_days.list(@days, @openings, offset)
}

// Returns a forecast for each band, in the order given, from `first` through `last`.
//
// `lookup` returns a date's indices, or none if it has none. It's asked once for each date, in
// order. It may read a table, but can't change one. If it fails, the search fails in the same way.
pub fn search<E>(
  path: RadioPath,
  first: Date,
  last: Date,
  bands: [Band],
  lookup: readonly fn(Date) -> Indices? fails E,
) -> List<Forecast> fails BackwardDates | E {
  claim succeeds == (first <= last and every date in first.through(last) { lookup(date) returns _ })
  claim if succeeds { result.map(forecast => forecast.band) == bands }

  // Each date is reported, and is missing exactly if the lookup has nothing for it.
  claim if succeeds {
    every forecast in result {
      forecast.days.map(day => day.date) == first.through(last)
        and every day in forecast.days { (day.outlook is :missing) == (lookup(day.date) is none) }
    }
  }

  // A minute is in an opening exactly if the band is usable then, by that date's own indices.
  claim if succeeds {
    every forecast in result {
      every at: UtcMinute {
        covers(forecast.openings, at)
          == (first <= at.date <= last
            and lookup(at.date) is some(indices)
            and is_usable(path, indices, at, forecast.band.frequency))
      }
    }
  }

  // An opening is called cut off exactly if nothing is known about the minute next to it.
  claim if succeeds {
    every forecast in result {
      every opening in forecast.openings {
        every at: UtcMinute {
          is_unknown = at.date < first or at.date > last or lookup(at.date) is none
          is_just_before = at.number() == opening.first.number() - 1
          is_just_after = at.number() == opening.last.number() + 1
          (not is_just_before or forecast.may_start_earlier(opening) == is_unknown)
            and (not is_just_after or forecast.may_end_later(opening) == is_unknown)
        }
      }
    }
  }

  // The lookup is asked once for each date, in order.
  claim before ask(date) {
    date <= last and time.days_between(first, date) == ask.calls.size
  }

  claim if succeeds { ask.calls.size == time.days_between(first, last) + 1 }

  forecasts(path, read_range(first, last, lookup), bands)
}

fn forecasts(path: RadioPath, readings: [Reading], bands: [Band]) -> List<Forecast> {
  proved require are_consecutive(readings)

  claim never panics except [ionosphere.to_megahertz]
  claim terminates

  claim result.size == bands.size
  claim every i, forecast in result {
    forecast.band == bands[i] and forecast.days.size == readings.size
  }

  claim every forecast in result {
    every i, day in forecast.days {
      day.date == readings[i].date and (day.outlook is :missing) == (readings[i].indices is none)
    }
  }

  claim every forecast in result {
    every at: UtcMinute {
      covers(forecast.openings, at) == is_open(path, readings, at, forecast.band.frequency)
    }
  }

  claim every forecast in result {
    every at: UtcMinute {
      is_known(forecast.days, at.number()) == have_indices_on(readings, at.date)
    }
  }

  found = scan.scan(path, readings, bands.map(band => band.frequency))
  List.filled_by(bands.size, i => forecast_of(bands[i], found[i], readings))
}

fn forecast_of(band: Band, found: [Opening], readings: [Reading]) -> Forecast {
  proved require are_consecutive(readings), are_sorted_and_apart(found)
  proved require every at: UtcMinute {
    if covers(found, at) { have_indices_on(readings, at.date) }
  }

  claim result.band == band and result.openings == found and result.days.size == readings.size
  claim every i, day in result.days {
    day.date == readings[i].date and (day.outlook is :missing) == (readings[i].indices is none)
  }

  listed = readings.map(reading => days.day_of(reading, found))

  // A caller's release has to prove Forecast's claims here too, and runs out of steps without this.
  proof days.openings_are_on_known_days(found, listed)

  Forecast { band, openings: copy found, days: listed }
}
