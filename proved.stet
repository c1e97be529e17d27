// This file is only here for its proofs, and callers can't import it. It makes the claims that
// `search` can't make of itself, because they're about the caller's lookup too.

import time { Date }
import ./bandwindow {
  Band, BandFrequency, Forecast, Given, Indices, Megahertz, Offer, Operator, Plan, RadioPath,
  Request, SolarFlux, UtcOffset,
}
import ./core/days { is_known }
import ./core/ionosphere
import ./core/local_days
import ./core/local_times { LocalMinute }
import ./core/margins
import ./core/minutes { UtcMinute }
import ./core/openings { covers }
import ./core/operators { are_free }
import ./core/readings { Reading, are_consecutive }
import ./core/scan { is_usable }

// Any search of a table in memory. It has no `require`, so a search has to take every input.
pub fn search_table(
  path: RadioPath,
  first: Date,
  last: Date,
  bands: [Band],
  solar: Map<Date, Indices>,
) -> List<Forecast> {
  claim never panics except [ionosphere.to_megahertz]
  claim terminates

  // The table is read once for each date, in order, wherever in the package the call comes from.
  claim before look_up(_, date) {
    date <= last and time.days_between(first, date) == look_up.calls.size
  }

  claim if succeeds { look_up.calls.size == time.days_between(first, last) + 1 }

  claim succeeds == (first <= last)
  claim if succeeds {
    result.size == bands.size and every i, forecast in result {
      every at: UtcMinute {
        covers(forecast.openings, at) == is_open_by_table(path, first, last, bands[i], solar, at)
      }
    }
  }

  claim if succeeds {
    every forecast in result {
      every at: UtcMinute {
        is_known(forecast.days, at.number()) == (first <= at.date <= last and solar.has(at.date))
      }
    }
  }

  bandwindow.search(path, first, last, bands, date => look_up(solar, date))
}

spec fn is_open_by_table(
  path: RadioPath,
  first: Date,
  last: Date,
  band: Band,
  solar: Map<Date, Indices>,
  at: UtcMinute,
) -> Bool {
  first <= at.date <= last
    and solar.get(at.date) is some(indices)
    and is_usable(path, indices, at, band.frequency)
}

fn look_up(solar: Map<Date, Indices>, date: Date) -> Indices? { solar.get(date) }

// A function that takes a lookup is only proved for the lookups that the package passes it, if it
// passes any. Without this call, `search`'s own claims would cover none that can fail.
pub fn search_any<E>(
  path: RadioPath,
  first: Date,
  last: Date,
  bands: [Band],
  lookup: readonly fn(Date) -> Indices? fails E,
) -> List<Forecast> fails bandwindow.BackwardDates | E {
  bandwindow.search(path, first, last, bands, lookup)
}

// The model only takes a flux as part of an `Indices`, so no forecast or plan is made from one
// that's lower than the sun ever gives, or that marks a day with no reading.
pub proof fn an_impossible_flux_is_no_reading(indices: Indices, number: Int) {
  claim indices.solar_flux >= 50
  claim indices.solar_flux < 999
  claim SolarFlux.of(number) == if 50 <= number <= 998 { some(number) } else { none }
}

// A search or a plan only takes a frequency as part of a `Band`, so none is made for any other.
pub proof fn the_model_covers_every_band(band: Band, frequency: Megahertz) {
  claim 1400 <= band.frequency.units <= 30_000
  claim BandFrequency.of(frequency)
    == if 1400 <= frequency.units <= 30_000 { some(frequency) } else { none }
}

// Any plan from a table in memory, as `search_table` is for a search.
pub fn plan_table(
  paths: [RadioPath],
  first: Date,
  last: Date,
  bands: [Band],
  pair: [Operator; 2],
  request: Request,
  solar: Map<Date, Indices>,
) -> Plan {
  claim never panics except [ionosphere.to_megahertz, margins.score_of]
  claim terminates

  claim before look_up(_, date) {
    date <= last and time.days_between(first, date) == look_up.calls.size
  }

  claim if succeeds { look_up.calls.size == time.days_between(first, last) + 1 }

  claim succeeds == (first <= last)
  claim if succeeds {
    every found in result.suggestions {
      every offer: Offer {
        if found.offers(offer) {
          are_free(pair, offer.at)
            and offer.path < paths.size
            and is_open_by_table(paths[offer.path], first, last, offer.band, solar, offer.at)
        }
      }
    }
  }

  claim if succeeds {
    readings = readings_in(solar, first, last)
    result.suggestions
      == bandwindow.suggest(Given { paths, readings, bands, pair, request }.trimmed())
  }

  bandwindow.plan(paths, first, last, bands, pair, request, date => look_up(solar, date))
}

spec fn readings_in(solar: Map<Date, Indices>, first: Date, last: Date) -> [Reading] {
  claim are_consecutive(result)
  claim every reading: Reading {
    result.has(reading)
      == (first <= reading.date <= last and reading.indices == solar.get(reading.date))
  }

  first.through(last).map(date => Reading { date, indices: solar.get(date) })
}

// This has `plan`'s own claims cover any lookup, as `search_any` does for a search's.
pub fn plan_any<E>(
  paths: [RadioPath],
  first: Date,
  last: Date,
  bands: [Band],
  pair: [Operator; 2],
  request: Request,
  lookup: readonly fn(Date) -> Indices? fails E,
) -> Plan fails bandwindow.BackwardDates | E {
  bandwindow.plan(paths, first, last, bands, pair, request, lookup)
}

// In every minute of a suggestion, its stretch and its backups, both operators are free and a
// search of the same dates shows that band open on that path.
pub proof fn a_plan_only_offers_what_a_search_shows(
  paths: [RadioPath],
  first: Date,
  last: Date,
  bands: [Band],
  pair: [Operator; 2],
  request: Request,
  solar: Map<Date, Indices>,
  offer: Offer,
) {
  claim if plan_table(paths, first, last, bands, pair, request, solar) returns plan {
    if any found in plan.suggestions { found.offers(offer) } {
      are_free(pair, offer.at) and offer.path < paths.size and first <= last
    }
  }

  claim if offer.path < paths.size {
    if plan_table(paths, first, last, bands, pair, request, solar) returns plan {
      if search_table(paths[offer.path], first, last, [offer.band], solar) returns forecasts {
        every found in plan.suggestions {
          if found.offers(offer) { covers(forecasts[0].openings, offer.at) }
        }
      }
    }
  }
}

// Adding missing days to either end of a plan's range never changes its suggestions.
pub proof fn missing_days_at_the_ends_change_no_suggestion(
  paths: [RadioPath],
  earlier: Date,
  first: Date,
  last: Date,
  later: Date,
  bands: [Band],
  pair: [Operator; 2],
  request: Request,
  solar: Map<Date, Indices>,
) {
  require earlier <= first <= last <= later
  require every date: Date {
    if earlier <= date < first or last < date <= later { not solar.has(date) }
  }

  claim if plan_table(paths, earlier, later, bands, pair, request, solar) returns longer {
    if plan_table(paths, first, last, bands, pair, request, solar) returns shorter {
      longer.suggestions == shorter.suggestions
    }
  }

  bandwindow.missing_days_change_nothing(
    Given { paths, readings: readings_in(solar, earlier, later), bands, pair, request },
    Given { paths, readings: readings_in(solar, first, last), bands, pair, request },
  )
}

// Nobody reading a local day takes a minute for closed when it has no indices or wasn't searched,
// misses an open minute, or is sent to one that isn't open.
pub proof fn a_local_day_shows_each_minute_truly(
  path: RadioPath,
  first: Date,
  last: Date,
  band: Band,
  solar: Map<Date, Indices>,
  offset: UtcOffset,
  local: LocalMinute,
  at: UtcMinute,
) {
  require local.number() == at.number() + offset

  claim if search_table(path, first, last, [band], solar) returns forecasts {
    if forecasts[0].local_days(offset) returns listed {
      every day in listed {
        if day.date == local.date {
          day.knows(local.minute) == (first <= at.date <= last and solar.has(at.date))
            and day.shows_open(local) == is_open_by_table(path, first, last, band, solar, at)
        }
      }
    }
  } by {
    if search_table(path, first, last, [band], solar) returns forecasts {
      if forecasts[0].local_days(offset) returns listed {
        prove every day in listed {
          if day.date == local.date {
            day.knows(local.minute) == is_known(forecasts[0].days, at.number())
              and day.shows_open(local) == covers(forecasts[0].openings, at)
          }
        } by {
          local_days.agrees_with_utc(
            day,
            forecasts[0].days,
            forecasts[0].openings,
            offset,
            local,
            at,
          )
        }
      }
    }
  }
}
