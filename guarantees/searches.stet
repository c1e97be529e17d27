// The claims that `search` can't make of itself, because they're about the caller's lookup too.

part of proved

// Any search of a table in memory. It has no `require`, so a search has to take every input.
pub fn search_table(
  path: RadioPath,
  first: Date,
  last: Date,
  bands: [Band],
  solar: Map<Date, Indices>,
) -> List<Forecast> {
  claim never panics except [ionosphere.to_megahertz]
  claim terminates

  // The table is read once for each date, in order, wherever in the package the call comes from.
  claim before look_up(_, date) {
    date <= last and time.days_between(first, date) == look_up.calls.size
  }

  claim if succeeds { look_up.calls.size == time.days_between(first, last) + 1 }

  claim succeeds == (first <= last)
  claim if succeeds {
    result.size == bands.size and every i, forecast in result {
      every at: UtcMinute {
        covers(forecast.openings, at) == is_open_by_table(path, first, last, bands[i], solar, at)
      }
    }
  }

  claim if succeeds {
    every forecast in result {
      every at: UtcMinute {
        is_known(forecast.days, at.number()) == (first <= at.date <= last and solar.has(at.date))
      }
    }
  }

  bandwindow.search(path, first, last, bands, date => look_up(solar, date))
}

spec fn is_open_by_table(
  path: RadioPath,
  first: Date,
  last: Date,
  band: Band,
  solar: Map<Date, Indices>,
  at: UtcMinute,
) -> Bool {
  first <= at.date <= last
    and solar.get(at.date) is some(indices)
    and is_usable(path, indices, at, band.frequency)
}

fn look_up(solar: Map<Date, Indices>, date: Date) -> Indices? { solar.get(date) }

// A function that takes a lookup is only proved for the lookups that the package passes it, if it
// passes any. Without this call, `search`'s own claims would cover none that can fail.
pub fn search_any<E>(
  path: RadioPath,
  first: Date,
  last: Date,
  bands: [Band],
  lookup: readonly fn(Date) -> Indices? fails E,
) -> List<Forecast> fails bandwindow.BackwardDates | E {
  bandwindow.search(path, first, last, bands, lookup)
}
