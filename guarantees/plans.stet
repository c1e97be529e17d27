// The claims that `plan` can't make of itself, because they're about the caller's lookup too, or
// compare it with a search or another plan.

part of proved

// Any plan from a table in memory, as `search_table` is for a search.
pub fn plan_table(
  paths: [RadioPath],
  first: Date,
  last: Date,
  bands: [Band],
  pair: [Operator; 2],
  request: Request,
  solar: Map<Date, Indices>,
) -> Plan {
  claim never panics except [ionosphere.to_megahertz, margins.score_of]
  claim terminates

  claim before look_up(_, date) {
    date <= last and time.days_between(first, date) == look_up.calls.size
  }

  claim if succeeds { look_up.calls.size == time.days_between(first, last) + 1 }

  claim succeeds == (first <= last)
  claim if succeeds {
    every found in result.suggestions {
      every offer: Offer {
        if found.offers(offer) {
          are_free(pair, offer.at)
            and offer.path < paths.size
            and is_open_by_table(paths[offer.path], first, last, offer.band, solar, offer.at)
        }
      }
    }
  }

  claim if succeeds {
    readings = readings_in(solar, first, last)
    result.suggestions
      == bandwindow.suggest(Given { paths, readings, bands, pair, request }.trimmed())
  }

  bandwindow.plan(paths, first, last, bands, pair, request, date => look_up(solar, date))
}

spec fn readings_in(solar: Map<Date, Indices>, first: Date, last: Date) -> [Reading] {
  claim are_consecutive(result)
  claim every reading: Reading {
    result.has(reading)
      == (first <= reading.date <= last and reading.indices == solar.get(reading.date))
  }

  first.through(last).map(date => Reading { date, indices: solar.get(date) })
}

// This has `plan`'s own claims cover any lookup, as `search_any` does for a search's.
pub fn plan_any<E>(
  paths: [RadioPath],
  first: Date,
  last: Date,
  bands: [Band],
  pair: [Operator; 2],
  request: Request,
  lookup: readonly fn(Date) -> Indices? fails E,
) -> Plan fails bandwindow.BackwardDates | E {
  bandwindow.plan(paths, first, last, bands, pair, request, lookup)
}

// In every minute of a suggestion, its stretch and its backups, a search of the same dates shows
// that band open on that path. `plan_table` claims that the path exists, and that both are free.
pub proof fn a_plan_only_offers_what_a_search_shows(
  paths: [RadioPath],
  first: Date,
  last: Date,
  bands: [Band],
  pair: [Operator; 2],
  request: Request,
  solar: Map<Date, Indices>,
  offer: Offer,
) {
  claim if offer.path < paths.size {
    if plan_table(paths, first, last, bands, pair, request, solar) returns plan {
      if search_table(paths[offer.path], first, last, [offer.band], solar) returns forecasts {
        every found in plan.suggestions {
          if found.offers(offer) { covers(forecasts[0].openings, offer.at) }
        }
      }
    }
  }
}

// Adding missing days to either end of a plan's range never changes its suggestions.
pub proof fn missing_days_at_the_ends_change_no_suggestion(
  paths: [RadioPath],
  earlier: Date,
  first: Date,
  last: Date,
  later: Date,
  bands: [Band],
  pair: [Operator; 2],
  request: Request,
  solar: Map<Date, Indices>,
) {
  require earlier <= first <= last <= later
  require every date: Date {
    if earlier <= date < first or last < date <= later { not solar.has(date) }
  }

  claim if plan_table(paths, earlier, later, bands, pair, request, solar) returns longer {
    if plan_table(paths, first, last, bands, pair, request, solar) returns shorter {
      longer.suggestions == shorter.suggestions
    }
  }

  bandwindow.missing_days_change_nothing(
    Given { paths, readings: readings_in(solar, earlier, later), bands, pair, request },
    Given { paths, readings: readings_in(solar, first, last), bands, pair, request },
  )
}
