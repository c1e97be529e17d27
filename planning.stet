// Suggests the best times for a contact between two operators. Start with `plan`.

part of bandwindow

pub type FreeSpan = operators.FreeSpan
pub type Operator = operators.Operator

pub type ContactMinutes = slots.ContactMinutes
pub type GapMinutes = slots.GapMinutes
pub type SuggestionCount = slots.SuggestionCount
pub type Request = slots.Request

pub type Margin = margins.Margin

// The suggestions are in the order chosen. `missing` has the dates that the lookup had nothing for.
pub data Plan { suggestions: List<Suggestion>, missing: List<Date> }

pub data Suggestion {
  // The path's position in the list given, from 0.
  path: Size,
  band: Band,

  // The contact includes both of these minutes.
  first: UtcMinute,
  last: UtcMinute,

  // The margin of its worst minute.
  margin: Margin,

  // What each operator's clock says at `first`, in the order given.
  local_starts: [LocalTime; 2],

  // The whole run of minutes around it in which both are free, and its band is open on its path.
  stretch: Opening,

  // All the other slots with the same minutes, best first.
  backups: List<Backup>,
}

pub data Backup { path: Size, band: Band, margin: Margin }

// Suggests times from `first` through `last` when both operators are free and a band is open.
//
// The first suggestion has the highest margin, and each later one has the highest of those that
// keep the gap. Ties go to the earlier start, then the path given first, then the band given first.
// `lookup` is used as in `search`, and is asked once for each date however many paths there are.
pub fn plan<E>(
  paths: [RadioPath],
  first: Date,
  last: Date,
  bands: [Band],
  pair: [Operator; 2],
  request: Request,
  lookup: readonly fn(Date) -> Indices? fails E,
) -> Plan fails BackwardDates | E {
  spec given = Given {
    paths,
    readings: first.through(last).map(date => Reading { date, indices: lookup(date) }),
    bands,
    pair,
    request,
  }

  claim succeeds == (first <= last and every date in first.through(last) { lookup(date) returns _ })

  // The missing dates are just those of the range that the lookup has nothing for, in order.
  claim if succeeds {
    (every date: Date {
      result.missing.has(date) == (first <= date <= last and lookup(date) is none)
    })
      and every j in 0..result.missing.size {
        every i in 0..j { result.missing[i] < result.missing[j] }
      }
  }

  // This hands on `suggest`'s claims, which are all that say that each suggestion has its whole
  // stretch, all its backups and the right local times.
  claim if succeeds { result.suggestions == suggest(given.trimmed()) }

  // Each suggestion is the best slot left, and there are fewer than were wanted only if none is.
  claim if succeeds { given.are_the_best(result.suggestions) } by { trimming_loses_nothing(given) }

  // Nobody is sent to a minute when an operator is busy, or that a search wouldn't show as open.
  claim if succeeds {
    every found in result.suggestions { given.can_use_all_of(found) }
  } by {
    trimming_loses_nothing(given)
  }

  // The lookup is asked once for each date, in order.
  claim before ask(date) {
    date <= last and time.days_between(first, date) == ask.calls.size
  }

  claim if succeeds { ask.calls.size == time.days_between(first, last) + 1 }

  readings = read_range(first, last, lookup)
  missing = missing_dates(readings)

  // Scores take a byte for each path, band and minute, so each end's missing days are left out.
  trimmed = Given { paths, readings, bands, pair, request }.trimmed()
  Plan { suggestions: suggest(trimmed), missing }
}

// All that the suggestions depend on, once the lookup has answered.
internal data Given {
  paths: List<RadioPath>,
  readings: List<Reading>,
  bands: List<Band>,
  pair: [Operator; 2],
  request: Request,
}

// The same, from the first day that has indices to the last.
internal fn Given.trimmed(self) -> Given {
  proved require are_consecutive(@readings)

  claim result.is_trimmed_from(self)

  Given { ..self, readings: copy trimming.trim(@readings) }
}

fn Given.scores(self) -> Scores {
  proved require are_consecutive(@readings)

  claim @has_scores(result)

  margins.scores_of(@paths, @readings, @bands.map(band => band.frequency), @pair)
}

internal fn suggest(given: Given) -> List<Suggestion> {
  proved require are_consecutive(given.readings)

  claim never panics except [ionosphere.to_megahertz, margins.score_of]
  claim terminates

  claim given.are_the_best(result)
  claim every found in result { given.can_use_all_of(found) }
  claim given.show_all(
    result,
    slots.choose(given.scores(), given.readings.size * minutes_per_day, given.request),
    given.scores(),
  )

  scores = given.scores()
  chosen = slots.choose(scores, given.readings.size * minutes_per_day, given.request)

  // Don't shorten this to `chosen.map`. The package's own proofs would pass, but for some lookups a
  // caller's release then can't prove `suggestion_of`'s `proved require`.
  suggestions = List.filled_by(chosen.size, i => suggestion_of(given, scores, chosen[i]))

  prove given.show_all(suggestions, chosen, scores)
  prove every i, found in suggestions { given.can_use_all_of(found) } by {
    shown_is_usable(given, scores, found, chosen[i])
  }

  proof chosen_are_the_best(given, scores, suggestions, chosen)

  suggestions
}

fn suggestion_of(given: Given, scores: Scores, slot: Slot) -> Suggestion {
  proved require given.has_scores(scores), slot.is_in(scores, given.request.length)

  claim given.shows(result, slot, scores)

  Given { readings, bands, pair, request, .. } = given
  first = utc_minute(readings, slot.start)
  (from, to) = slots.stretch_of(scores[slot.path][slot.band], slot.start)
  others = slots.backups_of(slot, scores, request.length)

  Suggestion {
    path: slot.path,
    band: bands[slot.band],
    first,
    last: utc_minute(readings, slot.start + request.length - 1),
    margin: slot.margin,
    local_starts: [pair[0].local_time(first), pair[1].local_time(first)],
    stretch: Opening { first: utc_minute(readings, from), last: utc_minute(readings, to) },
    backups: others.map(other => Backup {
      path: other.path,
      band: bands[other.band],
      margin: other.margin,
    }),
  }
}
