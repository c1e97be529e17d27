// Steps toward the claims in planning.stet. They promise nothing of their own, so a reader can skip
// them.
//
// Slots are chosen from a table of scores, by minutes since the start of the range. These lemmas
// carry what's proved of them over to the paths, bands and calendar that a caller gave.

part of bandwindow

proof fn row_has_each_margin(given: Given, scores: Scores, path: Size, band: Size, at: UtcMinute) {
  require given.has_scores(scores), path < given.paths.size, band < given.bands.size

  claim given.margin_on(path, given.bands[band], at)
    == (scores[path][band].get(given.position_of(at)) else unusable)
}

proof fn worst_is_what_it_keeps(given: Given, scores: Scores, rival: Rival) {
  require given.has_scores(scores), rival.path < given.paths.size, rival.band < given.bands.size

  spec row = scores[rival.path][rival.band]
  spec band = given.bands[rival.band]
  spec start = given.position_of(rival.first)

  claim given.keeps(rival.path, band, rival.first, rival.margin)
    == (slots.worst_in(row, start, given.request.length) >= rival.margin)

  prove every at: UtcMinute {
    given.margin_on(rival.path, band, at) == (row.get(given.position_of(at)) else unusable)
  }

  prove every position, score in row {
    at = utc_minute(given.readings, position)
    given.position_of(at) == position and given.margin_on(rival.path, band, at) == score
  }
}

proof fn a_margin_is_usable(given: Given, offer: Offer) {
  require are_consecutive(given.readings),
    given.margin_on(offer.path, offer.band, offer.at) > unusable

  claim are_free(given.pair, offer.at) and offer.path < given.paths.size
  claim is_open(given.paths[offer.path], given.readings, offer.at, offer.band.frequency)
}

proof fn shown_is_usable(given: Given, scores: Scores, found: Suggestion, slot: Slot) {
  require given.shows(found, slot, scores)

  claim given.can_use_all_of(found)

  prove every at: UtcMinute {
    if found.stretch.has(at) { given.margin_on(found.path, found.band, at) > unusable }
  } by {
    row_has_each_margin(given, scores, slot.path, slot.band, at)
  }

  others = slots.backups_of(slot, scores, given.request.length)
  prove every i, backup in found.backups {
    given.keeps(backup.path, backup.band, found.first, backup.margin)
  } by {
    rival = Rival {
      path: backup.path,
      band: others[i].band,
      first: found.first,
      margin: backup.margin,
    }

    worst_is_what_it_keeps(given, scores, rival)
  }

  prove every offer: Offer {
    if found.offers(offer) {
      are_free(given.pair, offer.at)
        and offer.path < given.paths.size
        and is_open(given.paths[offer.path], given.readings, offer.at, offer.band.frequency)
    }
  } by {
    a_margin_is_usable(given, offer)
  }
}

proof fn left_is_clear(given: Given, first: UtcMinute, suggestions: [Suggestion], chosen: [Slot]) {
  spec request = given.request

  require suggestions.size == chosen.size
  require every i, found in suggestions {
    given.position_of(found.first) == chosen[i].start
      and found.last.number() == found.first.number() + request.length - 1
  }

  claim is_left(first, suggestions, request)
    == slots.is_clear(given.position_of(first), chosen, request)
}

proof fn chosen_are_the_best(
  given: Given,
  scores: Scores,
  suggestions: [Suggestion],
  chosen: [Slot],
) {
  spec request = given.request
  spec length = request.length

  require given.has_scores(scores), given.show_all(suggestions, chosen, scores)
  require chosen.size <= request.wanted
  require every i, slot in chosen { slot.is_best_left(scores, chosen[..i], request) }
  require chosen.size == request.wanted or every other: Slot {
    if other.is_in(scores, length) { not slots.is_clear(other.start, chosen, request) }
  }

  claim given.are_the_best(suggestions)

  prove every i, found in suggestions {
    given.position_of(found.first) == chosen[i].start
      and found.last.number() == found.first.number() + length - 1
      and found.path == chosen[i].path
      and found.path < given.paths.size
      and chosen[i].band < given.bands.size
      and found.band == given.bands[chosen[i].band]
      and found.margin == chosen[i].margin
  }

  prove every i, found in suggestions {
    given.keeps(found.path, found.band, found.first, found.margin)
      and is_left(found.first, suggestions[..i], request)
  } by {
    own = Rival { path: found.path, band: chosen[i].band, first: found.first, margin: found.margin }
    worst_is_what_it_keeps(given, scores, own)
    left_is_clear(given, found.first, suggestions[..i], chosen[..i])
  }

  prove every turn in 0..min(suggestions.size + 1, request.wanted) {
    every rival: Rival {
      if given.allows(rival, suggestions[..turn]) {
        turn < suggestions.size and not rival.beats(suggestions[turn], given.bands)
      }
    }
  } by {
    prove given.margin_on(rival.path, given.bands[rival.band], rival.first) > unusable
    worst_is_what_it_keeps(given, scores, rival)
    left_is_clear(given, rival.first, suggestions[..turn], chosen[..turn])

    start = given.position_of(rival.first)
    margin = slots.worst_in(scores[rival.path][rival.band], start, length)
    other = Slot { path: rival.path, band: rival.band, start, margin }
    prove other.is_in(scores, length)
    prove turn < chosen.size and not other.is_better_than(chosen[turn])
  }
}

// Scores are only worked out for the trimmed range. These carry its rules over to the whole one.

proof fn trimming_keeps_a_margin(
  given: Given,
  trimmed: Given,
  path: Size,
  band: Band,
  at: UtcMinute,
) {
  require trimmed.is_trimmed_from(given)

  claim trimmed.margin_on(path, band, at) == given.margin_on(path, band, at)
}

proof fn trimming_keeps_a_slot(
  given: Given,
  trimmed: Given,
  path: Size,
  band: Band,
  first: UtcMinute,
  margin: Margin,
) {
  require trimmed.is_trimmed_from(given)

  claim trimmed.keeps(path, band, first, margin) == given.keeps(path, band, first, margin)

  prove every at: UtcMinute {
    trimmed.margin_on(path, band, at) == given.margin_on(path, band, at)
  } by {
    trimming_keeps_a_margin(given, trimmed, path, band, at)
  }

  // A slot's last minute has a margin, so it's on a day that's kept.
  if given.keeps(path, band, first, margin) {
    prove given.margin_on(path, band, first) > unusable
    last = utc_minute(given.readings, given.position_of(first) + given.request.length - 1)
    prove trimmed.margin_on(path, band, last) > unusable
  }
}

proof fn trimming_keeps_the_best(given: Given, trimmed: Given, suggestions: [Suggestion]) {
  require trimmed.is_trimmed_from(given), trimmed.are_the_best(suggestions)

  claim given.are_the_best(suggestions)

  // Waiting for the prover to look inside these takes a long search, which callers would repeat.
  unfold trimmed.are_the_best(suggestions)
  unfold given.are_the_best(suggestions)

  prove trimmed.bands == given.bands and trimmed.request == given.request

  prove every found in suggestions {
    given.keeps(found.path, found.band, found.first, found.margin)
  } by {
    trimming_keeps_a_slot(given, trimmed, found.path, found.band, found.first, found.margin)
  }

  prove every turn in 0..min(suggestions.size + 1, given.request.wanted) {
    every rival: Rival {
      if given.allows(rival, suggestions[..turn]) {
        turn < suggestions.size and not rival.beats(suggestions[turn], given.bands)
      }
    }
  } by {
    band = given.bands[rival.band]
    trimming_keeps_a_slot(given, trimmed, rival.path, band, rival.first, rival.margin)
    prove trimmed.allows(rival, suggestions[..turn])
  }
}

proof fn trimming_keeps_it_usable(given: Given, trimmed: Given, found: Suggestion) {
  require trimmed.is_trimmed_from(given), trimmed.can_use_all_of(found)

  claim given.can_use_all_of(found)
}

// What `suggest` finds in the trimmed range keeps the rules of the whole one.
proof fn trimming_loses_nothing(given: Given) {
  require are_consecutive(given.readings)

  claim if suggest(given.trimmed()) returns suggestions {
    given.are_the_best(suggestions) and every found in suggestions { given.can_use_all_of(found) }
  }

  trimmed = given.trimmed()
  if suggest(trimmed) returns suggestions {
    trimming_keeps_the_best(given, trimmed, suggestions)
    prove every found in suggestions { given.can_use_all_of(found) } by {
      trimming_keeps_it_usable(given, trimmed, found)
    }
  }
}

// The suggestions only depend on the days that have indices.
internal proof fn missing_days_change_nothing(a: Given, b: Given) {
  require are_consecutive(a.readings), are_consecutive(b.readings)
  require identical(a, Given { ..b, readings: a.readings })
  require trimming.have_the_same_indices(a.readings, b.readings)

  claim suggest(a.trimmed()) == suggest(b.trimmed())

  trimming.trim_alike(a.trimmed().readings, a.readings, b.trimmed().readings, b.readings)
}
