// The terms that a plan's claims are written in, so read these to see what those promise. None of
// this runs.

part of bandwindow

// A band on a path, by its position, in one minute.
internal data Offer { path: Size, band: Band, at: UtcMinute }

// Whether the suggestion, its stretch or one of its backups has this.
internal spec fn Suggestion.offers(self, offer: Offer) -> Bool {
  is_during = @first.number() <= offer.at.number() <= @last.number()
  (@path == offer.path and @band == offer.band and (is_during or @stretch.has(offer.at)))
    or (is_during
      and any backup in @backups { backup.path == offer.path and backup.band == offer.band })
}

spec fn Given.can_use_all_of(self, found: Suggestion) -> Bool {
  opaque
  every offer: Offer {
    if found.offers(offer) {
      are_free(@pair, offer.at)
        and offer.path < @paths.size
        and is_open(@paths[offer.path], @readings, offer.at, offer.band.frequency)
    }
  }
}

// The margin in a minute, by its own date's indices. It's `unusable` outside the range.
spec fn Given.margin_on(self, path: Size, band: Band, at: UtcMinute) -> Int {
  radio_path = @paths.get(path) else return unusable
  first = @readings.first() else return unusable
  reading = @readings.get(at.date.day_number() - first.date.day_number()) else return unusable
  margin_at(radio_path, band.frequency, reading.indices, at, are_free(@pair, at))
}

// All the minutes of a contact from `first` are in the range, and have at least this margin.
spec fn Given.keeps(self, path: Size, band: Band, first: UtcMinute, margin: Margin) -> Bool {
  end = first.number() + @request.length
  @readings.last() is some(final)
    and end <= (final.date.day_number() + 1) * minutes_per_day
    and every at: UtcMinute {
      if first.number() <= at.number() < end { @margin_on(path, band, at) >= margin }
    }
}

// A contact from `first` would have at least the gap between it and each earlier suggestion.
spec fn is_left(first: UtcMinute, earlier: [Suggestion], request: Request) -> Bool {
  last = first.number() + request.length - 1
  every other in earlier {
    first.number() - other.last.number() > request.gap or other.first.number() - last > request.gap
  }
}

// Another contact that might have been suggested. Its path and band are positions.
data Rival { path: Size, band: Size, first: UtcMinute, margin: Margin }

spec fn Given.allows(self, rival: Rival, earlier: [Suggestion]) -> Bool {
  rival.band < @bands.size
    and @keeps(rival.path, @bands[rival.band], rival.first, rival.margin)
    and is_left(rival.first, earlier, @request)
}

spec fn Rival.beats(self, found: Suggestion, bands: [Band]) -> Bool {
  if @margin != found.margin { return @margin > found.margin }
  if @first != found.first { return @first.number() < found.first.number() }
  if @path != found.path { return @path < found.path }
  every i, band in bands { i > @band or band != found.band }
}

// Each suggestion keeps its margin and the gap, and no rival that was left at its turn is better.
// If there are fewer than were wanted, no rival is left at all.
spec fn Given.are_the_best(self, suggestions: [Suggestion]) -> Bool {
  opaque
  suggestions.size <= @request.wanted
    and (every i, found in suggestions {
      @bands.has(found.band)
        and found.last.number() - found.first.number() + 1 == @request.length
        and @keeps(found.path, found.band, found.first, found.margin)
        and is_left(found.first, suggestions[..i], @request)
    })
    and every turn in 0..min(suggestions.size + 1, @request.wanted) {
      every rival: Rival {
        if @allows(rival, suggestions[..turn]) {
          turn < suggestions.size and not rival.beats(suggestions[turn], @bands)
        }
      }
    }
}

// It only differs from `given` in leaving off the missing days at each end.
spec fn Given.is_trimmed_from(self, given: Given) -> Bool {
  opaque
  identical(self, Given { ..given, readings: @readings })
    and are_consecutive(given.readings)
    and trimming.is_trimmed_from(@readings, given.readings)
}

// The table has each path's and band's margin in each minute of the range.
spec fn Given.has_scores(self, scores: Scores) -> Bool {
  are_consecutive(@readings)
    and scores.size == @paths.size
    and margins.has_row_size(scores, @readings.size * minutes_per_day)
    and every path, rows in scores {
      rows.size == @bands.size and every band, row in rows {
        margins.is_row_of(row, @paths[path], @bands[band].frequency, @pair, @readings)
      }
    }
}

// A minute's position in a row of scores. With no days, every minute is before the row's start.
spec fn Given.position_of(self, at: UtcMinute) -> Int {
  first = @readings.first() else return -1
  at.number() - first.date.day_number() * minutes_per_day
}

// The suggestion is this slot, with its local times, its whole stretch and all its backups.
spec fn Given.shows(self, found: Suggestion, slot: Slot, scores: Scores) -> Bool {
  length = @request.length
  if not @has_scores(scores) or not slot.is_in(scores, length) { return false }

  row = scores[slot.path][slot.band]
  from = @position_of(found.stretch.first)
  to = @position_of(found.stretch.last)
  others = slots.backups_of(slot, scores, length)

  found.path == slot.path
    and found.band == @bands[slot.band]
    and found.margin == slot.margin
    and @position_of(found.first) == slot.start
    and @position_of(found.last) == slot.start + length - 1
    and found.local_starts[0] == @pair[0].local_time(found.first)
    and found.local_starts[1] == @pair[1].local_time(found.first)
    and 0 <= from <= slot.start
    and slot.start + length - 1 <= to < row.size
    and (every minute in from..=to { row[minute] != unusable })
    and (from == 0 or row[from - 1] == unusable)
    and (to == row.size - 1 or row[to + 1] == unusable)
    and found.backups.size == others.size
    and every i, other in others {
      other.is_in(scores, length)
        and other.start == slot.start
        and found.backups[i]
          == Backup { path: other.path, band: @bands[other.band], margin: other.margin }
    }
}

spec fn Given.show_all(self, suggestions: [Suggestion], chosen: [Slot], scores: Scores) -> Bool {
  suggestions.size == chosen.size
    and every i, found in suggestions { @shows(found, chosen[i], scores) }
}
