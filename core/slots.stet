// Chooses the best slots for a contact. Minutes are counted from the start of the range.

import ./margins { Margin, Score, Scores, unusable }

pub type ContactMinutes = Int where 1 <= it <= 1440
pub type GapMinutes = Int where 0 <= it <= 10_080
pub type SuggestionCount = Int where 1 <= it <= 100

// How long a contact lasts, the fewest minutes between any two suggestions, and the most wanted.
pub data Request { length: ContactMinutes, gap: GapMinutes, wanted: SuggestionCount }

// A path and a band, by their positions, that are usable for the whole of a contact from `start`.
pub data Slot { path: Size, band: Size, start: Size, margin: Margin }

// Every row of scores has this many minutes.
pub spec fn all_last(scores: Scores, minutes: Int) -> Bool {
  every rows in scores {
    every row in rows { row.size == minutes }
  }
}

// The best slot, then the best that's far enough from it, and so on.
pub fn choose(scores: Scores, minutes: Size, request: Request) -> List<Slot> {
  proved require all_last(scores, minutes)

  // Two slots are too close if their starts are fewer than this many minutes apart.
  spacing = request.length + request.gap

  var left = best_by_start(scores, minutes, request.length), chosen = List<Slot>()
  for _ in 0..request.wanted {
    start = left.find_max_by(score => score) else break
    if left[start] == unusable { break }

    chosen.push(slots_from(scores, start, request.length)[0])
    for near in max(start - spacing + 1, 0)..min(start + spacing, left.size) {
      left[near] = unusable
    }
  }

  chosen
}

// For each minute that a contact could start in, the best margin of any path and band.
fn best_by_start(scores: Scores, minutes: Size, length: ContactMinutes) -> List<Score> {
  proved require all_last(scores, minutes)

  if minutes < length { return [] }

  var best = List.filled(minutes - length + 1, unusable)
  for rows in scores {
    for row in rows {
      for start, score in worst_by_start(row, length) { best[start] = max(best[start], score) }
    }
  }

  best
}

// The worst score in each run of `length` minutes. Reading each run would be too slow for a long
// contact, so each pass joins pairs of shorter runs, which may overlap, and 11 passes make a day.
fn worst_by_start(row: [Score], length: ContactMinutes) -> List<Score> {
  proved require length <= row.size

  var worst = copy row, width = 1
  while width < length {
    step = min(width, length - width)
    worst = List.filled_by(worst.size - step, start => min(worst[start], worst[start + step]))
    width += step
  }

  worst
}

// All the slots that start in this minute, best first.
pub fn slots_from(scores: Scores, start: Size, length: ContactMinutes) -> List<Slot> {
  proved require every rows in scores {
    every row in rows { start + length <= row.size }
  }

  var found = List<Slot>()
  for path, rows in scores {
    for band, row in rows {
      if row[start..start + length].min() is some(margin) and margin != unusable {
        found.push(Slot { path, band, start, margin })
      }
    }
  }

  found.sorted_by(slot => (-slot.margin, slot.path, slot.band))
}

// The first and last minutes of the whole usable run that a slot is in.
pub fn stretch_of(row: [Score], start: Size) -> (Size, Size) {
  proved require start < row.size

  var first = start, last = start
  while first > 0 and row[first - 1] != unusable { first -= 1 }
  while last + 1 < row.size and row[last + 1] != unusable { last += 1 }
  (first, last)
}
