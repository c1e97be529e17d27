// Chooses the best slots for a contact. Minutes are counted from the start of the range.

import ./margins { Margin, Score, Scores, has_row_size, unusable }

pub type ContactMinutes = Int where 1 <= it <= 1440
pub type GapMinutes = Int where 0 <= it <= 10_080
pub type SuggestionCount = Int where 1 <= it <= 100

// How long a contact lasts, the fewest minutes between any two suggestions, and the most wanted.
pub data Request { length: ContactMinutes, gap: GapMinutes, wanted: SuggestionCount }

// A path and a band, by their positions, that are usable for the whole of a contact from `start`.
pub data Slot { path: Size, band: Size, start: Size, margin: Margin }

// The lowest score in `length` minutes from `start`, or `unusable` if the row lacks any of them.
pub spec fn worst_in(row: [Score], start: Int, length: Int) -> Int {
  claim unusable <= result <= 99
  claim if 0 <= start and 1 <= length and start + length <= row.size {
    (every minute in start..start + length { result <= row[minute] })
      and any minute in start..start + length { result == row[minute] }
  }

  if start < 0 or length < 1 or start + length > row.size { return unusable }
  if length == 1 { return row[start] }
  min(worst_in(row, start, length - 1), Int(row[start + length - 1]))
}

// The slot exists, and its margin is that of its worst minute.
pub spec fn Slot.is_in(self, scores: Scores, length: Int) -> Bool {
  @path < scores.size
    and @band < scores[@path].size
    and @start + length <= scores[@path][@band].size
    and @margin == worst_in(scores[@path][@band], @start, length)
}

pub spec fn Slot.is_better_than(self, other: Slot) -> Bool {
  if @margin != other.margin { return @margin > other.margin }
  if @start != other.start { return @start < other.start }
  if @path != other.path { return @path < other.path }
  @band < other.band
}

// Contacts from these two minutes don't overlap, and have at least the gap between them.
pub spec fn keep_the_gap(a: Int, b: Int, request: Request) -> Bool {
  last_of_earlier = min(a, b) + request.length - 1
  max(a, b) - last_of_earlier - 1 >= request.gap
}

pub spec fn is_clear(start: Int, earlier: [Slot], request: Request) -> Bool {
  every slot in earlier { keep_the_gap(start, slot.start, request) }
}

// The slot is left after the earlier ones, and no better one is.
pub spec fn Slot.is_best_left(self, scores: Scores, earlier: [Slot], request: Request) -> Bool {
  @is_in(scores, request.length) and is_clear(@start, earlier, request) and every other: Slot {
    if other.is_in(scores, request.length) and is_clear(other.start, earlier, request) {
      not other.is_better_than(self)
    }
  }
}

// The best slot, then the best that's far enough from it, and so on.
pub fn choose(scores: Scores, minutes: Size, request: Request) -> List<Slot> {
  proved require has_row_size(scores, minutes)

  claim result.size <= request.wanted
  claim every i, slot in result { slot.is_best_left(scores, result[..i], request) }

  // There are fewer than were wanted only if no slot is left.
  claim result.size == request.wanted or every other: Slot {
    if other.is_in(scores, request.length) { not is_clear(other.start, result, request) }
  }

  var left = best_by_start(scores, minutes, request.length), chosen = List<Slot>()
  spec best = left
  while chosen.size < request.wanted {
    // A start keeps its best margin until a slot that's too close to it is chosen.
    invariant every at, score in left {
      score == if is_clear(at, chosen, request) { best[at] } else { unusable }
    }

    start = left.find_max_by(score => score) else break
    if left[start] == unusable { break }

    slot = best_slot_from(scores, start, request.length)

    // It's the best slot from the earliest of the best starts that are left.
    prove slot.is_best_left(scores, chosen, request)
    chosen.push(slot)
    rule_out(edit left, start, request)
  }

  chosen
}

fn best_slot_from(scores: Scores, start: Size, length: ContactMinutes) -> Slot {
  proved require every rows in scores {
    every row in rows { start + length <= row.size }
  }

  proved require any rows in scores {
    any row in rows { worst_in(row, start, length) > unusable }
  }

  claim result.start == start and result.is_in(scores, length)
  claim every other: Slot {
    if other.start == start and other.is_in(scores, length) { not other.is_better_than(result) }
  }

  claim every rows in scores {
    every row in rows { worst_in(row, start, length) <= result.margin }
  }

  found = slots_from(scores, start, length)
  prove every path, rows in scores {
    every band, row in rows {
      margin = worst_in(row, start, length)
      if margin > unusable { found.has(Slot { path, band, start, margin }) }
    }
  }

  found[0]
}

// Marks each start that's too close to this one.
fn rule_out(edit left: List<Score>, start: Size, request: Request) {
  claim left.size == (old left).size
  claim every at, score in left {
    score == if keep_the_gap(at, start, request) { (old left)[at] } else { unusable }
  }

  spacing = request.length + request.gap
  for near in max(start - spacing + 1, 0)..min(start + spacing, left.size) { left[near] = unusable }
}

// No path and band beats this score from `start`, and one has it unless it's `unusable`.
spec fn is_best_from(score: Int, scores: [List<List<Score>>], start: Int, length: Int) -> Bool {
  (every rows in scores {
    every row in rows { worst_in(row, start, length) <= score }
  })
    and (score == unusable or any rows in scores {
      any row in rows { worst_in(row, start, length) == score }
    })
}

// For each minute that a contact could start in, the best margin of any path and band.
fn best_by_start(scores: Scores, minutes: Size, length: ContactMinutes) -> List<Score> {
  proved require has_row_size(scores, minutes)

  claim result.size == max(minutes - length + 1, 0)
  claim every start, score in result { is_best_from(score, scores, start, length) }

  if minutes < length { return [] }

  var best = List.filled(minutes - length + 1, unusable)
  for rows in scores {
    invariant best.size == minutes - length + 1

    spec before = best
    for band, row in rows {
      invariant every start, score in best {
        score >= before[start]
          and (every done in 0..band { worst_in(rows[done], start, length) <= score })
          and (score == before[start]
            or any done in 0..band { worst_in(rows[done], start, length) == score })
      }

      worst = worst_by_start(row, length)
      best = List.filled_by(best.size, start => max(best[start], worst[start]))
    }
  }

  best
}

// The worst score in each run of `length` minutes. Reading each run would be too slow for a long
// contact, so each pass joins pairs of shorter runs, which may overlap, and 11 passes make a day.
fn worst_by_start(row: [Score], length: ContactMinutes) -> List<Score> {
  proved require length <= row.size

  claim result.size == row.size - length + 1
  claim every start, score in result { score == worst_in(row, start, length) }

  var worst = copy row, width = 1
  while width < length {
    invariant 1 <= width <= length and worst.size == row.size - width + 1

    // Each entry stands for `width` minutes so far.
    invariant every start, score in worst { score == worst_in(row, start, width) }

    step = min(width, length - width)
    worst = List.filled_by(worst.size - step, start => min(worst[start], worst[start + step]))
    width += step
  }

  worst
}

// All the slots that start in this minute, best first.
fn slots_from(scores: Scores, start: Size, length: ContactMinutes) -> List<Slot> {
  proved require every rows in scores {
    every row in rows { start + length <= row.size }
  }

  claim every slot: Slot {
    result.has(slot) == (slot.start == start and slot.is_in(scores, length))
  }

  claim every j in 0..result.size {
    every i in 0..j { result[i].is_better_than(result[j]) }
  }

  var found = List<Slot>()
  for path, rows in scores {
    invariant every j in 0..found.size {
      every i in 0..j { found[i] != found[j] }
    }

    for band, row in rows {
      invariant every slot: Slot {
        found.has(slot)
          == (slot.start == start
            and slot.is_in(scores, length)
            and (slot.path < path or (slot.path == path and slot.band < band)))
      }

      if row[start..start + length].min() is some(margin) and margin != unusable {
        found.push(Slot { path, band, start, margin })
      }
    }
  }

  found.sorted_by(slot => (-slot.margin, slot.path, slot.band))
}

// All the other slots with the same minutes, best first.
pub fn backups_of(slot: Slot, scores: Scores, length: ContactMinutes) -> List<Slot> {
  proved require every rows in scores {
    every row in rows { slot.start + length <= row.size }
  }

  claim every other: Slot {
    result.has(other)
      == (other != slot and other.start == slot.start and other.is_in(scores, length))
  }

  claim every j in 0..result.size {
    every i in 0..j { result[i].is_better_than(result[j]) }
  }

  slots_from(scores, slot.start, length).filter(other => other != slot)
}

// The first and last minutes of the whole usable run that a slot is in.
pub fn stretch_of(row: [Score], start: Size) -> (Size, Size) {
  proved require start < row.size

  claim result.0 <= start <= result.1 < row.size
  claim every minute in result.0..=result.1 { minute == start or row[minute] != unusable }
  claim result.0 == 0 or row[result.0 - 1] == unusable
  claim result.1 == row.size - 1 or row[result.1 + 1] == unusable

  var first = start, last = start
  while first > 0 and row[first - 1] != unusable { first -= 1 }
  while last + 1 < row.size and row[last + 1] != unusable { last += 1 }
  (first, last)
}
