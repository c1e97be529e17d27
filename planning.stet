// Suggests the best times for a contact between two operators. Start with `plan`.

part of bandwindow

pub type Weekday = operators.Weekday
pub type LocalTime = operators.LocalTime
pub type FreeSpan = operators.FreeSpan
pub type UtcOffset = operators.UtcOffset
pub type Operator = operators.Operator

pub type ContactMinutes = slots.ContactMinutes
pub type GapMinutes = slots.GapMinutes
pub type SuggestionCount = slots.SuggestionCount
pub type Request = slots.Request

pub type Margin = margins.Margin

// The suggestions are in the order chosen. `missing` has the dates that the lookup had nothing for.
pub data Plan { suggestions: List<Suggestion>, missing: List<Date> }

pub data Suggestion {
  // The path's position in the list given, from 0.
  path: Size,
  band: Band,

  // The contact includes both of these minutes.
  first: UtcMinute,
  last: UtcMinute,

  // The margin of its worst minute.
  margin: Margin,

  // What each operator's clock says at `first`, in the order given.
  local_starts: [LocalTime; 2],

  // The whole run of minutes around it in which both are free, and its band is open on its path.
  stretch: Opening,

  // All the other slots with the same minutes, best first.
  backups: List<Backup>,
}

pub data Backup { path: Size, band: Band, margin: Margin }

// Suggests times from `first` through `last` when both operators are free and a band is open.
//
// The first suggestion has the highest margin, and each later one has the highest of those that
// keep the gap. Ties go to the earlier start, then the path given first, then the band given first.
// `lookup` is used as in `search`, and is asked once for each date however many paths there are.
pub fn plan<E>(
  paths: [RadioPath],
  first: Date,
  last: Date,
  bands: [Band],
  pair: [Operator; 2],
  request: Request,
  lookup: readonly fn(Date) -> Indices? fails E,
) -> Plan fails BackwardDates | E {
  claim succeeds == (first <= last and every date in first.through(last) { lookup(date) returns _ })

  // The missing dates are just those of the range that the lookup has nothing for, in order.
  claim if succeeds {
    (every date: Date {
      result.missing.has(date) == (first <= date <= last and lookup(date) is none)
    })
      and every j in 0..result.missing.size {
        every i in 0..j { result.missing[i] < result.missing[j] }
      }
  }

  claim if succeeds {
    readings = first.through(last).map(date => Reading { date, indices: lookup(date) })
    result.suggestions == suggest(paths, readings, bands, pair, request)
  }

  // The lookup is asked once for each date, in order.
  claim before ask(date) {
    date <= last and time.days_between(first, date) == ask.calls.size
  }

  claim if succeeds { ask.calls.size == time.days_between(first, last) + 1 }

  if last < first { fail BackwardDates { first, last } }
  readings = first.through(last).map(date => ask(date, lookup))

  prove every date: Date {
    if first <= date <= last {
      reading = readings[time.days_between(first, date)]
      reading.date == date and reading.indices == lookup(date)
    }
  }

  Plan {
    suggestions: suggest(paths, readings, bands, pair, request),
    missing: missing_of(readings),
  }
}

fn missing_of(readings: [Reading]) -> List<Date> {
  proved require scan.are_consecutive(readings)

  claim every date: Date {
    result.has(date) == readings.has(Reading { date, indices: none })
  }

  claim every j in 0..result.size {
    every i in 0..j { result[i] < result[j] }
  }

  readings.filter(reading => reading.indices is none).map(reading => reading.date)
}

fn suggest(
  paths: [RadioPath],
  readings: [Reading],
  bands: [Band],
  pair: [Operator; 2],
  request: Request,
) -> List<Suggestion> {
  spec all_scores = margins.scores_of(paths, readings, bands.map(band => band.frequency), pair)
  spec chosen = slots.choose(all_scores, readings.size * minutes_per_day, request)

  proved require scan.are_consecutive(readings)

  claim never panics except [ionosphere.to_megahertz, margins.score_of]
  claim terminates

  claim result.size == chosen.size
  claim every i, found in result {
    found.shows(chosen[i], all_scores, readings, bands, pair, request.length)
  }

  scores = margins.scores_of(paths, readings, bands.map(band => band.frequency), pair)
  slots.choose(scores, readings.size * minutes_per_day, request)
    .map(slot => suggestion_of(slot, scores, readings, bands, pair, request.length))
}

// The suggestion is this slot, with its local times, its whole stretch and all its backups.
spec fn Suggestion.shows(
  self,
  slot: Slot,
  scores: Scores,
  readings: [Reading],
  bands: [Band],
  pair: [Operator; 2],
  length: ContactMinutes,
) -> Bool {
  if readings.is_empty()
      or not slot.is_in(scores, length)
      or not margins.has_shape(scores, scores.size, bands.size, readings.size * minutes_per_day) {
    return false
  }

  origin = readings[0].date.day_number() * minutes_per_day
  row = scores[slot.path][slot.band]
  from = @stretch.first.number() - origin
  to = @stretch.last.number() - origin

  @path == slot.path
    and @band == bands[slot.band]
    and @margin == slot.margin
    and @first.number() == origin + slot.start
    and @last.number() == origin + slot.start + length - 1
    and @local_starts[0] == pair[0].local_time(@first)
    and @local_starts[1] == pair[1].local_time(@first)
    and 0 <= from <= slot.start
    and slot.start + length - 1 <= to < row.size
    and (every minute in from..=to { row[minute] != unusable })
    and (from == 0 or row[from - 1] == unusable)
    and (to == row.size - 1 or row[to + 1] == unusable)
    and @backups == backups_of(slot, scores, bands, length)
}

fn backups_of(slot: Slot, scores: Scores, bands: [Band], length: ContactMinutes) -> List<Backup> {
  proved require every rows in scores {
    rows.size == bands.size and every row in rows { slot.start + length <= row.size }
  }

  spec others = slots.slots_from(scores, slot.start, length).filter(other => other != slot)

  claim result.size == others.size
  claim every i, backup in result {
    others[i].is_in(scores, length)
      and others[i].start == slot.start
      and backup.path == others[i].path
      and backup.band == bands[others[i].band]
      and backup.margin == others[i].margin
  }

  slots.slots_from(scores, slot.start, length)
    .filter(other => other != slot)
    .map(other => Backup { path: other.path, band: bands[other.band], margin: other.margin })
}

fn suggestion_of(
  slot: Slot,
  scores: Scores,
  readings: [Reading],
  bands: [Band],
  pair: [Operator; 2],
  length: ContactMinutes,
) -> Suggestion {
  proved require scan.are_consecutive(readings), slot.is_in(scores, length)
  proved require margins.has_shape(scores, scores.size, bands.size, readings.size * minutes_per_day)

  claim result.shows(slot, scores, readings, bands, pair, length)

  first = utc_minute(readings, slot.start)
  (from, to) = slots.stretch_of(scores[slot.path][slot.band], slot.start)

  Suggestion {
    path: slot.path,
    band: bands[slot.band],
    first,
    last: utc_minute(readings, slot.start + length - 1),
    margin: slot.margin,
    local_starts: [pair[0].local_time(first), pair[1].local_time(first)],
    stretch: Opening { first: utc_minute(readings, from), last: utc_minute(readings, to) },
    backups: backups_of(slot, scores, bands, length),
  }
}
