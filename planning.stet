// Suggests the best times for a contact between two operators. Start with `plan`.

part of bandwindow

pub type Weekday = operators.Weekday
pub type LocalTime = operators.LocalTime
pub type FreeSpan = operators.FreeSpan
pub type UtcOffset = operators.UtcOffset
pub type Operator = operators.Operator

pub type ContactMinutes = slots.ContactMinutes
pub type GapMinutes = slots.GapMinutes
pub type SuggestionCount = slots.SuggestionCount
pub type Request = slots.Request

pub type Margin = margins.Margin

// The suggestions are in the order chosen. `missing` has the dates that the lookup had nothing for.
pub data Plan { suggestions: List<Suggestion>, missing: List<Date> }

pub data Suggestion {
  // The path's position in the list given, from 0.
  path: Size,
  band: Band,

  // The contact includes both of these minutes.
  first: UtcMinute,
  last: UtcMinute,

  // The margin of its worst minute.
  margin: Margin,

  // What each operator's clock says at `first`, in the order given.
  local_starts: [LocalTime; 2],

  // The whole run of minutes around it in which both are free, and its band is open on its path.
  stretch: Opening,

  // All the other slots with the same minutes, best first.
  backups: List<Backup>,
}

pub data Backup { path: Size, band: Band, margin: Margin }

// Suggests times from `first` through `last` when both operators are free and a band is open.
//
// The first suggestion has the highest margin, and each later one has the highest of those that
// keep the gap. Ties go to the earlier start, then the path given first, then the band given first.
// `lookup` is used as in `search`, and is asked once for each date however many paths there are.
pub fn plan<E>(
  paths: [RadioPath],
  first: Date,
  last: Date,
  bands: [Band],
  pair: [Operator; 2],
  request: Request,
  lookup: readonly fn(Date) -> Indices? fails E,
) -> Plan fails BackwardDates | E {
  if last < first { fail BackwardDates { first, last } }
  readings = first.through(last).map(date => ask(date, lookup))

  Plan {
    suggestions: suggest(paths, readings, bands, pair, request),
    missing: readings.filter(reading => reading.indices is none).map(reading => reading.date),
  }
}

fn suggest(
  paths: [RadioPath],
  readings: [Reading],
  bands: [Band],
  pair: [Operator; 2],
  request: Request,
) -> List<Suggestion> {
  proved require scan.are_consecutive(readings)

  scores = margins.scores_of(paths, readings, bands.map(band => band.frequency), pair)
  slots.choose(scores, readings.size * minutes_per_day, request)
    .map(slot => suggestion_of(slot, scores, readings, bands, pair, request.length))
}

fn suggestion_of(
  slot: Slot,
  scores: Scores,
  readings: [Reading],
  bands: [Band],
  pair: [Operator; 2],
  length: ContactMinutes,
) -> Suggestion {
  proved require scan.are_consecutive(readings), slot.is_in(scores, length)
  proved require margins.has_shape(scores, scores.size, bands.size, readings.size * minutes_per_day)

  first = utc_minute(readings, slot.start)
  (from, to) = slots.stretch_of(scores[slot.path][slot.band], slot.start)
  others = slots.slots_from(scores, slot.start, length).filter(other => other != slot)

  Suggestion {
    path: slot.path,
    band: bands[slot.band],
    first,
    last: utc_minute(readings, slot.start + length - 1),
    margin: slot.margin,
    local_starts: [pair[0].local_time(first), pair[1].local_time(first)],
    stretch: Opening { first: utc_minute(readings, from), last: utc_minute(readings, to) },
    backups: others.map(other => Backup {
      path: other.path,
      band: bands[other.band],
      margin: other.margin,
    }),
  }
}
