// Lists a band's openings by the days of a local clock.

import time { Date }
import ./days { Day }
import ./local_times { LocalOpening, local_minute, local_opening }
import ./openings { MinuteOfDay, Opening, UtcMinute, minutes_per_day }
import ./operators { UtcOffset }

// A local day is `missing` if none of its minutes is known. If all are, it has the openings that
// reach into it, as a UTC day does, and with none the band is closed. It can also lie across two
// UTC days of which only one is known. Then it's `partial`, so that the rest doesn't look closed.
pub type LocalOutlook =
  | missing
  | openings(List<LocalOpening>)
  | partial(List<LocalOpening>, Unknown)

// The local minutes that nothing is known about, which include both `first` and `last`.
pub data Unknown { first: MinuteOfDay, last: MinuteOfDay, reason: UnknownReason }

// Their UTC day is missing, or is outside the range.
pub type UnknownReason = missing | not_searched

pub data LocalDay { date: Date, outlook: LocalOutlook }

// Takes a forecast's days and all of its openings.
pub fn list(days: [Day], all: [Opening], offset: UtcOffset) -> List<LocalDay> {
  if days.is_empty() { return [] }

  first = local_minute(UtcMinute { date: days[0].date, minute: 0 }, offset)
  last =
    local_minute(UtcMinute { date: days[days.size - 1].date, minute: minutes_per_day - 1 }, offset)
  first.date.through(last.date).map(date => day_of(date, days, all, offset))
}

fn day_of(date: Date, days: [Day], all: [Opening], offset: UtcOffset) -> LocalDay {
  // These are numbers and not UtcMinutes, since one may be beyond the calendar.
  start = date.day_number() * minutes_per_day - offset
  end = start + minutes_per_day - 1

  from = all.partition_point(opening => opening.last.number() < start)
  to = all.partition_point(opening => opening.first.number() <= end)
  listed = all[from..to].map(opening => local_opening(opening, offset))

  utc_midnight = offset.floor_mod(minutes_per_day)
  outlook: LocalOutlook = match (why_unknown(days, start), why_unknown(days, end)) {
    (none, none) => :openings(listed)
    (some(reason), none) => :partial(listed, Unknown { first: 0, last: utc_midnight - 1, reason })
    (none, some(reason)) =>
      :partial(listed, Unknown { first: utc_midnight, last: minutes_per_day - 1, reason })
    (some(_), some(_)) => :missing
  }

  LocalDay { date, outlook }
}

// Returns none if the UTC minute with this number is known.
fn why_unknown(days: [Day], number: Int) -> UnknownReason? {
  position = number.floor_div(minutes_per_day) - days[0].date.day_number()
  day = days.get(position) else return :not_searched
  if day.outlook is :missing { :missing } else { none }
}
