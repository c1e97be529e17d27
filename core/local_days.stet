// Lists a band's openings by the days of a local clock.

import time { Date }
import ./days {
  Day, UnknownReason, are_consecutive, are_on_known_days, has_only_known_minutes, is_known,
  is_searched, why_unknown,
}
import ./local_times {
  LocalMinute, LocalOpening, UtcOffset, has_local_date, local_day_number, local_minute,
  local_opening,
}
import ./minutes { MinuteOfDay, UtcMinute, minutes_per_day }
import ./openings { Opening, are_sorted_and_apart, covers }

// A local day is `missing` if none of its minutes is known. If all are, it has the openings that
// reach into it, as a UTC day does, and with none the band is closed. It can also lie across two
// UTC days of which only one is known. Then it's `partial`, so that the rest doesn't look closed.
pub type LocalOutlook =
  | missing
  | openings(List<LocalOpening>)
  | partial(List<LocalOpening>, Unknown)

// The local minutes that nothing is known about, which include both `first` and `last`.
pub data Unknown { first: MinuteOfDay, last: MinuteOfDay, reason: UnknownReason }

pub data LocalDay { date: Date, outlook: LocalOutlook }

pub spec fn LocalDay.listed(self) -> [LocalOpening] {
  match @outlook {
    :missing => []
    :openings(found) | :partial(found, _) => found
  }
}

// Whether the day shows this minute as either open or closed.
pub spec fn LocalDay.knows(self, minute: MinuteOfDay) -> Bool {
  match @outlook {
    :missing => false
    :openings(_) => true
    :partial(_, unknown) => not (unknown.first <= minute <= unknown.last)
  }
}

pub spec fn LocalDay.shows_open(self, local: LocalMinute) -> Bool {
  any opening in @listed() {
    opening.first.number() <= local.number() <= opening.last.number()
  }
}

// The number of the UTC minute at which the day's clock shows this one.
pub spec fn LocalDay.utc_number(self, minute: MinuteOfDay, offset: UtcOffset) -> Int {
  LocalMinute { date: @date, minute }.number() - offset
}

// Whether any of the opening's minutes is on this local date.
pub spec fn reaches(opening: Opening, date: Date, offset: UtcOffset) -> Bool {
  local_day_number(opening.first.number(), offset)
    <= date.day_number()
    <= local_day_number(opening.last.number(), offset)
}

// These are just those of all the openings that reach the date, in order and in local time.
pub spec fn are_share_of(
  listed: [LocalOpening],
  all: [Opening],
  date: Date,
  offset: UtcOffset,
) -> Bool {
  (every local in listed {
    local.is_at(offset) and all.has(local.utc) and reaches(local.utc, date, offset)
  })
    and (every opening in all {
      if reaches(opening, date, offset) {
        any local in listed { local.utc == opening }
      }
    })
    and every j in 0..listed.size {
      every i in 0..j { listed[i].last.number() + 1 < listed[j].first.number() }
    }
}

// The day shows just the known minutes as known. A partial one has some of each kind, and gives the
// true reason.
pub spec fn LocalDay.shows_what_is_known(self, days: [Day], offset: UtcOffset) -> Bool {
  (every minute: MinuteOfDay {
    @knows(minute) == is_known(days, @utc_number(minute, offset))
  })
    and if @outlook is :partial(_, unknown) {
      @knows(0) != @knows(minutes_per_day - 1) and every minute: MinuteOfDay {
        if not @knows(minute) {
          (unknown.reason is :missing) == is_searched(days, @utc_number(minute, offset))
        }
      }
    }
}

// The local dates are just those on which a minute of the UTC days falls, once each and in order.
pub spec fn have_the_dates_of(listed: [LocalDay], days: [Day], offset: UtcOffset) -> Bool {
  (every at: UtcMinute {
    if is_searched(days, at.number()) {
      any day in listed {
        day.date.day_number() == local_day_number(at.number(), offset)
      }
    }
  })
    and every i, day in listed {
      day.date.day_number() == listed[0].date.day_number() + i
        and (is_searched(days, day.utc_number(0, offset))
          or is_searched(days, day.utc_number(minutes_per_day - 1, offset)))
    }
}

spec fn have_local_dates(all: [Opening], offset: UtcOffset) -> Bool {
  every opening in all {
    has_local_date(opening.first.number(), offset) and has_local_date(opening.last.number(), offset)
  }
}

// Takes a forecast's days and all of its openings.
pub fn list(days: [Day], all: [Opening], offset: UtcOffset) -> List<LocalDay> {
  proved require are_consecutive(days), are_sorted_and_apart(all)
  proved require are_on_known_days(all, days)

  claim succeeds == every at: UtcMinute {
    if is_searched(days, at.number()) { has_local_date(at.number(), offset) }
  }

  claim if succeeds { have_the_dates_of(result, days, offset) }
  claim if succeeds {
    every day in result { are_share_of(day.listed(), all, day.date, offset) }
  }

  claim if succeeds {
    every day in result { day.shows_what_is_known(days, offset) }
  }

  if days.is_empty() { return [] }

  start = UtcMinute { date: days[0].date, minute: 0 }
  end = UtcMinute { date: days[days.size - 1].date, minute: minutes_per_day - 1 }
  prove is_searched(days, start.number()) and is_searched(days, end.number())

  dates = local_minute(start, offset).date.through(local_minute(end, offset).date)
  listed = dates.map(date => day_of(date, days, all, offset))

  // A minute's local day is found by counting days.
  prove every at: UtcMinute {
    if is_searched(days, at.number()) {
      number = local_day_number(at.number(), offset)
      listed[number - dates[0].day_number()].date.day_number() == number
    }
  }

  listed
}

fn day_of(date: Date, days: [Day], all: [Opening], offset: UtcOffset) -> LocalDay {
  proved require are_consecutive(days), are_sorted_and_apart(all)
  proved require are_on_known_days(all, days)

  claim if have_local_dates(all, offset) { succeeds }
  claim if succeeds {
    result.date == date and result.shows_what_is_known(days, offset)
  }

  claim if succeeds { are_share_of(result.listed(), all, date, offset) }

  (start, end) = utc_span(date, offset)
  listed = openings_on(date, all, offset)

  // So a missing day hides no opening.
  prove every opening in all {
    if reaches(opening, date, offset) { is_known(days, start) or is_known(days, end) }
  } by {
    has_only_known_minutes(all, days, opening, start)
  }

  utc_midnight = offset.floor_mod(minutes_per_day)
  outlook: LocalOutlook = match (why_unknown(days, start), why_unknown(days, end)) {
    (none, none) => :openings(listed)
    (some(reason), none) => :partial(listed, Unknown { first: 0, last: utc_midnight - 1, reason })
    (none, some(reason)) =>
      :partial(listed, Unknown { first: utc_midnight, last: minutes_per_day - 1, reason })
    (some(_), some(_)) => :missing
  }

  LocalDay { date, outlook }
}

fn openings_on(date: Date, all: [Opening], offset: UtcOffset) -> List<LocalOpening> {
  proved require are_sorted_and_apart(all)

  claim if have_local_dates(all, offset) { succeeds }
  claim if succeeds { are_share_of(result, all, date, offset) }

  (start, end) = utc_span(date, offset)
  from = all.partition_point(opening => opening.last.number() < start)
  to = all.partition_point(opening => opening.first.number() <= end)
  listed = all[from..to].map(opening => local_opening(opening, offset))

  prove every i, opening in all {
    if reaches(opening, date, offset) { from <= i < to and listed[i - from].utc == opening }
  }

  listed
}

// The numbers of a local date's first and last UTC minutes. Either may be beyond the calendar.
fn utc_span(date: Date, offset: UtcOffset) -> (Int, Int) {
  start = date.day_number() * minutes_per_day - offset
  (start, start + minutes_per_day - 1)
}

// A minute of a local day is known, and is open, exactly if the same minute of UTC is.
pub proof fn agrees_with_utc(
  day: LocalDay,
  days: [Day],
  all: [Opening],
  offset: UtcOffset,
  local: LocalMinute,
  at: UtcMinute,
) {
  require day.shows_what_is_known(days, offset), are_share_of(day.listed(), all, day.date, offset)
  require local.number() == at.number() + offset

  claim if day.date == local.date { day.knows(local.minute) == is_known(days, at.number()) }
  claim if day.date == local.date { day.shows_open(local) == covers(all, at) }
}
