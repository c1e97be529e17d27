// Lists a band's openings day by day, and says which minutes those days know about.

import time { Date }
import ./minutes { UtcMinute, minutes_per_day }
import ./openings { Opening, are_sorted_and_apart, covers }
import ./readings { Reading }

// A day is `missing` if the lookup had no indices for it. Otherwise it has each opening that
// reaches into it, whole, so one that runs past midnight is under both days. With none, the band is
// closed.
pub type Outlook = missing | openings(List<Opening>)

pub data Day { date: Date, outlook: Outlook }

// Each date is the day after the one before.
pub spec fn are_consecutive(days: [Day]) -> Bool {
  every i, day in days { day.date.day_number() == days[0].date.day_number() + i }
}

// Whether the minute with this number is on one of the days.
pub spec fn is_searched(days: [Day], number: Int) -> Bool {
  any day in days { day.date.day_number() == number.floor_div(minutes_per_day) }
}

// The same, on one that isn't missing.
pub spec fn is_known(days: [Day], number: Int) -> Bool {
  any day in days {
    day.outlook is not :missing and day.date.day_number() == number.floor_div(minutes_per_day)
  }
}

// A minute's UTC day is missing, or is outside the range.
pub type UnknownReason = missing | not_searched

// Returns none if the minute with this number is known. It may be beyond the calendar.
pub fn why_unknown(days: [Day], number: Int) -> UnknownReason? {
  proved require are_consecutive(days)

  claim (result is none) == is_known(days, number)
  claim (result is some(:not_searched)) == not is_searched(days, number)

  first = days.first() else return :not_searched
  position = number.floor_div(minutes_per_day) - first.date.day_number()
  day = days.get(position) else return :not_searched
  if day.outlook is :missing { :missing } else { none }
}

// Whether any of the opening's minutes is on this date.
pub spec fn reaches(opening: Opening, date: Date) -> Bool {
  opening.first.date.day_number() <= date.day_number() <= opening.last.date.day_number()
}

// No opening starts or ends on a day that nothing is known about, or runs through a missing one.
pub spec fn are_on_known_days(all: [Opening], days: [Day]) -> Bool {
  every opening in all {
    is_known(days, opening.first.number())
      and is_known(days, opening.last.number())
      and every day in days {
        if day.outlook is :missing { not reaches(opening, day.date) }
      }
  }
}

// The day is missing, or else lists just those of all the openings that reach it, in order.
pub spec fn Day.lists_its_share(self, all: [Opening]) -> Bool {
  if @outlook is :openings(listed) {
    are_sorted_and_apart(listed) and every opening: Opening {
      listed.has(opening) == (all.has(opening) and reaches(opening, @date))
    }
  }
}

pub fn day_of(reading: Reading, all: [Opening]) -> Day {
  proved require are_sorted_and_apart(all)

  claim result.date == reading.date and (result.outlook is :missing) == (reading.indices is none)
  claim result.lists_its_share(all)

  if reading.indices is none { return Day { date: reading.date, outlook: :missing } }

  today = reading.date.day_number()
  from = all.partition_point(opening => opening.last.date.day_number() < today)
  to = all.partition_point(opening => opening.first.date.day_number() <= today)
  Day { date: reading.date, outlook: :openings(copy all[from..to]) }
}

// If each open minute is on a known day, so is each whole opening.
pub proof fn openings_are_on_known_days(all: [Opening], days: [Day]) {
  require are_sorted_and_apart(all), are_consecutive(days)
  require every at: UtcMinute {
    if covers(all, at) {
      any day in days { day.date == at.date and day.outlook is not :missing }
    }
  }

  claim are_on_known_days(all, days)

  // An opening covers its ends, and the start of any later day that it reaches.
  prove every opening in all { covers(all, opening.first) and covers(all, opening.last) }
  prove every day in days {
    every opening in all {
      if reaches(opening, day.date) and opening.first.date != day.date {
        opening.has(UtcMinute { date: day.date, minute: 0 })
          and covers(all, UtcMinute { date: day.date, minute: 0 })
      }
    }
  }
}

// The same the other way round, for one minute of one opening.
pub proof fn has_only_known_minutes(all: [Opening], days: [Day], opening: Opening, number: Int) {
  require are_consecutive(days), are_on_known_days(all, days), all.has(opening)

  claim if opening.first.number() <= number <= opening.last.number() { is_known(days, number) }

  if opening.first.number() <= number <= opening.last.number() {
    position = number.floor_div(minutes_per_day) - days[0].date.day_number()
    prove days[position].outlook is not :missing
  }
}
