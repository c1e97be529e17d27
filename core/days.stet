// Lists a band's openings day by day.

import time { Date }
import ./minutes { UtcMinute }
import ./openings { Opening, are_sorted_and_apart, covers }
import ./readings { Reading }

// A day is `missing` if the lookup had no indices for it. Otherwise it has each opening that
// reaches into it, whole, so one that runs past midnight is under both days. With none, the band is
// closed.
pub type Outlook = missing | openings(List<Opening>)

pub data Day { date: Date, outlook: Outlook }

// Whether the minute with this number is on one of the days.
pub spec fn is_searched(days: [Day], number: Int) -> Bool {
  any day in days { day.date.day_number() == number.floor_div(24 * 60) }
}

// The same, on one that isn't missing.
pub spec fn is_known(days: [Day], number: Int) -> Bool {
  any day in days {
    day.outlook is not :missing and day.date.day_number() == number.floor_div(24 * 60)
  }
}

// Whether any of the opening's minutes is on this date.
pub spec fn reaches(opening: Opening, date: Date) -> Bool {
  opening.first.date.day_number() <= date.day_number() <= opening.last.date.day_number()
}

// The day is missing, or else lists just those of all the openings that reach it, in order.
pub spec fn Day.lists_its_share(self, all: [Opening]) -> Bool {
  if @outlook is :openings(listed) {
    are_sorted_and_apart(listed) and every opening: Opening {
      listed.has(opening) == (all.has(opening) and reaches(opening, @date))
    }
  }
}

pub fn day_of(reading: Reading, all: [Opening]) -> Day {
  proved require are_sorted_and_apart(all)

  claim result.date == reading.date and (result.outlook is :missing) == (reading.indices is none)
  claim result.lists_its_share(all)

  if reading.indices is none { return Day { date: reading.date, outlook: :missing } }

  today = reading.date.day_number()
  from = all.partition_point(opening => opening.last.date.day_number() < today)
  to = all.partition_point(opening => opening.first.date.day_number() <= today)
  Day { date: reading.date, outlook: :openings(copy all[from..to]) }
}

// If each open minute is on a known day, each opening's ends are, and none reaches a missing day.
pub proof fn openings_are_on_known_days(all: [Opening], days: [Day]) {
  require are_sorted_and_apart(all)
  require every i, day in days { day.date.day_number() == days[0].date.day_number() + i }
  require every at: UtcMinute {
    if covers(all, at) {
      any day in days { day.date == at.date and day.outlook is not :missing }
    }
  }

  claim every opening in all {
    is_known(days, opening.first.number()) and is_known(days, opening.last.number())
  }

  claim every day in days {
    if day.outlook is :missing {
      every opening in all { not reaches(opening, day.date) }
    }
  }

  // An opening covers its ends, and the start of any later day that it reaches.
  prove every opening in all { covers(all, opening.first) and covers(all, opening.last) }
  prove every day in days {
    every opening in all {
      if reaches(opening, day.date) and opening.first.date != day.date {
        opening.has(UtcMinute { date: day.date, minute: 0 })
          and covers(all, UtcMinute { date: day.date, minute: 0 })
      }
    }
  }
}
