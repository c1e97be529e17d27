// Times, minutes and openings on a clock that's a fixed offset from UTC.

import time { Date }
import ./minutes { MinuteOfDay, UtcMinute, clock_text, minutes_per_day }
import ./openings { Opening }

// The minutes by which a clock is ahead of UTC, so New York's is -300 in winter.
pub type UtcOffset = Int where -720 <= it <= 840

pub table Weekday | title: Str {
  monday          | "Monday"
  tuesday         | "Tuesday"
  wednesday       | "Wednesday"
  thursday        | "Thursday"
  friday          | "Friday"
  saturday        | "Saturday"
  sunday          | "Sunday"
}

// A weekday and a time on a local clock, with no date. It prints as Friday 17:00.
pub data LocalTime { weekday: Weekday, minute: MinuteOfDay }

pub LocalTime is Shown {
  fn text(self) -> Text { "{@weekday.title} {clock_text(@minute)}" }
}

// One whole minute on a local clock. It prints as 2027-01-07 17:05.
pub data LocalMinute { date: Date, minute: MinuteOfDay }

pub LocalMinute is Shown {
  fn text(self) -> Text { "{@date} {@clock()}" }
}

// The time of day alone, as in 17:05.
pub fn LocalMinute.clock(self) -> Text { clock_text(@minute) }

// Minutes since the start of 1970 on the same clock, as `UtcMinute.number` is for UTC.
pub spec fn LocalMinute.number(self) -> Int { @date.day_number() * minutes_per_day + @minute }

// The day number of the local date at the UTC minute with this number.
pub spec fn local_day_number(utc: Int, offset: UtcOffset) -> Int {
  (utc + offset).floor_div(minutes_per_day)
}

pub spec fn has_local_date(utc: Int, offset: UtcOffset) -> Bool {
  Date { year: 0, month: 1, day: 1 }.day_number()
    <= local_day_number(utc, offset)
    <= Date { year: 9999, month: 12, day: 31 }.day_number()
}

// At this offset, the minute's local date would be before the year 0 or after 9999.
pub data BeyondCalendar { at: UtcMinute, offset: UtcOffset }

pub BeyondCalendar is Shown {
  fn text(self) -> Text {
    "with an offset of {@offset}, {@at} UTC is beyond the calendar"
  }
}

pub fn local_minute(at: UtcMinute, offset: UtcOffset) -> LocalMinute {
  claim succeeds == has_local_date(at.number(), offset)
  claim if succeeds { result.number() == at.number() + offset }

  // The same by the calendar, which the count of minutes is no part of.
  claim if succeeds {
    result.date.start_of_day() + result.minute * 1m
      == at.date.start_of_day() + at.minute * 1m + offset * 1m
  }

  minute = at.minute + offset
  date = at.date.plus_days(minute.floor_div(minutes_per_day))
    else fail BeyondCalendar { at, offset }
  LocalMinute { date, minute: minute.floor_mod(minutes_per_day) }
}

// An opening on a local clock, which includes both `first` and `last`. `utc` is the same opening as
// its forecast has it, for asking how long it is or whether it was cut off.
pub data LocalOpening { first: LocalMinute, last: LocalMinute, utc: Opening }

pub LocalOpening is Shown {
  fn text(self) -> Text { "{@first} to {@last}" }
}

// Its local times are its UTC times plus the offset.
pub spec fn LocalOpening.is_at(self, offset: UtcOffset) -> Bool {
  @first.number() == @utc.first.number() + offset and @last.number() == @utc.last.number() + offset
}

pub fn local_opening(utc: Opening, offset: UtcOffset) -> LocalOpening {
  claim succeeds
    == (has_local_date(utc.first.number(), offset) and has_local_date(utc.last.number(), offset))
  claim if succeeds { result.utc == utc and result.is_at(offset) }

  LocalOpening { first: local_minute(utc.first, offset), last: local_minute(utc.last, offset), utc }
}
