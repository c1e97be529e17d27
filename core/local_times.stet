// Minutes and openings on a clock that's a fixed offset from UTC.

import time { Date }
import ./openings { MinuteOfDay, Opening, UtcMinute, clock_text, minutes_per_day }
import ./operators { UtcOffset }

// One whole minute on a local clock. It prints as 2027-01-07 17:05.
pub data LocalMinute { date: Date, minute: MinuteOfDay }

pub LocalMinute is Shown {
  fn text(self) -> Text { "{@date} {@clock()}" }
}

// The time of day alone, as in 17:05.
pub fn LocalMinute.clock(self) -> Text { clock_text(@minute) }

// At this offset, the minute's local date would be before the year 0 or after 9999.
pub data BeyondCalendar { at: UtcMinute, offset: UtcOffset }

pub BeyondCalendar is Shown {
  fn text(self) -> Text {
    "with an offset of {@offset}, {@at} UTC is beyond the calendar"
  }
}

pub fn local_minute(at: UtcMinute, offset: UtcOffset) -> LocalMinute {
  minute = at.minute + offset
  date = at.date.plus_days(minute.floor_div(minutes_per_day))
    else fail BeyondCalendar { at, offset }
  LocalMinute { date, minute: minute.floor_mod(minutes_per_day) }
}

// An opening on a local clock, which includes both `first` and `last`. `utc` is the same opening as
// its forecast has it, for asking how long it is or whether it was cut off.
pub data LocalOpening { first: LocalMinute, last: LocalMinute, utc: Opening }

pub LocalOpening is Shown {
  fn text(self) -> Text { "{@first} to {@last}" }
}

pub fn local_opening(utc: Opening, offset: UtcOffset) -> LocalOpening {
  LocalOpening { first: local_minute(utc.first, offset), last: local_minute(utc.last, offset), utc }
}
