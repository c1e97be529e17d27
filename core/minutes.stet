// Minutes of a day, and minutes of UTC.

import time { Date }

pub const minutes_per_day = 1440

// Minutes since midnight, on a UTC or a local clock, so 0 is 00:00 and 1439 is 23:59.
pub type MinuteOfDay = Int where 0 <= it < minutes_per_day

// One whole minute. It prints as 2027-01-07 22:05.
pub data UtcMinute { date: Date, minute: MinuteOfDay }

pub UtcMinute is Shown {
  fn text(self) -> Text { "{@date} {@clock()}" }
}

// The time of day alone, as in 22:05.
pub fn UtcMinute.clock(self) -> Text { clock_text(@minute) }

pub fn clock_text(minute: MinuteOfDay) -> Text {
  "{(minute / 60).zero_pad(2)}:{(minute % 60).zero_pad(2)}"
}

// Minutes since the start of 1970. Midnight is no special case in this count, which is why an
// opening runs straight through it.
pub fn UtcMinute.number(self) -> Int {
  // This ties `minutes_per_day` to the calendar, so other claims can rely on that constant.
  claim result * 60_000_000 == (@date.start_of_day() + @minute * 1m).micros()

  @date.day_number() * minutes_per_day + @minute
}
