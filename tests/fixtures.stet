// The places, indices and operators that the tests and scripts share.
//
// It only uses the package's public names, so a test that imports it still sees what a caller sees.
// It isn't a .tests file, because the scripts in test/ couldn't import one. So its functions
// take a Text, since `stet test --thorough` would take a Str for outside input, and damage it.

import bandwindow {
  FreeSpan, Indices, MinuteOfDay, Operator, Place, RadioPath, UtcMinute, UtcOffset, Weekday,
}
import time { Date }

pub const london = Place { latitude: 51.507, longitude: -0.128 }
pub const new_york = Place { latitude: 40.713, longitude: -74.006 }
pub const sydney = Place { latitude: -33.869, longitude: 151.209 }
pub const delhi = Place { latitude: 28.614, longitude: 77.209 }

// The long route from London is still gaining its last hop, which makes it the costliest kind.
pub const rome = Place { latitude: 41.903, longitude: 12.496 }

pub fn atlantic() -> RadioPath { RadioPath(london, new_york) }

pub const quiet = Indices { solar_flux: 150, a_index: 7 }
pub const quieter = Indices { solar_flux: 150, a_index: 5 }

// The range of a band's frequency, for a test to draw from.
pub type Kilohertz = Int where 1400 <= it <= 30_000

// The failure of a lookup that can't read its table.
pub data Unreadable { date: Date }

pub fn day(date: Text) -> Date { Date.parse(date) else panic("that's a date") }

// A date in January 2027. The 8th is a Friday.
pub fn january(number: time.Day) -> Date { Date { year: 2027, month: 1, day: number } }

pub fn utc(date: Text, minute: MinuteOfDay) -> UtcMinute { UtcMinute { date: day(date), minute } }

// A span's ends are written as on a clock, as in "19:30".
pub fn span(weekday: Weekday, first: Text, last: Text) -> FreeSpan {
  FreeSpan { weekday, first: minute_of(first), last: minute_of(last) }
}

pub fn free_daily(offset: UtcOffset, first: Text, last: Text) -> Operator {
  Operator { offset, free: Weekday.all.map(weekday => span(weekday, first, last)) }
}

pub fn always_free(offset: UtcOffset) -> Operator { free_daily(offset, "00:00", "23:59") }

// The operators in README.md's plan, who are in London and New York.
pub fn readme_pair() -> [Operator; 2] {
  in_london = [span(:friday, "19:00", "22:59"), span(:saturday, "09:00", "17:59")]
  in_new_york = [span(:friday, "17:00", "21:59"), span(:saturday, "08:00", "11:59")]
  [
    Operator { offset: 0, free: in_london.list() },
    Operator { offset: -300, free: in_new_york.list() },
  ]
}

fn minute_of(clock: Str) -> MinuteOfDay {
  parsed = time.TimeOfDay.parse(clock) else panic("that's a time")
  Int(parsed.hour) * 60 + parsed.minute
}
