import time { Date }
import ./globe { Place }
import ./openings { MinuteOfDay, UtcMinute }
import ./operators { FreeSpan, Operator, UtcOffset, Weekday }

pub const london = Place { latitude: 51.507, longitude: -0.128 }
pub const new_york = Place { latitude: 40.713, longitude: -74.006 }
pub const sydney = Place { latitude: -33.869, longitude: 151.209 }

pub fn day(date: Str) -> Date { Date.parse(date) else panic("that's a date") }

pub fn utc(date: Str, minute: MinuteOfDay) -> UtcMinute { UtcMinute { date: day(date), minute } }

pub fn free_daily(offset: UtcOffset, first: MinuteOfDay, last: MinuteOfDay) -> Operator {
  Operator { offset, free: Weekday.all.map(weekday => FreeSpan { weekday, first, last }) }
}

pub fn always_free(offset: UtcOffset) -> Operator { free_daily(offset, 0, 1439) }
