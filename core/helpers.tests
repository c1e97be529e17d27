import time { Date }
import ./globe { Place }
import ./openings { MinuteOfDay, UtcMinute }

pub const london = Place { latitude: 51.507, longitude: -0.128 }
pub const new_york = Place { latitude: 40.713, longitude: -74.006 }
pub const sydney = Place { latitude: -33.869, longitude: 151.209 }

pub fn day(date: Str) -> Date { Date.parse(date) else panic("that's a date") }

pub fn utc(date: Str, minute: MinuteOfDay) -> UtcMinute { UtcMinute { date: day(date), minute } }
