// A listing by local days agrees with the search that it came from.

part of proved

// Nobody reading a local day takes a minute for closed when it has no indices or wasn't searched,
// misses an open minute, or is sent to one that isn't open.
pub proof fn a_local_day_shows_each_minute_truly(
  path: RadioPath,
  first: Date,
  last: Date,
  band: Band,
  solar: Map<Date, Indices>,
  offset: UtcOffset,
  local: LocalMinute,
  at: UtcMinute,
) {
  require local.number() == at.number() + offset

  claim if search_table(path, first, last, [band], solar) returns forecasts {
    if forecasts[0].local_days(offset) returns listed {
      every day in listed {
        if day.date == local.date {
          day.knows(local.minute) == (first <= at.date <= last and solar.has(at.date))
            and day.shows_open(local) == is_open_by_table(path, first, last, band, solar, at)
        }
      }
    }
  } by {
    if search_table(path, first, last, [band], solar) returns forecasts {
      if forecasts[0].local_days(offset) returns listed {
        prove every day in listed {
          if day.date == local.date {
            day.knows(local.minute) == is_known(forecasts[0].days, at.number())
              and day.shows_open(local) == covers(forecasts[0].openings, at)
          }
        } by {
          local_days.agrees_with_utc(
            day,
            forecasts[0].days,
            forecasts[0].openings,
            offset,
            local,
            at,
          )
        }
      }
    }
  }
}
