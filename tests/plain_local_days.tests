// Compares local days with a slow version that reads the clock in every minute.

import bandwindow {
  Band, Forecast, Indices, LocalDay, LocalMinute, LocalOpening, LocalOutlook, Megahertz, Place,
  RadioPath, Route, Unknown, UnknownReason, UtcMinute, UtcOffset,
}
import time { Date }
import ./fixtures { Kilohertz }

fn on_clock(at: UtcMinute, offset: UtcOffset) -> LocalMinute {
  shifted = at.date.start_of_day() + (at.minute + offset) * 1m
  clock = time.time_of_day(shifted)
  LocalMinute { date: time.date(shifted), minute: Int(clock.hour) * 60 + clock.minute }
}

// Why each of a local date's minutes isn't known, and the openings that have one of them.
data Marks { unknown: List<UnknownReason?>, openings: List<LocalOpening> }

fn plain_local_days(forecast: Forecast, offset: UtcOffset) -> List<LocalDay> {
  var by_date = Map<Date, Marks>()
  for day in forecast.days {
    for minute in 0..24 * 60 {
      at = UtcMinute { date: day.date, minute }
      local = on_clock(at, offset)
      edit marks = by_date.get_or_insert_by(local.date, () => Marks {
        unknown: List.filled(24 * 60, some(UnknownReason.not_searched)),
        openings: [],
      })

      marks.unknown[local.minute] = if day.outlook is :missing { :missing } else { none }
      for utc in forecast.openings.filter(opening => opening.has(at)) {
        first = on_clock(utc.first, offset)
        _ = marks.openings.push_unique(LocalOpening {
          first,
          last: on_clock(utc.last, offset),
          utc,
        })
      }
    }
  }

  by_date.map((date, marks) => LocalDay { date, outlook: plain_outlook(marks) })
}

fn plain_outlook(marks: Marks) -> LocalOutlook {
  if marks.unknown.all(why => why is not none) { return :missing }
  first = marks.unknown.find_where(why => why is not none) else return :openings(marks.openings)
  last = marks.unknown.find_last_where(why => why is not none) else panic("there's a first")
  reason = marks.unknown[first] else panic("that minute is unknown")
  :partial(marks.openings, Unknown { first, last, reason })
}

type FewDays = List<u8?> where 1 <= it.size <= 4

test "local days agree with reading the clock in every minute" (
  from: Place,
  to: Place,
  route: Route,
  days_from_1970: i16,
  fluxes: FewDays,
  kilohertz: Kilohertz,
  drawn_offset: UtcOffset,
) {
  path = RadioPath(from, to, route) catch _ { return }
  first = Date.from_day_number(days_from_1970)
  last = Date.from_day_number(Int(days_from_1970) + fluxes.size - 1)
  bands = [
    Band { name: "80 m", frequency: 3.6 },
    Band { name: "any", frequency: Megahertz.units(kilohertz) },
  ]

  forecasts = bandwindow.search(path, first, last, bands, date => {
    Indices { solar_flux: 64 + Int(try fluxes[time.days_between(first, date)]), a_index: 7 }
  })

  for forecast in forecasts {
    for offset in [drawn_offset] + offsets_to_midnight(forecast) {
      expect forecast.local_days(offset) == plain_local_days(forecast, offset)
    }
  }
}

// A drawn offset rarely puts an end of an opening at 23:59 or 00:00, so these do.
fn offsets_to_midnight(forecast: Forecast) -> List<UtcOffset> {
  opening = forecast.openings.get(forecast.openings.size / 2) else return []
  [opening.first.minute, opening.last.minute]
    .flat_map(minute => copy [-1 - minute, -minute, 1439 - minute, 1440 - minute][..])
    .filter_map(offset => UtcOffset.of(offset))
}
