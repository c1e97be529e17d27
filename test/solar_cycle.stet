// Searches a whole solar cycle on every HF band, over paths with the most hops that one can have,
// and checks the answer through the package's public names. It's then listed by local days, which
// has to take under a second.

import bandwindow { Forecast, Indices, Place, RadioPath, UtcMinute, UtcOffset }
import time { Date }
import /tests/fixtures { london, rome }

const paris = Place { latitude: 48.857, longitude: 2.352 }

// The flux rises and falls over 11 years, storms recur every 27 days, and one day in 100 is
// missing.
fn indices_on(date: Date) -> Indices? {
  number = date.day_number()
  if number % 100 == 0 { return none }
  Indices { solar_flux: 70 + (number % 4000 - 2000).abs() / 12, a_index: 2 + number % 27 }
}

fn is_right(path: RadioPath, forecast: Forecast) -> Bool {
  forecast.days.all(day => {
    indices = indices_on(day.date) else return day.outlook is :missing
    :openings(openings) = day.outlook else return false

    // A different minute is tried each day.
    at = UtcMinute { date: day.date, minute: (day.date.day_number() * 37).floor_mod(1440) }
    limits = bandwindow.limits_at(path, indices, at)
    is_usable = limits.lowest <= forecast.band.frequency <= limits.optimum
    openings.any(opening => opening.has(at)) == is_usable
  })
}

fn are_local_days_right(forecasts: [Forecast], offset: UtcOffset) -> Bool {
  started = Clock.monotonic()
  listings = forecasts.map(forecast => forecast.local_days(offset))
  took = Clock.monotonic() - started
  Console.print("listed with an offset of {offset} in {took}")

  for i, days in listings {
    // Each opening is counted once, on the day that it starts.
    starting = days.flat_map(day => match day.outlook {
      :missing => []
      :openings(found) | :partial(found, _) => found.filter(each => each.first.date == day.date)
    })

    if days.size != 4019 or starting.map(each => each.utc) != forecasts[i].openings { return false }
  }

  took < 1s
}

fn is_cycle_right(path: RadioPath) -> Bool {
  first = Date { year: 2020, month: 1, day: 1 }
  last = Date { year: 2030, month: 12, day: 31 }
  forecasts = bandwindow.search(path, first, last, bandwindow.hf_bands, indices_on)

  openings = forecasts.sum(forecast => forecast.openings.size)
  Console.print("{path.hops()} hops, {forecasts[0].days.size} days, {openings} openings")
  is_whole = path.hops() == 12 and forecasts.all(forecast => forecast.days.size == 4018)
  is_whole
    and openings > 0
    and forecasts.all(forecast => is_right(path, forecast))
    and are_local_days_right(forecasts, -720)
    and are_local_days_right(forecasts, 840)
}

fn main() -> u8 {
  if [paris, rome].all(end => is_cycle_right(RadioPath(london, end, :long))) { 0 } else { 1 }
}
