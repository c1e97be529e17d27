// A program that uses the package. It searches four days from London to New York, with a table of
// indices that has a gap in it, and charts each band's openings hour by hour.

import bandwindow { Forecast, Indices, Opening, Place, RadioPath }
import time { Date }

const london = Place { latitude: 51.507, longitude: -0.128 }
const new_york = Place { latitude: 40.713, longitude: -74.006 }

fn main() {
  solar = Map.of_pairs([
    (january(7), Indices { solar_flux: 150, a_index: 5 }),
    (january(8), Indices { solar_flux: 165, a_index: 18 }),
    (january(10), Indices { solar_flux: 210, a_index: 7 }),
  ])

  path = RadioPath(london, new_york)
  forecasts =
    bandwindow.search(path, january(7), january(10), bandwindow.hf_bands, date => solar.get(date))

  Console.print("London to New York, {path.distance_km.to_fixed(0)} km in {path.hops()} hops")
  for i, day in forecasts[0].days {
    Console.print("\n{day.date}  0     6     12    18 UTC")
    for forecast in forecasts {
      line = match forecast.days[i].outlook {
        :missing => "no indices"
        :openings(openings) => "{chart(openings, day.date)}  {times(forecast, openings, day.date)}"
      }

      Console.print("{forecast.band.name.pad_start(10)}  {line}".trim_end())
    }
  }

  Console.print("\n(-1) and (+1) are the day before and the day after. A ? is where the data ends.")
}

fn january(day: Int) -> Date { Date.of(2027, 1, day) else panic("January has that day") }

// A # for each hour in which the band is open at half past.
fn chart(openings: [Opening], date: Date) -> Text {
  var hours = ""
  for hour in 0..24 {
    half_past = bandwindow.UtcMinute { date, minute: hour * 60 + 30 }
    hours.add(if openings.any(opening => opening.has(half_past)) { "#" } else { "." })
  }

  hours
}

fn times(forecast: Forecast, openings: [Opening], date: Date) -> Text {
  openings
    .map(opening => {
      first = clock(opening.first, date, forecast.may_start_earlier(opening))
      last = clock(opening.last, date, forecast.may_end_later(opening))
      "{first} to {last}"
    })
    .join(", ")
}

fn clock(at: bandwindow.UtcMinute, today: Date, is_cut_off: Bool) -> Text {
  var text = at.clock()
  days = time.days_between(today, at.date)
  if days != 0 {
    text.add(if days > 0 { "(+{days})" } else { "({days})" })
  }

  if is_cut_off { text.add("?") }
  text
}
