// Before it shows how to use the package, README.md has to warn of open bands that the model shows
// as closed. This works out its examples, so that they stay true if the model changes.

import bandwindow { Band, Indices, Megahertz, Opening, Place, RadioPath, SolarFlux }
import io
import time { Date }
import /tests/fixtures { london, new_york }

const cape_town = Place { latitude: -33.925, longitude: 18.424 }

const months: List<Text> = [
  "January", "February", "March", "April", "May", "June", "July", "August", "September", "October",
  "November", "December",
]

fn openings_in_2027(to: Place, solar_flux: SolarFlux, frequency: Megahertz) -> List<Opening> {
  first = Date { year: 2027, month: 1, day: 1 }
  last = Date { year: 2027, month: 12, day: 31 }
  bands = [Band { name: "any", frequency }]
  indices = Indices { solar_flux, a_index: 0 }
  bandwindow.search(RadioPath(london, to), first, last, bands, _ => indices)[0].openings
}

fn in_words(date: Date) -> Text { "{date.day} {months[date.month - 1]}" }

fn main() -> u8 {
  atlantic = openings_in_2027(new_york, 203, 28.2)
  from = in_words(atlantic[0].first.date)
  to = in_words(atlantic[atlantic.size - 1].last.date)

  highest = bandwindow.hf_bands.last_where(
    band => not openings_in_2027(cape_town, 70, band.frequency).is_empty()
  ) else panic("some band opens")

  readme = io.read("README.md").utf8_lossy()
  (top, some(_)) = readme.cut_text("\n## Running a search") else panic("that heading has gone")
  left_out = [
    "can show the upper bands as closed when they're open",
    "New York through 2027, with a flux of 203 and an A index of 0",
    "28.2 MHz only opens from {from} to {to}",
    "Cape Town through 2027, with a flux of 70 and an A index of 0",
    "no band above {highest.name} opens",
  ].filter(words => not top.contains(words))

  for words in left_out { Console.print("The top of README.md doesn't say: {words}") }
  if left_out.is_empty() { 0 } else { 1 }
}
