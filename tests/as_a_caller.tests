// Searches as a caller sees them, and the checks on what a caller passes in.

import bandwindow {
  AIndex, BackwardDates, Band, BandFrequency, Indices, Latitude, Longitude, Megahertz,
  NoSingleRoute, RadioPath, SolarFlux,
}
import sim
import tasks
import time { Date }
import ./fixtures { atlantic, january, london, quiet, quieter }

const first = january(7)
const last = january(9)
const bands = [Band { name: "80 m", frequency: 3.6 }]

test "README.md's example finds the openings that it shows" {
  solar = Map.of_pairs([(first, quieter), (january(8), Indices { solar_flux: 165, a_index: 18 })])

  path = atlantic()
  forecast = bandwindow.search(path, first, last, bands, date => solar.get(date))[0]
  expect forecast.openings.map(opening => "{opening}") == [
    "2027-01-07 00:00 to 2027-01-07 10:12",
    "2027-01-07 19:55 to 2027-01-08 09:42",
    "2027-01-08 20:20 to 2027-01-08 23:59",
  ]

  expect forecast.openings.map(opening => opening.minutes()) == [613, 828, 220]
  expect forecast.openings.map(opening => forecast.may_end_later(opening)) == [false, false, true]
  expect "{forecast.openings[1].first}" == "2027-01-07 19:55"
  expect forecast.days[2].outlook is :missing
}

test "a caller can catch each refusal by its name, and print it" {
  path = atlantic()
  var said = List<Text>()
  _ = bandwindow.search(path, last, first, bands, _ => none) catch BackwardDates(e) {
    said.push("{e}")
    []
  }

  _ = RadioPath(london, london, :long) catch NoSingleRoute(e) {
    said.push("{e}")
    path
  }

  expect said.size == 2
  expect said[0].starts_with("the last date") and said[1].starts_with("every great circle")
}

test "a caller can check numbers from outside without a panic" {
  expect Latitude.of(90.0) is not none and Latitude.of(91.0) is none
  expect Longitude.of(180.0) is not none and Longitude.of(181.0) is none
  expect SolarFlux.of(50) is not none and SolarFlux.of(49) is none
  expect SolarFlux.of(998) is not none and SolarFlux.of(999) is none
  expect AIndex.of(0) is not none and AIndex.of(401) is none
}

fn unchecked(solar_flux: Int, a_index: Int) -> Indices {
  tasks.isolated(() => Indices { solar_flux, a_index })
}

test "making indices from a flux under 50 or over 998 is a panic, as from an A index of 401" {
  expect unchecked(998, 400) == Indices { solar_flux: 998, a_index: 400 }
  expect unchecked(50, 0) == Indices { solar_flux: 50, a_index: 0 }

  sim.allow_panics(1)
  (solar_flux, a_index) = each((999, 5), (1000, 5), (0, 5), (1, 5), (15, 5), (49, 5), (150, 401))
  expect unchecked(solar_flux, a_index) fails tasks.StopReport { reason: :panic, .. }
}

test "a day whose flux is 999 is missing, if the lookup checks it" {
  fluxes = [150, 999, 998]
  forecast = bandwindow.search(atlantic(), first, last, bands, date => {
    Indices { solar_flux: try SolarFlux.of(fluxes[date.day - first.day]), a_index: 5 }
  })[0]

  expect forecast.days.map(day => day.outlook is :missing) == [false, true, false]
  expect forecast.openings.map(opening => "{opening}") == [
    "2027-01-07 00:00 to 2027-01-07 10:12",
    "2027-01-07 19:55 to 2027-01-07 23:59",
    "2027-01-09 00:00 to 2027-01-09 09:23",
    "2027-01-09 20:36 to 2027-01-09 23:59",
  ]
}

test "a day whose flux of 150 was mistyped as 15 is missing, if the lookup checks it" {
  twenty = [Band { name: "20 m", frequency: 14.1 }]
  [typo, right] = [15, 150].map(flux => {
    bandwindow.search(atlantic(), first, first, twenty, _ => {
      Indices { solar_flux: try SolarFlux.of(flux), a_index: 7 }
    })[0]
  }) else panic("there are two")

  expect right.openings.map(opening => "{opening}") == ["2027-01-07 11:52 to 2027-01-07 20:27"]
  expect typo.days[0].outlook is :missing
}

fn band_at(frequency: Megahertz) -> Band { tasks.isolated(() => Band { name: "any", frequency }) }

test "making a band that the model doesn't cover is a panic" {
  expect band_at(1.4).frequency == 1.4 and band_at(30).frequency == 30

  sim.allow_panics(1)
  frequency: Megahertz = each(-14.1, -0.001, 0.0, 0.001, 0.475, 1.399, 30.001, 50.11)
  expect band_at(frequency) fails tasks.StopReport { reason: :panic, .. }
}

test "a caller can check a band's frequency first" {
  expect BandFrequency.of(each(0.0, 0.475, 1.399, 30.001, 50.11)) is none

  frequency: Megahertz = each(1.4, 30.0)
  checked = BandFrequency.of(frequency) else panic("both ends are included")
  expect Band { name: "any", frequency: checked }.frequency == frequency
}

fn retuned(frequency: Megahertz) -> Band {
  tasks.isolated(() => {
    var band = bands[0]
    band.frequency = frequency
    band
  })
}

test "a band can't be moved out of the range afterward" {
  expect retuned(30).frequency == 30

  sim.allow_panics(1)
  expect retuned(each(1.399, 30.001)) fails tasks.StopReport { reason: :panic, .. }
}

test "a band's frequency can be used as any other Megahertz" {
  var frequencies = bands.map(band => band.frequency)
  frequencies.push(50.11)
  expect frequencies == [3.6, 50.11] and bands[0].frequency.mul_div(10, 1, :floor) == some(36.0)
}

fn openings_on(date: Date, indices: Indices, frequency: Megahertz) -> List<Text> {
  path = atlantic()
  forecast = bandwindow.search(path, date, date, [Band { name: "any", frequency }], _ => indices)[0]
  forecast.openings.map(opening => "{opening.first.clock()} to {opening.last.clock()}")
}

test "a band at either end of the range can open" {
  expect openings_on(first, quiet, 1.4) == ["00:00 to 08:59", "20:56 to 23:59"]

  midsummer = Date { year: 2027, month: 6, day: 21 }
  expect openings_on(midsummer, Indices { solar_flux: 203, a_index: 0 }, 30) == ["13:56 to 18:17"]
}

test "the lowest fluxes give the forecast of a spotless sun" {
  spotless = Indices { solar_flux: each(50, 63), a_index: 7 }
  expect openings_on(first, spotless, 10.12) == ["12:17 to 19:57"]
}
