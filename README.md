# bandwindow

A Stet package that finds when each amateur band is open over a radio path. Give it the path's two ends, a range of dates, some bands and a way to look up solar indices. It returns the UTC minutes in which each band is at or above the lowest usable frequency, and at or below the optimum.

## Using it
Add the package to your project, where DIR is this folder:

    stet add DIR radio/bandwindow

```stet
import radio/bandwindow { Band, Indices, Place, RadioPath }
import time { Date }

fn main() {
  london = Place { latitude: 51.507, longitude: -0.128 }
  new_york = Place { latitude: 40.713, longitude: -74.006 }
  path = RadioPath(london, new_york)

  first = Date { year: 2027, month: 1, day: 7 }
  last = Date { year: 2027, month: 1, day: 9 }
  solar = Map.of_pairs([
    (first, Indices { solar_flux: 150, a_index: 5 }),
    (Date { ..first, day: 8 }, Indices { solar_flux: 165, a_index: 18 }),
  ])

  bands = [Band { name: "80 m", frequency: 3.6 }]
  for forecast in bandwindow.search(path, first, last, bands, date => solar.get(date)) {
    for day in forecast.days {
      Console.print("{forecast.band.name} on {day.date}")
      match day.outlook {
        :missing => Console.print("  no indices")
        :openings(openings) => for opening in openings {
          note = if forecast.may_end_later(opening) { " or later" } else { "" }
          Console.print("  {opening}{note}")
        }
      }
    }
  }
}
```

That prints:

```text
80 m on 2027-01-07
  2027-01-07 00:00 to 2027-01-07 10:12
  2027-01-07 19:55 to 2027-01-08 09:42
80 m on 2027-01-08
  2027-01-07 19:55 to 2027-01-08 09:42
  2027-01-08 20:20 to 2027-01-08 23:59 or later
80 m on 2027-01-09
  no indices
```

demo/main.stet is a longer program, which charts ten bands hour by hour. To build and run it:

    stet build demo/main.stet -o tmp/demo && tmp/demo

| Name | What it is |
|-|-|
| `RadioPath(from, to)` | The great circle between two places, in degrees north and east. Add `:long` to go the long way round. It fails with `NoSingleRoute` if the ends are opposite, or are the same on the long route, to within 6 mm. |
| `Band`, `hf_bands` | A name and one frequency in MHz, and a list of the ten bands from 160 m to 10 m. |
| `Indices` | A UTC day's 10.7 cm solar flux, as a whole number from 1 to 998, and its planetary A index, from 0 to 400. |
| `search(path, first, last, bands, lookup)` | A `Forecast` for each band, with both dates included. It fails with `BackwardDates` if `last` is before `first`. |
| `lookup` | Your function from a date to its `Indices`, or to none. It's asked once for each date, in order. It can read a table or a file, and if it fails, `search` fails in the same way. |
| `forecast.days` | Each date, as `:missing` or as the openings that reach into it. An opening that runs past midnight is listed whole under each of its days. A closed day has an empty list. |
| `forecast.openings` | Each opening in the range once, for counting or adding up. |
| `Opening` | Its `first` and `last` open minutes, each a date and a minute from 0 to 1439. It has `minutes()` and `has(at)`. |
| `forecast.may_start_earlier(opening)`, `may_end_later(opening)` | Whether the opening was cut off at midnight by an end of the range or by a missing day. |
| `limits_at(path, indices, at)` | The lowest, optimum and maximum frequencies in one minute. |

A number outside its type's range is a panic, so check those from a user or a file with `Latitude.of`, `Longitude.of`, `SolarFlux.of` and `AIndex.of`, which return none, and check that a band's frequency is above 0.

The flux ends at 998 because some tables write 999.9 for a day with no reading. `SolarFlux.of` returns none for that, whether you round it up or down. Have your lookup return none too, and the day is shown as missing.

A search of 11 years on ten bands, over the longest kind of path, takes about 3 seconds, or 5 if the path is still gaining its last hop.

## The model
The path is cut into equal hops of up to 3,500 km, each reflected 300 km above its midpoint.
- **The maximum** is set by the weakest reflection. It rises with sunlight, an hour and a half behind the sun, and with solar flux. It falls as the A index rises, most of all near the magnetic poles.
- **The optimum** is 85% of the maximum.
- **The lowest** is where the hops' absorption adds up to 35 dB, and is never under 1.4 MHz. It rises with sunlight, flux and the A index.

A path gains each hop gradually, over the 500 km after each multiple of 3,500 km, so its limits don't jump there. Say that it's d km longer than n times 3,500, by either route, where n is 1 or more and d is under 500.
- Its lowest and maximum are worked out twice. Once is with n + 1 hops, as above. The other is with n equal hops, reflected and absorbed above their own midpoints, but at the angle of a hop of exactly 3,500 km. Each of the two lowests is at least 1.4 MHz.
- The path's lowest and maximum are each d/500 of the figure for n + 1 hops, and the rest of the figure for n. Only then are they rounded, and the optimum is 85% of that maximum.
- The path still reports its real length, and n + 1 hops.

It's a rough guide, and hasn't been compared with measurements. It leaves out power, antennas, noise, sporadic E, the winter and equatorial anomalies, and everything that opens VHF.

## What's proved
- A minute is in one of a band's openings exactly when its date is in the range, the lookup has indices for that date, and the band is at or above the lowest frequency and at or below the optimum that `limits_at` gives for them.
- Openings are in order, and no two overlap or touch, even across midnight. So an opening is never split.
- Every band and date is reported, in order. A day is missing exactly when the lookup has nothing for it, and any other day lists just the openings that reach into it. No opening reaches into a missing day.
- For an opening of that forecast, `may_start_earlier` says yes exactly when the minute before it is outside the range or on a missing day. So does `may_end_later`, of the minute after.
- An opening's `has` and `minutes` agree with the calendar.
- A search fails exactly when its dates are backward or the lookup fails. One that succeeds has asked for each date once, in order.
- A search always ends, for any dates and bands. It could only panic if the model gave a frequency that's not a finite number, or is too large to hold.
- A path reports enough hops for none to be longer than 3,500 km, and a caller can't change its length.
- A path counts as still gaining a hop exactly when it has two or more, and is less than 500 km too long for one fewer. Its n and d/500 are then those in the model above. Blending the limits by them is only tested.
- A flux passes the check exactly when it's from 1 to 998. No `Indices` holds 999 or more, so no forecast is made from such a flux.
- The optimum is 85% of the maximum, rounded down to a kilohertz.
- A flux under 64 is turned into no sunspots, and any other into some.

### Where the proofs stop
- They're about searches that don't panic, and take the lookup to be a plain function of the date, as reading a table in memory is. They don't cover one that reads a file, though its answers go through the same proved code.
- They show that a search follows `limits_at`, and not that its lowest and maximum frequencies are right.
- That a search ends, where it can panic and how often it calls the lookup are proved for a lookup that reads a Map (proved.stet). Your own lookup may hang or panic by itself.

## What's checked another way
- **By the compiler:** a search never changes your table. A lookup that changes a variable or a port's provider, or writes a file, doesn't compile. It may still log or print. test/read_only_lookup.sh tries each of those three changes.
- **At run time:** a place, an index or a minute that's out of range, or a band's frequency that isn't above 0, is a panic where it's made. The tests try each range at its edges.

## What's only tested
- The geometry and the sun's position, against published figures.
- That a path is refused only when its ends have no single route.
- The lowest and maximum frequencies, with their blending and rounding, against a second calculation on generated paths, indices and minutes. It has the same formulas and constants, so it catches a slip but not a poor model.
- That making a path 100 m longer, in the same direction, never moves a limit by more than 0.1 MHz. It's tried on generated paths, where each hop is gained, and where a reflection passes into the dark, which is where the model is steepest.
- That the frequencies are always finite and small enough, and that making a path doesn't panic.
- That each of `hf_bands` is inside the allocation that all three ITU regions share. Your license may allow less.
- That the example above finds those openings, and that a caller can name each failure and check each range.
- That a lookup's failure is passed on unchanged and ends the asking, and how openings and dates in the wrong order print.
