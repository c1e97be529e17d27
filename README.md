# bandwindow

This Stet package tells a radio amateur when each band should be open between two places. You give it a path, a range of dates, some bands and each day's solar indices. It returns the UTC minutes in which each band is **open**, which means at or above the path's lowest usable frequency, and at or below its optimum. It can also list those openings by your local days, and suggest the best times for a contact.

## A band that's shown as closed may be open
**The model can show the upper bands as closed when they're open,** so listen before you give up on one. It leaves out three things that open them:
- **The winter anomaly** opens mid-latitude paths in winter daylight near solar maximum, most of all over the North Atlantic and North America from about October to March. From London to New York through 2027, with a flux of 203 and an A index of 0, 28.2 MHz only opens from 1 March to 12 October in the model. Yet winter is known as that path's best season on 10 m.
- **The equatorial anomaly** opens paths that cross the magnetic equator, or are reflected within about 20 degrees of it, from the afternoon until late evening. It lasts all year, even near solar minimum, and is strongest around the equinoxes. From London to Cape Town through 2027, with a flux of 70 and an A index of 0, no band above 20 m opens in the model.
- **Sporadic E** opens mid-latitude hops of up to about 2,000 km by day and in the evening, whatever the flux. Its main season is May to August in the north, and November to February in the south.

Those places and seasons are general knowledge, and weren't measured for this package. Ground wave is left out too, so two nearby places may be in touch on a band that's shown as closed.

## Running a search
Make a project and add the package to it, where DIR is the full path of this folder:

    stet new openings tool empty
    cd openings
    stet add DIR radio/bandwindow

Put this in src/main.stet, and run it with `stet run src/main.stet`:

```stet
import radio/bandwindow { Band, Indices, Place, RadioPath }
import time { Date }

fn main() {
  london = Place { latitude: 51.507, longitude: -0.128 }
  new_york = Place { latitude: 40.713, longitude: -74.006 }
  path = RadioPath(london, new_york)

  first = Date { year: 2027, month: 1, day: 7 }
  last = Date { year: 2027, month: 1, day: 9 }
  solar = Map.of_pairs([
    (first, Indices { solar_flux: 150, a_index: 5 }),
    (Date { ..first, day: 8 }, Indices { solar_flux: 165, a_index: 18 }),
  ])

  bands = [Band { name: "80 m", frequency: 3.6 }]
  for forecast in bandwindow.search(path, first, last, bands, date => solar.get(date)) {
    for day in forecast.days {
      Console.print("{forecast.band.name} on {day.date}")
      match day.outlook {
        :missing => Console.print("  no indices")
        :openings(openings) => for opening in openings {
          note = if forecast.may_end_later(opening) { " or later" } else { "" }
          Console.print("  {opening}{note}")
        }
      }
    }
  }
}
```

That prints:

```text
80 m on 2027-01-07
  2027-01-07 00:00 to 2027-01-07 10:12
  2027-01-07 19:55 to 2027-01-08 09:42
80 m on 2027-01-08
  2027-01-07 19:55 to 2027-01-08 09:42
  2027-01-08 20:20 to 2027-01-08 23:59 or later
80 m on 2027-01-09
  no indices
```

The last argument is your **lookup**, which returns a UTC date's 10.7 cm solar flux and planetary A index, or none. It's asked once for each date, in order, and may read a table or a file. A search fails if your lookup does, or with `BackwardDates` if the last date is before the first.

A path takes the short route unless you add `:long`. Making one fails with `NoSingleRoute` if its ends are opposite, or are the same on the long route. `bandwindow.hf_bands` has the ten bands from 160 m to 10 m.

You get a `Forecast` for each band:
- `days` has each date. One with no indices is `:missing`, and a closed one has an empty list. An opening that runs past midnight is listed whole under each of its days.
- `openings` has each opening once. An opening includes both its `first` and its `last` minute.
- An opening is cut off at a missing day or an end of the range. `may_start_earlier` and `may_end_later` say whether it was.

demo/main.stet is a longer search, which charts ten bands hour by hour. In your project, `stet doc radio/bandwindow` lists every public name.

## Listing by local days
`local_days` lists a forecast on a clock that's a fixed number of minutes ahead of UTC, with no new search.

```stet
import radio/bandwindow { Band, Forecast, Indices, LocalOpening, Place, RadioPath }
import time { Date }

fn main() {
  london = Place { latitude: 51.507, longitude: -0.128 }
  new_york = Place { latitude: 40.713, longitude: -74.006 }
  path = RadioPath(london, new_york)

  first = Date { year: 2027, month: 1, day: 9 }
  last = Date { year: 2027, month: 1, day: 10 }
  quiet = Indices { solar_flux: 150, a_index: 7 }
  bands = [Band { name: "80 m", frequency: 3.6 }]
  forecast = bandwindow.search(path, first, last, bands, _ => quiet)[0]

  for day in forecast.local_days(-300) {
    Console.print("{day.date} in New York")
    match day.outlook {
      :missing => Console.print("  no indices")
      :openings(openings) => print_openings(forecast, openings)
      :partial(openings, unknown) => {
        print_openings(forecast, openings)
        Console.print("  not known from minute {unknown.first} to {unknown.last}")
      }
    }
  }
}

fn print_openings(forecast: Forecast, openings: [LocalOpening]) {
  for opening in openings {
    is_cut_off = forecast.may_start_earlier(opening.utc) or forecast.may_end_later(opening.utc)
    note = if is_cut_off { ", or longer" } else { "" }
    Console.print("  {opening}{note}")
  }
}
```

That prints:

```text
2027-01-08 in New York
  2027-01-08 19:00 to 2027-01-09 05:06, or longer
  not known from minute 0 to 1139
2027-01-09 in New York
  2027-01-08 19:00 to 2027-01-09 05:06, or longer
  2027-01-09 15:01 to 2027-01-10 05:05
2027-01-10 in New York
  2027-01-09 15:01 to 2027-01-10 05:05
  2027-01-10 15:02 to 2027-01-10 18:59, or longer
  not known from minute 1140 to 1439
```

Unless the offset is 0, a local day lies across two UTC days, so **search both to see all of it.** If only one of them is known, the day is `:partial`, and `unknown.reason` says whether the other is `:missing` or `:not_searched`. The listing fails with `BeyondCalendar` if a local date would be before the year 0 or after 9999.

## Planning a contact
`plan` crosses two operators' weekly free hours with each band's openings on each path, and suggests the times that are furthest from closing. Its dates, lookup and failures are as in a search.

```stet
import radio/bandwindow { FreeSpan, Indices, Operator, Place, RadioPath, Request }
import time { Date }

fn main() {
  london = Place { latitude: 51.507, longitude: -0.128 }
  new_york = Place { latitude: 40.713, longitude: -74.006 }
  paths = [RadioPath(london, new_york), RadioPath(london, new_york, :long)]
  routes = ["short", "long"]

  in_london = Operator {
    offset: 0,
    free: [
      FreeSpan { weekday: :friday, first: 19 * 60, last: 23 * 60 - 1 },
      FreeSpan { weekday: :saturday, first: 9 * 60, last: 18 * 60 - 1 },
    ],
  }

  in_new_york = Operator {
    offset: -300,
    free: [
      FreeSpan { weekday: :friday, first: 17 * 60, last: 22 * 60 - 1 },
      FreeSpan { weekday: :saturday, first: 8 * 60, last: 12 * 60 - 1 },
    ],
  }

  first = Date { year: 2027, month: 1, day: 8 }
  last = Date { year: 2027, month: 1, day: 10 }
  quiet = Indices { solar_flux: 150, a_index: 7 }
  solar = Map.of_pairs([(first, quiet), (Date { ..first, day: 9 }, quiet)])

  plan = bandwindow.plan(
    paths,
    first,
    last,
    bandwindow.hf_bands,
    [in_london, in_new_york],
    Request { length: 30, gap: 120, wanted: 2 },
    date => solar.get(date),
  )

  for found in plan.suggestions {
    Console.print("{found.first} UTC, {found.band.name}, {routes[found.path]} route, {found.margin}%")
    Console.print("  {found.local_starts[0]} in London, {found.local_starts[1]} in New York")
    Console.print("  free and open from {found.stretch}")
    for backup in found.backups {
      Console.print("  or {backup.band.name}, {routes[backup.path]} route, {backup.margin}%")
    }
  }

  for date in plan.missing { Console.print("no indices for {date}") }
}
```

That prints:

```text
2027-01-08 22:00 UTC, 60 m, short route, 73%
  Friday 22:00 in London, Friday 17:00 in New York
  free and open from 2027-01-08 22:00 to 2027-01-08 22:59
  or 80 m, short route, 61%
  or 40 m, short route, 47%
  or 160 m, short route, 23%
  or 30 m, short route, 3%
2027-01-09 16:06 UTC, 20 m, short route, 43%
  Saturday 16:06 in London, Saturday 11:06 in New York
  free and open from 2027-01-09 13:00 to 2027-01-09 16:59
  or 30 m, short route, 20%
  or 17 m, short route, 11%
no indices for 2027-01-10
```

- A **free span** is in its operator's local time, and includes both ends. If `last` is the earlier, it runs into the next day. Spans may be in any order, and may overlap or touch.
- A **slot** is a path, a band and a run of `length` minutes in which both operators are free and the band is open. It may run past midnight.
- A band's **margin** in a minute is its distance from the nearer of the lowest and the optimum, as a percentage of its own frequency, rounded down. A slot's margin is that of its worst minute.
- Each **suggestion** is the slot with the highest margin that has at least `gap` minutes between it and every earlier suggestion. Ties go to the earlier start, then to the path given first, and then to the band given first. The plan stops at the number `wanted`, or when no slot is left.
- A suggestion's **stretch** is the whole run around it in which both are free and its band is open on its path. Its **backups** are all the other slots with the same minutes, best first.

## Limits
### The ranges of numbers
A number outside its range is a panic. So check one from a user or a file first, as in `SolarFlux.of(number)`, which returns none if it's outside.

| Type | Its range, with both ends included |
|-|-|
| `Latitude`, `Longitude` | -90 to 90 degrees north, and -180 to 180 degrees east |
| `BandFrequency` | 1.4 to 30 MHz, so 630 m and 6 m are refused |
| `SolarFlux`, `AIndex` | 50 to 998, and 0 to 400 |
| `UtcOffset`, `MinuteOfDay` | -720 to 840 minutes, and 0 to 1439 |
| `ContactMinutes`, `GapMinutes`, `SuggestionCount` | 1 to 1,440, 0 to 10,080, and 1 to 100 |

A flux under 50 is a mistake, and some tables write 999.9 for no reading. Have your lookup return none for those, and the day is shown as missing.

### When the clocks change
An offset is fixed for a whole listing or plan. So list a forecast once with each offset, and **split a plan's range where the clocks change.** A slot that runs over the midnight where you split it is then in neither half, and the gap isn't kept between the halves. The clocks usually change partway through a UTC date, so check any suggestion on that date by hand.

### Time and memory
- A search of 11 years on ten bands takes up to about 5 seconds. **Its memory grows with its days times its bands, even for missing days.** Ten bands from 2027 to 9999 took about 1.5 GB.
- A plan on ten bands and both routes takes about a second and 12 MB for each year from its first day with indices to its last. **Missing days between those take as much memory as any other,** so leave out a stray date that's far from the rest. Missing days at the ends cost little, and the whole calendar takes about 430 MB.

## The model
The path is cut into equal hops of up to 3,500 km, each reflected 300 km above its midpoint. It gains each hop gradually, over 500 km, so that its limits don't jump. `limits_at(path, indices, at)` gives the three limits in one minute:
- **The maximum** is set by the weakest reflection. It rises with sunlight and solar flux, and falls as the A index rises, most of all near the magnetic poles.
- **The optimum** is 85% of the maximum.
- **The lowest** is where the hops' absorption adds up to 35 dB, and is never under 1.4 MHz. It rises with sunlight, flux and the A index.

The model is this package's own rough guide, and hasn't been compared with measurements. It takes no account of power, antennas or noise.

## What's proved
The proofs show that the answers follow the limits that `limits_at` gives. They don't show that those limits are right, or that a band will really be open.

- **A search** reports every band and date in order, and shows a band open in just the minutes when it's within the limits, by that date's own indices. Its openings are in order, and never overlap or touch, so none is split at midnight. A day is missing exactly when the lookup has nothing for it, and no opening reaches into one. Any other day lists just the openings that reach it. A forecast says rightly which of its openings were cut off, and an opening's `has` and `minutes` agree with the calendar.
- **A listing by local days** has just the dates on which a minute of the range falls, in order. Each opening is under just the days that it reaches, at its UTC times plus the offset. A minute is shown as open, closed or unknown just as the search found it, and a partial day gives the true reason.
- **A plan** follows the five rules above. In every minute of a suggestion, its stretch and its backups, both operators are free and a search shows that band open on that path. Local times are UTC plus the offset, and the missing dates are just those with no indices. Adding missing days to either end of the range never changes the suggestions.
- **All three** always end, and fail in just the cases given above. A search or a plan that succeeds has asked for each date once, in order. A listing never panics. A search could only panic if the model gave a frequency that's not finite or is too large to hold, and a plan also if it gave a lowest of 0 or less.
- **In the model,** the optimum is 85% of the maximum, rounded down to a kilohertz. No hop is longer than 3,500 km, and a path is marked with the right share of the hop that it's gaining. A flux converts to no sunspots exactly when it's under 64.
- **A band's frequency and a flux** are accepted in just their ranges, so no forecast or plan is made from any other.

The proofs take your lookup to give the same answer whenever it's asked for a date, so they don't cover one that reads a file. Some only cover a lookup that reads a Map: that a call ends, where it can panic, how often it asks, that a plan agrees with a search, and that missing days at its ends change nothing. They leave out running out of memory, and the rules about answers say nothing of a call that panics.

**The compiler** checks that a search or a plan never changes your table. A lookup that changes a variable or a port's provider, or writes a file, doesn't compile, though it may log or print.

## What's only tested
- The geometry and the sun's position are compared with published figures. A path's length and count of hops, and which paths are refused, are tested too.
- The lowest and the maximum, with their blending and rounding, are compared with a second calculation. It has the same formulas and constants, so it catches a slip but not a poor model.
- Generated paths show that the frequencies are finite and above 0, that making a path doesn't panic, and that 100 m more never moves a limit by over 0.1 MHz.
- Each of `hf_bands` is inside the allocation that all three ITU regions share. Your license may allow less.
- Each weekday has the right name, and times and failures print as they should.
- A lookup's failure is passed on unchanged and ends the asking, and the other ranges are tried at their edges.
- A year's plan takes under ten seconds. So does a plan of the whole calendar with two days of indices, in under 1 GB, and missing days at a plan's ends cost about what they cost a search of one band. Listing 11 years by local days takes under a second.
- The examples here, including the two in the warning, give what's shown. A program that uses the package in those ways can be released. Its release proves some of the package again, which can take a minute or two.
