# bandwindow

A Stet package that finds when each amateur band is open over a radio path. Give it the path's two ends, a range of dates, some bands and a way to look up solar indices. It returns the UTC minutes in which each band is at or above the lowest usable frequency, and at or below the optimum. It can also list them by your own local days, and suggest the best times for a contact between two operators.

## A band that's shown as closed may be open
**The model can show the upper bands as closed when they're open,** so listen before you give up on one. It leaves out three things that open them:
- **The winter anomaly** matters on mid-latitude paths in winter daylight, most of all over the North Atlantic and North America from about October to March, near solar maximum. From London to New York through 2027, with a flux of 203 and an A index of 0, 28.2 MHz only opens from 1 March to 12 October. Yet winter is known as that path's best season on 10 m.
- **The equatorial anomaly** matters on paths that cross the magnetic equator, or are reflected within about 20 degrees of it, from the afternoon until late in the evening. It lasts all year, is strongest around the equinoxes, and keeps such paths open even near solar minimum. From London to Cape Town through 2027, with a flux of 70 and an A index of 0, no band above 20 m opens in the model.
- **Sporadic E** matters at mid-latitudes by day and in the evening, in hops of up to about 2,000 km, whatever the flux. Its main season is May to August in the north, and November to February in the south.

Those places and seasons are general knowledge, and weren't measured for this package.

## Using it
Add the package to your project, where DIR is this folder:

    stet add DIR radio/bandwindow

```stet
import radio/bandwindow { Band, Indices, Place, RadioPath }
import time { Date }

fn main() {
  london = Place { latitude: 51.507, longitude: -0.128 }
  new_york = Place { latitude: 40.713, longitude: -74.006 }
  path = RadioPath(london, new_york)

  first = Date { year: 2027, month: 1, day: 7 }
  last = Date { year: 2027, month: 1, day: 9 }
  solar = Map.of_pairs([
    (first, Indices { solar_flux: 150, a_index: 5 }),
    (Date { ..first, day: 8 }, Indices { solar_flux: 165, a_index: 18 }),
  ])

  bands = [Band { name: "80 m", frequency: 3.6 }]
  for forecast in bandwindow.search(path, first, last, bands, date => solar.get(date)) {
    for day in forecast.days {
      Console.print("{forecast.band.name} on {day.date}")
      match day.outlook {
        :missing => Console.print("  no indices")
        :openings(openings) => for opening in openings {
          note = if forecast.may_end_later(opening) { " or later" } else { "" }
          Console.print("  {opening}{note}")
        }
      }
    }
  }
}
```

That prints:

```text
80 m on 2027-01-07
  2027-01-07 00:00 to 2027-01-07 10:12
  2027-01-07 19:55 to 2027-01-08 09:42
80 m on 2027-01-08
  2027-01-07 19:55 to 2027-01-08 09:42
  2027-01-08 20:20 to 2027-01-08 23:59 or later
80 m on 2027-01-09
  no indices
```

demo/main.stet is a longer program, which charts ten bands hour by hour. To build and run it:

    stet build demo/main.stet -o tmp/demo && tmp/demo

| Name | What it is |
|-|-|
| `RadioPath(from, to)` | The great circle between two places, in degrees north and east. Add `:long` to go the long way round. It fails with `NoSingleRoute` if the ends are opposite, or are the same on the long route, to within 6 mm. |
| `Band`, `hf_bands` | A name and one frequency from 1.4 to 30 MHz, both included, and a list of the ten bands from 160 m to 10 m. |
| `Indices` | A UTC day's 10.7 cm solar flux, as a whole number from 50 to 998, and its planetary A index, from 0 to 400. |
| `search(path, first, last, bands, lookup)` | A `Forecast` for each band, with both dates included. It fails with `BackwardDates` if `last` is before `first`. |
| `lookup` | Your function from a date to its `Indices`, or to none. It's asked once for each date, in order. It can read a table or a file, and if it fails, `search` fails in the same way. |
| `forecast.days` | Each date, as `:missing` or as the openings that reach into it. An opening that runs past midnight is listed whole under each of its days. A closed day has an empty list. |
| `forecast.openings` | Each opening in the range once, for counting or adding up. |
| `Opening` | Its `first` and `last` open minutes, each a date and a minute from 0 to 1439. It has `minutes()` and `has(at)`. |
| `forecast.may_start_earlier(opening)`, `may_end_later(opening)` | Whether the opening was cut off at midnight by an end of the range or by a missing day. |
| `limits_at(path, indices, at)` | The lowest, optimum and maximum frequencies in one minute. |

A number outside its type's range is a panic, so check those from a user or a file with `Latitude.of`, `Longitude.of`, `BandFrequency.of`, `SolarFlux.of` and `AIndex.of`, which return none.

The model doesn't cover bands such as 630 m and 6 m, so they're refused, and not shown as closed. A minute's limits may still be above 30 MHz. **Ground wave is left out,** so two places that are close enough for it may be in touch on a band that's shown as closed.

The flux starts at 50 because the sun is never quieter than that, so a 15 is a mistake. It ends at 998 because some tables write 999.9 for a day with no reading, which is refused whether you round it up or down. `SolarFlux.of` returns none for both. Have your lookup return none too, and the day is shown as missing.

A search of 11 years on ten bands, over the longest kind of path, takes about 3 seconds, or 5 if the path is still gaining its last hop.

## Listing by local days
`local_days` lists a forecast on a clock that's a fixed number of minutes ahead of UTC. There's no new search, and the lookup isn't asked again.

```stet
import radio/bandwindow { Band, Forecast, Indices, LocalOpening, Place, RadioPath }
import time { Date }

fn main() {
  london = Place { latitude: 51.507, longitude: -0.128 }
  new_york = Place { latitude: 40.713, longitude: -74.006 }
  path = RadioPath(london, new_york)

  first = Date { year: 2027, month: 1, day: 9 }
  last = Date { year: 2027, month: 1, day: 10 }
  quiet = Indices { solar_flux: 150, a_index: 7 }
  bands = [Band { name: "80 m", frequency: 3.6 }]
  forecast = bandwindow.search(path, first, last, bands, _ => quiet)[0]

  for day in forecast.local_days(-300) {
    Console.print("{day.date} in New York")
    match day.outlook {
      :missing => Console.print("  no indices")
      :openings(openings) => print_openings(forecast, openings)
      :partial(openings, unknown) => {
        print_openings(forecast, openings)
        Console.print("  not known from minute {unknown.first} to {unknown.last}")
      }
    }
  }
}

fn print_openings(forecast: Forecast, openings: [LocalOpening]) {
  for opening in openings {
    is_cut_off = forecast.may_start_earlier(opening.utc) or forecast.may_end_later(opening.utc)
    note = if is_cut_off { ", or longer" } else { "" }
    Console.print("  {opening}{note}")
  }
}
```

That prints:

```text
2027-01-08 in New York
  2027-01-08 19:00 to 2027-01-09 05:06, or longer
  not known from minute 0 to 1139
2027-01-09 in New York
  2027-01-08 19:00 to 2027-01-09 05:06, or longer
  2027-01-09 15:01 to 2027-01-10 05:05
2027-01-10 in New York
  2027-01-09 15:01 to 2027-01-10 05:05
  2027-01-10 15:02 to 2027-01-10 18:59, or longer
  not known from minute 1140 to 1439
```

Unless the offset is 0, a local day lies across two UTC days. **To see all of one, search both.** The offset is fixed for the whole list, so where the clocks change, list the forecast once with each offset.

| Name | What it is |
|-|-|
| `forecast.local_days(offset)` | A `LocalDay` for each local date on which any minute of the range falls, in order. The offset is from -720 to 840, and `UtcOffset.of` checks one from a user. It fails with `BeyondCalendar` if a date would be before the year 0 or after 9999. |
| `LocalDay` | A `date`, and an `outlook` that's one of the next three. |
| `:openings(openings)` | All of the day is known, and these openings reach into it, whole and in order. A closed day has an empty list. |
| `:partial(openings, unknown)` | The same for a day of which only part is known. `Unknown` has the `first` and `last` local minutes of the rest, and a `reason`, which is `:missing` or `:not_searched`. |
| `:missing` | None of the day is known. |
| `LocalOpening` | Its `first` and `last` open minutes, each a `LocalMinute` with a local `date` and a `minute` from 0 to 1439. `utc` is the forecast's own `Opening`, for `minutes()`, `may_start_earlier` and `may_end_later`. |

Listing 11 years of ten bands takes about a hundredth of a second.

## Planning a contact
`plan` crosses two operators' free hours with each band's openings on each path, and suggests the times that are furthest from closing.

```stet
import radio/bandwindow { FreeSpan, Indices, Operator, Place, RadioPath, Request }
import time { Date }

fn main() {
  london = Place { latitude: 51.507, longitude: -0.128 }
  new_york = Place { latitude: 40.713, longitude: -74.006 }
  paths = [RadioPath(london, new_york), RadioPath(london, new_york, :long)]
  routes = ["short", "long"]

  in_london = Operator {
    offset: 0,
    free: [
      FreeSpan { weekday: :friday, first: 19 * 60, last: 23 * 60 - 1 },
      FreeSpan { weekday: :saturday, first: 9 * 60, last: 18 * 60 - 1 },
    ],
  }

  in_new_york = Operator {
    offset: -300,
    free: [
      FreeSpan { weekday: :friday, first: 17 * 60, last: 22 * 60 - 1 },
      FreeSpan { weekday: :saturday, first: 8 * 60, last: 12 * 60 - 1 },
    ],
  }

  first = Date { year: 2027, month: 1, day: 8 }
  last = Date { year: 2027, month: 1, day: 10 }
  quiet = Indices { solar_flux: 150, a_index: 7 }
  solar = Map.of_pairs([(first, quiet), (Date { ..first, day: 9 }, quiet)])

  plan = bandwindow.plan(
    paths,
    first,
    last,
    bandwindow.hf_bands,
    [in_london, in_new_york],
    Request { length: 30, gap: 120, wanted: 2 },
    date => solar.get(date),
  )

  for found in plan.suggestions {
    Console.print("{found.first} UTC, {found.band.name}, {routes[found.path]} route, {found.margin}%")
    Console.print("  {found.local_starts[0]} in London, {found.local_starts[1]} in New York")
    Console.print("  free and open from {found.stretch}")
    for backup in found.backups {
      Console.print("  or {backup.band.name}, {routes[backup.path]} route, {backup.margin}%")
    }
  }

  for date in plan.missing { Console.print("no indices for {date}") }
}
```

That prints:

```text
2027-01-08 22:00 UTC, 60 m, short route, 73%
  Friday 22:00 in London, Friday 17:00 in New York
  free and open from 2027-01-08 22:00 to 2027-01-08 22:59
  or 80 m, short route, 61%
  or 40 m, short route, 47%
  or 160 m, short route, 23%
  or 30 m, short route, 3%
2027-01-09 16:06 UTC, 20 m, short route, 43%
  Saturday 16:06 in London, Saturday 11:06 in New York
  free and open from 2027-01-09 13:00 to 2027-01-09 16:59
  or 30 m, short route, 20%
  or 17 m, short route, 11%
no indices for 2027-01-10
```

- A **slot** is a path, a band and a run of minutes of exactly the contact's length. In each of them, both operators are free and the band is open on that path. It may run past midnight, UTC or local.
- A band's **margin** in a minute is its distance from the nearer of the lowest and the optimum, as a percentage of its own frequency, rounded down. A slot's margin is that of its worst minute.
- The first suggestion is the slot with the highest margin. Ties go to the earlier start, then to the path given first, and then to the band given first.
- Each later one is the best slot that has at least the gap's number of minutes between it and each earlier suggestion, whatever their paths and bands. The plan stops at the number wanted, or when no slot is left.

**Split a range where the clocks change.** An operator's offset is fixed for the whole plan, so after daylight saving starts or ends, their hours would be out. Plan the dates on each side with their own offsets. The clocks usually change partway through a UTC date, so check any suggestion on that date by hand. The gap isn't kept between two plans.

| Name | What it is |
|-|-|
| `plan(paths, first, last, bands, pair, request, lookup)` | A `Plan` for a pair of operators. The dates, the lookup and the failures are as in a search, and the lookup is asked once for each date however many paths there are. |
| `Operator` | An `offset` in minutes ahead of UTC, from -720 to 840, and a list of weekly `free` spans, which may be in any order, overlap or touch. With none, the operator is never free. |
| `FreeSpan` | A `weekday`, and the `first` and `last` free minutes in local time, from 0 to 1439. If `last` is the earlier, the span runs into the next day. |
| `Request` | The contact's `length`, from 1 to 1,440 minutes, the least `gap` between suggestions, from 0 to 10,080 minutes, and the most that are `wanted`, from 1 to 100. |
| `Plan` | Its `suggestions` in the order chosen, and the range's `missing` dates in order. |
| `Suggestion` | Its `path`, as a position in your list from 0, its `band`, its `first` and `last` UTC minutes and its `margin`. |
| `suggestion.local_starts` | Each operator's `LocalTime` at its start, which is a `weekday` and a `minute`. |
| `suggestion.stretch` | The whole run of minutes around it in which both are free and its band is open on its path, as an `Opening`. It stops at a missing day or an end of the range. |
| `suggestion.backups` | All the other slots with the same minutes, best first. Each `Backup` has a `path`, a `band` and a `margin`. |

A number outside its range is a panic here too, so check those from a user with `UtcOffset.of`, `MinuteOfDay.of`, `ContactMinutes.of`, `GapMinutes.of` and `SuggestionCount.of`, which return none.

Planning a year on ten bands and both routes takes about a second, and 14 MB. Both grow in step with the number of days, paths and bands.

Missing days before the first day with indices, or after the last, cost about what they cost a search of one band, however many paths and bands there are. So 9999-12-31 can stand for "as far as my table goes". The whole calendar takes about half a second and 430 MB. **A missing day between two that have indices takes as much memory as any other,** so leave out a stray date that's far from the rest.

## The model
The path is cut into equal hops of up to 3,500 km, each reflected 300 km above its midpoint.
- **The maximum** is set by the weakest reflection. It rises with sunlight, an hour and a half behind the sun, and with solar flux. It falls as the A index rises, most of all near the magnetic poles.
- **The optimum** is 85% of the maximum.
- **The lowest** is where the hops' absorption adds up to 35 dB, and is never under 1.4 MHz. It rises with sunlight, flux and the A index.

A path gains each hop gradually, over the 500 km after each multiple of 3,500 km, so its limits don't jump there. Say that it's d km longer than n times 3,500, by either route, where n is 1 or more and d is under 500.
- Its lowest and maximum are worked out twice. Once is with n + 1 hops, as above. The other is with n equal hops, reflected and absorbed above their own midpoints, but at the angle of a hop of exactly 3,500 km. Each of the two lowests is at least 1.4 MHz.
- The path's lowest and maximum are each d/500 of the figure for n + 1 hops, and the rest of the figure for n. Only then are they rounded, and the optimum is 85% of that maximum.
- The path still reports its real length, and n + 1 hops.

It's a rough guide, and hasn't been compared with measurements. It leaves out power, antennas, noise, ground wave, sporadic E, the winter and equatorial anomalies, and everything that opens VHF. So [a band that's shown as closed may be open](#a-band-thats-shown-as-closed-may-be-open).

## What's proved
The proofs show that searches, local days and plans follow the limits that `limits_at` gives. They don't show that its lowest and maximum frequencies are right, or that a band will really be open.

Of a search:
- A band is shown open in just the minutes when it's at or above the lowest frequency and at or below the optimum, by that date's own indices. It's never shown open outside the range, or on a date with no indices.
- Openings are in order, and no two overlap or touch, even across midnight. So an opening is never split.
- Every band and date is reported, in order. A day is missing exactly when the lookup has nothing for it, and any other day lists just the openings that reach into it. No opening reaches into a missing day.
- For a forecast's own openings, `may_start_earlier` says yes exactly when the minute before is outside the range or on a missing day. `may_end_later` does the same for the minute after.
- An opening's `has` says whether a minute is in it, and `minutes` counts them, with both ends included.
- A search fails exactly when its dates are backward or the lookup fails. One that succeeds has asked for each date once, in order.
- A search always ends, for any dates and bands. It could only panic if the model gave a frequency that's infinite, not a number or too large to hold.

Of the model:
- The optimum is 85% of the maximum, rounded down to a kilohertz.
- `BandFrequency.of` accepts just the frequencies from 1.4 to 30 MHz. No `Band` holds any other, so no forecast or plan is made for one.
- `SolarFlux.of` accepts just the numbers from 50 to 998. No `Indices` holds any other, so no forecast or plan is made from one.
- A flux from 50 to 63 converts to no sunspots, and any other to some. That the limits use that number is only tested.
- A path is cut into enough hops for none to be longer than 3,500 km, and a caller can't change its length. That `distance_km` is its true length, and `hops()` its count of hops, is only tested.
- A path is marked as still gaining a hop exactly when it has two or more, and is less than 500 km too long for one fewer. It has then gained the share that the model above gives. Blending the limits by that share is only tested.

Of local days:
- The dates are just those on which a minute of the range falls, once each and in order.
- An opening's local times are its UTC times plus the offset.
- Each opening is listed under every local day that it reaches, once and in order, and under no other.
- A minute is shown as open or closed exactly when its UTC date is in the range and has indices, and as open exactly when the search found it so. A day is partial exactly when only some of its minutes are known, and it says rightly whether the rest is missing or wasn't searched.
- Listing fails exactly when a minute of the range has a local date beyond the calendar. It always ends, and never panics.

Of a plan:
- In every minute of a suggestion, its stretch and its backups, both operators are free, and a search of the same dates shows that band open on that path.
- Each suggestion is the best slot left, by the rules above, with its true margin. There are never more than were wanted, and fewer only if no slot is left.
- A stretch is the whole run around its suggestion. The backups are just the other slots with the same minutes, once each and best first.
- A free span covers just the minutes from its first to its last, running into the next day if the last is the earlier.
- A local time is UTC plus the operator's offset. That each weekday has the right name, there and in a free span, is only tested.
- Adding missing days to either end of the range never changes the suggestions.
- The missing dates are just those of the range that the lookup has nothing for, in order.
- A plan fails exactly when its dates are backward or the lookup fails. One that succeeds has asked for each date once, in order.
- A plan always ends. It could only panic where a search could, or if the model gave a lowest frequency of 0 or less.

### Where the proofs stop
- They take your lookup to give the same answer whenever it's asked for a date, as a table in memory does. They don't cover one that reads a file, though its answers go through the same code.
- Some are only proved for a lookup that reads a Map (guarantees/): that a call ends, where it can panic, how often it asks, that a plan agrees with a search, and that missing days at its ends change no suggestion. Your own lookup may hang or panic by itself.
- They leave out running out of memory, which is a panic too. A plan on ten bands and both routes needs about 12 MB for each year from its first day with indices to its last, even where the days between are missing.
- The rules about answers say nothing of a call that panics.

## What's checked another way
- **By the compiler:** a search or a plan never changes your table. A lookup that changes a variable or a port's provider, or writes a file, doesn't compile. It may still log or print. test/read_only_lookup.sh tries each of those three changes.
- **At run time:** a place, a band's frequency, an index, a minute, an offset or a number in a request that's out of range is a panic where it's made. The tests try each range at its edges.

## What's only tested
- The geometry and the sun's position, against published figures.
- That a path is refused only when its ends have no single route.
- The lowest and maximum frequencies, with their blending and rounding, against a second calculation on generated paths, indices and minutes. It has the same formulas and constants, so it catches a slip but not a poor model.
- That making a path 100 m longer, in the same direction, never moves a limit by more than 0.1 MHz. It's tried on generated paths, where each hop is gained, and where a reflection passes into the dark, which is where the model is steepest.
- That the frequencies are always finite, above 0 and small enough, and that making a path doesn't panic.
- That each of `hf_bands` is inside the allocation that all three ITU regions share. Your license may allow less.
- That a year's plan takes under ten seconds, with the shortest and longest contacts and gaps, and a span for each minute of the week.
- That missing days at the ends of a plan take about as much memory as in a search, and that a plan of the whole calendar with two days of indices takes under ten seconds and 1 GB.
- That listing 11 years of ten bands by local days takes under a second.
- That a new project that adds the package can be released, with each example above, with all three, and with a lookup that reads files. A release proves some of the package's claims again, which can take a minute or two. test/release_searches.sh tries two searches, test/release_planner.sh tries the plan, and slow/release_callers.sh tries them all.
- That the model gives the two examples of bands that are shown as closed.
- That the examples above find those openings and suggestions, and that a caller can name each failure and check each range.
- That a lookup's failure is passed on unchanged and ends the asking, and how openings, local times, dates in the wrong order and a minute beyond the calendar print.
