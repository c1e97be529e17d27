// Plans a year on every HF band and both routes, with the numbers that make the most work, and
// checks each plan against a search. Each has to take under ten seconds.

import bandwindow { FreeSpan, Indices, Operator, Plan, RadioPath, Request, UtcOffset, Weekday }
import time { Date }
import /tests/fixtures { london, rome }

const first = Date { year: 2028, month: 1, day: 1 }
const last = Date { year: 2028, month: 12, day: 31 }

fn indices_on(date: Date) -> Indices? { Indices { solar_flux: 120 + date.day, a_index: 5 } }

// Always free, by a span for each minute of the week.
fn operator_at(offset: UtcOffset) -> Operator {
  free = Weekday.all.flat_map(weekday => List.filled_by(1440, minute => FreeSpan {
    weekday,
    first: minute,
    last: minute,
  }))

  Operator { offset, free }
}

// Both operators are always free, so each stretch is one of a search's openings.
fn is_right(plan: Plan, paths: [RadioPath], request: Request) -> Bool {
  searches =
    paths.map(path => bandwindow.search(path, first, last, bandwindow.hf_bands, indices_on))
  plan.suggestions.all(found => {
    searches[found.path].any(
      forecast => forecast.band == found.band and forecast.openings.has(found.stretch)
    )
      and found.stretch.has(found.first)
      and found.stretch.has(found.last)
      and plan.suggestions.count(
        other => (other.first.number() - found.first.number()).abs() < request.length + request.gap
      ) == 1
  })
}

fn main() -> u8 {
  // The long route is the costliest kind of path, and some bands never close on the short.
  paths = [RadioPath(london, rome), RadioPath(london, rome, :long)]
  pair = [operator_at(-720), operator_at(840)]

  // A day with a week's gap on each side rules out at most 16 days, so a year has at least 23.
  for (length, gap, fewest) in [(1, 0, 100), (1440, 0, 100), (1440, 10_080, 23)] {
    request = Request { length, gap, wanted: 100 }
    started = Clock.monotonic()
    plan = bandwindow.plan(paths, first, last, bandwindow.hf_bands, pair, request, indices_on)
    took = Clock.monotonic() - started

    Console.print("length {length}, gap {gap}: {plan.suggestions.size} suggestions in {took}")
    if took >= 10s or plan.suggestions.size < fewest or not is_right(plan, paths, request) {
      return 1
    }
  }

  0
}
