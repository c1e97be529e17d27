// Compares `plan` with a slow version that follows the rules word for word. It asks `search` which
// minutes are open, and uses none of the planning code.

import bandwindow {
  Backup, Band, FreeSpan, Indices, LocalTime, Margin, Opening, Operator, Place, Plan, RadioPath,
  Request, Route, Suggestion, UtcMinute, Weekday,
}
import random
import tasks
import time { Date }

fn local_time(operator: Operator, at: UtcMinute) -> LocalTime {
  moment = at.date.start_of_day() + (at.minute + operator.offset) * 1m
  clock = time.time_of_day(moment)
  weekday = Weekday.all[time.date(moment).weekday() - 1]
  LocalTime { weekday, minute: clock.hour * 60 + clock.minute }
}

fn is_free(operator: Operator, at: UtcMinute) -> Bool {
  now = local_time(operator, at)
  yesterday = Weekday.all[(Int(now.weekday) + 6) % 7]
  operator.free.any(span => {
    if span.first <= span.last {
      span.weekday == now.weekday and span.first <= now.minute <= span.last
    } else {
      (span.weekday == now.weekday and now.minute >= span.first)
        or (span.weekday == yesterday and now.minute <= span.last)
    }
  })
}

data Case {
  paths: List<RadioPath>,
  dates: List<Date>,
  solar: Map<Date, Indices>,
  bands: List<Band>,
  pair: [Operator; 2],
  request: Request,
}

// Each minute's margin, or none unless both are free and a search shows the band open.
fn plain_margins(case: Case, path: RadioPath, band: Band, minutes: [UtcMinute]) -> List<Margin?> {
  last = case.dates[case.dates.size - 1]
  open = bandwindow.search(path, case.dates[0], last, [band], date => case.solar.get(date))[0]
  minutes.map(at => {
    if not open.openings.any(opening => opening.has(at)) { return none }
    if not case.pair.all(operator => is_free(operator, at)) { return none }

    limits = bandwindow.limits_at(path, case.solar[at.date], at)
    distance = min((band.frequency - limits.lowest).abs(), (band.frequency - limits.optimum).abs())
    Margin(distance.units * 100 / band.frequency.units)
  })
}

data Candidate { path: Size, band: Size, start: Size, margin: Margin, from: Size, to: Size }

// Every slot, best first, with the ends of its stretch.
fn all_slots(case: Case, minutes: [UtcMinute]) -> List<Candidate> {
  length = case.request.length
  var slots = List<Candidate>()
  for path in 0..case.paths.size {
    for band in 0..case.bands.size {
      var from = 0
      margins = plain_margins(case, case.paths[path], case.bands[band], minutes)
      for run in margins.split_where(margin => margin is none) {
        usable = run.filter_map(margin => margin)
        for at in 0..usable.size - length + 1 {
          margin = usable[at..at + length].min() else panic("a contact has a minute")
          to = from + run.size - 1
          slots.push(Candidate { path, band, start: from + at, margin, from, to })
        }

        from += run.size + 1
      }
    }
  }

  slots.sorted_by(slot => (-slot.margin, slot.start, slot.path, slot.band))
}

fn plain_plan(case: Case) -> Plan {
  Request { length, gap, wanted } = case.request
  minutes = case.dates.flat_map(date => List.filled_by(1440, minute => UtcMinute { date, minute }))
  slots = all_slots(case, minutes)

  var chosen = List<Candidate>()
  for slot in slots {
    is_clear = chosen.all(earlier => {
      last_of_sooner = min(slot.start, earlier.start) + length - 1
      max(slot.start, earlier.start) - last_of_sooner - 1 >= gap
    })

    if is_clear and chosen.size < wanted { chosen.push(slot) }
  }

  suggestions = chosen.map(slot => Suggestion {
    path: slot.path,
    band: case.bands[slot.band],
    first: minutes[slot.start],
    last: minutes[slot.start + length - 1],
    margin: slot.margin,
    local_starts: [
      local_time(case.pair[0], minutes[slot.start]),
      local_time(case.pair[1], minutes[slot.start]),
    ],
    stretch: Opening { first: minutes[slot.from], last: minutes[slot.to] },
    backups: slots
      .filter(other => other.start == slot.start and other != slot)
      .map(other => Backup {
        path: other.path,
        band: case.bands[other.band],
        margin: other.margin,
      }),
  })

  Plan { suggestions, missing: case.dates.filter(date => not case.solar.has(date)) }
}

// Generated values lean toward empty lists and the ends of ranges, where few plans have a slot. So
// a case is drawn from a seed, with each kind of value that the rules mention.
fn case_from(seed: u64) -> Case {
  var rng = random.new(seed)
  places = List.filled_by(3, _ => place_from(edit rng))
  paths = List.filled_by(1 + rng.below(3), _ => {
    route: Route = if rng.below(4) == 0 { :long } else { :short }
    RadioPath(places[0], places[1 + rng.below(2)], route) catch _ {
      panic("the ends aren't opposite")
    }
  })

  start = rng.below(60_000) - 20_000
  dates = List.filled_by(1 + rng.below(3), i => Date.from_day_number(start + i))
  var solar = Map<Date, Indices>()
  for date in dates {
    if rng.below(5) > 0 {
      solar[date] = Indices { solar_flux: 64 + rng.below(200), a_index: rng.below(30) }
    }
  }

  bands = List.filled_by(1 + rng.below(4), _ => bandwindow.hf_bands[1 + rng.below(6)])
  request = Request {
    length: 1 + rng.below([3, 60, 300, 1440][rng.below(4)]),
    gap: rng.below([1, 60, 600, 10_081][rng.below(4)]),
    wanted: 1 + rng.below([5, 100][rng.below(2)]),
  }

  pair = [operator_from(edit rng), operator_from(edit rng)]
  Case { paths, dates, solar, bands, pair, request }
}

fn place_from(edit rng: random.Rng) -> Place {
  Place { latitude: rng.float() * 130.0 - 65.0, longitude: rng.float() * 360.0 - 180.0 }
}

fn operator_from(edit rng: random.Rng) -> Operator {
  free = List.filled_by(rng.below(30), _ => {
    FreeSpan { weekday: Weekday.all[rng.below(7)], first: rng.below(1440), last: rng.below(1440) }
  })

  Operator { offset: rng.below(1561) - 720, free }
}

fn real_plan(case: Case) -> Plan {
  Case { paths, dates, solar, bands, pair, request } = case
  last = dates[dates.size - 1]
  bandwindow.plan(paths, dates[0], last, bands, pair, request, date => solar.get(date))
}

test "a plan agrees with listing every slot" (seed: u64) {
  set_time_limit(120s)
  case = case_from(seed)
  expect real_plan(case) == plain_plan(case)
}

test "the drawn cases often have several suggestions, backups, a second path and a missing day" {
  plans = List.filled_by(40, seed => real_plan(case_from(u64(seed))))
  expect plans.count(plan => plan.suggestions.size > 1) >= 10
  expect plans.count(plan => plan.suggestions.any(found => found.backups.size > 1)) >= 5
  expect plans.count(plan => plan.suggestions.any(found => found.path > 0)) >= 3
  expect plans.count(plan => plan.suggestions.size > 0 and plan.missing.size > 0) >= 3
}

type DayCount = Int where 0 <= it <= 10_000

// A search of one band has to fit the same limit, which goes by the days and by nothing else.
test "missing days at either end change no suggestion, and cost about what a search's do" (
  seed: u64,
  before: DayCount,
  after: DayCount,
) {
  set_time_limit(120s)
  case = case_from(seed)
  first = Date.from_day_number(case.dates[0].day_number() - before)
  last = Date.from_day_number(case.dates[case.dates.size - 1].day_number() + after)
  longer = Case { ..case, dates: first.through(last) }

  (path, bands) = (case.paths[0], case.bands[..1])
  limits = tasks.Limits { memory: 2_000_000 + 300 * longer.dates.size }
  _ = tasks.isolated(limits: limits, () => {
    bandwindow.search(path, first, last, bands, date => case.solar.get(date))
  })

  expect tasks.isolated(limits: limits, () => real_plan(longer)) == Plan {
    suggestions: real_plan(case).suggestions,
    missing: longer.dates.filter(date => not case.solar.has(date)),
  }
}
