// Runs README.md's plan, which has indices for two days, over ranges up to the whole calendar. Each
// has to take under ten seconds and under 1 GB.

import bandwindow { Plan, RadioPath, Request, Suggestion }
import tasks
import time { Date }
import /tests/fixtures { atlantic, january, london, new_york, quiet, readme_pair }

const earliest = Date { year: 0, month: 1, day: 1 }
const friday = january(8)
const saturday = january(9)
const latest = Date { year: 9999, month: 12, day: 31 }

fn plan_of(first: Date, last: Date, known: [Date]) -> Plan {
  solar = Map.of(known, date => (date, quiet))
  bandwindow.plan(
    [atlantic(), RadioPath(london, new_york, :long)],
    first,
    last,
    bandwindow.hf_bands,
    readme_pair(),
    Request { length: 30, gap: 120, wanted: 2 },
    date => solar.get(date),
  )
}

fn is_right(first: Date, known: [Date], suggestions: [Suggestion], missing: Size) -> Bool {
  started = Clock.monotonic()
  limits = tasks.Limits { memory: 1_000_000_000 }
  plan = tasks.isolated(limits: limits, () => plan_of(first, latest, known))
  took = Clock.monotonic() - started

  Console.print("from {first}: {plan.missing.size} missing dates in {took}")
  took < 10s
    and plan.suggestions == suggestions
    and plan.missing.size == missing
    and plan.missing == first.through(latest).filter(date => not known.has(date))
}

fn main() -> u8 {
  known = [friday, saturday]
  suggestions = plan_of(friday, saturday, known).suggestions
  are_right = suggestions.map(found => "{found.first} on {found.band.name} at {found.margin}%")
      == ["2027-01-08 22:00 on 60 m at 73%", "2027-01-09 16:06 on 20 m at 43%"]
    and is_right(friday, known, suggestions, 2_912_069)
    and is_right(earliest, known, suggestions, 3_652_423)
    and is_right(earliest, [], [], 3_652_425)

  if are_right { 0 } else { 1 }
}
