import /tests/fixtures { atlantic, day, quieter, utc }

test "a frequency is open at either limit, and closed a kilohertz beyond it" {
  limits = List.filled(minutes_per_day, Limits { lowest: 7.0, optimum: 17.0, maximum: 20.0 })
  frequency: Megahertz = each(6.999, 7.0, 17.0, 17.001, 20.0)
  var found = List<Opening>()
  add_day(edit found, day("2027-01-07"), limits, frequency)

  all_day = Opening { first: utc("2027-01-07", 0), last: utc("2027-01-07", 1439) }
  expect found == if frequency == 7.0 or frequency == 17.0 { [all_day].list() } else { [] }
}

test "nothing is open while the lowest frequency is above the optimum" {
  limits = List.filled(minutes_per_day, Limits { lowest: 18.0, optimum: 17.0, maximum: 20.0 })
  var found = List<Opening>()
  add_day(edit found, day("2027-01-07"), limits, each(17.0, 17.5, 18.0))
  expect found.is_empty()
}

test "a night's opening is joined across midnight, but not across a missing day" {
  readings = [
    Reading { date: day("2027-01-07"), indices: quieter },
    Reading { date: day("2027-01-08"), indices: quieter },
    Reading { date: day("2027-01-09"), indices: none },
    Reading { date: day("2027-01-10"), indices: quieter },
  ]

  [eighty, six] = scan(atlantic(), readings, [3.6, 50.1]) else panic("two were asked for")
  expect six.is_empty()
  expect eighty.map(opening => (opening.first.date.day, opening.last.date.day))
    == [(7, 7), (7, 8), (8, 8), (10, 10), (10, 10)]
  expect eighty[2].last == utc("2027-01-08", 1439) and eighty[3].first == utc("2027-01-10", 0)
}
