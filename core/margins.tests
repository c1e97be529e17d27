import /tests/fixtures { always_free, atlantic, day, free_daily, quiet, utc }

fn score_between(lowest: Megahertz, frequency: Megahertz, optimum: Megahertz) -> Score {
  score_of(Limits { lowest, optimum, maximum: optimum * 2 }, frequency)
}

test score_between {
  7.0, 6.999, 17.0   => -1
  7.0, 7.0, 17.0     => 0
  7.0, 9.999, 17.0   => 29
  7.0, 10.0, 17.0    => 30
  2.0, 10.0, 12.0    => 20
  2.0, 10.0, 11.999  => 19
  7.0, 17.0, 17.0    => 0
  7.0, 17.001, 17.0  => -1
  18.0, 17.5, 17.0   => -1
  1.4, 500.0, 1000.0 => 99
}

test "a minute has a margin only if both are free, and its day has indices" {
  readings = [
    Reading { date: day("2027-01-08"), indices: none },
    Reading { date: day("2027-01-09"), indices: quiet },
  ]

  operators = [always_free(0), free_daily(-300, "17:00", "17:01")]
  [[eighty, forty, six]] = scores_of([atlantic()], readings, [3.6, 7.1, 50.1], operators)
    else panic("one path and three bands were asked for")

  start = 1440 + 22 * 60
  expect utc_minute(readings, start) == utc("2027-01-09", 22 * 60)
  expect eighty.size == 2880 and eighty.count(score => score != unusable) == 2
  expect eighty[start..start + 2] == [61, 61] and forty[start] > 40
  expect six.all(score => score == unusable)
}
