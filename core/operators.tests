import /tests/fixtures { always_free, day, utc }

fn local_text(offset: UtcOffset, date: Text, minute: MinuteOfDay) -> Text {
  "{Operator { offset, free: [] }.local_time(utc(date, minute))}"
}

test local_text {
  0, "2027-01-08", 1320    => "Friday 22:00"
  -300, "2027-01-08", 1320 => "Friday 17:00"
  330, "2027-01-08", 1200  => "Saturday 01:30"
  840, "2027-01-10", 599   => "Sunday 23:59"
  840, "2027-01-10", 600   => "Monday 00:00"
  -720, "2027-01-11", 719  => "Sunday 23:59"
  -720, "2027-01-11", 720  => "Monday 00:00"
  0, "2027-01-05", 0       => "Tuesday 00:00"
  0, "2027-01-06", 0       => "Wednesday 00:00"
  -1, "1970-01-02", 0      => "Thursday 23:59"
  -720, "0000-01-01", 0    => "Friday 12:00"
  840, "9999-12-31", 1439  => "Saturday 13:59"
}

// The first and last of the shared minutes in the week from Friday the 8th, and how many there are.
fn shared_week(operators: [Operator; 2]) -> (Text, Size)? {
  shared_time = SharedTime(operators)
  free = day("2027-01-08")
    .through(day("2027-01-14"))
    .flat_map(date => List.filled_by(1440, minute => UtcMinute { date, minute }))
    .filter(at => shared_time.has(at))

  ("{try free.first()} to {try free.last()}", free.size)
}

fn alone(offset: UtcOffset, free: [FreeSpan]) -> (Text, Size)? {
  shared_week([Operator { offset, free }, always_free(0)])
}

test "a span has both of its ends, in local time" {
  expect alone(-300, [FreeSpan { weekday: :friday, first: 1020, last: 1319 }])
    == ("2027-01-08 22:00 to 2027-01-09 02:59", 300)
  expect alone(0, [FreeSpan { weekday: :monday, first: 600, last: 600 }])
    == ("2027-01-11 10:00 to 2027-01-11 10:00", 1)
}

test "a span whose last minute is the earlier runs into the next day, and Sunday into Monday" {
  expect alone(0, [FreeSpan { weekday: :sunday, first: 1320, last: 119 }])
    == ("2027-01-10 22:00 to 2027-01-11 01:59", 240)
  expect alone(0, [FreeSpan { weekday: :friday, first: 600, last: 599 }])
    == ("2027-01-08 10:00 to 2027-01-09 09:59", 1440)
}

test "spans may be in any order, and may overlap or touch" {
  free = [(700, 799), (600, 699), (650, 720)].map(((first, last)) => FreeSpan {
    weekday: :saturday,
    first,
    last,
  })

  expect alone(0, free) == ("2027-01-09 10:00 to 2027-01-09 13:19", 200)
}

test "both operators have to be free, and one with no spans never is" {
  in_london = Operator { offset: 0, free: [FreeSpan { weekday: :friday, first: 1200, last: 1289 }] }
  in_delhi = Operator {
    offset: 330,
    free: [FreeSpan { weekday: :saturday, first: 120, last: 239 }],
  }

  expect shared_week(each([in_london, in_delhi], [in_delhi, in_london]))
    == ("2027-01-08 20:30 to 2027-01-08 21:29", 60)
  expect alone(0, []) is none
}
