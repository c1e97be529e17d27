import /tests/fixtures { utc }

fn local_text(offset: UtcOffset, date: Text, minute: MinuteOfDay) -> Text {
  "{local_minute(utc(date, minute), offset)}"
}

test local_text {
  0, "2027-01-08", 1320   => "2027-01-08 22:00"
  -300, "2027-01-08", 300 => "2027-01-08 00:00"
  -300, "2027-01-08", 299 => "2027-01-07 23:59"
  330, "2027-01-08", 1109 => "2027-01-08 23:59"
  330, "2027-01-08", 1110 => "2027-01-09 00:00"
  840, "2027-12-31", 1439 => "2028-01-01 13:59"
  -720, "2028-03-01", 0   => "2028-02-29 12:00"
  -1, "1970-01-01", 0     => "1969-12-31 23:59"
  -720, "0000-01-01", 720 => "0000-01-01 00:00"
  840, "9999-12-31", 599  => "9999-12-31 23:59"
}

test "a minute beyond either end of the calendar is refused" {
  (at, offset) = each((utc("0000-01-01", 719), -720), (utc("9999-12-31", 600), 840))
  expect local_minute(at, offset) fails BeyondCalendar { at, offset }
}

test "the refusal says which minute and offset" {
  refusal = BeyondCalendar { at: utc("0000-01-01", 0), offset: -1 }
  expect "{refusal}" == "with an offset of -1, 0000-01-01 00:00 UTC is beyond the calendar"
}

test "a local opening prints as a UTC one does, and keeps that" {
  night = Opening { first: utc("2027-01-08", 1200), last: utc("2027-01-09", 606) }
  expect "{local_opening(night, 0)}" == "{night}"

  in_new_york = local_opening(night, -300)
  expect "{in_new_york}" == "2027-01-08 15:00 to 2027-01-09 05:06"
  expect in_new_york.last.clock() == "05:06" and in_new_york.utc == night
}
