test "a day's minutes run from 0 to 1439" {
  expect MinuteOfDay.of(0) == 0 and MinuteOfDay.of(-1) is none
  expect MinuteOfDay.of(1439) == 1439 and MinuteOfDay.of(1440) is none
}
