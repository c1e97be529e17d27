// Plans as a caller sees them.

import bandwindow {
  BackwardDates, Band, ContactMinutes, GapMinutes, Indices, Megahertz, MinuteOfDay, Operator, Plan,
  RadioPath, Request, Suggestion, SuggestionCount, UtcOffset,
}
import sim
import system { FakeLog }
import tasks
import time { Date }
import ./fixtures {
  Unreadable, always_free, atlantic, delhi, free_daily, january, london, new_york, quiet,
  readme_pair, span, sydney,
}

fn bands_at(frequencies: [Megahertz]) -> List<Band> {
  frequencies.map(frequency => Band { name: frequency.text().without_trailing_zeros(), frequency })
}

fn slot_text(found: Suggestion) -> Text {
  "{found.first} to {found.last}, path {found.path}, {found.band.name} MHz, margin {found.margin}"
}

fn local_texts(found: Suggestion) -> List<Text> { found.local_starts.map(local => "{local}") }

fn backup_texts(found: Suggestion) -> List<Text> {
  found.backups.map(backup => "path {backup.path}, {backup.band.name} MHz, margin {backup.margin}")
}

test "a weekend between London and New York" {
  in_london = [
    span(:friday, "19:00", "22:59"),
    span(:saturday, "09:00", "17:59"),
    span(:sunday, "09:00", "17:59"),
  ]
  in_new_york = [
    span(:friday, "17:00", "21:59"),
    span(:saturday, "08:00", "11:59"),
    span(:sunday, "08:00", "11:59"),
  ]
  found = bandwindow.plan(
    [atlantic()],
    january(8),
    january(10),
    bands_at([3.6, 7.1, 14.1, 21.1]),
    [
      Operator { offset: 0, free: in_london.list() },
      Operator { offset: -300, free: in_new_york.list() },
    ],
    Request { length: 30, gap: 120, wanted: 5 },
    _ => quiet,
  )

  expect found.missing.is_empty()
  expect found.suggestions.map(slot_text) == [
    "2027-01-08 22:00 to 2027-01-08 22:29, path 0, 3.6 MHz, margin 61",
    "2027-01-09 16:06 to 2027-01-09 16:35, path 0, 14.1 MHz, margin 43",
    "2027-01-10 16:10 to 2027-01-10 16:39, path 0, 14.1 MHz, margin 43",
    "2027-01-10 13:38 to 2027-01-10 14:07, path 0, 14.1 MHz, margin 32",
    "2027-01-09 13:34 to 2027-01-09 14:03, path 0, 14.1 MHz, margin 31",
  ]

  best = found.suggestions[0]
  expect local_texts(best) == ["Friday 22:00", "Friday 17:00"]
  expect "{best.stretch}" == "2027-01-08 22:00 to 2027-01-08 22:59"
  expect backup_texts(best) == ["path 0, 7.1 MHz, margin 47"]
  for later in found.suggestions[1..] {
    expect later.backups.is_empty()
    expect "{later.stretch}" == "{later.first.date} 13:00 to {later.first.date} 16:59"
  }
}

test "both routes to Sydney are used, and the lookup is asked once" with Log = FakeLog.new() {
  date = Date { year: 2027, month: 6, day: 19 }
  found = bandwindow.plan(
    [RadioPath(london, sydney), RadioPath(london, sydney, :long)],
    date,
    date,
    bands_at([7.1, 10.12, 14.1]),
    [free_daily(60, "06:00", "22:59"), free_daily(600, "06:00", "22:59")],
    Request { length: 30, gap: 240, wanted: 3 },
    asked => {
      Log.line("{asked.month}/{asked.day}")
      quiet
    },
  ).suggestions

  expect found.map(slot_text) == [
    "2027-06-19 20:00 to 2027-06-19 20:29, path 0, 7.1 MHz, margin 59",
    "2027-06-19 05:00 to 2027-06-19 05:29, path 1, 7.1 MHz, margin 29",
  ]

  expect found.map(each => "{each.stretch}")
    == ["2027-06-19 20:00 to 2027-06-19 21:54", "2027-06-19 05:00 to 2027-06-19 07:18"]
  expect local_texts(found[0]) == ["Saturday 21:00", "Sunday 06:00"]
  expect found.map(backup_texts)
    == [["path 0, 10.12 MHz, margin 11"], ["path 1, 10.12 MHz, margin 8"]]
  expect Log.lines == ["6/19"]
}

fn sunday_night() -> [Operator; 2] {
  [
    Operator { offset: 0, free: [span(:sunday, "22:00", "01:59")] },
    Operator {
      offset: -300,
      free: [span(:sunday, "19:30", "21:59"), span(:sunday, "17:00", "19:29")],
    },
  ]
}

fn sunday_only(date: Date) -> Indices? {
  if date == january(10) { quiet } else { none }
}

fn plan_sunday(length: ContactMinutes, lookup: readonly fn(Date) -> Indices?) -> Plan {
  request = Request { length, gap: 0, wanted: 3 }
  bands = bands_at([7.1])
  bandwindow.plan([atlantic()], january(10), january(11), bands, sunday_night(), request, lookup)
}

test "a slot runs past midnight, into Monday, and through spans that touch" {
  expect plan_sunday(240, _ => quiet).suggestions.map(slot_text)
    == ["2027-01-10 22:00 to 2027-01-11 01:59, path 0, 7.1 MHz, margin 47"]
  expect plan_sunday(241, _ => quiet) == Plan { suggestions: [], missing: [] }
}

test "a slot and its stretch stop at a missing day" {
  expect plan_sunday(240, sunday_only) == Plan { suggestions: [], missing: [january(11)] }

  shorter = plan_sunday(120, sunday_only)
  [only] = shorter.suggestions else panic("there's one")
  expect "{only.first} to {only.last}" == "2027-01-10 22:00 to 2027-01-10 23:59"
  expect "{only.stretch}" == "2027-01-10 22:00 to 2027-01-10 23:59"
  expect shorter.missing == [january(11)]
}

fn plan_delhi(gap: GapMinutes) -> List<Suggestion> {
  pair = [
    Operator { offset: 0, free: [span(:friday, "20:00", "21:29")] },
    Operator { offset: 330, free: [span(:saturday, "01:00", "03:59")] },
  ]

  paths = [RadioPath(london, delhi)]
  request = Request { length: 30, gap, wanted: 5 }
  bandwindow.plan(
    paths,
    january(8),
    january(8),
    bands_at([7.1]),
    pair,
    request,
    _ => quiet,
  ).suggestions
}

test "the gap counts the minutes between one suggestion's last and another's first" {
  expect plan_delhi(0).map(found => (found.first.clock(), found.margin))
    == [("20:00", 55), ("20:30", 55), ("21:00", 55)]
  expect local_texts(plan_delhi(0)[0]) == ["Friday 20:00", "Saturday 01:30"]
  expect plan_delhi(30).map(found => found.first.clock()) == ["20:00", "21:00"]
  expect plan_delhi(31).map(found => found.first.clock()) == ["20:00"]
}

test "a path that's given twice is its own first backup" {
  [only] = bandwindow.plan(
    [atlantic(), atlantic()],
    january(8),
    january(8),
    bands_at([3.6, 7.1]),
    [always_free(0), always_free(-300)],
    Request { length: 60, gap: 0, wanted: 1 },
    _ => quiet,
  ).suggestions else panic("one was wanted")

  expect slot_text(only) == "2027-01-08 00:00 to 2027-01-08 00:59, path 0, 3.6 MHz, margin 61"
  expect "{only.stretch}" == "2027-01-08 00:00 to 2027-01-08 10:07"
  expect backup_texts(only)
    == ["path 1, 3.6 MHz, margin 61", "path 0, 7.1 MHz, margin 47", "path 1, 7.1 MHz, margin 47"]
}

type Lack = paths | bands | spans

test "with no paths, bands or spans there are no suggestions, but missing dates are listed" {
  lack = each(Lack.all)
  paths = [atlantic()][..if lack is :paths { 0 } else { 1 }]
  bands = bands_at([7.1])[..if lack is :bands { 0 } else { 1 }]
  var pair = sunday_night()
  if lack is :spans { pair[0].free.clear() }

  request = Request { length: each(120, 240), gap: 0, wanted: 3 }
  expect bandwindow.plan(paths, january(10), january(11), bands, pair, request, sunday_only)
    == Plan { suggestions: [], missing: [january(11)] }
}

test "backward dates fail as in a search" {
  (first, last) = (january(11), january(10))
  request = Request { length: 120, gap: 0, wanted: 3 }
  bands = bands_at([7.1])
  expect bandwindow.plan(
    [atlantic()],
    first,
    last,
    bands,
    sunday_night(),
    request,
    sunday_only,
  ) fails BackwardDates { first, last }
}

test "a caller can check each of a plan's numbers" {
  expect [-721, -720, 840, 841].map(n => UtcOffset.of(n)) == [none, -720, 840, none]
  expect [0, 1, 1440, 1441].map(n => ContactMinutes.of(n)) == [none, 1, 1440, none]
  expect [-1, 0, 10_080, 10_081].map(n => GapMinutes.of(n)) == [none, 0, 10_080, none]
  expect [0, 1, 100, 101].map(n => SuggestionCount.of(n)) == [none, 1, 100, none]
  expect [-1, 0, 1439, 1440].map(n => MinuteOfDay.of(n)) == [none, 0, 1439, none]
}

fn unchecked(offset: Int, length: Int, gap: Int, wanted: Int) -> (Operator, Request) {
  tasks.isolated(() => (Operator { offset, free: [] }, Request { length, gap, wanted }))
}

test "a number outside its range is a panic" {
  expect unchecked(-720, 1, 0, 1).1.length == 1
    and unchecked(840, 1440, 10_080, 100).0.offset == 840

  sim.allow_panics(1)
  (offset, length, gap, wanted) = each(
    (-721, 1, 0, 1),
    (841, 1, 0, 1),
    (0, 0, 0, 1),
    (0, 1441, 0, 1),
    (0, 1, -1, 1),
    (0, 1, 10_081, 1),
    (0, 1, 0, 0),
    (0, 1, 0, 101),
  )

  expect unchecked(offset, length, gap, wanted) fails tasks.StopReport { reason: :panic, .. }
}

test "dates are asked for in order, and a failure is passed on and ends the asking"
    with Log = FakeLog.new() {
  paths = [atlantic(), atlantic()][..each(0..=2)]
  request = Request { length: 1, gap: 0, wanted: 1 }
  expect bandwindow.plan(paths, january(9), january(13), [], sunday_night(), request, date => {
    Log.line("{date.day}")
    if date == january(12) { fail Unreadable { date } }
    sunday_only(date)
  }) fails Unreadable { date: january(12) }

  expect Log.lines == ["9", "10", "11", "12"]
}

test "the calendar's first and last days can be planned, though a local date is beyond them" {
  (date, locals) = each(
    (Date { year: 0, month: 1, day: 1 }, "Friday 12:00, Saturday 14:00"),
    (Date { year: 9999, month: 12, day: 31 }, "Thursday 12:00, Friday 14:00"),
  )

  pair = [always_free(-720), always_free(840)]
  request = Request { length: 1440, gap: 10_080, wanted: 100 }
  [only] = bandwindow.plan(
    [atlantic()],
    date,
    date,
    bands_at([10.1]),
    pair,
    request,
    _ => quiet,
  ).suggestions else panic("30 m is open all day")

  expect "{only.first} to {only.last}" == "{date} 00:00 to {date} 23:59"
  expect local_texts(only).join(", ") == locals
}

test "README.md's plan has the suggestions that it shows" {
  solar = Map.of_pairs([(january(8), quiet), (january(9), quiet)])
  found = bandwindow.plan(
    [atlantic(), RadioPath(london, new_york, :long)],
    january(8),
    january(10),
    bandwindow.hf_bands,
    readme_pair(),
    Request { length: 30, gap: 120, wanted: 2 },
    date => solar.get(date),
  )

  [friday, saturday] = found.suggestions else panic("two were wanted")
  expect found.suggestions.map(each => ("{each.first}", each.band.name, each.path, each.margin))
    == [("2027-01-08 22:00", "60 m", 0, 73), ("2027-01-09 16:06", "20 m", 0, 43)]
  expect found.suggestions.map(local_texts)
    == [["Friday 22:00", "Friday 17:00"], ["Saturday 16:06", "Saturday 11:06"]]
  expect found.suggestions.map(each => "{each.stretch}")
    == ["2027-01-08 22:00 to 2027-01-08 22:59", "2027-01-09 13:00 to 2027-01-09 16:59"]
  expect friday.backups.map(backup => (backup.band.name, backup.path, backup.margin))
    == [("80 m", 0, 61), ("40 m", 0, 47), ("160 m", 0, 23), ("30 m", 0, 3)]
  expect saturday.backups.map(backup => (backup.band.name, backup.path, backup.margin))
    == [("30 m", 0, 20), ("17 m", 0, 11)]
  expect found.missing == [january(10)]
}

// The second operator is always free, and five suggestions are wanted.
fn plan_for(
  operator: Operator,
  first: Date,
  last: Date,
  frequencies: [Megahertz],
  length: ContactMinutes,
  gap: GapMinutes = 0,
  missing: [Date] = [],
) -> Plan {
  bandwindow.plan(
    [atlantic()],
    first,
    last,
    bands_at(frequencies),
    [operator, always_free(0)],
    Request { length, gap, wanted: 5 },
    date => if missing.has(date) { none } else { quiet },
  )
}

test "a slot that runs over the midnight where a range is split is in neither half" {
  late = Operator { offset: 0, free: [span(:saturday, "23:30", "00:29")] }
  saturday = Date { year: 2027, month: 3, day: 13 }
  sunday = Date { ..saturday, day: 14 }
  expect plan_for(late, saturday, sunday, [3.6], 60).suggestions.map(slot_text)
    == ["2027-03-13 23:30 to 2027-03-14 00:29, path 0, 3.6 MHz, margin 61"]

  half = each(saturday, sunday)
  expect plan_for(late, half, half, [3.6], 60).suggestions.is_empty()
}

test "the gap counts the minutes of a missing day" {
  missing = [january(7), january(9), january(11)]
  both: List<Text> = [
    "2027-01-08 22:00 to 2027-01-08 22:29, path 0, 3.6 MHz, margin 61",
    "2027-01-10 22:00 to 2027-01-10 22:29, path 0, 3.6 MHz, margin 61",
  ]

  (gap, count) = each((2850, 2), (2851, 1))
  found =
    plan_for(free_daily(0, "22:00", "22:29"), january(7), january(11), [3.6], 30, gap, missing)
  expect found.suggestions.map(slot_text) == both[..count]
  expect found.missing == missing
}

test "a band that's exactly at the lowest can be suggested, for the whole of its stretch" {
  always = always_free(0)
  [only] = plan_for(always, january(7), january(7), [1.4], 540).suggestions else panic("one fits")
  expect slot_text(only) == "2027-01-07 00:00 to 2027-01-07 08:59, path 0, 1.4 MHz, margin 0"
  expect "{only.stretch}" == "2027-01-07 00:00 to 2027-01-07 08:59"
  expect plan_for(always, january(7), january(7), [1.4], 541).suggestions.is_empty()
}

test "a band that's given twice is a backup twice" {
  found = plan_for(free_daily(0, "22:00", "22:29"), january(8), january(8), [7.1, 3.6, 7.1], 30)
  [only] = found.suggestions else panic("one fits")
  expect slot_text(only) == "2027-01-08 22:00 to 2027-01-08 22:29, path 0, 3.6 MHz, margin 61"
  expect backup_texts(only) == ["path 0, 7.1 MHz, margin 47", "path 0, 7.1 MHz, margin 47"]
}
