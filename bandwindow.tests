import io
import system { FakeDisk, FakeLog }
import /tests/fixtures { Kilohertz, Unreadable, atlantic, day, london, quiet, quieter, utc }

const eighty = Band { name: "80 m", frequency: 3.6 }
const twenty = Band { name: "20 m", frequency: 14.1 }
const ten = Band { name: "10 m", frequency: 28.2 }

fn listed(reported: Day) -> List<Opening> {
  :openings(found) = reported.outlook else panic("that day has indices")
  found
}

test "a night's opening is listed whole under both of its days" {
  forecast = search(atlantic(), day("2027-12-31"), day("2028-01-01"), [eighty], _ => quieter)[0]
  [dawn, night, dusk] = forecast.openings else panic("two days have parts of three nights")
  expect night.first.date == day("2027-12-31") and night.last.date == day("2028-01-01")
  expect listed(forecast.days[0]) == [dawn, night] and listed(forecast.days[1]) == [night, dusk]
}

test "London to Cairo, 11 km over a single hop, opens on 15 m and 12 m" {
  path = RadioPath(london, Place { latitude: 30.044, longitude: 31.236 })
  date = day("2027-03-21")
  bands = [Band { name: "15 m", frequency: 21.1 }, Band { name: "12 m", frequency: 24.92 }]
  found = search(path, date, date, bands, _ => quiet)
  expect found.map(forecast => forecast.openings.map(opening => "{opening}"))
    == [["2027-03-21 07:15 to 2027-03-21 17:35"], ["2027-03-21 09:50 to 2027-03-21 15:01"]]
  expect path.hops() == 2
}

test "a band that never closes has one opening, which every day lists" {
  thirty = Band { name: "30 m", frequency: 10.1 }
  forecast = search(atlantic(), day("2027-01-07"), day("2027-01-10"), [thirty], _ => quieter)[0]
  expect forecast.openings
    == [Opening { first: utc("2027-01-07", 0), last: utc("2027-01-10", 1439) }]
  expect forecast.days.size == 4 and forecast.days.all(each => listed(each) == forecast.openings)
}

test "a missing day is told apart from a closed one, and isn't filled in from its neighbors" {
  known = Map.of_pairs([(day("2027-01-07"), quieter), (day("2027-01-09"), quieter)])
  [closed, open] = search(
    atlantic(),
    day("2027-01-07"),
    day("2027-01-09"),
    [ten, eighty],
    date => known.get(date),
  ) else panic("two were asked for")

  expect closed.days.map(each => each.outlook) == [:openings([]), :missing, :openings([])]
  expect open.days[1] == Day { date: day("2027-01-08"), outlook: :missing }
  expect open.openings.size == 4
  expect open.openings.all(opening => opening.first.date == opening.last.date)
}

fn cut_ends(forecast: Forecast) -> List<(Bool, Bool)> {
  forecast.openings.map(
    opening => (forecast.may_start_earlier(opening), forecast.may_end_later(opening))
  )
}

test "an opening is cut off by either end of the range, and by a missing day" {
  forecast = search(atlantic(), day("2027-01-07"), day("2027-01-10"), [eighty], date => {
    if date == day("2027-01-09") { none } else { quieter }
  })[0]

  expect cut_ends(forecast)
    == [(true, false), (false, false), (false, true), (true, false), (false, true)]
}

test "an opening isn't cut off if even one minute lies between it and the end of the data" {
  date = day("2027-01-07")
  forecast = search(atlantic(), date, date, [eighty], _ => quieter)[0]
  opening = Opening { first: UtcMinute { date, minute: 1 }, last: UtcMinute { date, minute: 1438 } }
  expect not forecast.may_start_earlier(opening) and not forecast.may_end_later(opening)
}

test "an opening that a storm ends at midnight isn't cut off" {
  forecast = search(atlantic(), day("2027-01-07"), day("2027-01-09"), [eighty], date => {
    if date == day("2027-01-08") { Indices { ..quieter, a_index: 400 } } else { quieter }
  })[0]

  expect listed(forecast.days[1]).is_empty()
  expect forecast.openings[1].last == utc("2027-01-07", 1439)
  expect forecast.openings[2].first == utc("2027-01-09", 0)
  expect cut_ends(forecast) == [(true, false), (false, false), (false, false), (false, true)]
}

test "across the date line, only the openings at the ends of the range are cut off" {
  path =
    RadioPath(Place { latitude: 0.0, longitude: 170.0 }, Place { latitude: 0.0, longitude: -170.0 })
  fifteen = Band { name: "15 m", frequency: 21.1 }
  forecast = search(path, day("2027-03-20"), day("2027-03-21"), [fifteen], _ => quiet)[0]

  expect path.hops() == 1
  expect forecast.openings.map(opening => "{opening}") == [
    "2027-03-20 00:00 to 2027-03-20 06:01",
    "2027-03-20 21:14 to 2027-03-21 06:00",
    "2027-03-21 21:14 to 2027-03-21 23:59",
  ]

  expect cut_ends(forecast) == [(true, false), (false, false), (false, true)]
}

test "under the midnight sun, a missing day cuts one opening into two whole days" {
  path = RadioPath(Place { latitude: 90.0, longitude: 0.0 }, london)
  forecast = search(path, day("2027-06-20"), day("2027-06-22"), [twenty], date => {
    if date == day("2027-06-21") { none } else { quiet }
  })[0]

  expect forecast.openings.map(opening => (opening.first, opening.minutes()))
    == [(utc("2027-06-20", 0), 1440), (utc("2027-06-22", 0), 1440)]
  expect cut_ends(forecast) == [(true, true), (true, true)]
}

test "a lookup with nothing in it leaves every day missing" {
  forecast = search(atlantic(), day("2027-01-07"), day("2027-01-08"), [twenty], _ => none)[0]
  expect forecast.openings.is_empty()
  expect forecast.days.map(each => each.outlook) == [:missing, :missing]
}

test "bands come back in the order given, with repeats" {
  bands = [twenty, eighty, twenty]
  found = search(atlantic(), day("2027-01-07"), day("2027-01-07"), bands, _ => quieter)
  expect found.map(forecast => forecast.band) == bands and found[0] == found[2]
  expect search(atlantic(), day("2027-01-07"), day("2027-01-07"), [], _ => quieter).is_empty()
}

test "the calendar's first and last days can be searched" {
  date = day(each("0000-01-01", "9999-12-31"))
  forecast = search(atlantic(), date, date, [eighty], _ => quieter)[0]
  expect forecast.days.size == 1 and listed(forecast.days[0]).size == 2
  expect cut_ends(forecast) == [(true, false), (false, true)]
}

test "dates in the wrong order are refused" {
  first = day("2027-01-08")
  last = day("2027-01-07")
  expect search(atlantic(), first, last, [twenty], _ => quieter) fails BackwardDates { first, last }

  refusal = BackwardDates { first, last }
  expect "{refusal}" == "the last date, 2027-01-07, is before the first, 2027-01-08"
}

test "the lookup is asked once for each date, in order, however many bands there are"
    with Log = FakeLog.new() {
  bands = [eighty, twenty][..each(0..=2)]
  _ = search(atlantic(), day("2027-02-27"), day("2027-03-01"), bands, date => {
    Log.line("{date.month}/{date.day}")
    quieter
  })

  expect Log.lines == ["2/27", "2/28", "3/1"]
}

test "each of the usual bands is near the wavelength that it's named for" {
  for band in hf_bands {
    meters = band.name.trim_suffix(" m").to_float() else panic("a band is named in meters")
    expect (299_792.0 / F64(band.frequency.units) / meters).is_near(1.0, 0.07)
  }

  expect hf_bands.size == 10 and hf_bands.map(band => band.frequency).is_sorted()
}

// What amateurs have in all three ITU regions, in MHz, by Article 5 of the Radio Regulations. 60 m
// really runs from 5.3515 to 5.3665, and is narrowed here to whole kilohertz.
const allocations: List<(Text, Megahertz, Megahertz)> = [
  ("160 m", 1.81, 1.85),
  ("80 m", 3.5, 3.75),
  ("60 m", 5.352, 5.366),
  ("40 m", 7.0, 7.2),
  ("30 m", 10.1, 10.15),
  ("20 m", 14.0, 14.35),
  ("17 m", 18.068, 18.168),
  ("15 m", 21.0, 21.45),
  ("12 m", 24.89, 24.99),
  ("10 m", 28.0, 29.7),
]

test "each of the usual bands is inside its amateur allocation" {
  expect hf_bands.size == allocations.size
  for i, (name, bottom, top) in allocations {
    expect hf_bands[i].name == name and bottom < hf_bands[i].frequency < top
  }
}

test "the limits explain why 20 m opens and closes when it does" {
  date = day("2027-01-07")
  [opening] =
    search(atlantic(), date, date, [twenty], _ => quieter)[0].openings else panic("it opens once")
  before = UtcMinute { date, minute: opening.first.minute - 1 }
  after = UtcMinute { date, minute: opening.last.minute + 1 }
  expect limits_at(atlantic(), quieter, each(opening.first, opening.last)).optimum >= 14.1
  expect limits_at(atlantic(), quieter, each(before, after)).optimum < 14.1
}

test "a lookup's failure is passed on, and isn't taken for a missing day" {
  broken = day("2027-01-08")
  expect search(atlantic(), day("2027-01-07"), day("2027-01-09"), [twenty], date => {
    if date == broken { fail Unreadable { date } }
    quieter
  }) fails Unreadable { date: broken }
}

type Answer = found | missing | broken
type FewAnswers = List<Answer> where 1 <= it.size <= 5

test "no date is asked for again, and none after a failure" (answers: FewAnswers)
    with Log = FakeLog.new() {
  first = day("2027-01-01")
  last = Date { ..first, day: answers.size }
  _ = search(atlantic(), first, last, [twenty], date => {
    Log.line("{date.day}")
    match answers[date.day - 1] {
      :found => quieter
      :missing => none
      :broken => fail Unreadable { date }
    }
  }) catch Unreadable(_) {
    []
  }

  asked = answers.find(:broken).map(at => at + 1) else answers.size
  expect Log.lines == List.filled_by(asked, i => "{i + 1}")
}

test "a lookup can read its table from files"
    with Fs, Disk, FileInfo, FileControl = FakeDisk.new() {
  Fs.files["flux/2027-01-07"] = copy "150".bytes
  first = day("2027-01-07")
  last = day("2027-01-08")
  from_files = search(atlantic(), first, last, hf_bands, date => {
    flux = io.read("flux/{date}") catch io.Error { reason: :missing, .. } { return none }
    Indices { solar_flux: flux.to_int() else fail Unreadable { date }, a_index: 5 }
  })

  known = Map.of_pairs([(first, quieter)])
  expect from_files == search(atlantic(), first, last, hf_bands, date => known.get(date))
}

// Generated numbers are rarely typical, so these keep to values at which bands open and close.
data Weather { flux_above_minimum: u8, a_index: u8 }
type FewDays = List<Weather?> where 1 <= it.size <= 4

// This marks each minute by the spec's words, and only then looks for where the runs start and end.
fn plain_openings(
  path: RadioPath,
  by_date: Map<Date, Indices>,
  dates: [Date],
  frequency: Megahertz,
) -> List<Opening> {
  var minutes = List<(UtcMinute, Bool)>()
  for date in dates {
    for minute in 0..24 * 60 {
      at = UtcMinute { date, minute }
      limits = by_date.get(date).map(indices => limits_at(path, indices, at))
      minutes.push(
        (at, limits is some(known) and frequency >= known.lowest and frequency <= known.optimum)
      )
    }
  }

  var firsts = List<UtcMinute>(), lasts = List<UtcMinute>()
  for i, (at, is_marked) in minutes {
    if is_marked and (i == 0 or not minutes[i - 1].1) { firsts.push(at) }
    if is_marked and (i == minutes.size - 1 or not minutes[i + 1].1) { lasts.push(at) }
  }

  List.filled_by(firsts.size, i => Opening { first: firsts[i], last: lasts[i] })
}

test "a search agrees with marking every minute" (
  from: Place,
  to: Place,
  route: Route,
  days_since_1970: u16,
  weathers: FewDays,
  kilohertz: Kilohertz,
) {
  path = RadioPath(from, to, route) catch _ { return }
  dates = List.filled_by(weathers.size, i => Date.from_day_number(days_since_1970 + i))
  var by_date = Map<Date, Indices>()
  for i, weather in weathers {
    if weather is some(known) {
      by_date[dates[i]] = Indices {
        solar_flux: 64 + Int(known.flux_above_minimum),
        a_index: known.a_index / 4,
      }
    }
  }

  bands = [eighty, twenty, Band { name: "any", frequency: Megahertz.units(kilohertz) }]
  for forecast in search(path, dates[0], dates[dates.size - 1], bands, date => by_date.get(date)) {
    expected = plain_openings(path, by_date, dates, forecast.band.frequency)
    expect forecast.openings == expected
    expect forecast.days == dates.map(date => {
      reaching = expected.filter(opening => opening.first.date <= date <= opening.last.date)
      Day { date, outlook: if by_date.has(date) { :openings(reaching) } else { :missing } }
    })
  }
}
