// The runs of UTC minutes in which a band is open.

import time
import ./minutes { UtcMinute, minutes_per_day }

// A run of open minutes, which includes both `first` and `last`. They may be on different days.
pub data Opening { first: UtcMinute, last: UtcMinute }

pub Opening is Shown {
  fn text(self) -> Text { "{@first} to {@last}" }
}

// How many minutes the opening lasts.
pub fn Opening.minutes(self) -> Int {
  spec days = time.days_between(@first.date, @last.date)

  claim result == days * minutes_per_day + @last.minute - @first.minute + 1

  @last.number() - @first.number() + 1
}

pub fn Opening.has(self, at: UtcMinute) -> Bool {
  // The claims about a search rest on this function, so it's tied here to the calendar.
  claim result == (is_no_later(@first, at) and is_no_later(at, @last))

  @first.number() <= at.number() <= @last.number()
}

spec fn is_no_later(a: UtcMinute, b: UtcMinute) -> Bool {
  a.date < b.date or (a.date == b.date and a.minute <= b.minute)
}

// Whether one of the openings has this minute.
pub spec fn covers(openings: [Opening], at: UtcMinute) -> Bool {
  any opening in openings { opening.has(at) }
}

// The openings are in order, none is empty, and there's a closed minute between any two.
pub spec fn are_sorted_and_apart(openings: [Opening]) -> Bool {
  (every opening in openings { opening.first.number() <= opening.last.number() })
    and every j in 0..openings.size {
      every i in 0..j { openings[i].last.number() + 1 < openings[j].first.number() }
    }
}

// Every opening is over before the minute with this number.
pub spec fn end_before(openings: [Opening], number: Int) -> Bool {
  every opening in openings { opening.last.number() < number }
}

// Adds an open minute that's later than all the others. It extends the latest opening if it comes
// right after it, and otherwise starts a new one.
pub fn add_minute(edit openings: List<Opening>, at: UtcMinute) {
  proved require are_sorted_and_apart(openings), end_before(openings, at.number())

  claim are_sorted_and_apart(openings) and end_before(openings, at.number() + 1)
  claim every other: UtcMinute {
    covers(openings, other) == (covers(old openings, other) or other.number() == at.number())
  }

  if edit openings.last() is some(latest) and latest.last.number() + 1 == at.number() {
    latest.last = at
  } else {
    openings.push(Opening { first: at, last: at })
  }
}
