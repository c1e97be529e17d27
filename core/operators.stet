// When two operators are free, and what their own clocks say.

import ./local_times { LocalTime, UtcOffset, Weekday }
import ./minutes { MinuteOfDay, UtcMinute, minutes_per_day }

const minutes_per_week = 7 * minutes_per_day

// Free minutes in local time, every week, which include both `first` and `last`. If `last` is the
// earlier, it's on the next day.
pub data FreeSpan { weekday: Weekday, first: MinuteOfDay, last: MinuteOfDay }

fn FreeSpan.has(self, local: LocalTime) -> Bool {
  spec is_same_day = local.weekday == @weekday
  spec is_next_day =
    Int(local.weekday) == Int(@weekday) + 1 or (@weekday is :sunday and local.weekday is :monday)

  claim result
    == if @first <= @last {
      is_same_day and @first <= local.minute <= @last
    } else {
      (is_same_day and local.minute >= @first) or (is_next_day and local.minute <= @last)
    }

  days_later = (Int(local.weekday) - Int(@weekday)).floor_mod(7)
  end = if @last < @first { @last + minutes_per_day } else { @last }
  @first <= days_later * minutes_per_day + local.minute <= end
}

// The spans may be in any order, and may overlap or touch.
pub data Operator { offset: UtcOffset, free: List<FreeSpan> }

pub fn Operator.local_time(self, at: UtcMinute) -> LocalTime {
  spec number = at.number() + @offset

  // Minutes are numbered from the start of 1970, which was a Thursday.
  claim result.minute == number.floor_mod(minutes_per_day)
  claim Int(result.weekday)
    == (number.floor_div(minutes_per_day) + Int(Weekday.thursday)).floor_mod(7)

  @local_time_in(minute_of_week(at))
}

pub spec fn are_free(pair: [Operator; 2], at: UtcMinute) -> Bool {
  every operator in pair {
    any span in operator.free { span.has(operator.local_time(at)) }
  }
}

// This goes by the week and not by the date, since a local date may be off the calendar's ends.
fn Operator.local_time_in(self, utc: MinuteOfWeek) -> LocalTime {
  local = (utc + @offset).floor_mod(minutes_per_week)
  LocalTime { weekday: Weekday.all[local / minutes_per_day], minute: local % minutes_per_day }
}

fn Operator.is_free_in(self, utc: MinuteOfWeek) -> Bool {
  local = @local_time_in(utc)
  @free.any(span => span.has(local))
}

// Minutes since 00:00 on Monday.
type MinuteOfWeek = Int where 0 <= it < minutes_per_week

fn minute_of_week(at: UtcMinute) -> MinuteOfWeek {
  (at.date.weekday() - 1) * minutes_per_day + at.minute
}

// The minutes in which both operators are free. One week is worked out, so that a long range
// doesn't go through their spans again for each of its minutes.
pub type SharedTime { week: List<Bool> } where week.size == minutes_per_week

pub fn SharedTime.new(operators: [Operator; 2]) -> SharedTime {
  claim every at: UtcMinute { result.has(at) == are_free(operators, at) }

  SharedTime {
    week: List.filled_by(minutes_per_week, utc => operators.all(each => each.is_free_in(utc))),
  }
}

pub fn SharedTime.has(self, at: UtcMinute) -> Bool { @week[minute_of_week(at)] }
