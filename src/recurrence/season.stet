// The part of each year in which a task is done.
import time { Date }

// A day of the year, written as MM-DD. February 29 counts as one.
pub data MonthDay { month: time.Month, day: time.Day } where is_in_leap_year(month, day)

// Both ends are in season. If `last` is before `first`, the season runs over the new year.
pub data Season { first: MonthDay, last: MonthDay }

pub const all_year = Season {
  first: MonthDay { month: 1, day: 1 },
  last: MonthDay { month: 12, day: 31 },
}

fn is_in_leap_year(month: time.Month, day: time.Day) -> Bool {
  day <= time.days_in_month(2000, month)
}

pub fn Season.has(self, date: Date) -> Bool {
  // Going round the year from the season's first day, the date comes no later than its last.
  claim result
    == (distance(@first, date.month, date.day) <= distance(@first, @last.month, @last.day))

  first = (@first.month, @first.day)
  last = (@last.month, @last.day)
  day = (date.month, date.day)
  if first <= last { first <= day and day <= last } else { first <= day or day <= last }
}

// How far ahead of `start` a day is, on a dial of twelve 31-day months.
spec fn distance(start: MonthDay, month: Int, day: Int) -> Int {
  ((month - start.month) * 31 + day - start.day).floor_mod(12 * 31)
}

MonthDay is Shown {
  fn text(self) -> Text { "{@month.zero_pad(2)}-{@day.zero_pad(2)}" }
}

pub Season is Shown {
  fn text(self) -> Text { "{@first}..{@last}" }
}

pub Season is FromText {
  misfit = "must be a season such as 03-01..10-31, or all year"

  fn read(text: Str) -> Season? {
    if text == "all year" { return all_year }
    (first, last) = text.cut_text("..")
    Season { first: try read_month_day(first), last: try read_month_day(try last) }
  }
}

fn read_month_day(text: Str) -> MonthDay? {
  date = try Date.parse("2000-{text}")
  MonthDay { month: date.month, day: date.day }
}
