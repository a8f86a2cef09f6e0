// The time from one visit to the next.
import time { Date }

pub type Count = Int where it >= 1

pub table Unit | fewest_days: Int {
  day          | 1
  week         | 7
  month        | 28
  year         | 365
}

// Written as "2 weeks" or "1 year".
pub data Interval { count: Count, unit: Unit }

// Returns the date one interval after `start`, or none if that is after the year 9999. In a month
// too short for the day, it is the month's last day.
pub fn Interval.after(self, start: Date) -> Date? {
  claim if result is some(date) { start < date and @spans(start, date, 1) }
  claim every date: Date {
    if @spans(start, date, 1) { result == date }
  }

  match @unit {
    :day => start.plus_days(@count)
    :week => start.plus_days(try @count.checked_mul(7))
    :month => start.plus_months(@count)
    :year => start.plus_months(try @count.checked_mul(12))
  }
}

// Whether `date` is `first` or a whole number of intervals after it. Months always count from
// `first`, so a monthly date on the 31st returns to the 31st after February.
pub fn Interval.lands_on(self, first: Date, date: Date) -> Bool {
  claim result == any times: Int { times >= 0 and @spans(first, date, times) }

  if date < first { return false }
  units = whole_units(@unit, first, date) else return false
  times = divide_exactly(units, @count) else return false
  prove times >= 0 and @spans(first, date, times)
  true
}

// Returns the earliest date on or after `from` that the interval lands on, or none if that is after
// the year 9999.
pub fn Interval.next_landing(self, first: Date, from: Date) -> Date? {
  claim if result is some(next) { from <= next and @lands_on(first, next) }
  claim every date: Date {
    if from <= date and @lands_on(first, date) { result is some(next) and next <= date }
  }

  if from <= first { return first }
  days = time.days_between(first, from)
  months = months_to_reach(first, from)
  match @unit {
    :day => first.plus_days(days.round_up(@count))
    :week => first.plus_days(days.round_up(try @count.checked_mul(7)))
    :month => first.plus_months(months.round_up(@count))
    :year => first.plus_months(months.round_up(try @count.checked_mul(12)))
  }
}

// Whether the interval is `days` long or longer, even in the shortest months and years.
pub fn Interval.is_at_least(self, days: Count) -> Bool {
  claim result == (days <= @count * @unit.fewest_days)

  (days - 1) / @unit.fewest_days < @count
}

// Whether `end` is exactly `times` intervals after `start`.
pub spec fn Interval.spans(self, start: Date, end: Date, times: Int) -> Bool {
  days = time.epoch_day(end) - time.epoch_day(start)
  months = (end.year - start.year) * 12 + end.month - start.month
  is_same_day = end.day == min(start.day, time.month_length(end.year, end.month))
  units = times * @count
  match @unit {
    :day => days == units
    :week => days == 7 * units
    :month => months == units and is_same_day
    :year => months == 12 * units and is_same_day
  }
}

// One interval takes at least its units' fewest days.
pub proof fn span_is_long_enough(interval: Interval, start: Date, end: Date) {
  require interval.spans(start, end, 1)

  claim time.days_between(start, end) >= interval.count * interval.unit.fewest_days

  months_are_long_enough(start, end, start.day)
}

// So does the time between any two dates that it lands on.
pub proof fn landings_are_far_enough(interval: Interval, first: Date, earlier: Date, later: Date) {
  require interval.lands_on(first, earlier) and interval.lands_on(first, later) and earlier < later

  claim time.days_between(earlier, later) >= interval.count * interval.unit.fewest_days

  months_are_long_enough(earlier, later, first.day)
}

proof fn months_are_long_enough(start: Date, end: Date, day: Int) {
  spec months = (end.year - start.year) * 12 + end.month - start.month
  spec days = time.epoch_day(end) - time.epoch_day(start)

  claim if months > 0
      and start.day == min(day, time.month_length(start.year, start.month))
      and end.day == min(day, time.month_length(end.year, end.month)) {
    days >= 28 * months and if start.month == end.month { days >= 365 * (end.year - start.year) }
  }

  decreases max(end.year - start.year, 0)

  if end.year > start.year {
    spec year = end.year - 1
    spec year_before = Date {
      year,
      month: end.month,
      day: max(1, min(day, time.month_length(year, end.month))),
    }

    prove if end.day == min(day, time.month_length(end.year, end.month)) {
      time.epoch_day(end) - time.epoch_day(year_before) >= 365
    }

    months_are_long_enough(start, year_before, day)
  }
}

// Returns the time from `start` to `end`, if it's a whole number of units.
fn whole_units(unit: Unit, start: Date, end: Date) -> Int? {
  match unit {
    :day => time.days_between(start, end)
    :week => divide_exactly(time.days_between(start, end), 7)
    :month => whole_months(start, end)
    :year => divide_exactly(try whole_months(start, end), 12)
  }
}

fn whole_months(start: Date, end: Date) -> Int? {
  if end != end.with_day(start.day) { return none }
  (end.year - start.year) * 12 + end.month - start.month
}

// Returns the fewest whole months that take `start` to `end` or past it.
fn months_to_reach(start: Date, end: Date) -> Int {
  months = (end.year - start.year) * 12 + end.month - start.month
  if end.day > start.day { months + 1 } else { months }
}

fn divide_exactly(number: Int, divisor: Count) -> Int? {
  if number % divisor == 0 { number / divisor } else { none }
}

pub Interval is Shown {
  fn text(self) -> Text { "{@count} {@unit.name}{if @count == 1 { "" } else { "s" }}" }
}

pub Interval is FromText {
  misfit = "must be a number of days, weeks, months or years, such as 2 weeks"

  fn read(text: Str) -> Interval? {
    (digits, word) = text.cut(' ')
    count = try Count.of(try digits.parse_digits(10))
    Interval { count, unit: try Unit.from_name((try word).trim_suffix("s")) }
  }
}
