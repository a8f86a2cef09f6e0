import ./examples { date, interval_of }

fn landings(interval: Str, first: Str, from: Str, through: Str) -> Text {
  days = date(from).through(date(through))
  days.filter(day => interval_of(interval).lands_on(date(first), day)).map(day => "{day}").join(" ")
}

test "every other Monday starts at its first date" {
  expect landings("2 weeks", "2027-03-01", "2027-02-01", "2027-04-11")
    == "2027-03-01 2027-03-15 2027-03-29"
}

test "a monthly date on the 31st doesn't drift after a short month" {
  expect landings("1 month", "2027-01-31", "2027-01-01", "2027-04-30")
    == "2027-01-31 2027-02-28 2027-03-31 2027-04-30"
}

test "a yearly date on February 29 returns to it in leap years" {
  expect landings("2 years", "2028-02-29", "2028-01-01", "2032-12-31")
    == "2028-02-29 2030-02-28 2032-02-29"
}

test "one interval later" {
  expect interval_of("10 days").after(date("2027-12-25")) == date("2028-01-04")
  expect interval_of("3 weeks").after(date("2028-02-10")) == date("2028-03-02")
  expect interval_of("6 months").after(date("2027-08-31")) == date("2028-02-29")
  expect interval_of("1 year").after(date("2028-02-29")) == date("2029-02-28")
}

test "the next landing is the first one on or after a day" {
  interval = interval_of(each("1 day", "10 days", "2 weeks", "1 month", "5 months", "1 year"))
  first = date(each("2027-01-01", "2027-01-30", "2027-01-31", "2028-02-29"))
  var next: Date? = none
  for day in reverse date("2026-12-01").through(date("2032-12-31")) {
    if interval.lands_on(first, day) { next = day }
    if next is not none { expect interval.next_landing(first, day) == next }
  }
}

test "there is no landing after the year 9999" {
  (first, day_after) = (date("2027-01-01"), date("2027-01-02"))
  longest = Interval { count: Int.max_value(), unit: each(Unit.all) }
  expect longest.next_landing(first, first) == first
  expect longest.next_landing(first, day_after) is none
  expect interval_of("1 year").next_landing(first, date("9999-01-02")) is none
}

test "there is no date after the year 9999" {
  expect interval_of("1 day").after(date("9999-12-31")) is none
  expect Interval { count: Int.max_value(), unit: each(Unit.all) }.after(date("2027-01-01")) is none
}

test "an interval reads back from its text" (interval: Interval) {
  expect Interval.read("{interval}") == interval
}

test "malformed intervals are refused" {
  expect Interval.read(each("", "2", "weeks", "0 days", "-1 days", "1.5 weeks", "2 moons")) is none
  expect Interval.read("99999999999999999999 days") is none
}
