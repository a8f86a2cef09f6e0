import ./examples { date, season_of }

test "a season includes both of its ends" {
  growing = season_of("03-15..10-20")
  expect growing.has(date(each("2027-03-15", "2027-04-01", "2027-09-30", "2031-10-20")))
  expect not growing.has(date(each("2027-03-14", "2027-10-21", "2027-01-17")))
}

test "a season can run over the new year" {
  winter = season_of("11-01..02-29")
  expect winter.has(date(each("2027-11-01", "2027-12-31", "2027-02-28", "2028-02-29")))
  expect not winter.has(date(each("2027-10-31", "2027-03-01")))
}

test "every date is in the all-year season" (day: Date) { expect all_year.has(day) }

test "a season reads back from its text" (season: Season) {
  expect Season.read("{season}") == season
}

test "malformed seasons are refused" {
  expect Season.read(each("", "03-01", "03-01..", "3-1..10-31", "02-30..10-31", "03-01..13-01"))
    is none
}
