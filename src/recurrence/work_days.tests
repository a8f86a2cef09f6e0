import ./examples { date, work_days_of }

// March 1, 2027 is a Monday, so these are also the days' numbers in the week.
fn worked(text: Str) -> List<Int> {
  week = date("2027-03-01").through(date("2027-03-07"))
  week.filter(day => work_days_of(text).has(day)).map(day => Int(day.day))
}

test "days and ranges are read in any case and order, and may repeat" {
  expect worked(each("Mon..Wed Fri", "fri  MON..wed", "Mon Mon..Tue Tue..Wed Fri..Fri"))
    == [1, 2, 3, 5]
}

test "a range may wrap round the week" { expect worked("Sat..Mon") == [1, 6, 7] }

test "blank means every day, as does a range that goes all the way round" {
  expect worked(each("", " ", "Mon..Sun", "Thu..Wed")) == [1, 2, 3, 4, 5, 6, 7]
}

test "anything else is refused" {
  text = each(
    "Mon..Fry",
    "Monday",
    "Mon..",
    "..Fri",
    "..",
    "Mon .. Fri",
    "Mon...Fri",
    "Mon-Fri",
    "Mon,Tue",
    "Mon..Wed..Fri",
    "Mon 2",
  )

  expect WorkDays.read(text) is none
}

test "no single character gives a week without a working day" (c: Char) {
  expect WorkDays.read("{c}") is none or WorkDays.read("{c}") == every_day
}

test "working days read back as they print" (days: WorkDays) {
  expect WorkDays.read("{days}") == days
}
