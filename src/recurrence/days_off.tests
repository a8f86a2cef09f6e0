import ./examples { date, dates_text, holiday, on }
import ./model { TaskHoliday }

test "both ends of a holiday are off, even if it overlaps or holds another" {
  var holidays = [
    holiday("2027-03-02", "2027-03-05"),
    holiday("2027-03-03", "2027-03-03"),
    holiday("2027-03-05", "2027-03-06"),
    holiday("2027-03-08", "2027-03-08"),
  ]

  holidays.swap(0, each(0..4))
  days_off = DaysOff.of(holidays)
  march = date("2027-03-01").through(date("2027-03-31"))
  expect dates_text(march.filter(day => days_off.has(day))) == "03-02 03-03 03-04 03-05 03-06 03-08"
}

test "a day is off just when it's in a holiday" (sketches: List<TaskHoliday>) {
  holidays = sketches.map(sketch => sketch.holiday())
  days_off = DaysOff.of(holidays)
  for day in on(-1).through(on(500)) {
    expect days_off.has(day) == holidays.any(span => span.first <= day <= span.last)
  }
}
