import ./examples { date, dates_text, mowing }

fn due_in_2027(rule: Rule, last_done: Date?) -> Text {
  year = date("2027-01-01").through(date("2027-12-31"))
  dates_text(year.filter(day => rule.is_due(day, last_done)))
}

test "a fixed rule keeps its beat through the winter, but is only due in season" {
  rule = mowing(:fixed, "2 weeks", "2026-03-02", "03-10..04-20")
  expect due_in_2027(rule, none) == "03-15 03-29 04-12"
}

test "doing a fixed task settles its earlier dates, and doesn't move the rest" {
  rule = mowing(:fixed, "2 weeks", "2027-03-01", "03-01..04-20")
  expect due_in_2027(rule, date(each("2027-03-15", "2027-03-18", "2027-03-28"))) == "03-29 04-12"
}

test "a task that was never done is due on its first date" {
  expect due_in_2027(mowing(:after_done, "10 days", "2027-03-01"), none) == "03-01"
}

test "finishing late moves the next date of a rule that counts from the last visit" {
  rule = mowing(:after_done, "10 days", "2027-03-01")
  expect due_in_2027(rule, date("2027-03-01")) == "03-11"
  expect due_in_2027(rule, date("2027-03-05")) == "03-15"
}

test "a rule that counts from the last visit can fall due out of season" {
  rule = mowing(:after_done, "10 days", "2027-03-01", "03-01..10-31")
  expect due_in_2027(rule, date("2027-10-30")) == "11-09"
}

test "a program that reads and writes rules as CSV needs none of the optional columns" {
  text = """
    site,task,work,repeat,interval,first,season
    Meadow,Paths,mowing,fixed,2 weeks,2027-03-01,03-01..10-31

    """

  rule = mowing(:fixed, "2 weeks", "2027-03-01", "03-01..10-31")
  expect csv.decode<Rule>(text, ',') == [rule]

  var writer = csv.Writer.for_programs(',', line_ending: :lf)
  writer.write_header<Rule>()
  writer.write_record(rule)
  expect writer.take_text() == text
}
