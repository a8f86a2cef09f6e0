import ./examples { closed, date, dates_text, mowing, work_days_of }
import ./rule { Repeat }

// Every other Monday from March to October.
fn fortnightly() -> Rule { mowing(:fixed, "2 weeks", "2027-03-01", "03-01..10-31") }

fn ten_days_after() -> Rule { mowing(:after_done, "10 days", "2027-03-01", "03-01..10-31") }

// A visit that isn't just a regular one has its due dates in brackets.
fn planned(
  rule: Rule,
  closures: [Closure],
  through: Str,
  today: Str = "2027-03-01",
  last_done: Date? = none,
) -> Text {
  schedule = plan(rule, last_done, closures, date(today), date(through))
  var words = schedule.visits.map(visit => {
    day = dates_text([visit.date])
    if visit.replaces().is_empty() { day } else { "{day}[{dates_text(visit.due_dates)}]" }
  })

  if not schedule.waiting.is_empty() { words.push("waiting[{dates_text(schedule.waiting)}]") }
  words.join(" ")
}

test "with no closures, each visit is on its due date" {
  expect planned(fortnightly(), [], "2027-04-12") == "03-01 03-15 03-29 04-12"
  expect planned(ten_days_after(), [], "2027-04-09") == "03-01 03-11 03-21 03-31"
}

test "missed visits merge into one on reopening day, and later dates stay put" {
  expect planned(fortnightly(), [closed("2027-03-10", "2027-03-31")], "2027-04-30")
    == "03-01 04-01[03-15 03-29] 04-12 04-26"
}

test "overlapping, nested and back-to-back closures act as one, in any order" {
  var closures = [
    closed("2027-04-01", "2027-04-14"),
    closed("2027-03-12", "2027-03-13"),
    closed("2027-03-18", "2027-03-31"),
    closed("2027-03-10", "2027-03-20"),
  ]

  closures.swap(0, each(0..4))
  expect planned(fortnightly(), closures, "2027-04-30") == "03-01 04-15[03-15 03-29 04-12] 04-26"
}

test "a single open day between closures is used" {
  closures = [closed("2027-03-10", "2027-03-20"), closed("2027-03-22", "2027-03-31")]
  expect planned(fortnightly(), closures, "2027-04-12") == "03-01 03-21[03-15] 04-01[03-29] 04-12"
}

test "a regular visit on reopening day takes in the missed ones" {
  closures = [closed("2027-03-01", "2027-03-28")]
  [visit] = plan(fortnightly(), none, closures, date("2027-03-01"), date("2027-04-11")).visits
    else panic("there should be one visit")

  expect visit.date == date("2027-03-29") and visit.is_regular()
  expect dates_text(visit.replaces()) == "03-01 03-15"
}

test "a visit that only catches up isn't regular, even on the rule's day of the week" {
  closures = [closed("2027-03-01", "2027-03-21")]
  [visit] = plan(fortnightly(), none, closures, date("2027-03-01"), date("2027-03-28")).visits
    else panic("there should be one visit")

  expect visit.date == date("2027-03-22") and not visit.is_regular()
  expect dates_text(visit.replaces()) == "03-01 03-15"
}

test "a closure in which nothing was due adds no visit" {
  expect planned(fortnightly(), [closed("2027-03-02", "2027-03-12")], "2027-03-20") == "03-01 03-15"
}

test "a deferred visit moves what follows, if the rule counts from the last visit" {
  expect planned(ten_days_after(), [closed("2027-03-10", "2027-04-14")], "2027-05-05")
    == "03-01 04-15[03-11] 04-25 05-05"
}

test "if the site reopens after the season, the work waits for the next one" {
  closures = [closed("2027-03-10", "2027-04-30")]
  rule = mowing(:fixed, "2 weeks", "2027-03-01", "03-01..04-05")
  expect planned(rule, closures, "2027-12-31") == "03-01 waiting[03-15 03-29]"
  expect planned(rule, closures, "2028-03-13") == "03-01 2028-03-01[03-15 03-29] 2028-03-13"
}

test "work that waits for next season also waits for that season's closure" {
  closures = [closed("2028-02-15", "2028-03-20")]
  expect planned(ten_days_after(), closures, "2028-03-31", "2027-10-25", date("2027-10-25"))
    == "2028-03-21[11-04] 2028-03-31"
}

test "overdue work is done today" {
  expect planned(fortnightly(), [], "2027-04-12", "2027-04-02", date("2027-03-01"))
    == "04-02[03-15 03-29] 04-12"
  expect planned(ten_days_after(), [], "2027-04-12", "2027-04-02", date("2027-03-01"))
    == "04-02[03-11] 04-12"
}

test "overdue work isn't done in a closure" {
  expect planned(fortnightly(), [closed("2027-03-03", "2027-03-20")], "2027-03-29", "2027-03-03")
    == "03-21[03-01 03-15] 03-29"
}

test "work that was done today isn't planned again" {
  expect planned(fortnightly(), [], "2027-03-29", "2027-03-15", date("2027-03-15")) == "03-29"
}

test "a last-done date after today is ignored, but today's counts" {
  later = date(each("2027-04-01", "2027-03-02", "9999-12-31"))
  today = date("2027-03-01")
  rule = Rule { ..fortnightly(), repeat: each(Repeat.all), min_gap: each(1, 14) }
  expect planned(rule, [], "2027-04-15", last_done: later) == "03-01 03-15 03-29 04-12"
  expect planned(rule, [], "2027-04-15", last_done: today) == "03-15 03-29 04-12"
}

test "a schedule that ends before the first date is empty" {
  expect planned(each(fortnightly(), ten_days_after()), [], "2027-02-28", "2027-01-01") == ""
}

test "a closure may last to the end of time" {
  rule = mowing(each(Repeat.all), "3 days", "9999-12-27")
  expect planned(rule, [closed("9999-12-28", "9999-12-31")], "9999-12-31", "9999-12-27")
    == "9999-12-27 waiting[9999-12-30]"
}

test "work waits for a working day, and only an after_done rule counts on from there" {
  work_days = work_days_of("Mon..Wed")
  expect planned(Rule { ..ten_days_after(), work_days }, [], "2027-03-31")
    == "03-01 03-15[03-11] 03-29[03-25]"
  expect planned(Rule { ..ten_days_after(), work_days, repeat: :fixed }, [], "2027-03-31")
    == "03-01 03-15[03-11] 03-22[03-21] 03-31"
}

test "work that is due on the season's last weekend waits for the next season" {
  rule = Rule { ..fortnightly(), first: date("2027-10-30"), work_days: work_days_of("Mon..Fri") }
  expect planned(rule, [], "2028-02-29") == "waiting[10-30]"
  expect planned(rule, [], "2028-03-01") == "2028-03-01[10-30]"
}

fn spaced(min_gap: Int) -> Rule { Rule { ..fortnightly(), min_gap } }

test "a completion settles the coming date only if that is within the gap" {
  done = date("2027-03-11")
  expect planned(spaced(5), [], "2027-03-29", "2027-03-11", done) == "03-29"
  expect planned(spaced(4), [], "2027-03-29", "2027-03-11", done) == "03-15 03-29"
}

test "a completion before the season can settle the rule's first date" {
  expect planned(spaced(2), [], "2027-03-15", "2027-03-10", date("2027-02-28")) == "03-15"
}

test "the gap after a completion runs to the first allowed day, even past the calendar's end" {
  done = date("2027-03-14")
  closures = [closed("2027-03-10", "2027-03-17")]
  expect planned(spaced(5), closures, "2027-03-15", "2027-03-14", done) == ""
  expect planned(spaced(4), closures, "2027-03-15", "2027-03-14", done) == "waiting[03-15]"
}

test "a catch-up doesn't wait for a date that is out of season" {
  rule = Rule { ..mowing(:fixed, "1 week", "2027-03-01", "03-09..03-07"), min_gap: 7 }
  expect planned(rule, [closed("2027-03-01", "2027-03-05")], "2027-03-15") == "03-06[03-01] 03-15"
}

test "no catch-up is planned that would cancel the next visit once it was done" {
  rule = Rule { ..mowing(:fixed, "1 week", "2027-03-01"), min_gap: 3 }
  expect planned(rule, [closed("2027-03-01", "2027-03-05")], "2027-03-15")
    == "03-08[03-01 03-08] 03-15"
}

test "a gap may run past the end of time" {
  rule = Rule { ..mowing(:fixed, "1 week", "9999-12-23"), min_gap: 7 }
  closures = [closed("9999-12-30", "9999-12-31")]
  expect planned(rule, closures, "9999-12-31", "9999-12-29")
    == "9999-12-29[9999-12-23] waiting[9999-12-30]"
  expect planned(rule, [], "9999-12-31", "9999-12-31") == "9999-12-31[9999-12-23 9999-12-30]"
}
