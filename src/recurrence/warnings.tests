import ./closure { Closure }
import ./examples { closed, completed, date, mowing, name_of }

fn warned(completions: [Completion], closures: [Closure]) -> List<Text> {
  records = Records { rules: [mowing(:fixed, "1 week", "2027-03-01")], completions, closures }
  find(records, date("2027-03-10")).map(warning => "{warning}")
}

test "records that match a rule give no warning" {
  nesting = Closure { ..closed("2027-04-01", "2027-04-30"), site: name_of("meadow") }
  expect warned([completed("MEADOW", "paths", "2027-03-10")], [nesting]).is_empty()
}

test "closures at a misspelled site are reported once" {
  nesting = Closure { ..closed("2027-04-01", "2027-04-30"), site: name_of("Medow") }
  expect warned([], [nesting, nesting]) == ["Medow has a closure, but no rule names that site"]
}

test "completions of an unknown task are reported once" {
  done = completed("Meadow", "Path", "2027-03-01")
  expect warned([done, done], []) == ["Path at Meadow is recorded as done, but has no rule"]
}

test "a completion after today is reported" {
  expect warned([completed("Meadow", "Paths", "2027-03-11")], [])
    == ["Paths at Meadow is recorded as done on 2027-03-11, which is after today"]
}

test "among several rules, each unknown name is reported once, as it was first spelled" {
  paths = mowing(:fixed, "1 week", "2027-03-01")
  banks = Rule { ..paths, site: name_of("Pond"), task: name_of("Banks") }
  closures = ["Medow", "POND", "Paths", "MEDOW", "meadow", "Wood"].map(site => {
    Closure { ..closed("2027-04-01", "2027-04-30"), site: name_of(site) }
  })

  completions = [
    completed("pond", "banks", "2027-03-01"),
    completed("Pond", "Paths", "2027-03-01"),   // Both names are known, but not together.
    completed("Medow", "Paths", "2027-03-01"),  // A closure doesn't make its site known.
    completed("POND", "PATHS", "2027-03-02"),
    completed("Wood", "Rides", "2027-03-11"),
    completed("Wood", "Rides", "2027-03-12"),
  ]

  warnings = find(Records { rules: [paths, banks], completions, closures }, date("2027-03-10"))
  expect warnings.map(warning => "{warning}") == [
    "Medow has a closure, but no rule names that site",
    "Paths has a closure, but no rule names that site",
    "Wood has a closure, but no rule names that site",
    "Paths at Pond is recorded as done, but has no rule",
    "Paths at Medow is recorded as done, but has no rule",
    "Rides at Wood is recorded as done, but has no rule",
    "Rides at Wood is recorded as done on 2027-03-11, which is after today",
    "Rides at Wood is recorded as done on 2027-03-12, which is after today",
  ]
}

// Returns the date in a fixed rule's warning, or "" if it gets none.
fn warned_from(interval: Str, first: Str, season: Str, today: Str) -> Text {
  records = Records { rules: [mowing(:fixed, interval, first, season)] }
  match find(records, date(today)) {
    [] => ""
    [:no_date_in_season(_, from)] => "{from}"
    else => panic("one rule gave other warnings")
  }
}

test "a date in season counts up to 1,461 days after the next date, and no later" {
  // Both rules' second dates are March 1, since 2100 isn't a leap year.
  expect warned_from("1461 days", "2097-02-28", "03-01..10-31", "2027-01-06") == ""
  expect warned_from("1462 days", "2027-02-28", "03-01..10-31", "2027-01-06") == "2027-02-28"
}

test "a date that is today counts, and one that was yesterday doesn't" {
  expect warned_from("52 weeks", "2027-03-01", "03-01..10-31", "2027-03-01") == ""
  expect warned_from("52 weeks", "2027-03-01", "03-01..10-31", "2027-03-02") == "2028-02-28"
  expect warned_from("52 weeks", "2027-03-01", "03-01..10-31", "2028-02-28") == "2028-02-28"
}

test "a date that a short month moves is in season only where it lands" {
  expect warned_from("1 year", "2028-02-29", "02-29..02-29", "2028-03-01") == ""
  expect warned_from("1 month", "2027-01-31", "04-30..04-30", "2027-02-01") == ""
  expect warned_from("1 month", "2027-01-31", "03-28..03-30", "2027-02-01") == "2027-02-28"
}

test "a rule has no dates after the year 9999" {
  expect warned_from("1 day", "2027-01-01", "03-01..10-31", "9999-12-31") == "9999-12-31"
  expect warned_from("9000 years", "2027-02-15", "03-01..10-31", "2027-02-15") == "2027-02-15"
  expect warned_from("9000 years", "2027-02-15", "03-01..10-31", "2027-02-16") == ""
}

test "the rules' warnings come last and in the rules' order, whatever was done or closed" {
  paths = mowing(:fixed, "1 year", "2027-12-01", "03-01..10-31")
  records = Records {
    rules: [paths, Rule { ..paths, task: name_of("Banks"), first: date("2026-02-15") }],
    completions: [completed("Meadow", "Banks", "2027-02-15"), completed("A", "B", "2027-01-01")],
    closures: [closed("2027-02-01", "2027-03-31")],
  }

  expect find(records, date("2027-02-15")).map(warning => "{warning}") == [
    "B at A is recorded as done, but has no rule",
    "Paths at Meadow has no date in season in the four years from 2027-12-01",
    "Banks at Meadow has no date in season in the four years from 2027-02-15",
  ]
}
