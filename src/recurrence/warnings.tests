import ./closure { Closure }
import ./examples { closed, completed, date, mowing, name_of }

fn warned(completions: [Completion], closures: [Closure]) -> List<Text> {
  records = Records { rules: [mowing(:fixed, "1 week", "2027-03-01")], completions, closures }
  find(records, date("2027-03-10")).map(warning => "{warning}")
}

test "records that match a rule give no warning" {
  nesting = Closure { ..closed("2027-04-01", "2027-04-30"), site: name_of("meadow") }
  expect warned([completed("MEADOW", "paths", "2027-03-10")], [nesting]).is_empty()
}

test "closures at a misspelled site are reported once" {
  nesting = Closure { ..closed("2027-04-01", "2027-04-30"), site: name_of("Medow") }
  expect warned([], [nesting, nesting]) == ["Medow has a closure, but no rule names that site"]
}

test "completions of an unknown task are reported once" {
  done = completed("Meadow", "Path", "2027-03-01")
  expect warned([done, done], []) == ["Path at Meadow is recorded as done, but has no rule"]
}

test "a completion after today is reported" {
  expect warned([completed("Meadow", "Paths", "2027-03-11")], [])
    == ["Paths at Meadow is recorded as done on 2027-03-11, which is after today"]
}

test "among several rules, each unknown name is reported once, as it was first spelled" {
  paths = mowing(:fixed, "1 week", "2027-03-01")
  banks = Rule { ..paths, site: name_of("Pond"), task: name_of("Banks") }
  closures = ["Medow", "POND", "Paths", "MEDOW", "meadow", "Wood"].map(site => {
    Closure { ..closed("2027-04-01", "2027-04-30"), site: name_of(site) }
  })

  completions = [
    completed("pond", "banks", "2027-03-01"),
    completed("Pond", "Paths", "2027-03-01"),   // Both names are known, but not together.
    completed("Medow", "Paths", "2027-03-01"),  // A closure doesn't make its site known.
    completed("POND", "PATHS", "2027-03-02"),
    completed("Wood", "Rides", "2027-03-11"),
    completed("Wood", "Rides", "2027-03-12"),
  ]

  warnings = find(Records { rules: [paths, banks], completions, closures }, date("2027-03-10"))
  expect warnings.map(warning => "{warning}") == [
    "Medow has a closure, but no rule names that site",
    "Paths has a closure, but no rule names that site",
    "Wood has a closure, but no rule names that site",
    "Paths at Pond is recorded as done, but has no rule",
    "Paths at Medow is recorded as done, but has no rule",
    "Rides at Wood is recorded as done, but has no rule",
    "Rides at Wood is recorded as done on 2027-03-11, which is after today",
    "Rides at Wood is recorded as done on 2027-03-12, which is after today",
  ]
}
