import ./closure { Closure }
import ./examples { closed, completed, date, mowing, name_of }

fn warned(completions: [Completion], closures: [Closure]) -> List<Text> {
  records = Records { rules: [mowing(:fixed, "1 week", "2027-03-01")], completions, closures }
  find(records, date("2027-03-10")).map(warning => "{warning}")
}

test "records that match a rule give no warning" {
  nesting = Closure { ..closed("2027-04-01", "2027-04-30"), site: name_of("meadow") }
  expect warned([completed("MEADOW", "paths", "2027-03-10")], [nesting]).is_empty()
}

test "closures at a misspelled site are reported once" {
  nesting = Closure { ..closed("2027-04-01", "2027-04-30"), site: name_of("Medow") }
  expect warned([], [nesting, nesting]) == ["Medow has a closure, but no rule names that site"]
}

test "completions of an unknown task are reported once" {
  done = completed("Meadow", "Path", "2027-03-01")
  expect warned([done, done], []) == ["Path at Meadow is recorded as done, but has no rule"]
}

test "a completion after today is reported" {
  expect warned([completed("Meadow", "Paths", "2027-03-11")], [])
    == ["Paths at Meadow is recorded as done on 2027-03-11, which is after today"]
}
