import ./examples { closed, completed, date, dates_text, holiday, mowing, name_of, work_days_of }
import ./rule { Repeat }

fn paths() -> Rule { mowing(:after_done, "10 days", "2027-03-01") }

fn listed(records: Records, today: Str, through: Str) -> List<Text> {
  calendar = records.calendar(date(today), date(through))
  calendar.entries().map(entry => {
    "{dates_text([entry.visit.date])} {entry.rule.site} {entry.rule.task}"
  })
}

test "a closure holds up only its own site and kind of work, and visits come in date order" {
  records = Records {
    rules: [
      paths(),
      Rule { ..paths(), site: name_of("Pond") },
      Rule { ..paths(), task: name_of("Fences"), work: :inspection },
    ],
    closures: [Closure { ..closed("2027-03-01", "2027-03-04"), site: name_of("meadow") }],
  }

  expect listed(records, "2027-03-01", "2027-03-11") == [
    "03-01 Pond Paths",
    "03-01 Meadow Fences",
    "03-05 Meadow Paths",
    "03-11 Pond Paths",
    "03-11 Meadow Fences",
  ]
}

test "a task counts from its own latest completion, in whatever order they're listed" {
  var completions = [
    completed("MEADOW", "paths", "2027-03-14"),
    completed("Meadow", "Paths", "2027-03-01"),
    completed("Pond", "Paths", "2027-03-18"),
    completed("Meadow", "Fences", "2027-03-19"),
  ]

  completions.swap(0, each(0..4))
  records = Records { rules: [paths()], completions }
  expect listed(records, "2027-03-20", "2027-03-31") == ["03-24 Meadow Paths"]
}

test "a completion dated in the future doesn't cancel any visit" {
  records = Records {
    rules: [Rule { ..paths(), repeat: each(Repeat.all) }],
    completions: [completed("Meadow", "Paths", each("2027-03-02", "2072-03-01"))],
  }

  expect listed(records, "2027-03-01", "2027-03-11") == ["03-01 Meadow Paths", "03-11 Meadow Paths"]
}

test "a program can give working days, a gap and days off" {
  rule = Rule { ..paths(), repeat: :fixed, work_days: work_days_of("Mon..Fri"), min_gap: 5 }
  records = Records {
    rules: [rule],
    completions: [completed("Meadow", "Paths", "2027-02-28")],  // It counts, even on a Sunday.
    days_off: DaysOff.of([holiday("2027-03-11", "2027-03-12")]),
  }

  expect listed(records, "2027-03-01", "2027-03-30") == ["03-15 Meadow Paths", "03-22 Meadow Paths"]
}

test "two rules for one task are refused" {
  records = Records { rules: [paths(), Rule { ..paths(), task: name_of("PATHS"), repeat: :fixed }] }
  expect listed(records, "2027-03-01", "2027-03-31") fails DuplicateTask { .. }
}

test "no rules make an empty calendar" {
  expect listed(Records { rules: [] }, "2027-03-01", "2027-03-31").is_empty()
}

test "on a busy day, each task's visit comes once, in the rules' order and not their names'" {
  // A short list may be sorted by another method than a long one.
  numbers = List.filled_by(each(3, 300), at => 1000 - at)
  rules = numbers.map(number => Rule { ..paths(), task: name_of("{number}") })
  expected =
    ["03-01", "03-11", "03-21"].flat_map(day => { numbers.map(number => "{day} Meadow {number}") })

  expect listed(Records { rules }, "2027-03-01", "2027-03-21") == expected
}
