// `--from` hides earlier visits, but never overdue work.
import server/scenarios { CommandResult }
import ./support/estate { Estate }
import ./support/expected { dates_due }
import ./support/files { Files, rules_file }
import ./support/printed { lines_of }
import ./support/samples { demo, meadow, meadow_paths }
import ./support/spellings { SpelledSites, only_options }

test "--from hides earlier visits without making them overdue" with scenarios {
  expect demo.run("rules done closures --today 2027-03-10 --from 2027-03-20 --through 2027-03-28")
    == CommandResult { stdout: "Thu 2027-03-25  Mill Pond  Banks  mowing\n" }
}

test "next week's sheet has the hedge cut that was never done" with scenarios {
  rules = rules_file("Meadow,Hedge,mowing,after_done,6 months,2026-12-01,all year")
  files = Files { ..meadow, rules }
  expect files.run("rules done closures --today 2027-02-26 --from 2027-03-01 --through 2027-03-07")
    == CommandResult { stdout: "Fri 2027-02-26  Meadow  Hedge  mowing  replaces 2026-12-01\n" }
}

test "--from keeps a crew's overdue visits, and hides its other early ones" with scenarios {
  others = """
    Meadow,Hedge,mowing,after_done,6 months,2026-12-01,all year
    Meadow,Gates,inspection,fixed,1 week,2027-02-22,all year
    Pond,Sluice,inspection,fixed,1 year,2026-06-01,all year
    """

  stdout = """
    Mon 2027-03-01  Meadow  Gates  inspection  regular visit, also replaces 2027-02-22
    Wed 2027-03-03  Meadow  Hedge  mowing      replaces 2026-12-01
    Mon 2027-03-15  Meadow  Paths  mowing
    Mon 2027-03-15  Meadow  Gates  inspection

    """

  files = Files {
    rules: rules_file(meadow_paths + others),
    closures: "site,bars,first,last\nMeadow,mowing,2027-03-01,2027-03-02\n",
  }

  expect files.run(
    "rules done closures --today 2027-03-01 --from 2027-03-15 --through 2027-03-21 --only Meadow"
  ) == CommandResult { stdout }
}

test "each due date is printed once, and --from hides only earlier visits that aren't overdue" (
  estate: Estate,
) with scenarios {
  whole = estate.run().stdout
  shortened = estate.run(estate.from()).stdout
  for rule in estate.rules() {
    lines = lines_of(rule, whole)
    expect lines.flat_map(line => line.due_dates)
      == dates_due(estate, rule, lines.filter_map(line => line.date))
    expect lines_of(rule, shortened) == lines.filter(line => {
      is_early = line.date is some(day) and day < estate.from()
      not is_early or line.due_dates[0] < estate.today()
    })
  }
}

test "whatever --from is, each overdue date of a chosen site is printed" (
  estate: Estate,
  choice: SpelledSites,
) with scenarios {
  chosen = choice.filter(row => estate.rules().any(rule => rule.site == row.site))
  sheet = estate.files().run("{estate.arguments(estate.from())}{only_options(chosen)}").stdout
  for rule in estate.rules() {
    if not chosen.is_empty() and chosen.all(row => row.site != rule.site) { continue }
    printed = lines_of(rule, sheet).flat_map(line => line.due_dates)
    expect printed.filter(due => due < estate.today())
      == dates_due(estate, rule, []).filter(due => due < estate.today())
  }
}
