// `--from` hides earlier visits, but never overdue work.
import server/scenarios { CommandResult }
import ./support/files { Files, rules_file }
import ./support/samples { demo, meadow, meadow_paths }

test "--from hides earlier visits without making them overdue" with scenarios {
  expect demo.run("rules done closures --today 2027-03-10 --from 2027-03-20 --through 2027-03-28")
    == CommandResult { stdout: "Thu 2027-03-25  Mill Pond  Banks  mowing\n" }
}

test "next week's sheet has the hedge cut that was never done" with scenarios {
  rules = rules_file("Meadow,Hedge,mowing,after_done,6 months,2026-12-01,all year")
  files = Files { ..meadow, rules }
  expect files.run("rules done closures --today 2027-02-26 --from 2027-03-01 --through 2027-03-07")
    == CommandResult { stdout: "Fri 2027-02-26  Meadow  Hedge  mowing  replaces 2026-12-01\n" }
}

test "--from keeps a crew's overdue visits, and hides its other early ones" with scenarios {
  others = """
    Meadow,Hedge,mowing,after_done,6 months,2026-12-01,all year
    Meadow,Gates,inspection,fixed,1 week,2027-02-22,all year
    Pond,Sluice,inspection,fixed,1 year,2026-06-01,all year
    """

  stdout = """
    Mon 2027-03-01  Meadow  Gates  inspection  regular visit, also replaces 2027-02-22
    Wed 2027-03-03  Meadow  Hedge  mowing      replaces 2026-12-01
    Mon 2027-03-15  Meadow  Paths  mowing
    Mon 2027-03-15  Meadow  Gates  inspection

    """

  files = Files {
    rules: rules_file(meadow_paths + others),
    closures: "site,bars,first,last\nMeadow,mowing,2027-03-01,2027-03-02\n",
  }

  expect files.run(
    "rules done closures --today 2027-03-01 --from 2027-03-15 --through 2027-03-21 --only Meadow"
  ) == CommandResult { stdout }
}
