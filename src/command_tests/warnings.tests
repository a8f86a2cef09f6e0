// The warnings that the command prints beside a calendar.
import server/scenarios { CommandResult }
import /src/sheets { rules_header }
import ./support/files { Files, rules_file }
import ./support/samples { demo, march, march_visits, meadow, meadow_paths }

test "a warning goes to standard error, and the calendar is still printed" with scenarios {
  closures = "site,bars,first,last\nNorth Medow,all,2027-03-01,2027-03-31\n"
  expect Files { ..demo, closures }.run(march) == CommandResult {
    stdout: march_visits,
    stderr: "seasonal: warning: North Medow has a closure, but no rule names that site\n",
  }
}

test "a later completion or a misspelled closure only gets a warning" with scenarios {
  stdout = """
    Mon 2027-03-01  Meadow  Paths  mowing
    Mon 2027-03-15  Meadow  Paths  mowing
    Mon 2027-03-29  Meadow  Paths  mowing

    """

  arguments = "rules done closures --today 2027-03-01 --through 2027-03-31"
  done = "site,task,date\nMeadow,Paths,2027-03-20\n"
  too_late = "Paths at Meadow is recorded as done on 2027-03-20, which is after today"
  expect Files { rules: meadow.rules, done }.run(arguments)
    == CommandResult { stdout, stderr: "seasonal: warning: {too_late}\n" }

  rules = meadow.rules + meadow_paths.replace("Meadow", "Pond")
  closures = "site,bars,first,last\nMedow,all,2027-03-10,2027-04-05\n"
  no_rule = "Medow has a closure, but no rule names that site"
  expect Files { rules, closures }.run("{arguments} --only Meadow")
    == CommandResult { stdout, stderr: "seasonal: warning: {no_rule}\n" }
}

test "a warning's name is escaped if it begins like a JSON record" with scenarios {
  closures = "site,bars,first,last\n\"\{\"\"a\",all,2027-03-01,2027-03-31\n"
  expect Files { ..demo, closures }.run(march).stderr
    == "seasonal: warning: \\x7b\"a has a closure, but no rule names that site\n"
}

test "a name can't erase its own warning from a terminal" with scenarios {
  closures = "site,bars,first,last\n\"a\u{b}\u{1b}[2K\",all,2027-03-01,2027-03-31\n"
  expect Files { ..demo, closures }.run(march).stderr
    == "seasonal: warning: a\\x0b\\x1b[2K has a closure, but no rule names that site\n"
}

fn trees_warning(from: Str) -> Text {
  "seasonal: warning: Trees at North Meadow has no date in season in the four years from {from}\n"
}

test "a yearly inspection that is never in season gets a warning" with scenarios {
  rules = rules_file("North Meadow,Trees,inspection,fixed,1 year,2027-02-15,03-01..10-31")
  expect Files { rules }.run("rules done closures --today 2027-01-06 --through 2036-12-31")
    == CommandResult { stdout: "No visits.\n", stderr: trees_warning("2027-02-15") }
}

test "an inspection that has drifted out of its season gets a warning" with scenarios {
  rules = rules_file("North Meadow,Trees,inspection,fixed,52 weeks,2027-03-01,03-01..10-31")
  expect Files { rules }.run("rules done closures --today 2027-03-02 --through 2027-03-31")
    == CommandResult {
      stdout: "Tue 2027-03-02  North Meadow  Trees  inspection  replaces 2027-03-01\n",
      stderr: trees_warning("2028-02-28"),
    }
}

test "rules that come into season, and after_done rules, get no warning" with scenarios {
  rules = """
    {rules_header}
    North Meadow,Paths,mowing,fixed,2 weeks,2027-01-04,03-01..10-31
    North Meadow,Trees,inspection,fixed,18 months,2027-02-15,03-01..10-31
    North Meadow,Bridge,inspection,fixed,6 years,2026-06-01,03-01..10-31
    North Meadow,Gates,inspection,after_done,1 year,2027-02-15,03-01..10-31
    """

  stdout = """
    Mon 2027-03-01  North Meadow  Paths  mowing
    Mon 2027-03-01  North Meadow  Gates  inspection  replaces 2027-02-15

    """

  files = Files { rules, done: "site,task,date\nNorth Meadow,Bridge,2026-06-01\n" }
  expect files.run("rules done closures --today 2027-01-06 --through 2027-03-07")
    == CommandResult { stdout }
}
