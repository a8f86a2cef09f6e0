// A name matches across the files and the options, however each of them spells it.
import server/scenarios { CommandResult }
import /src/sheets { rules_header }
import ./support/files { Files, rules_file }
import ./support/samples { march, meadow_paths, spring }

test "a closure covers a rule whose site only differs in how it was typed" with scenarios {
  site = each(
    "St Mary's\u{a0}Field",
    "St Mary's Field\u{200e}",
    "St Mary's  Field",
    "St Mary\u{2019}s Field",
  )

  rules = """
    {rules_header}
    St Mary's Field,Fences,inspection,fixed,1 month,2027-03-15,all year
    {site},Paths,mowing,fixed,2 weeks,2027-03-15,all year
    """

  closures = "site,bars,first,last\nSt Mary's Field,all,2027-03-01,2027-03-31\n"
  outcome = Files { rules, closures }.run(march)
  expect outcome.stdout.starts_with("No visits.\n") and outcome.stderr.is_empty()
}

test "a closure is kept however its site's quotes and dashes were typed" with scenarios {
  rows = ["St John's", "“Au”", "Fen—East"].map(site => meadow_paths.replace("Meadow", site))
  closures = """
    site,bars,first,last
    St John´s,all,2027-03-10,2027-04-05
    „Au“,all,2027-03-10,2027-04-05
    Fen--East,all,2027-03-10,2027-04-05
    """

  stdout = """
    Mon 2027-03-01  St John's  Paths  mowing
    Mon 2027-03-01  “Au”       Paths  mowing
    Mon 2027-03-01  Fen—East   Paths  mowing
    Tue 2027-04-06  St John's  Paths  mowing  replaces 2027-03-15, 2027-03-29
    Tue 2027-04-06  “Au”       Paths  mowing  replaces 2027-03-15, 2027-03-29
    Tue 2027-04-06  Fen—East   Paths  mowing  replaces 2027-03-15, 2027-03-29

    """

  sites = "site\nSt John`s\n«Au»\nFen-East\n"
  files = Files { rules: rules_file(rows.join("")), closures, sites }
  expect files.run("rules done closures --today 2027-03-01 --through 2027-04-10 --sites sites")
    == CommandResult { stdout }
}

test "--only takes any apostrophe, but a site with none is another site" with scenarios {
  stdout = """
    Mon 2027-03-01  St John's  Paths  mowing
    Mon 2027-03-15  St John's  Paths  mowing
    Mon 2027-03-29  St John's  Paths  mowing
    Mon 2027-04-12  St John's  Paths  mowing

    """

  stderr = "seasonal: warning: St Johns has a closure, but no rule names that site\n"
  files = Files {
    rules: rules_file(meadow_paths.replace("Meadow", "St John's")),
    closures: "site,bars,first,last\nSt Johns,all,2027-03-10,2027-04-05\n",
    sites: "site\nSt John's\nSt Johns\n",
  }

  expect files.run("{spring} --sites sites --only 'st john′s'") == CommandResult { stdout, stderr }
}
