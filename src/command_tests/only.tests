// One crew's sheet, which `--only` chooses.
import server/scenarios { CommandResult }
import /src/sheets { rules_header }
import ./support/estate { Estate }
import ./support/expected { expected_rows, expected_warnings }
import ./support/files { Files, refused }
import ./support/printed { lines_of, printed_rows }
import ./support/samples { april }
import ./support/spellings { SpelledSite, SpelledSites, Spelling, only_options }

const four_sites_rules = """
  site,task,work,repeat,interval,first,season
  North Meadow,Paths,mowing,fixed,2 weeks,2027-04-05,03-01..10-31
  Pond,Banks,mowing,after_done,3 weeks,2027-04-05,03-01..10-31
  North Meadow East,Boundary fences,inspection,fixed,1 month,2027-04-05,all year
  Pond,Sluice,inspection,fixed,1 month,2027-04-20,all year
  Copse,Rides,mowing,fixed,1 month,2027-06-01,03-01..10-31

  """

const four_sites_closures = """
  site,bars,first,last
  North Meadow,mowing,2027-04-01,2027-04-18
  Pond,inspection,2027-04-10,2027-05-31

  """

const four_sites = Files { rules: four_sites_rules, closures: four_sites_closures }

const sluice_waits = """

  Still waiting for an open day in season:
  Pond  Sluice  inspection  due 2027-04-20

  """

test "--only prints one whole name's visits, in columns that fit them" with scenarios {
  stdout = """
    Mon 2027-04-19  North Meadow  Paths  mowing  regular visit, also replaces 2027-04-05
    Mon 2027-05-03  North Meadow  Paths  mowing

    """

  expect four_sites.run("{april} --only 'North Meadow'") == CommandResult { stdout }
}

test "chosen sites keep the rules' order, however and how often they're typed" with scenarios {
  visits = """
    Mon 2027-04-05  Pond               Banks            mowing
    Mon 2027-04-05  North Meadow East  Boundary fences  inspection
    Mon 2027-04-26  Pond               Banks            mowing

    """

  expect four_sites.run("{april} --only 'north  MEADOW east' --only pond --only POND")
    == CommandResult { stdout: "{visits}{sluice_waits}" }
}

test "a chosen site with no visits says so, and lists only its own waiting work" with scenarios {
  expect four_sites.run("{april} --only Copse") == CommandResult { stdout: "No visits.\n" }
  expect four_sites.run("{april} --only Pond --from 2027-04-27")
    == CommandResult { stdout: "No visits.\n{sluice_waits}" }
}

test "--only works with the other options" with scenarios {
  visit = "Wed 2027-04-28  Pond  Banks  mowing  replaces 2027-04-26\n"
  files = Files {
    ..four_sites,
    off: "first,last\n2027-04-26,2027-04-27\n",
    sites: "site\nPond\nCopse\nNorth Meadow\nNorth Meadow East\n",
  }

  expect files.run("{april} --days-off off --sites sites --from 2027-04-10 --only Pond")
    == CommandResult { stdout: "{visit}{sluice_waits}" }
}

test "a fault at another site is still refused" with scenarios {
  sites = "site\nPond\nNorth Meadow\nNorth Meadow East\n"
  expect Files { ..four_sites, sites }.run("{april} --sites sites --only Pond")
    == refused("rules: Copse isn't in the list of sites")

  rules = "{four_sites.rules}Copse,Rides,mowing,fixed,1 month,2027-06-15,03-01..10-31\n"
  expect Files { ..four_sites, rules }.run("{april} --only {each("Pond", "Marsh")}")
    == refused("rules: there are two rules for Rides at Copse")
}

test "a chosen name that no rule is at is refused, wherever else it appears" with scenarios {
  refusal = refused("--only: no rule is at Marsh")
  expect four_sites.run("{april} --only Pond --only Marsh") == refusal

  files = Files {
    ..four_sites,
    done: "site,task,date\nMarsh,Reeds,2027-03-30\n",
    closures: "{four_sites.closures}Marsh,all,2027-04-01,2027-04-30\n",
    sites: "site\nPond\nCopse\nNorth Meadow\nNorth Meadow East\nMarsh\n",
  }

  expect files.run("{april} --sites sites --only Marsh") == refusal
}

test "each name that matches nothing is given once, and can't erase its line" with scenarios {
  stderr = """
    seasonal: --only: no rule is at North
    seasonal: --only: no rule is at a\\x0a\\x1b[2K

    """

  expect four_sites.run("{april} --only North --only Pond --only 'a\n\u{1b}[2K' --only NORTH")
    == CommandResult { exit_code: 2, stderr }
}

test "a blank chosen name is refused" with scenarios {
  expect four_sites.run("{april}{each("", " --only Pond")} --only '{each("", " ", "\u{200b}")}'")
    == refused("--only can't be blank (see --help)")
}

test "--only leaves out the warnings about other sites" with scenarios {
  done = "site,task,date\nCopse,Rides,2027-04-09\npond,Banks,2027-03-30\nPond,Reeds,2027-03-30\n"
  never_in_season = each("", "Copse,Trees,inspection,fixed,1 year,2027-02-15,03-01..10-31\n")
  files = Files { ..four_sites, rules: four_sites.rules + never_in_season, done }
  expect files.run("{april} --only Pond") == CommandResult {
    stdout: "Tue 2027-04-20  Pond  Banks  mowing\n{sluice_waits}",
    stderr: "seasonal: warning: Reeds at Pond is recorded as done, but has no rule\n",
  }
}

test "a chosen site's warnings keep their wording and order" with scenarios {
  done = "site,task,date\nCOPSE,Rides,2027-04-09\nMarsh,Reeds,2027-03-30\nCopse,Ash,2027-03-30\n"
  stderr = """
    seasonal: warning: Rides at COPSE is recorded as done on 2027-04-09, which is after today
    seasonal: warning: Ash at Copse is recorded as done, but has no rule
    seasonal: warning: Trees at Copse has no date in season in the four years from 2028-02-15

    """

  rules = "{four_sites.rules}Copse,Trees,inspection,fixed,1 year,2027-02-15,03-01..10-31"
  expect Files { ..four_sites, rules, done }.run("{april} --only copse")
    == CommandResult { stdout: "No visits.\n", stderr }
}

test "a crew is still warned of a closure that may be its own, misspelled" with scenarios {
  files = Files {
    ..four_sites,
    closures: "site,bars,first,last\nPnod,all,2027-04-01,2027-04-30\n",
    sites: "site\nPond\nCopse\nNorth Meadow\nNorth Meadow East\nPnod\n",
  }

  outcome = files.run("{april} --only Pond{each("", " --sites sites")}")
  expect outcome.exit_code == 0 and outcome.stdout.starts_with("Mon 2027-04-05  Pond  Banks")
  expect outcome.stderr == "seasonal: warning: Pnod has a closure, but no rule names that site\n"
}

test "a crew's sheet is the whole calendar, cut down to its sites" (
  estate: Estate,
  first: Spelling,
  others: SpelledSites,
) with scenarios {
  rules = estate.rules()
  last_rule = rules.last() else return
  chosen = [SpelledSite { site: last_rule.site, spelling: first }]
    + others.filter(row => rules.any(rule => rule.site == row.site))

  shown = chosen.map(row => row.site)
  alone = Estate { ..estate, rule_rows: rules.filter(rule => shown.has(rule.site)) }
  whole = estate.run(estate.from()).stdout
  sheet = estate.files().run("{estate.arguments(estate.from())}{only_options(chosen)}")
  for rule in rules {
    expect lines_of(rule, sheet.stdout)
      == if shown.has(rule.site) { lines_of(rule, whole) } else { [] }
  }

  expect printed_rows(sheet.stdout) == expected_rows(alone)

  // The columns are as wide as if the other sites had no rules.
  expect sheet == CommandResult {
    stdout: alone.run(estate.from()).stdout,
    stderr: expected_warnings(estate, shown),
  }
}

test "a choice is refused just if no rule is at one of its sites" (
  estate: Estate,
  chosen: SpelledSites,
) with scenarios {
  var stderr = ""
  for at, row in chosen {
    is_known = estate.rules().any(rule => rule.site == row.site)
    if not is_known and chosen[..at].all(earlier => earlier.site != row.site) {
      stderr += "seasonal: --only: no rule is at {row.site.forms.spelled(row.spelling)}\n"
    }
  }

  outcome = estate.files().run("{estate.arguments()}{only_options(chosen)}")
  if stderr.is_empty() {
    expect outcome.exit_code == 0
  } else {
    expect outcome == CommandResult { exit_code: 2, stderr }
  }
}
