// The list of sites that `--sites` gives.
import server/scenarios { CommandResult }
import ./support/estate { Estate }
import ./support/expected { expected_refusals }
import ./support/files { Files, refused, rules_file }
import ./support/samples { april, demo, march }
import ./support/spellings { Site, SpelledSite, SpelledSites, Spelling, sites_file }

// The rules for mowing Paths at one site and Banks at another.
fn two_rules(paths_site: Str, banks_site: Str) -> Text {
  rows = """
    {paths_site},Paths,mowing,fixed,2 weeks,2027-04-05,03-01..10-31
    {banks_site},Banks,mowing,fixed,2 weeks,2027-04-05,03-01..10-31
    """

  rules_file(rows)
}

test "a list of sites stops a mistyped rule from being mown during nesting" with scenarios {
  files = Files {
    rules: two_rules("North Meadow", "North Medow"),
    closures: "site,bars,first,last\nNorth Meadow,mowing,2027-04-01,2027-04-30\n",
    sites: "site\nNorth Meadow\n",
  }

  expect files.run("{april} --sites sites")
    == refused("rules: North Medow isn't in the list of sites")
}

test "every unlisted site is named with its file, even in a closure that is over" with scenarios {
  stderr = """
    seasonal: rules: North Medow isn't in the list of sites
    seasonal: closures: Mill Pnod isn't in the list of sites

    """

  files = Files {
    rules: two_rules("North Medow", "Mill Pond"),
    closures: "site,bars,first,last\nMill Pnod,all,2026-04-01,2026-04-30\n",
    sites: demo.sites,
  }

  expect files.run("{april} --sites sites") == CommandResult { exit_code: 2, stderr }
}

test "an unlisted site is named even if there are two rules for one task" with scenarios {
  extra = "Wood,Rides,mowing,fixed,1 day,2027-01-01,all year\n"
  files = Files { ..demo, rules: demo.rules + extra + extra }
  expect files.run("{march} --sites sites") == refused("rules: Wood isn't in the list of sites")
}

test "with a list, old completions and a closure with no rule still only warn" with scenarios {
  closures = """
    site,bars,first,last
    North Meadow,mowing,2027-04-01,2027-04-30
    Mill Pond,mowing,2027-04-01,2027-04-30
    """

  stdout = """
    Sat 2027-05-01  North Meadow  Paths  mowing  replaces 2027-04-05, 2027-04-19
    Sat 2027-05-01  North Meadow  Banks  mowing  replaces 2027-04-05, 2027-04-19
    Mon 2027-05-03  North Meadow  Paths  mowing
    Mon 2027-05-03  North Meadow  Banks  mowing

    """

  stderr = """
    seasonal: warning: Mill Pond has a closure, but no rule names that site
    seasonal: warning: Paths at Old Orchard is recorded as done, but has no rule

    """

  files = Files {
    rules: two_rules("North Meadow", "North Meadow"),
    done: "site,task,date\nOld Orchard,Paths,2026-09-07\n",
    closures,
    sites: "hectares,site\n4,NORTH  MEADOW\n1,Mill Pond\n1,mill pond\n2,Copse\n",
  }

  expect files.run("{april} --sites sites") == CommandResult { stdout, stderr }
}

test "a list with only a header lists no site" with scenarios {
  files = Files { rules: two_rules("North Meadow", "North Meadow"), sites: "site\n" }
  expect files.run("{april} --sites sites")
    == refused("rules: North Meadow isn't in the list of sites")
}

test "a list that can't be read, has no site column or has a blank name is refused" with scenarios {
  expect demo.run("{march} --sites lost") == refused("lost: no such file or folder")

  (no_column, hint) = each(("", ""), ("name\nNorth Meadow\n", " (no field matches 'name')"))
  expect Files { ..demo, sites: no_column }.run("{march} --sites sites")
    == refused("sites: site: there's no column with this name{hint}, on line 1")

  blank_name = each("site,hectares\n,4\n", "site\n \n", "site\n\u{200b}\n")
  expect Files { ..demo, sites: blank_name }.run("{march} --sites sites")
    == refused("sites: site: can't be blank, on line 2")
}

test "an unlisted name can't erase its refusal from a terminal" with scenarios {
  files = Files { rules: two_rules("North Meadow", "\"a\u{b}\u{1b}[2K\""), sites: demo.sites }
  expect files.run("{april} --sites sites")
    == refused("rules: a\\x0b\\x1b[2K isn't in the list of sites")
}

test "a list of sites refuses each unlisted site, and otherwise changes nothing" (
  estate: Estate,
  listed: SpelledSites,
) with scenarios {
  rules = estate.rules().map(row => SpelledSite { site: row.site, spelling: row.spelling })
  closures = estate.closures.map(closure => closure.at)
  stderr =
    expected_refusals("rules", rules, listed) + expected_refusals("closures", closures, listed)

  files = Files { ..estate.files(), sites: sites_file(listed) }
  outcome = files.run("{estate.arguments(estate.from())} --sites sites")
  if stderr.is_empty() {
    expect outcome == estate.run(estate.from())
  } else {
    expect outcome == CommandResult { exit_code: 2, stderr }
  }
}

test "a list of every site changes nothing, however it spells them" (
  estate: Estate,
  spelling: Spelling,
) with scenarios {
  sites = sites_file(Site.all.map(site => SpelledSite { site, spelling }))
  expect Files { ..estate.files(), sites }.run("{estate.arguments()} --sites sites") == estate.run()
}
