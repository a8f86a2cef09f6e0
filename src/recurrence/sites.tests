import ./closure { Closure }
import ./examples { closed, completed, mowing, name_of }
import ./rule { Rule }

fn names(spellings: [Str]) -> List<Name> { spellings.map(spelling => name_of(spelling)) }

fn records_at(rule_sites: [Str], closure_sites: [Str]) -> Records {
  paths = mowing(:fixed, "1 week", "2027-03-01")
  nesting = closed("2027-04-01", "2027-04-30")
  Records {
    rules: names(rule_sites).map(site => Rule { ..paths, site }),
    completions: [completed("Old Orchard", "Paths", "2026-09-07")],
    closures: names(closure_sites).map(site => Closure { ..nesting, site }),
  }
}

test "a list may repeat a site, have one with no rule and leave out a completion's" {
  check_sites(records_at(["Meadow"], ["Pond"]), names(["MEADOW", "Pond", "pond", "Copse"]))
}

test "an unlisted site is reported once for the rules, and once for the closures" {
  records = records_at(["Medow", "Meadow", "Wood", "MEDOW"], ["Pnod", "medow", "Pond", "Pnod"])
  expect check_sites(records, names(["Meadow", "Pond"])) fails UnlistedSites(found)
    and found.in_rules == names(["Medow", "Wood"])
    and found.in_closures == names(["Pnod", "medow"])
}
