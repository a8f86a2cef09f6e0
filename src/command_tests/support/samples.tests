// The files and command lines that the tests of several topics start from.
import ./files { Files, rules_file }

pub const march = "rules done closures --today 2027-03-10 --through 2027-03-20"
pub const april = "rules done closures --today 2027-04-01 --through 2027-05-03"
pub const spring = "rules done closures --today 2027-03-01 --through 2027-04-15"

const demo_rules: Str = embed "../../../demo/rules.csv"
const demo_done: Str = embed "../../../demo/done.csv"
const demo_closures: Str = embed "../../../demo/closures.csv"
const demo_sites: Str = embed "../../../demo/sites.csv"

pub const demo = Files {
  rules: demo_rules,
  done: demo_done,
  closures: demo_closures,
  sites: demo_sites,
}

// What `march` prints for the demo.
pub const march_visits = """
  Mon 2027-03-15  North Meadow  Path edges  mowing
  Mon 2027-03-15  North Meadow  Fences      inspection

  """

pub const meadow_paths = "Meadow,Paths,mowing,fixed,2 weeks,2027-03-01,03-01..10-31\n"

// The paths are mown fortnightly, and the meadow closes for nesting.
pub const meadow = Files {
  rules: rules_file(meadow_paths),
  closures: "site,bars,first,last\nMeadow,all,2027-03-10,2027-04-05\n",
  sites: "site\nMeadow\n",
}
