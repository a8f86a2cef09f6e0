// These tests run the real main on a simulated machine.
import server/scenarios { CommandResult, run_command, start_command, write_file }
import ./command_tests/support/estate { Day, Estate, Site, SiteRow, SiteRows, Spelling, sites_file }
import ./command_tests/support/expected {
  dates_due, expected_refusals, expected_rows, expected_warnings,
}
import ./command_tests/support/files { refused, refused_for_line_break }
import ./command_tests/support/printed { lines_of, printed_rows }
import ./command_tests/support/samples { april, march, march_visits, meadow_paths, spring }
import ./recurrence/model { on, weekday }

const demo_rules: [u8] = embed "../demo/rules.csv"
const demo_done: [u8] = embed "../demo/done.csv"
const demo_closures: [u8] = embed "../demo/closures.csv"
const demo_sites: [u8] = embed "../demo/sites.csv"

// Runs the real main once, on a new simulated machine that has just these files.
pub fn run_main(files: [(Str, [u8])], arguments: Str) -> CommandResult {
  var outcome: CommandResult? = none
  scenarios.run(main, autostart: false, files: files, () => { outcome = run_command(arguments) })
  outcome else panic("the scene always runs")
}

fn demo_files() -> List<(Str, [u8])> {
  [("rules", demo_rules), ("done", demo_done), ("closures", demo_closures), ("sites", demo_sites)]
}

fn with_demo(scene: fn()) {
  scenarios.run(main, autostart: false, files: demo_files(), scene)
}

test "--from hides earlier visits without making them overdue" with scenarios {
  with_demo(() => {
    expect run_command(
      "rules done closures --today 2027-03-10 --from 2027-03-20 --through 2027-03-28"
    ) == CommandResult { stdout: "Thu 2027-03-25  Mill Pond  Banks  mowing\n" }
  })
}

const four_sites_rules = """
  site,task,work,repeat,interval,first,season
  North Meadow,Paths,mowing,fixed,2 weeks,2027-04-05,03-01..10-31
  Pond,Banks,mowing,after_done,3 weeks,2027-04-05,03-01..10-31
  North Meadow East,Boundary fences,inspection,fixed,1 month,2027-04-05,all year
  Pond,Sluice,inspection,fixed,1 month,2027-04-20,all year
  Copse,Rides,mowing,fixed,1 month,2027-06-01,03-01..10-31

  """

const four_sites_closures = """
  site,bars,first,last
  North Meadow,mowing,2027-04-01,2027-04-18
  Pond,inspection,2027-04-10,2027-05-31

  """

const sluice_waits = """

  Still waiting for an open day in season:
  Pond  Sluice  inspection  due 2027-04-20

  """

// Runs a scene on an estate of four sites, with nothing done yet.
fn with_four_sites(scene: fn()) {
  with_demo(() => {
    write_file("rules", four_sites_rules)
    write_file("done", "site,task,date\n")
    write_file("closures", four_sites_closures)
    scene()
  })
}

test "--only prints one whole name's visits, in columns that fit them" with scenarios {
  stdout = """
    Mon 2027-04-19  North Meadow  Paths  mowing  regular visit, also replaces 2027-04-05
    Mon 2027-05-03  North Meadow  Paths  mowing

    """

  with_four_sites(() => {
    expect run_command("{april} --only 'North Meadow'") == CommandResult { stdout }
  })
}

test "chosen sites keep the rules' order, however and how often they're typed" with scenarios {
  visits = """
    Mon 2027-04-05  Pond               Banks            mowing
    Mon 2027-04-05  North Meadow East  Boundary fences  inspection
    Mon 2027-04-26  Pond               Banks            mowing

    """

  with_four_sites(() => {
    expect run_command("{april} --only 'north  MEADOW east' --only pond --only POND")
      == CommandResult { stdout: "{visits}{sluice_waits}" }
  })
}

test "a chosen site with no visits says so, and lists only its own waiting work" with scenarios {
  with_four_sites(() => {
    expect run_command("{april} --only Copse") == CommandResult { stdout: "No visits.\n" }
    expect run_command("{april} --only Pond --from 2027-04-27")
      == CommandResult { stdout: "No visits.\n{sluice_waits}" }
  })
}

test "--only works with the other options" with scenarios {
  visit = "Wed 2027-04-28  Pond  Banks  mowing  replaces 2027-04-26\n"
  with_four_sites(() => {
    write_file("off", "first,last\n2027-04-26,2027-04-27\n")
    write_file("sites", "site\nPond\nCopse\nNorth Meadow\nNorth Meadow East\n")
    expect run_command("{april} --days-off off --sites sites --from 2027-04-10 --only Pond")
      == CommandResult { stdout: "{visit}{sluice_waits}" }
  })
}

test "a fault at another site is still refused" with scenarios {
  with_four_sites(() => {
    write_file("sites", "site\nPond\nNorth Meadow\nNorth Meadow East\n")
    expect run_command("{april} --sites sites --only Pond")
      == refused("rules: Copse isn't in the list of sites")

    write_file(
      "rules",
      "{four_sites_rules}Copse,Rides,mowing,fixed,1 month,2027-06-15,03-01..10-31\n",
    )
    expect run_command("{april} --only {each("Pond", "Marsh")}")
      == refused("rules: there are two rules for Rides at Copse")
  })
}

test "a chosen name that no rule is at is refused, wherever else it appears" with scenarios {
  with_four_sites(() => {
    expect run_command("{april} --only Pond --only Marsh") == refused("--only: no rule is at Marsh")

    write_file("done", "site,task,date\nMarsh,Reeds,2027-03-30\n")
    write_file("closures", "{four_sites_closures}Marsh,all,2027-04-01,2027-04-30\n")
    write_file("sites", "site\nPond\nCopse\nNorth Meadow\nNorth Meadow East\nMarsh\n")
    expect run_command("{april} --sites sites --only Marsh")
      == refused("--only: no rule is at Marsh")
  })
}

test "each name that matches nothing is given once, and can't erase its line" with scenarios {
  stderr = """
    seasonal: --only: no rule is at North
    seasonal: --only: no rule is at a\\x0a\\x1b[2K

    """

  with_four_sites(() => {
    expect run_command("{april} --only North --only Pond --only 'a\n\u{1b}[2K' --only NORTH")
      == CommandResult { exit_code: 2, stderr }
  })
}

test "a blank chosen name is refused" with scenarios {
  with_four_sites(() => {
    expect run_command("{april}{each("", " --only Pond")} --only '{each("", " ", "\u{200b}")}'")
      == refused("--only can't be blank (see --help)")
  })
}

test "--only leaves out the warnings about other sites" with scenarios {
  done = "site,task,date\nCopse,Rides,2027-04-09\npond,Banks,2027-03-30\nPond,Reeds,2027-03-30\n"
  never_in_season = each("", "Copse,Trees,inspection,fixed,1 year,2027-02-15,03-01..10-31\n")
  with_four_sites(() => {
    write_file("rules", "{four_sites_rules}{never_in_season}")
    write_file("done", done)
    expect run_command("{april} --only Pond") == CommandResult {
      stdout: "Tue 2027-04-20  Pond  Banks  mowing\n{sluice_waits}",
      stderr: "seasonal: warning: Reeds at Pond is recorded as done, but has no rule\n",
    }
  })
}

test "a chosen site's warnings keep their wording and order" with scenarios {
  done = "site,task,date\nCOPSE,Rides,2027-04-09\nMarsh,Reeds,2027-03-30\nCopse,Ash,2027-03-30\n"
  stderr = """
    seasonal: warning: Rides at COPSE is recorded as done on 2027-04-09, which is after today
    seasonal: warning: Ash at Copse is recorded as done, but has no rule
    seasonal: warning: Trees at Copse has no date in season in the four years from 2028-02-15

    """

  with_four_sites(() => {
    write_file(
      "rules",
      "{four_sites_rules}Copse,Trees,inspection,fixed,1 year,2027-02-15,03-01..10-31",
    )
    write_file("done", done)
    expect run_command("{april} --only copse") == CommandResult { stdout: "No visits.\n", stderr }
  })
}

test "a crew is still warned of a closure that may be its own, misspelled" with scenarios {
  with_four_sites(() => {
    write_file("closures", "site,bars,first,last\nPnod,all,2027-04-01,2027-04-30\n")
    write_file("sites", "site\nPond\nCopse\nNorth Meadow\nNorth Meadow East\nPnod\n")
    outcome = run_command("{april} --only Pond{each("", " --sites sites")}")
    expect outcome.exit_code == 0 and outcome.stdout.starts_with("Mon 2027-04-05  Pond  Banks")
    expect outcome.stderr == "seasonal: warning: Pnod has a closure, but no rule names that site\n"
  })
}

const rules_header = "site,task,work,repeat,interval,first,season\n"

// Runs a scene in which the paths are mown fortnightly, and the meadow closes for nesting.
fn with_meadow(scene: fn()) {
  scenarios.run(main, autostart: false, () => {
    write_file("rules", rules_header + meadow_paths)
    write_file("done", "site,task,date\n")
    write_file("closures", "site,bars,first,last\nMeadow,all,2027-03-10,2027-04-05\n")
    write_file("sites", "site\nMeadow\n")
    scene()
  })
}

test "next week's sheet has the hedge cut that was never done" with scenarios {
  with_meadow(() => {
    write_file("rules", "{rules_header}Meadow,Hedge,mowing,after_done,6 months,2026-12-01,all year")
    expect run_command(
      "rules done closures --today 2027-02-26 --from 2027-03-01 --through 2027-03-07"
    ) == CommandResult { stdout: "Fri 2027-02-26  Meadow  Hedge  mowing  replaces 2026-12-01\n" }
  })
}

test "--from keeps a crew's overdue visits, and hides its other early ones" with scenarios {
  others = """
    Meadow,Hedge,mowing,after_done,6 months,2026-12-01,all year
    Meadow,Gates,inspection,fixed,1 week,2027-02-22,all year
    Pond,Sluice,inspection,fixed,1 year,2026-06-01,all year
    """

  stdout = """
    Mon 2027-03-01  Meadow  Gates  inspection  regular visit, also replaces 2027-02-22
    Wed 2027-03-03  Meadow  Hedge  mowing      replaces 2026-12-01
    Mon 2027-03-15  Meadow  Paths  mowing
    Mon 2027-03-15  Meadow  Gates  inspection

    """

  with_meadow(() => {
    write_file("rules", rules_header + meadow_paths + others)
    write_file("closures", "site,bars,first,last\nMeadow,mowing,2027-03-01,2027-03-02\n")
    expect run_command(
      "rules done closures --today 2027-03-01 --from 2027-03-15 --through 2027-03-21 --only Meadow"
    ) == CommandResult { stdout }
  })
}

test "a reader that goes away ends the tool with 141" with scenarios {
  with_demo(() => {
    process = start_command(march)
    process.close_output()
    expect process.wait_for_exit(1m) == 141
  })
}

// Writes a generated estate's files, and returns the arguments that run the command on them.
fn set_up(estate: Estate, from: Date?) -> Text {
  write_file("rules", estate.rules_file())
  write_file("done", estate.done_file())
  write_file("closures", estate.closures_file())
  var arguments = "rules done closures --today {estate.today()} --through {estate.through()}"
  if from is some(day) { arguments += " --from {day}" }
  if not estate.holidays().is_empty() {
    write_file("off", estate.days_off_file())
    arguments += " --days-off off"
  }

  arguments
}

fn run_on(estate: Estate, from: Date?) -> CommandResult {
  outcome = run_command(set_up(estate, from))
  expect outcome.exit_code == 0
  outcome
}

test "no printed visit is in a closure, however the site is spelled" (estate: Estate)
    with scenarios {
  scenarios.run(main, autostart: false, () => {
    stdout = run_on(estate, estate.hidden_days.map(_ => estate.from())).stdout
    for rule in estate.rules() {
      days = lines_of(rule, stdout).filter_map(line => line.date)
      for closure in estate.closures {
        if closure.site == rule.site and ["all", rule.work.name].has(closure.bars.name) {
          expect not days.any(day => on(closure.first) <= day <= on(closure.last()))
        }
      }
    }
  })
}

test "each due date is printed once, and --from hides only earlier visits that aren't overdue" (
  estate: Estate,
) with scenarios {
  scenarios.run(main, autostart: false, () => {
    whole = run_on(estate, none).stdout
    shortened = run_on(estate, estate.from()).stdout
    for rule in estate.rules() {
      lines = lines_of(rule, whole)
      expect lines.flat_map(line => line.due_dates)
        == dates_due(estate, rule, lines.filter_map(line => line.date))
      expect lines_of(rule, shortened) == lines.filter(line => {
        is_early = line.date is some(day) and day < estate.from()
        not is_early or line.due_dates[0] < estate.today()
      })
    }
  })
}

test "printed visits keep to working days, and keep their gap" (estate: Estate) with scenarios {
  scenarios.run(main, autostart: false, () => {
    stdout = run_on(estate, none).stdout
    for rule in estate.rules() {
      var previous = estate.last_done(rule)
      for day in lines_of(rule, stdout).filter_map(line => line.date) {
        expect not estate.holidays().any(holiday => holiday.first <= day <= holiday.last)
        if rule.work_days is some(days) { expect days.is_worked[weekday(day)] }
        if previous is some(done) {
          expect time.days_between(done, day) >= rule.gap.days(rule.interval())
        }

        previous = day
      }
    }
  })
}

test "a later --through changes no visit that was shown" (estate: Estate, other_days: Day)
    with scenarios {
  short = Estate { ..estate, shown_days: min(estate.shown_days, other_days) }
  long = Estate { ..estate, shown_days: max(estate.shown_days, other_days) }
  scenarios.run(main, autostart: false, () => {
    (shown, extended) = (run_on(short, none).stdout, run_on(long, none).stdout)
    for rule in estate.rules() {
      expect lines_of(rule, shown).filter(line => line.date is not none)
        == lines_of(rule, extended)
          .filter(line => line.date is some(day) and day <= short.through())
    }
  })
}

test "recording a visit on its day leaves the task's later lines as they were" (
  estate: Estate,
  choice: u8,
) with scenarios {
  scenarios.run(main, autostart: false, () => {
    before = run_on(estate, none).stdout
    for rule in estate.rules() {
      lines = lines_of(rule, before)
      days = lines.filter_map(line => line.date)
      if days.is_empty() { continue }
      at = Int(choice) % days.size
      arguments = set_up(estate, none).replace("--today {estate.today()}", "--today {days[at]}")
      write_file("done", "{estate.done_file()}\"{rule.site.usual}\",{rule.task.usual},{days[at]}")
      after = run_command(arguments)
      expect after.exit_code == 0 and lines_of(rule, after.stdout) == lines[at + 1..]
    }
  })
}

test "the whole calendar and its warnings match the model" (estate: Estate) with scenarios {
  scenarios.run(main, autostart: false, () => {
    outcome = run_on(estate, estate.hidden_days.map(_ => estate.from()))
    expect printed_rows(outcome.stdout) == expected_rows(estate)
    expect outcome.stderr == expected_warnings(estate)
  })
}

// Each holiday goes in the file that `shares` gives it. A file may have none, or be given twice.
test "days off mean the same however they're shared among files" (
  estate: Estate,
  shares: [u8; 6],
  repeated: u8,
) with scenarios {
  var files: List<Text> = ["first,last\n", "first,last\n", "first,last\n"]
  for at, holiday in estate.holidays() {
    files[Int(shares[at]) % 3] += "{holiday.first},{holiday.last}\n"
  }

  scenarios.run(main, autostart: false, () => {
    var arguments = set_up(Estate { ..estate, holiday_rows: [] }, none)
    for at, text in files {
      write_file("off{at}", text)
      arguments += " --days-off off{at}"
    }

    if repeated < 3 { arguments += " --days-off off{repeated}" }
    expect run_command(arguments) == run_on(estate, none)
  })
}

test "a list of sites refuses each unlisted site, and otherwise changes nothing" (
  estate: Estate,
  listed: SiteRows,
) with scenarios {
  rules = estate.rules().map(row => SiteRow { site: row.site, spelling: row.spelling })
  closures = estate.closures.map(row => SiteRow { site: row.site, spelling: row.spelling })
  stderr =
    expected_refusals("rules", rules, listed) + expected_refusals("closures", closures, listed)

  scenarios.run(main, autostart: false, () => {
    write_file("sites", sites_file(listed))
    outcome = run_command("{set_up(estate, estate.from())} --sites sites")
    if stderr.is_empty() {
      expect outcome == run_on(estate, estate.from())
    } else {
      expect outcome == CommandResult { exit_code: 2, stderr }
    }
  })
}

test "a list of every site changes nothing, however it spells them" (
  estate: Estate,
  spelling: Spelling,
) with scenarios {
  scenarios.run(main, autostart: false, () => {
    write_file("sites", sites_file(Site.all.map(site => SiteRow { site, spelling })))
    expect run_command("{set_up(estate, none)} --sites sites") == run_on(estate, none)
  })
}

fn only_options(chosen: [SiteRow]) -> Text {
  chosen.map(row => " --only \"{row.site.spelled(row.spelling)}\"").join("")
}

test "a crew's sheet is the whole calendar, cut down to its sites" (
  estate: Estate,
  first: Spelling,
  others: SiteRows,
) with scenarios {
  rules = estate.rules()
  last_rule = rules.last() else return
  chosen = [SiteRow { site: last_rule.site, spelling: first }]
    + others.filter(row => rules.any(rule => rule.site == row.site))

  shown = chosen.map(row => row.site)
  alone = Estate { ..estate, rule_rows: rules.filter(rule => shown.has(rule.site)) }
  scenarios.run(main, autostart: false, () => {
    whole = run_on(estate, estate.from()).stdout
    sheet = run_command("{set_up(estate, estate.from())}{only_options(chosen)}")
    for rule in rules {
      expect lines_of(rule, sheet.stdout)
        == if shown.has(rule.site) { lines_of(rule, whole) } else { [] }
    }

    expect printed_rows(sheet.stdout) == expected_rows(alone)

    // The columns are as wide as if the other sites had no rules.
    expect sheet == CommandResult {
      stdout: run_on(alone, estate.from()).stdout,
      stderr: expected_warnings(estate, shown),
    }
  })
}

test "whatever --from is, each overdue date of a chosen site is printed" (
  estate: Estate,
  choice: SiteRows,
) with scenarios {
  chosen = choice.filter(row => estate.rules().any(rule => rule.site == row.site))
  scenarios.run(main, autostart: false, () => {
    sheet = run_command("{set_up(estate, estate.from())}{only_options(chosen)}").stdout
    for rule in estate.rules() {
      if not chosen.is_empty() and chosen.all(row => row.site != rule.site) { continue }
      printed = lines_of(rule, sheet).flat_map(line => line.due_dates)
      expect printed.filter(due => due < estate.today())
        == dates_due(estate, rule, []).filter(due => due < estate.today())
    }
  })
}

test "a choice is refused just if no rule is at one of its sites" (estate: Estate, chosen: SiteRows)
    with scenarios {
  var stderr = ""
  for at, row in chosen {
    is_known = estate.rules().any(rule => rule.site == row.site)
    if not is_known and chosen[..at].all(earlier => earlier.site != row.site) {
      stderr += "seasonal: --only: no rule is at {row.site.spelled(row.spelling)}\n"
    }
  }

  scenarios.run(main, autostart: false, () => {
    outcome = run_command("{set_up(estate, none)}{only_options(chosen)}")
    if stderr.is_empty() {
      expect outcome.exit_code == 0
    } else {
      expect outcome == CommandResult { exit_code: 2, stderr }
    }
  })
}
