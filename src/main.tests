// These tests run the real main on a simulated machine.
import server/scenarios { CommandResult, run_command, start_command, write_file }
import ./command_tests/support/estate { Day, Estate, Site, SiteRow, SiteRows, Spelling, sites_file }
import ./command_tests/support/expected {
  dates_due, expected_refusals, expected_rows, expected_warnings,
}
import ./command_tests/support/printed { lines_of, printed_rows }
import ./command_tests/support/samples { april, demo, march, march_visits, meadow_paths, spring }
import ./recurrence/model { on, weekday }

// Runs the real main once, on a new simulated machine that has just these files.
pub fn run_main(files: [(Str, [u8])], arguments: Str) -> CommandResult {
  var outcome: CommandResult? = none
  scenarios.run(main, autostart: false, files: files, () => { outcome = run_command(arguments) })
  outcome else panic("the scene always runs")
}

test "a reader that goes away ends the tool with 141" with scenarios {
  scenarios.run(main, autostart: false, files: demo.named(), () => {
    process = start_command(march)
    process.close_output()
    expect process.wait_for_exit(1m) == 141
  })
}

// Writes a generated estate's files, and returns the arguments that run the command on them.
fn set_up(estate: Estate, from: Date?) -> Text {
  write_file("rules", estate.rules_file())
  write_file("done", estate.done_file())
  write_file("closures", estate.closures_file())
  var arguments = "rules done closures --today {estate.today()} --through {estate.through()}"
  if from is some(day) { arguments += " --from {day}" }
  if not estate.holidays().is_empty() {
    write_file("off", estate.days_off_file())
    arguments += " --days-off off"
  }

  arguments
}

fn run_on(estate: Estate, from: Date?) -> CommandResult {
  outcome = run_command(set_up(estate, from))
  expect outcome.exit_code == 0
  outcome
}

test "no printed visit is in a closure, however the site is spelled" (estate: Estate)
    with scenarios {
  scenarios.run(main, autostart: false, () => {
    stdout = run_on(estate, estate.hidden_days.map(_ => estate.from())).stdout
    for rule in estate.rules() {
      days = lines_of(rule, stdout).filter_map(line => line.date)
      for closure in estate.closures {
        if closure.site == rule.site and ["all", rule.work.name].has(closure.bars.name) {
          expect not days.any(day => on(closure.first) <= day <= on(closure.last()))
        }
      }
    }
  })
}

test "each due date is printed once, and --from hides only earlier visits that aren't overdue" (
  estate: Estate,
) with scenarios {
  scenarios.run(main, autostart: false, () => {
    whole = run_on(estate, none).stdout
    shortened = run_on(estate, estate.from()).stdout
    for rule in estate.rules() {
      lines = lines_of(rule, whole)
      expect lines.flat_map(line => line.due_dates)
        == dates_due(estate, rule, lines.filter_map(line => line.date))
      expect lines_of(rule, shortened) == lines.filter(line => {
        is_early = line.date is some(day) and day < estate.from()
        not is_early or line.due_dates[0] < estate.today()
      })
    }
  })
}

test "printed visits keep to working days, and keep their gap" (estate: Estate) with scenarios {
  scenarios.run(main, autostart: false, () => {
    stdout = run_on(estate, none).stdout
    for rule in estate.rules() {
      var previous = estate.last_done(rule)
      for day in lines_of(rule, stdout).filter_map(line => line.date) {
        expect not estate.holidays().any(holiday => holiday.first <= day <= holiday.last)
        if rule.work_days is some(days) { expect days.is_worked[weekday(day)] }
        if previous is some(done) {
          expect time.days_between(done, day) >= rule.gap.days(rule.interval())
        }

        previous = day
      }
    }
  })
}

test "a later --through changes no visit that was shown" (estate: Estate, other_days: Day)
    with scenarios {
  short = Estate { ..estate, shown_days: min(estate.shown_days, other_days) }
  long = Estate { ..estate, shown_days: max(estate.shown_days, other_days) }
  scenarios.run(main, autostart: false, () => {
    (shown, extended) = (run_on(short, none).stdout, run_on(long, none).stdout)
    for rule in estate.rules() {
      expect lines_of(rule, shown).filter(line => line.date is not none)
        == lines_of(rule, extended)
          .filter(line => line.date is some(day) and day <= short.through())
    }
  })
}

test "recording a visit on its day leaves the task's later lines as they were" (
  estate: Estate,
  choice: u8,
) with scenarios {
  scenarios.run(main, autostart: false, () => {
    before = run_on(estate, none).stdout
    for rule in estate.rules() {
      lines = lines_of(rule, before)
      days = lines.filter_map(line => line.date)
      if days.is_empty() { continue }
      at = Int(choice) % days.size
      arguments = set_up(estate, none).replace("--today {estate.today()}", "--today {days[at]}")
      write_file("done", "{estate.done_file()}\"{rule.site.usual}\",{rule.task.usual},{days[at]}")
      after = run_command(arguments)
      expect after.exit_code == 0 and lines_of(rule, after.stdout) == lines[at + 1..]
    }
  })
}

test "the whole calendar and its warnings match the model" (estate: Estate) with scenarios {
  scenarios.run(main, autostart: false, () => {
    outcome = run_on(estate, estate.hidden_days.map(_ => estate.from()))
    expect printed_rows(outcome.stdout) == expected_rows(estate)
    expect outcome.stderr == expected_warnings(estate)
  })
}

// Each holiday goes in the file that `shares` gives it. A file may have none, or be given twice.
test "days off mean the same however they're shared among files" (
  estate: Estate,
  shares: [u8; 6],
  repeated: u8,
) with scenarios {
  var files: List<Text> = ["first,last\n", "first,last\n", "first,last\n"]
  for at, holiday in estate.holidays() {
    files[Int(shares[at]) % 3] += "{holiday.first},{holiday.last}\n"
  }

  scenarios.run(main, autostart: false, () => {
    var arguments = set_up(Estate { ..estate, holiday_rows: [] }, none)
    for at, text in files {
      write_file("off{at}", text)
      arguments += " --days-off off{at}"
    }

    if repeated < 3 { arguments += " --days-off off{repeated}" }
    expect run_command(arguments) == run_on(estate, none)
  })
}

test "a list of sites refuses each unlisted site, and otherwise changes nothing" (
  estate: Estate,
  listed: SiteRows,
) with scenarios {
  rules = estate.rules().map(row => SiteRow { site: row.site, spelling: row.spelling })
  closures = estate.closures.map(row => SiteRow { site: row.site, spelling: row.spelling })
  stderr =
    expected_refusals("rules", rules, listed) + expected_refusals("closures", closures, listed)

  scenarios.run(main, autostart: false, () => {
    write_file("sites", sites_file(listed))
    outcome = run_command("{set_up(estate, estate.from())} --sites sites")
    if stderr.is_empty() {
      expect outcome == run_on(estate, estate.from())
    } else {
      expect outcome == CommandResult { exit_code: 2, stderr }
    }
  })
}

test "a list of every site changes nothing, however it spells them" (
  estate: Estate,
  spelling: Spelling,
) with scenarios {
  scenarios.run(main, autostart: false, () => {
    write_file("sites", sites_file(Site.all.map(site => SiteRow { site, spelling })))
    expect run_command("{set_up(estate, none)} --sites sites") == run_on(estate, none)
  })
}

fn only_options(chosen: [SiteRow]) -> Text {
  chosen.map(row => " --only \"{row.site.spelled(row.spelling)}\"").join("")
}

test "a crew's sheet is the whole calendar, cut down to its sites" (
  estate: Estate,
  first: Spelling,
  others: SiteRows,
) with scenarios {
  rules = estate.rules()
  last_rule = rules.last() else return
  chosen = [SiteRow { site: last_rule.site, spelling: first }]
    + others.filter(row => rules.any(rule => rule.site == row.site))

  shown = chosen.map(row => row.site)
  alone = Estate { ..estate, rule_rows: rules.filter(rule => shown.has(rule.site)) }
  scenarios.run(main, autostart: false, () => {
    whole = run_on(estate, estate.from()).stdout
    sheet = run_command("{set_up(estate, estate.from())}{only_options(chosen)}")
    for rule in rules {
      expect lines_of(rule, sheet.stdout)
        == if shown.has(rule.site) { lines_of(rule, whole) } else { [] }
    }

    expect printed_rows(sheet.stdout) == expected_rows(alone)

    // The columns are as wide as if the other sites had no rules.
    expect sheet == CommandResult {
      stdout: run_on(alone, estate.from()).stdout,
      stderr: expected_warnings(estate, shown),
    }
  })
}

test "whatever --from is, each overdue date of a chosen site is printed" (
  estate: Estate,
  choice: SiteRows,
) with scenarios {
  chosen = choice.filter(row => estate.rules().any(rule => rule.site == row.site))
  scenarios.run(main, autostart: false, () => {
    sheet = run_command("{set_up(estate, estate.from())}{only_options(chosen)}").stdout
    for rule in estate.rules() {
      if not chosen.is_empty() and chosen.all(row => row.site != rule.site) { continue }
      printed = lines_of(rule, sheet).flat_map(line => line.due_dates)
      expect printed.filter(due => due < estate.today())
        == dates_due(estate, rule, []).filter(due => due < estate.today())
    }
  })
}

test "a choice is refused just if no rule is at one of its sites" (estate: Estate, chosen: SiteRows)
    with scenarios {
  var stderr = ""
  for at, row in chosen {
    is_known = estate.rules().any(rule => rule.site == row.site)
    if not is_known and chosen[..at].all(earlier => earlier.site != row.site) {
      stderr += "seasonal: --only: no rule is at {row.site.spelled(row.spelling)}\n"
    }
  }

  scenarios.run(main, autostart: false, () => {
    outcome = run_command("{set_up(estate, none)}{only_options(chosen)}")
    if stderr.is_empty() {
      expect outcome.exit_code == 0
    } else {
      expect outcome == CommandResult { exit_code: 2, stderr }
    }
  })
}
