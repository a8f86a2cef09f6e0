// Reading the options, settling the calendar's dates, and which fault is reported first.
import time
import server/scenarios { CommandResult }
import ./support/files { Files, refused }
import ./support/samples { demo, march, meadow, meadow_paths, spring }

test "the command line is checked, and explained" with scenarios {
  expect demo.run("rules done --through 2027-03-20").exit_code == 2
  expect demo.run("--help").stdout.contains("usage")
}

test "a repeated --sites or date still takes its last value" with scenarios {
  expect meadow.run("{spring} --sites lost --sites sites --through 2027-03-01")
    == CommandResult { stdout: "Mon 2027-03-01  Meadow  Paths  mowing\n" }
}

test "a site that only an earlier --sites lists is refused" with scenarios {
  lists: List<(Str, [u8])> = [("a", "site\nMeadow\n"), ("b", "site\nPond\n")]
  expect Files { rules: meadow.rules }.run("{spring} --sites a --sites b", others: lists)
    == refused("rules: Meadow isn't in the list of sites")
}

test "dates that are out of order are refused" with scenarios {
  expect meadow.run("{spring} --from 2027-02-28")
    == refused("--from is before today, 2027-03-01; to plan from then, use --today")
  expect demo.run("{march} --from 2027-03-21")
    == refused("--through is before the calendar's first day, 2027-03-21")
  expect demo.run("{march} --from 2027-03-09")
    == refused("--from is before today, 2027-03-10; to plan from then, use --today")
}

test "today is the local date unless it's given" with scenarios {
  (tz, offset) = each(("EAST-13", 13h), ("WEST12", -12h))
  today = time.date(Clock.now() + offset)
  expect demo.run("TZ={tz} rules done closures --through 0001-01-01")
    == refused("--through is before the calendar's first day, {today}")
}

test "an unknown time zone is refused, since today would be a guess" with scenarios {
  outcome = demo.run("TZ=Nowhere/Land rules done closures --through 2030-01-01")
  expect outcome.exit_code == 2 and outcome.stdout.is_empty()
  expect outcome.stderr.starts_with("seasonal: TZ is Nowhere/Land, but ")
}

// It starts with every fault at once, and mends the one that was reported before each new run.
test "of several faults, the one that is checked first is reported" with scenarios {
  files = Files { rules: meadow.rules + meadow_paths, sites: "site\n" }
  options = "--only Marsh --today 2027-03-01 --through 2027-03-31"
  lost = "{options} --sites no-sites --days-off no-off"
  expect files.run("no-rules no-done no-closures {lost} --through 2027-01-31 --from 2027-02-01")
    == refused("--from is before today, 2027-03-01; to plan from then, use --today")
  expect files.run("no-rules no-done no-closures {lost} --through 2027-01-31")
    == refused("--through is before the calendar's first day, 2027-03-01")
  expect files.run("no-rules no-done no-closures {lost}") == missing("no-rules")
  expect files.run("rules no-done no-closures {lost}") == missing("no-done")
  expect files.run("rules done no-closures {lost}") == missing("no-closures")
  expect files.run("rules done closures {lost}") == missing("no-off")
  expect files.run("rules done closures {options} --sites no-sites") == missing("no-sites")

  arguments = "rules done closures {options} --sites sites"
  expect files.run(arguments) == refused("rules: Meadow isn't in the list of sites")
  expect Files { ..files, sites: meadow.sites }.run(arguments)
    == refused("rules: there are two rules for Paths at Meadow")
  expect meadow.run(arguments) == refused("--only: no rule is at Marsh")
}

fn missing(file: Str) -> CommandResult { refused("{file}: no such file or folder") }
