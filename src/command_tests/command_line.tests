// Reading the options, and settling the calendar's dates.
import time
import server/scenarios { CommandResult }
import ./support/files { refused }
import ./support/samples { demo, march, meadow, spring }

test "the command line is checked, and explained" with scenarios {
  expect demo.run("rules done --through 2027-03-20").exit_code == 2
  expect demo.run("--help").stdout.contains("usage")
}

test "a repeated --sites or date still takes its last value" with scenarios {
  expect meadow.run("{spring} --sites lost --sites sites --through 2027-03-01")
    == CommandResult { stdout: "Mon 2027-03-01  Meadow  Paths  mowing\n" }
}

test "dates that are out of order are refused" with scenarios {
  expect demo.run("{march} --from 2027-03-21")
    == refused("--through is before the calendar's first day, 2027-03-21")
  expect demo.run("{march} --from 2027-03-09")
    == refused("--from is before today, 2027-03-10; to plan from then, use --today")
}

test "today is the local date unless it's given" with scenarios {
  (tz, offset) = each(("EAST-13", 13h), ("WEST12", -12h))
  today = time.date(Clock.now() + offset)
  expect demo.run("TZ={tz} rules done closures --through 0001-01-01")
    == refused("--through is before the calendar's first day, {today}")
}

test "an unknown time zone is refused, since today would be a guess" with scenarios {
  outcome = demo.run("TZ=Nowhere/Land rules done closures --through 2030-01-01")
  expect outcome.exit_code == 2 and outcome.stdout.is_empty()
  expect outcome.stderr.starts_with("seasonal: TZ is Nowhere/Land, but ")
}
