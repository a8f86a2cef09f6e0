// These tests run the real main on a simulated machine.
import server/scenarios { CommandResult, run_command, start_command, write_file }

const demo_rules: [u8] = embed "../demo/rules.csv"
const demo_done: [u8] = embed "../demo/done.csv"
const demo_closures: [u8] = embed "../demo/closures.csv"
const march = "rules done closures --today 2027-03-10 --through 2027-03-20"
const march_visits = """
  Mon 2027-03-15  North Meadow  Path edges  mowing
  Mon 2027-03-15  North Meadow  Fences      inspection

  """

fn with_demo(scene: fn()) {
  files = [("rules", demo_rules), ("done", demo_done), ("closures", demo_closures)]
  scenarios.run(main, autostart: false, files: files, scene)
}

fn refused(message: Str) -> CommandResult {
  CommandResult { exit_code: 2, stderr: "seasonal: {message}\n" }
}

test "the demo's calendar" with scenarios {
  stdout = """
    Mon 2027-03-15  North Meadow  Path edges  mowing
    Mon 2027-03-15  North Meadow  Fences      inspection
    Thu 2027-03-25  Mill Pond     Banks       mowing
    Thu 2027-04-15  North Meadow  Fences      inspection
    Mon 2027-05-10  North Meadow  Path edges  mowing      regular visit, also replaces 2027-03-29, 2027-04-12, 2027-04-26
    Sat 2027-05-15  North Meadow  Fences      inspection
    Fri 2027-05-21  Mill Pond     Banks       mowing      replaces 2027-04-15
    Mon 2027-05-24  North Meadow  Path edges  mowing

    Still waiting for an open day in season:
    Mill Pond  Sluice  inspection  due 2027-04-20

    """

  with_demo(() => {
    expect run_command("rules done closures --today 2027-03-10 --through 2027-05-31")
      == CommandResult { stdout }
  })
}

test "--from hides earlier visits without making them overdue" with scenarios {
  with_demo(() => {
    expect run_command(
      "rules done closures --today 2027-03-10 --from 2027-03-20 --through 2027-03-28"
    ) == CommandResult { stdout: "Thu 2027-03-25  Mill Pond  Banks  mowing\n" }
  })
}

test "today is the local date unless it's given" with scenarios {
  with_demo(() => {
    write_file("done", "site,task,date\n")
    (tz, offset) = each(("EAST-13", 13h), ("WEST12", -12h))
    today = time.date(Clock.now() + offset)
    expect run_command("TZ={tz} rules done closures --through 0001-01-01")
      == refused("--through is before the calendar's first day, {today}")
  })
}

test "a warning goes to standard error, and the calendar is still printed" with scenarios {
  with_demo(() => {
    write_file("closures", "site,bars,first,last\nNorth Medow,all,2027-03-01,2027-03-31\n")
    expect run_command(march) == CommandResult {
      stdout: march_visits,
      stderr: "seasonal: warning: North Medow has a closure, but no rule names that site\n",
    }
  })
}

test "no calendar is printed if the closures can't be read" with scenarios {
  with_demo(() => {
    expect run_command(march.replace("closures", "lost")) == refused("lost: no such file or folder")

    write_file("closures", "site,bars,first,last\nMill Pond,all,2027-03-31,2027-03-01\n")
    expect run_command(march) == refused("closures: the closure ends before it begins, on line 2")
  })
}

test "two rules for one task are refused" with scenarios {
  with_demo(() => {
    extra = "mill pond,banks,mowing,fixed,1 day,2027-01-01,all year\n"
    write_file("rules", concat([demo_rules, extra]))
    expect run_command(march) == refused("rules: there are two rules for banks at mill pond")
  })
}

test "dates that are out of order are refused" with scenarios {
  with_demo(() => {
    expect run_command("{march} --from 2027-03-21")
      == refused("--through is before the calendar's first day, 2027-03-21")
    expect run_command("{march} --from 2027-03-09")
      == refused("--from is before today, 2027-03-10; to plan from then, use --today")
  })
}

test "the command line is checked, and explained" with scenarios {
  with_demo(() => {
    expect run_command("rules done --through 2027-03-20").exit_code == 2
    expect run_command("--help").stdout.contains("usage")
  })
}

test "a reader that goes away ends the tool with 141" with scenarios {
  with_demo(() => {
    process = start_command(march)
    process.close_output()
    expect process.wait_for_exit(1m) == 141
  })
}

// Changes one byte of a file, or truncates the file there.
test "a damaged file gives a calendar or a refusal, never a crash" (
  which: u8,
  position: u16,
  new_byte: u8?,
) with scenarios {
  (name, original) =
    [("rules", demo_rules), ("done", demo_done), ("closures", demo_closures)][which % 3]
  var damaged = copy original
  index = Int(position) % damaged.size
  if new_byte is some(byte) { damaged[index] = byte } else { damaged.truncate(index) }
  with_demo(() => {
    write_file(name, damaged)
    outcome = run_command(march)
    expect outcome.exit_code == if outcome.stdout.is_empty() { 2 } else { 0 }
  })
}
