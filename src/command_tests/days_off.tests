// Working days, and the files that `--days-off` gives.
import server/scenarios { CommandResult }
import /src/sheets { rules_header }
import ./support/estate { Estate }
import ./support/files { Files, refused, refused_for_line_break }
import ./support/samples { demo, march, march_visits, meadow, spring }

test "work waits for a working day that isn't a day off" with scenarios {
  rules = """
    {rules_header},work_days
    Meadow,Fences,inspection,fixed,1 month,2027-02-27,all year,Mon..Fri
    Meadow,Banks,mowing,after_done,10 days,2027-03-17,03-01..10-31,tue THU
    Meadow,Paths,mowing,fixed,2 weeks,2027-03-12,03-01..10-31,Sat..Mon
    Meadow,Verges,mowing,fixed,2 weeks,2027-03-14,03-01..10-31,
    """

  stdout = """
    Mon 2027-03-01  Meadow  Fences  inspection  replaces 2027-02-27
    Sat 2027-03-13  Meadow  Paths   mowing      replaces 2027-03-12
    Sun 2027-03-14  Meadow  Verges  mowing
    Thu 2027-03-18  Meadow  Banks   mowing      replaces 2027-03-17
    Tue 2027-03-30  Meadow  Fences  inspection  replaces 2027-03-27
    Tue 2027-03-30  Meadow  Banks   mowing      replaces 2027-03-28
    Tue 2027-03-30  Meadow  Verges  mowing      replaces 2027-03-28
    Sat 2027-04-03  Meadow  Paths   mowing      replaces 2027-03-26
    Sat 2027-04-10  Meadow  Paths   mowing      replaces 2027-04-09
    Sun 2027-04-11  Meadow  Verges  mowing
    Tue 2027-04-13  Meadow  Banks   mowing      replaces 2027-04-09

    """

  files = Files { rules, off: "first,last\n2027-03-26,2027-03-28\n2027-03-28,2027-03-29\n" }
  expect files.run("rules done closures --days-off off --today 2027-02-27 --through 2027-04-13")
    == CommandResult { stdout }
}

test "a bad work_days is refused with its file, line and column" with scenarios {
  rules = """
    {rules_header},work_days
    Meadow,Paths,mowing,fixed,2 weeks,2027-03-15,03-01..10-31,Mon..Fry
    """

  expect Files { rules }.run(march)
    == refused("rules: work_days: must be days or ranges of days, such as Mon..Wed Fri, on line 2")
}

test "a file of days off with only a header changes nothing" with scenarios {
  expect Files { ..demo, off: "note,last,first\n" }.run("{march} --days-off off")
    == CommandResult { stdout: march_visits }
}

test "two files of days off add up, in either order" with scenarios {
  stdout = """
    Wed 2027-03-03  Meadow  Paths  mowing  replaces 2027-03-01
    Tue 2027-04-06  Meadow  Paths  mowing  replaces 2027-03-15, 2027-03-29
    Wed 2027-04-14  Meadow  Paths  mowing  replaces 2027-04-12

    """

  a = "first,last\n2027-03-01,2027-03-02\n2027-04-13,2027-04-13\n"
  b = "first,last\n2027-04-12,2027-04-12\n"
  options = each("--days-off a --days-off b", "--days-off b --days-off a")
  expect meadow.run("{spring} {options}", others: [("a", a), ("b", b)]) == CommandResult { stdout }
}

test "days off that can't be read or end before they begin are refused" with scenarios {
  expect demo.run("{march} --days-off lost") == refused("lost: no such file or folder")

  (off, message) = each(
    ("first\n2027-03-15\n", "last: there's no column with this name, on line 1"),
    ("first,last\n2027-03-15,\n", "last: must be a date, such as 2026-01-02, on line 2"),
    ("first,last\n2027-03-15,2027-03-14\n", "the holiday ends before it begins, on line 2"),
  )

  expect Files { ..demo, off }.run("{march} --days-off off") == refused("off: {message}")
}

test "a missing file of days off is refused, even if a good one follows it" with scenarios {
  files = Files { ..meadow, off: "first,last\n2027-04-12,2027-04-12\n" }
  expect files.run("{spring} --days-off lost --days-off off")
    == refused("lost: no such file or folder")
}

type DaysOffFile = good | missing | backwards | on_two_lines

test "every file of days off is checked, and the first bad one is named" (files: List<DaysOffFile>)
    with scenarios {
  others: List<(Str, [u8])> = [
    ("good", "first,last\n2026-12-25,2026-12-26\n"),
    ("backwards", "first,last\n2026-12-26,2026-12-25\n"),
    ("on_two_lines", "first,last\n2026-12-25,\"2026-12-26\n\"\n"),
  ]

  options = files.map(file => " --days-off {file.name}").join("")
  outcome = meadow.run("{spring}{options}", others)
  expect outcome == match files.first_where(file => file is not :good) {
    none | some(:good) => meadow.run(spring)
    some(:missing) => refused("missing: no such file or folder")
    some(:backwards) => refused("backwards: the holiday ends before it begins, on line 2")
    some(:on_two_lines) => refused_for_line_break("on_two_lines", 2)
  }
}

// Each holiday goes in the file that `shares` gives it. A file may have none, or be given twice.
test "days off mean the same however they're shared among files" (
  estate: Estate,
  shares: [u8; 6],
  repeated: u8,
) with scenarios {
  var files: List<Text> = ["first,last\n", "first,last\n", "first,last\n"]
  for at, holiday in estate.holidays() {
    files[Int(shares[at]) % 3] += "{holiday.first},{holiday.last}\n"
  }

  others: List<(Str, [u8])> = [("off0", files[0]), ("off1", files[1]), ("off2", files[2])]
  var arguments = Estate { ..estate, holiday_rows: [] }.arguments()
  for (name, _) in others { arguments += " --days-off {name}" }
  if repeated < 3 { arguments += " --days-off off{repeated}" }
  expect estate.files().run(arguments, others) == estate.run()
}
