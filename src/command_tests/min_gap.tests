// The least gap between a task's visits.
import server/scenarios { CommandResult }
import /src/sheets { rules_header }
import ./support/files { Files, refused }
import ./support/samples { march }

test "a fixed job that was done early isn't asked for again within its gap" with scenarios {
  rules = """
    {rules_header},min_gap
    Meadow,Paths,mowing,fixed,2 weeks,2027-04-05,03-01..10-31,5
    Meadow,Banks,mowing,fixed,2 weeks,2027-04-05,03-01..10-31,3
    Pond,Reeds,mowing,fixed,2 weeks,2027-04-05,03-01..10-31,5
    """

  done = """
    site,task,date
    Meadow,Paths,2027-04-02
    Meadow,Banks,2027-04-02
    Pond,Reeds,2027-04-02
    """

  stdout = """
    Thu 2027-04-08  Meadow  Banks  mowing  replaces 2027-04-05
    Mon 2027-04-12  Pond    Reeds  mowing  replaces 2027-04-05
    Mon 2027-04-19  Meadow  Paths  mowing
    Mon 2027-04-19  Meadow  Banks  mowing
    Mon 2027-04-19  Pond    Reeds  mowing

    """

  closures = "site,bars,first,last\nPond,mowing,2027-04-03,2027-04-11\n"
  files = Files { rules, done, closures }
  expect files.run("rules done closures --today 2027-04-08 --through 2027-04-19")
    == CommandResult { stdout }
}

test "a catch-up that is too close to the next visit joins it" with scenarios {
  rules = """
    {rules_header},work_days,min_gap
    Meadow,Paths,mowing,fixed,2 weeks,2027-04-05,03-01..10-31,Mon..Fri,5
    Meadow,Banks,mowing,fixed,2 weeks,2027-04-05,03-01..10-31,Mon..Fri,4
    Meadow,Verges,mowing,after_done,2 weeks,2027-04-05,03-01..10-31,Mon..Fri,14
    """

  stdout = """
    Thu 2027-04-29  Meadow  Banks   mowing  replaces 2027-04-05, 2027-04-19
    Thu 2027-04-29  Meadow  Verges  mowing  replaces 2027-04-05
    Mon 2027-05-03  Meadow  Paths   mowing  regular visit, also replaces 2027-04-05, 2027-04-19
    Mon 2027-05-03  Meadow  Banks   mowing
    Thu 2027-05-13  Meadow  Verges  mowing
    Mon 2027-05-17  Meadow  Paths   mowing
    Mon 2027-05-17  Meadow  Banks   mowing

    """

  files = Files { rules, closures: "site,bars,first,last\nMeadow,mowing,2027-04-01,2027-04-28\n" }
  expect files.run("rules done closures --today 2027-04-01 --through 2027-05-17")
    == CommandResult { stdout }
}

test "a catch-up waits for a visit after --through, unless that is held up too" with scenarios {
  rules = """
    {rules_header},min_gap
    Meadow,Paths,mowing,fixed,2 weeks,2027-04-05,03-01..10-31,5
    Pond,Banks,mowing,fixed,2 weeks,2027-04-05,03-01..10-31,5
    """

  closures = """
    site,bars,first,last
    Meadow,mowing,2027-04-01,2027-04-28
    Pond,mowing,2027-04-01,2027-04-28
    Pond,all,2027-05-01,2027-06-30
    """

  stdout = """
    Thu 2027-04-29  Pond  Banks  mowing  replaces 2027-04-05, 2027-04-19

    Still waiting for an open day in season:
    Meadow  Paths  mowing  due 2027-04-05, 2027-04-19

    """

  files = Files { rules, closures }
  expect files.run("rules done closures --today 2027-04-01 --through 2027-04-30")
    == CommandResult { stdout }
}

test "a visit that took in another may join its own next" with scenarios {
  rules = """
    {rules_header},work_days,min_gap
    Meadow,Paths,mowing,fixed,1 week,2027-04-05,03-01..10-31,Mon..Fri,7
    """

  stdout = """
    Mon 2027-04-19  Meadow  Paths  mowing  regular visit, also replaces 2027-04-05, 2027-04-12
    Mon 2027-04-26  Meadow  Paths  mowing

    """

  closures = "site,bars,first,last\nMeadow,mowing,2027-04-01,2027-04-07\n"
  files = Files { rules, closures, off: "first,last\n2027-04-12,2027-04-12\n" }
  expect files.run("rules done closures --days-off off --today 2027-04-01 --through 2027-04-26")
    == CommandResult { stdout }
}

test "last season's work goes ahead if the next visit is put off just long enough" with scenarios {
  rules = """
    {rules_header},work_days,min_gap
    Meadow,Paths,mowing,fixed,2 weeks,2027-10-16,03-01..10-31,Mon..Fri,5
    """

  stdout = """
    Mon 2027-10-18  Meadow  Paths  mowing  replaces 2027-10-16
    Wed 2028-03-01  Meadow  Paths  mowing  replaces 2027-10-30
    Mon 2028-03-06  Meadow  Paths  mowing  replaces 2028-03-04

    """

  expect Files { rules }.run("rules done closures --today 2027-10-01 --through 2028-03-07")
    == CommandResult { stdout }
}

test "a min_gap that is too long is refused with its file, line and column" with scenarios {
  rules = """
    {rules_header},min_gap
    Meadow,Fences,inspection,fixed,1 month,2027-03-15,03-01..10-31,29
    """

  reason = "can't be longer than the interval, counting a month as 28 days and a year as 365"
  expect Files { rules }.run(march) == refused("rules: min_gap: {reason}, on line 2")
}
