// The commands that README.md shows print what it says.
import server/scenarios { CommandResult }
import ./support/files { Files }
import ./support/samples { demo }

const crew_rules: Str = embed "../../demo/crew-rules.csv"
const days_off: Str = embed "../../demo/days-off.csv"

test "the demo's calendar" with scenarios {
  stdout = """
    Mon 2027-03-15  North Meadow  Path edges  mowing
    Mon 2027-03-15  North Meadow  Fences      inspection
    Thu 2027-03-25  Mill Pond     Banks       mowing
    Thu 2027-04-15  North Meadow  Fences      inspection
    Mon 2027-05-10  North Meadow  Path edges  mowing      regular visit, also replaces 2027-03-29, 2027-04-12, 2027-04-26
    Sat 2027-05-15  North Meadow  Fences      inspection
    Fri 2027-05-21  Mill Pond     Banks       mowing      replaces 2027-04-15
    Mon 2027-05-24  North Meadow  Path edges  mowing

    Still waiting for an open day in season:
    Mill Pond  Sluice  inspection  due 2027-04-20

    """

  sites = each("", " --sites sites")
  expect demo.run("rules done closures --today 2027-03-10 --through 2027-05-31{sites}")
    == CommandResult { stdout }
}

test "the demo's calendar with working days, days off and a gap" with scenarios {
  stdout = """
    Mon 2027-03-15  North Meadow  Path edges  mowing
    Mon 2027-03-15  North Meadow  Fences      inspection
    Mon 2027-03-29  Mill Pond     Banks       mowing      replaces 2027-03-25
    Fri 2027-04-16  North Meadow  Fences      inspection  replaces 2027-04-15
    Mon 2027-05-17  North Meadow  Fences      inspection  replaces 2027-05-15
    Sat 2027-05-22  Mill Pond     Banks       mowing      replaces 2027-04-19
    Mon 2027-05-24  North Meadow  Path edges  mowing      regular visit, also replaces 2027-03-29, 2027-04-12, 2027-04-26, 2027-05-10

    Still waiting for an open day in season:
    Mill Pond  Sluice  inspection  due 2027-04-20

    """

  files = Files { ..demo, rules: crew_rules, off: days_off }
  expect files.run("rules done closures --days-off off --today 2027-03-10 --through 2027-05-31")
    == CommandResult { stdout }
}

test "the demo's calendar for one site" with scenarios {
  stdout = """
    Thu 2027-03-25  Mill Pond  Banks  mowing
    Fri 2027-05-21  Mill Pond  Banks  mowing  replaces 2027-04-15

    Still waiting for an open day in season:
    Mill Pond  Sluice  inspection  due 2027-04-20

    """

  expect demo.run("rules done closures --only 'mill pond' --today 2027-03-10 --through 2027-05-31")
    == CommandResult { stdout }
}
