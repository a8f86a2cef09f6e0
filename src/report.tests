import ./recurrence/calendar { Records }
import ./recurrence/examples { closed, date, mowing, name_of }

fn rendered(records: Records, from: Str, through: Str) -> Text {
  today = date("2027-03-01")
  render(records.calendar(today, date(through)), today, date(from))
}

fn meadow() -> Records {
  Records {
    rules: [mowing(:fixed, "1 week", "2027-03-01")],
    closures: [
      closed("2027-03-02", "2027-03-16"),
      closed("2027-03-20", "2027-03-28"),
      closed("2027-04-01", "2027-07-31"),
    ],
  }
}

test "merged visits say what they replace, and waiting work comes last" {
  expect rendered(meadow(), "2027-03-01", "2027-04-12") == """
    Mon 2027-03-01  Meadow  Paths  mowing
    Wed 2027-03-17  Meadow  Paths  mowing  replaces 2027-03-08, 2027-03-15
    Mon 2027-03-29  Meadow  Paths  mowing  regular visit, also replaces 2027-03-22

    Still waiting for an open day in season:
    Meadow  Paths  mowing  due 2027-04-05, 2027-04-12

    """
}

test "a later start hides earlier visits, and changes none" {
  expect rendered(meadow(), "2027-03-17", "2027-03-20")
    == "Wed 2027-03-17  Meadow  Paths  mowing  replaces 2027-03-08, 2027-03-15\n"
}

test "an empty calendar says so" {
  expect rendered(meadow(), "2027-03-18", "2027-03-20") == "No visits.\n"
}

test "a name can't add a line to the calendar" {
  rule = Rule { ..mowing(:fixed, "1 week", "2027-03-01"), task: name_of("a\nb") }
  expect rendered(Records { rules: [rule] }, "2027-03-01", "2027-03-01")
    == "Mon 2027-03-01  Meadow  a\u{fffd}b  mowing\n"
}
