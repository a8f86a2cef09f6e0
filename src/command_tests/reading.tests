// Reading the files, and refusing one that is missing, malformed or damaged.
import server/scenarios { CommandResult }
import /src/sheets { FileKind, LineEnd }
import ./support/files { Files, refused, refused_for_line_break }
import ./support/samples { demo, march, meadow, spring }

test "quoted commas, doubled quotes, blank lines and CR LF line ends are read" with scenarios {
  closures = "site,bars,first,last,note\r\n"
    + "Meadow,all,2026-03-10,2026-04-05,\"larks, by the gate\"\r\n\r\n"
    + "Meadow,all,2027-03-10,2027-04-05,\"\"\"\"\r\n"

  stdout = """
    Mon 2027-03-01  Meadow  Paths  mowing
    Tue 2027-04-06  Meadow  Paths  mowing  replaces 2027-03-15, 2027-03-29
    Mon 2027-04-12  Meadow  Paths  mowing

    """

  expect Files { ..meadow, closures }.run(spring) == CommandResult { stdout }
}

test "no calendar is printed if the closures can't be read" with scenarios {
  expect demo.run(march.replace("closures", "lost")) == refused("lost: no such file or folder")

  closures = "site,bars,first,last\nMill Pond,all,2027-03-31,2027-03-01\n"
  expect Files { ..demo, closures }.run(march)
    == refused("closures: the closure ends before it begins, on line 2")
}

test "two rules for one task are refused" with scenarios {
  rules = demo.rules + "mill pond,banks,mowing,fixed,1 day,2027-01-01,all year\n"
  expect Files { ..demo, rules }.run(march)
    == refused("rules: there are two rules for banks at mill pond")
}

test "ditto marks can't hide a closure" with scenarios {
  closures = """
    site,bars,first,last,note
    Meadow,all,2026-03-10,2026-04-05,"
    Meadow,all,2027-03-10,2027-04-05,"

    """

  expect Files { ..meadow, closures }.run("{spring}{each("", " --sites sites")}")
    == refused_for_line_break("closures", 2)
}

test "a note on two lines is refused" with scenarios {
  done = "site,task,date,note\r\nMeadow,Paths,2027-03-01,\"wet\r\nby the gate\"\r\n"
  expect Files { ..meadow, done }.run(spring) == refused_for_line_break("done", 2)
}

test "a line break in any cell of any file is refused, with the line where its row begins" (
  kind: FileKind,
  ends: List<LineEnd>,
  row_choice: u8,
  column_choice: u8,
  is_leading: Bool,
) with scenarios {
  line_break = each("\n", "\r", "\r\n")
  broken_row = Int(row_choice) % (ends.size + 1)  // Row 0 is the header.
  var text = "", line = 0
  for at in 0..=ends.size {
    if at > 0 { text += ends[at - 1].typed }
    row: Text = if at == 0 { kind.header() } else { kind.row(at) }
    var cells = row.split(',').map(cell => "{cell}")
    if at == broken_row {
      line = text.count("\n") + 1
      edit cell = cells[Int(column_choice) % cells.size]
      cell = if is_leading { "\"{line_break}{cell}\"" } else { "\"{cell}{line_break}\"" }
    }

    text += cells.join(",")
  }

  expect meadow.run("{spring} --sites sites --days-off off", others: [(kind.name, text)])
    == refused_for_line_break(kind.name, line)
}

// Changes one byte of a file, or truncates the file there.
test "a damaged file gives a calendar or a refusal, never a crash" (
  which: u8,
  position: u16,
  new_byte: u8?,
) with scenarios {
  (name, original) = demo.named()[which % 4]  // These commands don't read the fifth file.
  var damaged = copy original
  index = Int(position) % damaged.size
  if new_byte is some(byte) { damaged[index] = byte } else { damaged.truncate(index) }
  for arguments in ["{march}", "{march} --sites sites"] {
    outcome = demo.run(arguments, others: [(name, damaged)])
    expect outcome.exit_code == if outcome.stdout.is_empty() { 2 } else { 0 }
  }
}
