import ./recurrence/examples { closed, completed, mowing, name_of, work_days_of }
import ./sheets { FileKind, LineEnd, Note, rules_header }

fn rule_error(row: Str) -> Text {
  _ = read_rules("{rules_header}\n{row}") catch e { return "{e}" }
  "accepted"
}

fn closures_error(text: Str) -> Text {
  _ = read_closures(text) catch e { return "{e}" }
  "accepted"
}

test "rules are read" {
  rows = """
    Meadow,Paths,mowing,fixed,2 weeks,2027-03-01,03-01..10-31
    Meadow, Paths, mowing, after_done, 1 month, 2027-03-02, all year
    """

  expect read_rules("{rules_header}\n{rows}") == [
    mowing(:fixed, "2 weeks", "2027-03-01", "03-01..10-31"),
    mowing(:after_done, "1 month", "2027-03-02"),
  ]
}

test "a spreadsheet's export is read, with its own column order, notes and blank rows" {
  text = "\u{feff}date,note,site,task\r\n2027-03-02,wet,\"Pond, east\",Paths\r\n,,,\r\n"
  expect read_completions(text) == [completed("Pond, east", "Paths", "2027-03-02")]
}

test "closures are read" {
  expect read_closures("site,bars,first,last\nMeadow,mowing,2027-04-01,2027-04-01")
    == [closed("2027-04-01", "2027-04-01")]
}

test "sites are read, and an empty row isn't a blank name" {
  expect read_sites("\u{feff}site\r\n Meadow\r\n\r\n\"Pond, east\"\r\n")
    == [name_of("Meadow"), name_of("Pond, east")]
}

test "a bad cell is reported with its line and column" {
  expect rule_error(" ,Paths,mowing,fixed,1 week,2027-03-01,all year")
    == "site: can't be blank, on line 2"
  expect rule_error("A,Paths,mow,fixed,1 week,2027-03-01,all year")
    == "work: must be one of the allowed values (mowing, inspection), on line 2"
  expect rule_error("A,Paths,mowing,fixed,0 days,2027-03-01,all year")
    == "interval: must be a number of days, weeks, months or years, such as 2 weeks, on line 2"
  expect rule_error("A,Paths,mowing,fixed,1 week,2027-02-29,all year")
    == "first: must be a date, such as 2026-01-02, on line 2"
  expect rule_error("A,Paths,mowing,fixed,1 week,2027-03-01,")
    == "season: must be a season such as 03-01..10-31, or all year, on line 2"
}

test "a closure that ends before it begins is refused" {
  expect closures_error("site,bars,first,last\nMeadow,all,2027-04-02,2027-04-01")
    == "the closure ends before it begins, on line 2"
}

test "an empty file or one of another kind isn't taken to mean that nothing is closed" {
  expect closures_error(each("", "site,task,date\n")).contains("no column")
}

test "a file that could hide a closure or cut one short is refused" {
  header = "site,bars,first,last"
  row = "Meadow,all,2027-04-01,2027-04-30"
  uneven = "a row has a different number of cells than the header, on line 2"
  expect closures_error("{header}\n{row},{row}") == uneven
  expect closures_error("{header}\nMeadow,all,2027-04-01") == uneven
  expect closures_error("{header},note\n{row},\"owl\n{row},lark")
    == "a quote isn't closed, on line 2"
  expect closures_error("{header},last\n{row},2027-05-31")
    == "two columns have the same name, on line 1"
  expect closures_error("{header},note\r{row},owl").starts_with("a CR isn't followed by an LF")
  expect closures_error(row).contains("no column")
}

fn count_records(kind: FileKind, text: Str) -> Int {
  match kind {
    :rules => read_rules(text).size
    :done => read_completions(text).size
    :closures => read_closures(text).size
    :sites => read_sites(text).size
    :off => read_holidays(text).size
  }
}

test "whatever the notes say, a file is read row for row or not at all" (
  kind: FileKind,
  notes: List<(Note, LineEnd)>,
) {
  var text = "{kind.header()}\n"
  for at, (note, end) in notes { text += "{kind.row(at)}{note.typed}{end.typed}" }

  count = count_records(kind, text) catch _ {
    expect notes.any(((note, _)) => not note.is_whole)
    return
  }

  expect count == notes.size
}

test "a ditto mark that runs on into a quoted note is reported on its own line" {
  row = "Meadow,all,2027-04-01,2027-04-30"
  expect closures_error("site,bars,first,last,note\n{row},\"\n{row},\n{row},\"larks, owls\"")
    .starts_with("a cell has a line break, on line 2 ")
}

test "rules with no season column aren't taken to run all year" {
  text = "site,task,work,repeat,interval,first\nMeadow,Paths,mowing,fixed,1 week,2027-03-01"
  expect read_rules(text) fails _
}

test "working days are read, and a blank cell means every day" {
  row = "Meadow,Paths,mowing,fixed,1 week,2027-03-01,all year"
  weekly = mowing(:fixed, "1 week", "2027-03-01")
  expect read_rules("work_days,{rules_header}\n sat..MON ,{row}\n,,,,,,,\n ,{row}")
    == [Rule { ..weekly, work_days: work_days_of("Mon Sat Sun") }, weekly]
}

fn gap_read(repeat: Str, interval: Str, cell: Str) -> Text {
  row = "{cell},A,Paths,mowing,{repeat},{interval},2027-03-01,all year"
  rules = read_rules("min_gap,{rules_header}\n{row}") catch e { return "{e}" }
  "{rules[0].min_gap}"
}

test "a blank min_gap is 1" { expect gap_read("fixed", "1 day", each("", " ")) == "1" }

test "min_gap can be as long as the interval and no longer, for either kind of rule" {
  repeat = each("fixed", "after_done")
  (interval, days) = each(("3 days", 3), ("2 weeks", 14), ("12 months", 336), ("4 years", 1460))
  expect gap_read(repeat, interval, "{days}") == "{days}"
  expect gap_read(repeat, interval, "{days + 1}").starts_with("min_gap: can't be longer than")
}

test "an interval with too many days to count can have any min_gap" {
  most = "{Int.max_value()}"
  expect gap_read("fixed", "{most} years", most) == most
}

test "a min_gap that isn't a whole number from 1 up is refused" {
  expect gap_read("fixed", "1 week", each("0", "-1")) == "min_gap: must be at least 1, on line 2"
  expect gap_read("fixed", "1 week", each("2.5", "two", "2 days"))
    == "min_gap: must be a whole number, on line 2"
}
