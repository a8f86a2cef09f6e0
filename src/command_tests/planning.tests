// The dates in the calendar: some worked examples, and then what holds for any estate.
import time
import server/scenarios { CommandResult }
import /src/recurrence/examples { on }
import /src/recurrence/model { weekday }
import /src/sheets { rules_header }
import ./support/estate { Day, Estate }
import ./support/expected { expected_rows, expected_warnings }
import ./support/files { Files }
import ./support/printed { lines_of, printed_rows }

test "both kinds of rule wait for closures that overlap and run back to back" with scenarios {
  rules = """
    {rules_header}
    Meadow,Paths,mowing,fixed,2 weeks,2027-03-01,03-01..10-31
    Meadow,Banks,mowing,after_done,10 days,2027-03-01,03-01..10-31
    """

  done = """
    site,task,date
    Meadow,Paths,2027-03-04
    Meadow,Banks,2027-03-04
    """

  closures = """
    site,bars,first,last
    Meadow,mowing,2027-04-01,2027-04-11
    Meadow,all,2027-03-10,2027-03-20
    Meadow,mowing,2027-03-18,2027-03-31
    """

  stdout = """
    Mon 2027-04-12  Meadow  Paths  mowing  regular visit, also replaces 2027-03-15, 2027-03-29
    Mon 2027-04-12  Meadow  Banks  mowing  replaces 2027-03-14
    Thu 2027-04-22  Meadow  Banks  mowing
    Mon 2027-04-26  Meadow  Paths  mowing

    """

  files = Files { rules, done, closures }
  expect files.run("rules done closures --today 2027-03-05 --through 2027-04-26")
    == CommandResult { stdout }
}

test "after a short month, only a fixed rule returns to the 31st" with scenarios {
  rules = """
    {rules_header}
    Meadow,Fence,inspection,fixed,1 month,2028-01-31,all year
    Meadow,Gates,inspection,after_done,1 month,2028-01-31,all year
    """

  stdout = """
    Mon 2028-01-31  Meadow  Fence  inspection
    Mon 2028-01-31  Meadow  Gates  inspection
    Tue 2028-02-29  Meadow  Fence  inspection
    Tue 2028-02-29  Meadow  Gates  inspection
    Wed 2028-03-29  Meadow  Gates  inspection
    Fri 2028-03-31  Meadow  Fence  inspection

    """

  files = Files { rules }
  expect files.run("rules done closures --today 2028-01-31 --through 2028-03-31")
    == CommandResult { stdout }
}

test "work that is held over lands in next spring, since a closure doesn't repeat" with scenarios {
  rules = """
    {rules_header}
    Meadow,Hay,mowing,fixed,1 year,2027-06-01,05-01..07-31
    """

  closures = """
    site,bars,first,last
    Meadow,mowing,2027-04-01,2027-08-15
    """

  stdout = """
    Mon 2028-05-01  Meadow  Hay  mowing  replaces 2027-06-01
    Thu 2028-06-01  Meadow  Hay  mowing

    """

  files = Files { rules, closures }
  expect files.run("rules done closures --today 2027-03-01 --through 2028-12-31")
    == CommandResult { stdout }
}

test "a season can run over the new year" with scenarios {
  rules = """
    {rules_header}
    Pond,Reeds,mowing,fixed,2 months,2027-10-15,11-01..02-29
    """

  stdout = """
    Wed 2027-12-15  Pond  Reeds  mowing
    Tue 2028-02-15  Pond  Reeds  mowing

    """

  files = Files { rules }
  expect files.run("rules done closures --today 2027-10-01 --through 2028-10-31")
    == CommandResult { stdout }
}

test "the whole calendar and its warnings match the model" (estate: Estate) with scenarios {
  outcome = estate.run(estate.hidden_days.map(_ => estate.from()))
  expect printed_rows(outcome.stdout) == expected_rows(estate)
  expect outcome.stderr == expected_warnings(estate)
}

test "no printed visit is in a closure, however the site is spelled" (estate: Estate)
    with scenarios {
  stdout = estate.run(estate.hidden_days.map(_ => estate.from())).stdout
  for rule in estate.rules() {
    days = lines_of(rule, stdout).filter_map(line => line.date)
    for closure in estate.closures {
      if closure.at.site == rule.site and ["all", rule.sketch.work.name].has(closure.bars.name) {
        expect not days.any(day => on(closure.first) <= day <= on(closure.first + closure.length))
      }
    }
  }
}

test "printed visits keep to working days, and keep their gap" (estate: Estate) with scenarios {
  stdout = estate.run().stdout
  for rule in estate.rules() {
    var previous = estate.last_done(rule)
    for day in lines_of(rule, stdout).filter_map(line => line.date) {
      expect not estate.holidays().any(holiday => holiday.first <= day <= holiday.last)
      if rule.sketch.work_days is some(days) { expect days.is_worked[weekday(day)] }
      if previous is some(done) { expect time.days_between(done, day) >= rule.sketch.min_gap() }

      previous = day
    }
  }
}

test "a later --through changes no visit that was shown" (estate: Estate, other_days: Day)
    with scenarios {
  short = Estate { ..estate, shown_days: min(estate.shown_days, other_days) }
  long = Estate { ..estate, shown_days: max(estate.shown_days, other_days) }
  (shown, extended) = (short.run().stdout, long.run().stdout)
  for rule in estate.rules() {
    expect lines_of(rule, shown).filter(line => line.date is not none)
      == lines_of(rule, extended).filter(line => line.date is some(day) and day <= short.through())
  }
}

test "recording a visit on its day leaves the task's later lines as they were" (
  estate: Estate,
  choice: u8,
) with scenarios {
  before = estate.run().stdout
  for rule in estate.rules() {
    lines = lines_of(rule, before)
    days = lines.filter_map(line => line.date)
    if days.is_empty() { continue }
    at = Int(choice) % days.size
    arguments = estate.arguments().replace("--today {estate.today()}", "--today {days[at]}")
    done = "{estate.files().done}\"{rule.site.forms.usual}\",{rule.task.forms.usual},{days[at]}"
    after = Files { ..estate.files(), done }.run(arguments)
    expect after.exit_code == 0 and lines_of(rule, after.stdout) == lines[at + 1..]
  }
}
