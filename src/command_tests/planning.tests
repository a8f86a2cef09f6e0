// What holds of the calendar that's printed for any estate.
import time
import server/scenarios
import /src/recurrence/model { on, weekday }
import ./support/estate { Day, Estate }
import ./support/expected { expected_rows, expected_warnings }
import ./support/files { Files }
import ./support/printed { lines_of, printed_rows }

test "the whole calendar and its warnings match the model" (estate: Estate) with scenarios {
  outcome = estate.run(estate.hidden_days.map(_ => estate.from()))
  expect printed_rows(outcome.stdout) == expected_rows(estate)
  expect outcome.stderr == expected_warnings(estate)
}

test "no printed visit is in a closure, however the site is spelled" (estate: Estate)
    with scenarios {
  stdout = estate.run(estate.hidden_days.map(_ => estate.from())).stdout
  for rule in estate.rules() {
    days = lines_of(rule, stdout).filter_map(line => line.date)
    for closure in estate.closures {
      if closure.site == rule.site and ["all", rule.work.name].has(closure.bars.name) {
        expect not days.any(day => on(closure.first) <= day <= on(closure.last()))
      }
    }
  }
}

test "printed visits keep to working days, and keep their gap" (estate: Estate) with scenarios {
  stdout = estate.run().stdout
  for rule in estate.rules() {
    var previous = estate.last_done(rule)
    for day in lines_of(rule, stdout).filter_map(line => line.date) {
      expect not estate.holidays().any(holiday => holiday.first <= day <= holiday.last)
      if rule.work_days is some(days) { expect days.is_worked[weekday(day)] }
      if previous is some(done) {
        expect time.days_between(done, day) >= rule.gap.days(rule.interval())
      }

      previous = day
    }
  }
}

test "a later --through changes no visit that was shown" (estate: Estate, other_days: Day)
    with scenarios {
  short = Estate { ..estate, shown_days: min(estate.shown_days, other_days) }
  long = Estate { ..estate, shown_days: max(estate.shown_days, other_days) }
  (shown, extended) = (short.run().stdout, long.run().stdout)
  for rule in estate.rules() {
    expect lines_of(rule, shown).filter(line => line.date is not none)
      == lines_of(rule, extended).filter(line => line.date is some(day) and day <= short.through())
  }
}

test "recording a visit on its day leaves the task's later lines as they were" (
  estate: Estate,
  choice: u8,
) with scenarios {
  before = estate.run().stdout
  for rule in estate.rules() {
    lines = lines_of(rule, before)
    days = lines.filter_map(line => line.date)
    if days.is_empty() { continue }
    at = Int(choice) % days.size
    arguments = estate.arguments().replace("--today {estate.today()}", "--today {days[at]}")
    done = "{estate.files().done}\"{rule.site.usual}\",{rule.task.usual},{days[at]}"
    after = Files { ..estate.files(), done }.run(arguments)
    expect after.exit_code == 0 and lines_of(rule, after.stdout) == lines[at + 1..]
  }
}
