// Generated estates, for tests of the whole command. An estate knows its sites and tasks as cases,
// and only spells them as it writes its files, so it doesn't rely on how the code matches names.
import time { Date }
import server/scenarios { CommandResult }
import /src/recurrence/closure { Closure }
import /src/recurrence/days_off { Holiday }
import /src/recurrence/examples { on, season_of }
import /src/recurrence/model { model }
import /src/recurrence/rule { Rule }
import /src/recurrence/schedule { Schedule }
import /src/recurrence/sketches { ClosureSketch, HolidaySketch, RuleSketch, UpTo }
import /src/sheets { rules_header }
import ./files { Files }
import ./spellings { Site, SpelledSite, Spelling, Task }

// There are few days, so that records often meet, but they take in a new year and a leap day.
const last_day = 70

pub type Day = UpTo<last_day>

pub table SeasonChoice | cell: Str {
  all_year             | "01-01..12-31"
  ends_soon            | "11-01..01-20"
  starts_late          | "01-10..02-29"
  has_a_break          | "02-01..01-05"
}

pub data EstateRule {
  site: Site,
  task: Task,
  spelling: Spelling,
  sketch: RuleSketch<4>,
  first: Day,
  season: SeasonChoice,
}

pub data EstateCompletion { site: Site, task: Task, spelling: Spelling, day: Day }
type EstateClosure = ClosureSketch<SpelledSite, last_day, 40>
type EstateHoliday = HolidaySketch<last_day, 3>
type Rules = List<EstateRule> where it.size <= 10
type Completions = List<EstateCompletion> where it.size <= 8
type Closures = List<EstateClosure> where it.size <= 8
type Holidays = List<EstateHoliday> where it.size <= 6

pub data Estate {
  rule_rows: Rules,
  completions: Completions,
  closures: Closures,
  holiday_rows: Holidays,
  start: UpTo<40>,
  hidden_days: UpTo<40>?,
  shown_days: Day,
}

pub fn Estate.today(self) -> Date { on(@start) }

pub fn Estate.from(self) -> Date { on(@start + (@hidden_days else 0)) }

pub fn Estate.through(self) -> Date { on(@start + (@hidden_days else 0) + @shown_days) }

// The command refuses a second rule for a task, so only the first one is written.
pub fn Estate.rules(self) -> List<EstateRule> {
  var seen = Set<(Site, Task)>()
  @rule_rows.filter(row => seen.add((row.site, row.task)))
}

pub fn Estate.last_done(self, rule: EstateRule) -> Date? {
  rows = @completions.filter(row => {
    row.site == rule.site and row.task == rule.task and row.day <= @start
  })

  rows.map(row => on(row.day)).max()
}

pub fn Estate.holidays(self) -> List<Holiday> { @holiday_rows.map(row => row.holiday()) }

// The model is given each site under one name, whatever the files call it.
pub fn EstateRule.rule(self) -> Rule {
  @sketch.rule(@site.name, @task.name, on(@first), season_of(@season.cell))
}

pub fn Estate.modeled_closures(self) -> List<Closure> {
  @closures.map(row => row.closure(row.at.site.name))
}

pub fn Estate.modeled(self, row: EstateRule) -> Schedule {
  model(row.rule(), @last_done(row), @modeled_closures(), @today(), @through(), @holidays())
}

pub fn EstateRule.printed_cells(self) -> List<Text> {
  [@site.forms.spelled(@spelling), @task.forms.spelled(@spelling), @sketch.work.name]
}

fn name_cells(site: Site, task: Task, spelling: Spelling) -> Text {
  "{site.forms.cell(spelling)},{task.forms.cell(spelling)}"
}

fn Estate.rules_file(self) -> Text {
  var text = "{rules_header},work_days,min_gap\n"
  for row in @rules() {
    sketch = row.sketch
    text += "{name_cells(row.site, row.task, row.spelling)},"
    text += "{sketch.work.name},{sketch.repeat.name},"
    text += "{sketch.count} {sketch.unit.name}s,{on(row.first)},{row.season.cell},"
    text += "{sketch.work_days.map(days => "{days}") else ""},"
    text += if sketch.gap is :blank { "\n" } else { "{sketch.min_gap()}\n" }
  }

  text
}

fn Estate.done_file(self) -> Text {
  var text = "site,task,date\n"
  for row in @completions {
    text += "{name_cells(row.site, row.task, row.spelling)},{on(row.day)}\n"
  }

  text
}

fn Estate.closures_file(self) -> Text {
  var text = "site,bars,first,last\n"
  for row in @closures {
    site = row.at.site.forms.cell(row.at.spelling)
    closure = row.closure(row.at.site.name)
    text += "{site},{closure.bars.name},{closure.first},{closure.last}\n"
  }

  text
}

fn Estate.days_off_file(self) -> Text {
  var text = "first,last\n"
  for holiday in @holidays() { text += "{holiday.first},{holiday.last}\n" }

  text
}

pub fn Estate.files(self) -> Files {
  Files {
    rules: @rules_file(),
    done: @done_file(),
    closures: @closures_file(),
    off: @days_off_file(),
  }
}

pub fn Estate.arguments(self, from: Date? = none) -> Text {
  var arguments = "rules done closures --today {@today()} --through {@through()}"
  if from is some(day) { arguments += " --from {day}" }
  if not @holidays().is_empty() { arguments += " --days-off off" }
  arguments
}

// Runs the command, which has to accept the estate.
pub fn Estate.run(self, from: Date? = none) -> CommandResult {
  outcome = @files().run(@arguments(from))
  expect outcome.exit_code == 0
  outcome
}
