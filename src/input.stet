// Reads the command's CSV files. Each has a header row, with a column for each field of its record.
import csv
import format { Flat }
import ./recurrence/calendar { Completion }
import ./recurrence/closure { Closure }
import ./recurrence/days_off { Holiday }
import ./recurrence/interval { Count }
import ./recurrence/name { Name }
import ./recurrence/rule { Rule }
import ./recurrence/work_days { WorkDays, every_day }

// A rule with its optional columns.
data RuleRow { rule: Flat<Rule>, work_days: WorkDays = every_day, min_gap: Count? }
  where rule.value.interval.is_at_least(min_gap else 1),
    "min_gap: can't be longer than the interval, counting a month as 28 days and a year as 365"

RuleRow is csv.Csv

data SiteRow { site: Name }

SiteRow is csv.Csv

// `line` is where the cell's row begins.
pub data LineBreakInCell { line: Int }

pub LineBreakInCell is Shown {
  fn text(self) -> Text {
    "a cell has a line break, on line {@line} (look for a stray quote or ditto mark)"
  }
}

// CSV lets a quoted cell run over several lines, so two ditto marks would swallow a row.
fn refuse_line_breaks(text: Str) {
  if not text.has('"') { return }
  var reader = csv.reader(text, ',')
  loop {
    has_row = reader.next() catch e {
      // A stray quote may have run on to a later line. Other faults are for `csv.decode` to report.
      if e.line > reader.line { fail LineBreakInCell { line: reader.line } }
      return
    }

    if not has_row { return }
    if reader.row.any(cell => cell.has('\n') or cell.has('\r')) {
      fail LineBreakInCell { line: reader.line }
    }
  }
}

fn read_rows<T: csv.Csv + Owned>(text: Str, optional_columns: [Str] = []) -> List<T> {
  refuse_line_breaks(text)
  csv.decode<T>(text, ',', csv.RecordOptions { trim_cells: true, allow_missing: optional_columns })
}

pub fn read_rules(text: Str) -> List<Rule> {
  rows = read_rows<RuleRow>(text, optional_columns: ["work_days", "min_gap"])
  rows.map(row => Rule { ..row.rule.value, work_days: row.work_days, min_gap: row.min_gap else 1 })
}

pub fn read_completions(text: Str) -> List<Completion> { read_rows<Completion>(text) }

pub fn read_closures(text: Str) -> List<Closure> { read_rows<Closure>(text) }

pub fn read_holidays(text: Str) -> List<Holiday> { read_rows<Holiday>(text) }

pub fn read_sites(text: Str) -> List<Name> { read_rows<SiteRow>(text).map(row => row.site) }
