// Reads the command's CSV files. Each has a header row, with a column for each field of its record.
import csv
import format { Flat }
import ./recurrence/calendar { Completion }
import ./recurrence/closure { Closure }
import ./recurrence/days_off { Holiday }
import ./recurrence/interval { Count }
import ./recurrence/name { Name }
import ./recurrence/rule { Rule }
import ./recurrence/work_days { WorkDays, every_day }

const options = csv.RecordOptions { trim_cells: true }

// A rule with its optional columns.
data RuleRow { rule: Flat<Rule>, work_days: WorkDays = every_day, min_gap: Count? }
  where rule.value.interval.is_at_least(min_gap else 1),
    "min_gap: can't be longer than the interval, counting a month as 28 days and a year as 365"

RuleRow is csv.Csv

data SiteRow { site: Name }

SiteRow is csv.Csv

pub fn read_rules(text: Str) -> List<Rule> {
  rule_options = csv.RecordOptions { ..options, allow_missing: ["work_days", "min_gap"] }
  rows = csv.decode<RuleRow>(text, ',', rule_options)
  rows.map(row => Rule { ..row.rule.value, work_days: row.work_days, min_gap: row.min_gap else 1 })
}

pub fn read_completions(text: Str) -> List<Completion> {
  csv.decode<Completion>(text, ',', options)
}

pub fn read_closures(text: Str) -> List<Closure> { csv.decode<Closure>(text, ',', options) }

pub fn read_holidays(text: Str) -> List<Holiday> { csv.decode<Holiday>(text, ',', options) }

pub fn read_sites(text: Str) -> List<Name> {
  csv.decode<SiteRow>(text, ',', options).map(row => row.site)
}
