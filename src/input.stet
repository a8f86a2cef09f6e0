// Reads the command's CSV files. Each has a header row, with a column for each field of its record.
import csv
import ./recurrence/calendar { Completion }
import ./recurrence/closure { Closure }
import ./recurrence/name { Name }
import ./recurrence/rule { Rule }

const options = csv.RecordOptions { trim_cells: true }

data SiteRow { site: Name }

SiteRow is csv.Csv

pub fn read_rules(text: Str) -> List<Rule> { csv.decode<Rule>(text, ',', options) }

pub fn read_completions(text: Str) -> List<Completion> {
  csv.decode<Completion>(text, ',', options)
}

pub fn read_closures(text: Str) -> List<Closure> { csv.decode<Closure>(text, ',', options) }

pub fn read_sites(text: Str) -> List<Name> {
  csv.decode<SiteRow>(text, ',', options).map(row => row.site)
}
