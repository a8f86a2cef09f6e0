// Reads the command's output back, as a person would.
import time { Date }
import /src/recurrence/examples { date }
import ./estate { EstateRule }

// Columns are at least two spaces apart, and no generated name has two spaces in a row.
pub fn printed_rows(stdout: Str) -> List<List<Text>> {
  stdout.lines().map(line => {
    line.split_text("  ").filter(cell => not cell.is_blank()).map(cell => "{cell.trim()}")
  })
}

// One task's line, as a reader takes it. A line with no date is in the waiting list.
pub data PrintedLine { date: Date?, due_dates: List<Date> }

pub fn lines_of(rule: EstateRule, stdout: Str) -> List<PrintedLine> {
  names = rule.printed_cells()
  var lines = List<PrintedLine>()
  for row in printed_rows(stdout) {
    if row.size == 4 and row[..3] == names {
      lines.push(PrintedLine { date: none, due_dates: dates_in(row[3]) })
    } else if row.size >= 4 and row[1..4] == names {
      day = date(row[0].last_bytes(10))
      note = if row.size == 5 { row[4] } else { "regular visit" }
      var due_dates = dates_in(note)
      if note.starts_with("regular visit") { due_dates.push(day) }
      lines.push(PrintedLine { date: day, due_dates })
    }
  }

  lines
}

fn dates_in(note: Str) -> List<Date> {
  note.words().filter_map(word => Date.parse(word.trim_suffix(",")))
}
