// Lays a calendar out for people to read.
import time { Date }
import unicode
import zone
import ./recurrence/calendar { Calendar, Entry }
import ./recurrence/rule { Rule }
import ./recurrence/schedule { Visit }

// Lists the visits on or after `from` and any earlier ones that do overdue work, and then the work
// that is still waiting at the end.
pub fn render(calendar: Calendar, today: Date, from: Date) -> Text {
  var visits = List<List<Text>>()
  for entry in shown_entries(calendar, today, from) {
    day = zone.format("%a %F", entry.visit.date.start_of_day())
    visits.push([day] + task_cells(entry.rule) + note_cells(entry.visit))
  }

  var waiting = List<List<Text>>()
  for task in calendar.tasks {
    if task.schedule.waiting.is_empty() { continue }
    waiting.push(task_cells(task.rule) + ["due {listed(task.schedule.waiting)}"])
  }

  var text = if visits.is_empty() { "No visits.\n" } else { unicode.format_table(visits, []) }
  if not waiting.is_empty() {
    text += "\nStill waiting for an open day in season:\n"
    text += unicode.format_table(waiting, [])
  }

  text
}

fn shown_entries(calendar: Calendar, today: Date, from: Date) -> List<Entry> {
  // Whatever `from` is, no overdue date is hidden.
  claim every entry in calendar.entries() {
    every due in entry.visit.due_dates {
      if due < today { result.has(entry) }
    }
  }

  claim result == calendar.entries().filter(entry => {
    entry.visit.date >= from or any due in entry.visit.due_dates { due < today }
  })

  var entries = calendar.entries()
  entries.retain(entry => entry.visit.date >= from or entry.visit.due_dates.any(due => due < today))
  entries
}

fn task_cells(rule: Rule) -> List<Text> { ["{rule.site}", "{rule.task}", "{rule.work}"] }

fn note_cells(visit: Visit) -> List<Text> {
  replaced = visit.replaces()
  if replaced.is_empty() { return [] }
  ["{if visit.is_regular() { "regular visit, also " } else { "" }}replaces {listed(replaced)}"]
}

fn listed(dates: [Date]) -> Text { dates.map(date => "{date}").join(", ") }
