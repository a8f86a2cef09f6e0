// Lays a calendar out for people to read.
import time { Date }
import unicode
import zone
import ./recurrence/calendar { Calendar }
import ./recurrence/rule { Rule }
import ./recurrence/schedule { Visit }

// Lists the visits on or after `from`, and then the work that is still waiting at the end.
pub fn render(calendar: Calendar, from: Date) -> Text {
  var visits = List<List<Text>>()
  for entry in calendar.entries() {
    if entry.visit.date < from { continue }
    day = zone.format("%a %F", entry.visit.date.start_of_day())
    visits.push([day] + task_cells(entry.rule) + note_cells(entry.visit))
  }

  var waiting = List<List<Text>>()
  for task in calendar.tasks {
    if task.schedule.waiting.is_empty() { continue }
    waiting.push(task_cells(task.rule) + ["due {listed(task.schedule.waiting)}"])
  }

  var text = if visits.is_empty() { "No visits.\n" } else { unicode.format_table(visits, []) }
  if not waiting.is_empty() {
    text += "\nStill waiting for an open day in season:\n"
    text += unicode.format_table(waiting, [])
  }

  text
}

fn task_cells(rule: Rule) -> List<Text> { ["{rule.site}", "{rule.task}", "{rule.work}"] }

fn note_cells(visit: Visit) -> List<Text> {
  replaced = visit.replaces()
  if replaced.is_empty() { return [] }
  ["{if visit.is_regular() { "regular visit, also " } else { "" }}replaces {listed(replaced)}"]
}

fn listed(dates: [Date]) -> Text { dates.map(date => "{date}").join(", ") }
