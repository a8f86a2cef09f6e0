// Plans the visits of one task.
import time { Date }
import ./closure { Closure }
import ./rule { Rule }

// One trip to the site, which does the work of every date in `due_dates`. Those are in order.
pub data Visit { date: Date, due_dates: List<Date> }

// `waiting` has the dates that fell due, but found no day to be done on before the schedule ended.
pub data Schedule { visits: List<Visit>, waiting: List<Date> }

// Whether the task was due on the visit's own day. If not, the visit is only there to catch up.
pub fn Visit.is_regular(self) -> Bool { @due_dates.has(@date) }

// Returns the missed dates that this visit stands in for.
pub fn Visit.replaces(self) -> List<Date> { @due_dates.filter(due => due != @date) }

// Plans a task from `today` up to and including `through`, supposing that each visit is made on
// its day. Work that is overdue, closed off or out of season piles up until a day when it can be
// done, and one visit then clears it all.
pub fn plan(
  rule: Rule,
  last_done: Date?,
  closures: [Closure],
  today: Date,
  through: Date,
) -> Schedule {
  var visits = List<Visit>(), waiting = List<Date>(), done = last_done
  for day in (last_done else rule.first).through(through) {
    if rule.is_due(day, done) { waiting.push(day) }
    if not waiting.is_empty() and is_workable(rule, closures, today, day) {
      visits.push(Visit { date: day, due_dates: replace(edit waiting, []) })
      done = day
    }
  }

  Schedule { visits, waiting }
}

fn is_workable(rule: Rule, closures: [Closure], today: Date, day: Date) -> Bool {
  day >= today and rule.season.has(day) and not closures.any(closure => closure.forbids(rule, day))
}
