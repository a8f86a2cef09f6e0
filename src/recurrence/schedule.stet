// Plans the visits of one task.
import time { Date }
import ./closure { Closure }
import ./days_off { DaysOff, no_days_off }
import ./guarantees {
  are_allowed, are_distinct, are_prompt, can_work, done_after, keeps_promises, take_all_due,
}
import ./rule { Rule }

// One trip to the site, which does the work of every date in `due_dates`. Those are in order.
pub data Visit { date: Date, due_dates: List<Date> }

// `waiting` has the dates that fell due, but found no day to be done on before the schedule ended.
pub data Schedule { visits: List<Visit>, waiting: List<Date> }

// Whether the task was due on the visit's own day. If not, the visit is only there to catch up.
pub fn Visit.is_regular(self) -> Bool {
  claim result == any due in @due_dates { due == @date }

  @due_dates.has(@date)
}

// Returns the missed dates that this visit stands in for.
pub fn Visit.replaces(self) -> List<Date> {
  claim every day: Date { result.has(day) == (@due_dates.has(day) and day != @date) }

  @due_dates.filter(due => due != @date)
}

// Plans a task from `today` up to and including `through`, supposing that each visit is made on
// its day. Work that is overdue, or due on a day that isn't allowed, piles up until a day when it
// can be done, and one visit then clears it all.
pub fn plan(
  rule: Rule,
  last_done: Date?,
  closures: [Closure],
  today: Date,
  through: Date,
  days_off: DaysOff = no_days_off,
) -> Schedule {
  claim keeps_promises(result, rule, last_done, closures, days_off, today, through)

  var visits = List<Visit>(), waiting = List<Date>(), done = last_done
  start = last_done else rule.first
  for at, day in start.through(through) {
    invariant done == done_after(visits, visits.size, last_done)
    invariant every visit in visits {
      time.days_between(start, visit.date) < at and visit.date <= through
    }

    invariant are_allowed(visits, rule, closures, days_off, today)
    invariant are_prompt(visits, rule, closures, days_off, today)
    invariant are_distinct(visits)
    invariant take_all_due(visits, rule, last_done)
    invariant every i in 0..waiting.size {
      every j in 0..i { waiting[j] < waiting[i] }
    }

    invariant every other: Date {
      waiting.has(other) == (time.days_between(start, other) < at and rule.is_due(other, done))
    }

    invariant every due in waiting {
      every other: Date {
        if due <= other and time.days_between(start, other) < at {
          not can_work(rule, closures, days_off, today, other)
        }
      }
    }

    if rule.is_due(day, done) { waiting.push(day) }
    if not waiting.is_empty() and is_workable(rule, closures, days_off, today, day) {
      visits.push(Visit { date: day, due_dates: replace(edit waiting, []) })
      done = day
    }
  }

  Schedule { visits, waiting }
}

fn is_workable(rule: Rule, closures: [Closure], days_off: DaysOff, today: Date, day: Date) -> Bool {
  claim result == can_work(rule, closures, days_off, today, day)

  day >= today
    and rule.season.has(day)
    and rule.work_days.has(day)
    and not days_off.has(day)
    and not closures.any(closure => closure.forbids(rule, day))
}
