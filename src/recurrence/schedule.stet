// Plans the visits of one task.
import time { Date }
import ./closure { Closure }
import ./days_off { DaysOff, no_days_off }
import ./guarantees {
  are_allowed, are_distinct, are_prompt, can_work, comes_too_soon, done_after, is_all_due,
  is_allowed, is_done_early, is_too_close, keeps_promises, take_all_due,
}
import ./interval { landings_are_far_enough }
import ./rule { Rule }

// One trip to the site, which does the work of every date in `due_dates`. Those are in order.
pub data Visit { date: Date, due_dates: List<Date> }

// `waiting` has the dates that fell due, but found no day to be done on before the schedule ended.
pub data Schedule { visits: List<Visit>, waiting: List<Date> }

// Whether the task was due on the visit's own day. If not, the visit is only there to catch up.
pub fn Visit.is_regular(self) -> Bool {
  claim result == any due in @due_dates { due == @date }

  @due_dates.has(@date)
}

// Returns the missed dates that this visit stands in for.
pub fn Visit.replaces(self) -> List<Date> {
  claim every day: Date { result.has(day) == (@due_dates.has(day) and day != @date) }

  @due_dates.filter(due => due != @date)
}

// Plans a task from `today` up to and including `through`, supposing that each visit is made on
// its day. Work that is overdue, or due on a day that isn't allowed, piles up until a day when it
// can be done, and one visit then clears it all. If that visit would be too close to the next, the
// work waits for the next. A `last_done` after today counts as none.
pub fn plan(
  rule: Rule,
  last_done: Date?,
  closures: [Closure],
  today: Date,
  through: Date,
  days_off: DaysOff = no_days_off,
) -> Schedule {
  // Only work that has been done by today settles anything.
  claim if last_done is some(day) and day <= today {
    keeps_promises(result, rule, day, closures, days_off, today, through)
  } else {
    keeps_promises(result, rule, none, closures, days_off, today, through)
  }

  latest = if last_done is some(day) and day <= today { last_done } else { none }
  var visits = List<Visit>(), waiting = List<Date>(), done = latest, earliest = today
  start = latest else rule.first
  for at, day in start.through(through) {
    invariant done == done_after(visits, visits.size, latest)
    invariant every visit in visits {
      time.days_between(start, visit.date) < at and visit.date <= through
    }

    invariant earliest >= today
    invariant every other: Date {
      if time.days_between(start, other) >= at and other < earliest {
        not can_work(rule, closures, days_off, today, other)
      }
    }

    // The visits so far already keep their promises.
    invariant are_allowed(visits, rule, closures, days_off, today)
    invariant are_prompt(visits, rule, closures, days_off, today)
    invariant are_distinct(visits)
    invariant take_all_due(visits, rule, latest, closures, days_off)
    invariant every i in 0..waiting.size {
      every j in 0..i { waiting[j] < waiting[i] }
    }

    invariant every other: Date {
      waiting.has(other)
        == (time.days_between(start, other) < at
          and rule.is_due(other, done)
          and not is_done_early(rule, closures, days_off, latest, other))
    }

    invariant every due in waiting {
      every other: Date {
        if due <= other and time.days_between(start, other) < at {
          not can_work(rule, closures, days_off, today, other)
        }
      }
    }

    if rule.is_due(day, done) and not was_done_early(rule, closures, days_off, latest, day) {
      waiting.push(day)
    }

    if not waiting.is_empty() and day >= earliest and allows_work(rule, closures, days_off, day) {
      if date_to_join(rule, closures, days_off, day) is some(due) {
        earliest = due
      } else {
        // This step keeps the proof quick.
        prove is_all_due(waiting, rule, latest, closures, days_off, done, day)
        visits.push(Visit { date: day, due_dates: replace(edit waiting, []) })
        done = day
      }
    }
  }

  Schedule { visits, waiting }
}

// Whether the job was last done so shortly before `due` that it counts for that date too.
fn was_done_early(
  rule: Rule,
  closures: [Closure],
  days_off: DaysOff,
  last_done: Date?,
  due: Date,
) -> Bool {
  claim if not (last_done is some(done) and due <= done) {
    result == is_done_early(rule, closures, days_off, last_done, due)
  }

  gap_matters(rule)
    and last_done is some(done)
    and falls_in_gap(rule, closures, days_off, done, due)
}

// Returns a fixed rule's next due date, if a visit on `day` would be too close to that date's.
fn date_to_join(rule: Rule, closures: [Closure], days_off: DaysOff, day: Date) -> Date? {
  claim (result is not none) == is_too_close(rule, closures, days_off, day)
  claim if result is some(next) {
    every later: Date {
      if day <= later < next { is_too_close(rule, closures, days_off, later) }
    }
  }

  if not gap_matters(rule) { return none }

  // A gap is no longer than the interval, so the dates after this one are all far enough away.
  due = try rule.interval.next_landing(rule.first, try day.plus_days(1))
  prove every other: Date {
    if due < other and rule.interval.lands_on(rule.first, other) {
      time.days_between(due, other) >= rule.min_gap
    }
  } by {
    landings_are_far_enough(rule.interval, rule.first, due, other)
  }

  if rule.season.has(due) and falls_in_gap(rule, closures, days_off, day, due) { due } else { none }
}

// Most rules have no gap to keep, and this spares them the searches.
fn gap_matters(rule: Rule) -> Bool { rule.repeat is :fixed and rule.min_gap > 1 }

// Whether the first allowed day from `due` on is fewer than `min_gap` days after `done`.
fn falls_in_gap(rule: Rule, closures: [Closure], days_off: DaysOff, done: Date, due: Date) -> Bool {
  claim result == comes_too_soon(rule, closures, days_off, done, due)

  var day = due
  while time.days_between(done, day) < rule.min_gap {
    invariant due <= day
    invariant every other: Date {
      if due <= other < day { not is_allowed(rule, closures, days_off, other) }
    }

    if allows_work(rule, closures, days_off, day) { return true }
    day = day.plus_days(1) else break
  }

  false
}

fn allows_work(rule: Rule, closures: [Closure], days_off: DaysOff, day: Date) -> Bool {
  claim result == is_allowed(rule, closures, days_off, day)

  rule.season.has(day)
    and not closures.any(closure => closure.forbids(rule, day))
    and rule.work_days.has(day)
    and not days_off.has(day)
}
