// Plans the visits of one task. Each `compute_x` is the code for the spec function `x` in
// guarantees.stet. They're written apart, so that one slip can't change both.
import time { Date }
import ./closure { Closure }
import ./days_off { DaysOff, no_days_off }
import ./guarantees {
  can_work_on_all, are_distinct, are_prompt, can_work, comes_too_soon, done_after, is_all_due,
  is_allowed, is_done_early, is_too_close, keeps_promises, take_all_due,
}
import ./interval { landings_are_far_enough }
import ./job { Job }
import ./rule { Rule }

// One trip to the site, which does the work of every date in `due_dates`. Those are in order.
pub data Visit { date: Date, due_dates: List<Date> }

// `waiting` has the dates that fell due, but found no day to be done on before the schedule ended.
pub data Schedule { visits: List<Visit>, waiting: List<Date> }

// Whether the task was due on the visit's own day. If not, the visit is only there to catch up.
pub fn Visit.is_regular(self) -> Bool {
  claim result == any due in @due_dates { due == @date }

  @due_dates.has(@date)
}

// Returns the missed dates that this visit stands in for.
pub fn Visit.replaces(self) -> List<Date> {
  claim every day: Date { result.has(day) == (@due_dates.has(day) and day != @date) }

  @due_dates.filter(due => due != @date)
}

// Plans a task from `today` up to and including `through`, supposing that each visit is made on
// its day. A `last_done` after today counts as none.
pub fn plan(
  rule: Rule,
  last_done: Date?,
  closures: [Closure],
  today: Date,
  through: Date,
  days_off: DaysOff = no_days_off,
) -> Schedule {
  // Only work that has been done by today settles anything.
  claim if last_done is some(day) and day <= today {
    keeps_promises(result, Job { rule, closures, days_off }, day, today, through)
  } else {
    keeps_promises(result, Job { rule, closures, days_off }, none, today, through)
  }

  job = Job { rule, closures, days_off }
  is_done_by_today = last_done is some(day) and day <= today
  plan_job(job, if is_done_by_today { last_done } else { none }, today, through)
}

// Walks through the days, from the latest completion on. Work that is overdue, or due on a day that
// isn't allowed, piles up until a day when it can be done, and one visit then clears it all. If
// that visit would be too close to the next, the work waits for the next.
internal fn plan_job(job: Job, last_done: Date?, today: Date, through: Date) -> Schedule {
  claim keeps_promises(result, job, last_done, today, through)

  var visits = List<Visit>(), waiting = List<Date>()
  var previous = last_done  // It moves on to each visit that is planned, and `last_done` doesn't.

  // No visit is made before today, or before a date that the waiting work has to join. Keeping that
  // date is only a shortcut: without it, each day until then would search the whole gap again.
  var not_before = today

  start = last_done else job.rule.first
  for at, day in start.through(through) {
    invariant previous == done_after(visits, visits.size, last_done)
    invariant every visit in visits {
      time.days_between(start, visit.date) < at and visit.date <= through
    }

    invariant not_before >= today
    invariant every other: Date {
      if time.days_between(start, other) >= at and other < not_before {
        not can_work(job, today, other)
      }
    }

    // The visits so far already keep their promises.
    invariant can_work_on_all(visits, job, today)
    invariant are_prompt(visits, job, today)
    invariant are_distinct(visits)
    invariant take_all_due(visits, job, last_done)
    invariant every i in 0..waiting.size {
      every j in 0..i { waiting[j] < waiting[i] }
    }

    invariant every other: Date {
      waiting.has(other)
        == (time.days_between(start, other) < at
          and job.rule.is_due(other, previous)
          and not is_done_early(job, last_done, other))
    }

    invariant every due in waiting {
      every other: Date {
        if due <= other and time.days_between(start, other) < at { not can_work(job, today, other) }
      }
    }

    if job.rule.is_due(day, previous) and not compute_is_done_early(job, last_done, day) {
      waiting.push(day)
    }

    if not waiting.is_empty() and day >= not_before and compute_is_allowed(job, day) {
      if date_to_join(job, day) is some(due) {
        not_before = due
      } else {
        // This step keeps the proof quick.
        prove is_all_due(waiting, job, last_done, previous, day)
        visits.push(Visit { date: day, due_dates: replace(edit waiting, []) })
        previous = day
      }
    }
  }

  Schedule { visits, waiting }
}

// Whether the job was last done so shortly before `due` that it counts for that date too.
fn compute_is_done_early(job: Job, last_done: Date?, due: Date) -> Bool {
  claim if not (last_done is some(done) and due <= done) {
    result == is_done_early(job, last_done, due)
  }

  gap_matters(job.rule) and last_done is some(done) and compute_comes_too_soon(job, done, due)
}

// Returns a fixed rule's next due date, if a visit on `day` would be too close to that date's.
fn date_to_join(job: Job, day: Date) -> Date? {
  claim (result is not none) == is_too_close(job, day)
  claim if result is some(next) {
    every later: Date {
      if day <= later < next { is_too_close(job, later) }
    }
  }

  if not gap_matters(job.rule) { return none }

  // A gap is no longer than the interval, so the dates after this one are all far enough away.
  due = try job.rule.interval.next_landing(job.rule.first, try day.plus_days(1))
  prove every other: Date {
    if due < other and job.rule.interval.lands_on(job.rule.first, other) {
      time.days_between(due, other) >= job.rule.min_gap
    }
  } by {
    landings_are_far_enough(job.rule.interval, job.rule.first, due, other)
  }

  if job.rule.season.has(due) and compute_comes_too_soon(job, day, due) { due } else { none }
}

// Most rules have no gap to keep, and this spares them the searches.
fn gap_matters(rule: Rule) -> Bool { rule.repeat is :fixed and rule.min_gap > 1 }

// Whether the first allowed day from `due` on is fewer than `min_gap` days after `done`.
fn compute_comes_too_soon(job: Job, done: Date, due: Date) -> Bool {
  claim result == comes_too_soon(job, done, due)

  var day = due
  while time.days_between(done, day) < job.rule.min_gap {
    invariant due <= day
    invariant every other: Date {
      if due <= other < day { not is_allowed(job, other) }
    }

    if compute_is_allowed(job, day) { return true }
    day = day.plus_days(1) else break
  }

  false
}

fn compute_is_allowed(job: Job, day: Date) -> Bool {
  claim result == is_allowed(job, day)

  job.rule.season.has(day)
    and not job.closures.any(closure => closure.forbids(job.rule, day))
    and job.rule.work_days.has(day)
    and not job.days_off.has(day)
}
