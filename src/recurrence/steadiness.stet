// Visits keep their gap, and stay as they are when a task is planned again. These lemmas hold for
// any schedules that keep their promises, as those from `plan` and `calendar` do.
part of guarantees

// No visit is within the gap after the one before it or the latest completion, for either kind of
// rule.
pub proof fn visits_keep_their_gap(
  schedule: Schedule,
  job: Job,
  last_done: Date?,
  today: Date,
  through: Date,
  at: Int,
) {
  require keeps_promises(schedule, job, last_done, today, through)
  require 0 <= at < schedule.visits.size

  spec visit = schedule.visits[at]
  spec previous = done_after(schedule.visits, at, last_done)

  claim if previous is some(done) { time.days_between(done, visit.date) >= job.rule.min_gap }

  if previous is some(done) {
    spec due = visit.due_dates[0]
    prove visit.due_dates.has(due)
    prove due <= visit.date and job.rule.is_due(due, done)
    if job.rule.repeat is :after_done {
      span_is_long_enough(job.rule.interval, done, due)
    } else {
      prove not is_done_early(job, last_done, due)

      // Otherwise the previous visit would have joined this one.
      prove if at > 0 { not is_too_close(job, done) }
      prove not comes_too_soon(job, done, due)
    }
  }
}

// A schedule with any other end has the same visit in the same place, if it reaches that day.
pub proof fn another_end_changes_no_visit(
  schedule: Schedule,
  other: Schedule,
  job: Job,
  last_done: Date?,
  today: Date,
  through: Date,
  other_through: Date,
  at: Int,
) {
  require keeps_promises(schedule, job, last_done, today, through)
  require keeps_promises(other, job, last_done, today, other_through)
  require 0 <= at < schedule.visits.size and schedule.visits[at].date <= other_through

  spec visit = schedule.visits[at]

  claim at < other.visits.size and other.visits[at] == visit

  decreases at

  if at > 0 {
    another_end_changes_no_visit(
      schedule,
      other,
      job,
      last_done,
      today,
      through,
      other_through,
      at - 1,
    )
  }

  // Both owe the same date next, and do it on the first day that they can.
  spec due = visit.due_dates[0]
  spec done = done_after(schedule.visits, at, last_done)
  prove at <= other.visits.size and done_after(other.visits, at, last_done) == done
  prove visit.due_dates.has(due)
  prove can_work(job, today, visit.date)
  prove not other.waiting.has(due)

  spec twin = other.visits[at]
  prove twin.due_dates.has(twin.due_dates[0])
  prove can_work(job, today, twin.date)  // So `visit` can't have waited past it.
  prove if visit.date <= twin.date {
    twin.due_dates.has(due)
  } else {
    visit.due_dates.has(twin.due_dates[0])
  }

  prove twin.date == visit.date
  same_members_sorted(visit.due_dates, twin.due_dates, (a, b) => a < b)
}

// If a visit is made on its day, a plan from that day has just the visits that came after it.
pub proof fn making_a_visit_changes_no_later_one(
  before: Schedule,
  after: Schedule,
  job: Job,
  last_done: Date?,
  today: Date,
  through: Date,
  at: Int,
) {
  require keeps_promises(before, job, last_done, today, through)
  require 0 <= at < before.visits.size

  spec made = before.visits[at].date

  require keeps_promises(after, job, made, made, through)

  claim after.visits == before.visits[at + 1..]

  spec rest = Schedule { visits: before.visits[at + 1..], waiting: before.waiting }
  the_rest_keeps_promises(before, job, last_done, today, through, at)
  prove every i in 0..rest.visits.size {
    i < after.visits.size and after.visits[i] == rest.visits[i]
  } by {
    another_end_changes_no_visit(rest, after, job, made, made, through, through, i)
  }

  if after.visits.size > rest.visits.size {
    another_end_changes_no_visit(after, rest, job, made, made, through, through, rest.visits.size)
  }
}

proof fn the_rest_keeps_promises(
  before: Schedule,
  job: Job,
  last_done: Date?,
  today: Date,
  through: Date,
  at: Int,
) {
  require keeps_promises(before, job, last_done, today, through)
  require 0 <= at < before.visits.size

  spec visit = before.visits[at]
  spec made = visit.date
  spec rest = Schedule { visits: before.visits[at + 1..], waiting: before.waiting }

  claim keeps_promises(rest, job, made, made, through)

  // Neither the old completion nor the new one settles a date after the visit.
  prove visit.due_dates.has(visit.due_dates[0])
  prove not is_too_close(job, made)  // Otherwise it wouldn't have been made.
  prove every day: Date {
    if day > made { not is_done_early(job, last_done, day) }
  }

  prove every day: Date {
    if job.rule.repeat is :after_done or job.rule.is_due(day, made) {
      not is_done_early(job, made, day)
    }
  }

  prove every i in 0..rest.visits.size {
    rest.visits[i] == before.visits[at + 1 + i] and rest.visits[i].date > made
  }

  prove every i in 0..=rest.visits.size {
    done_after(rest.visits, i, made) == done_after(before.visits, at + 1 + i, last_done)
  }
}
