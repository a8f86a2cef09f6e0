// What a schedule promises, in the terms that the claims on `plan` and `calendar` use. Throughout,
// `last_done` is the task's latest completion, which is never a visit that is only planned.
part steadiness

import time { Date }
import ./interval { landings_are_far_enough, span_is_long_enough }
import ./job { Job }
import ./schedule { Schedule, Visit }

pub spec fn keeps_promises(
  schedule: Schedule,
  job: Job,
  last_done: Date?,
  today: Date,
  through: Date,
) -> Bool {
  visits = schedule.visits
  previous = done_after(visits, visits.size, last_done)
  can_work_on_all(visits, job, today)
    and (every visit in visits { visit.date <= through })
    and are_prompt(visits, job, today)
    and must_wait(schedule.waiting, job, today, through)
    and are_distinct(visits)
    and take_all_due(visits, job, last_done)
    and is_all_due(schedule.waiting, job, last_done, previous, through)
}

pub spec fn is_allowed(job: Job, day: Date) -> Bool {
  job.rule.season.has(day)
    and job.rule.work_days.has(day)
    and not job.days_off.has(day)
    and every closure in job.closures { not closure.forbids(job.rule, day) }
}

// The first allowed day from `due` on is fewer than `min_gap` days after `done`.
pub spec fn comes_too_soon(job: Job, done: Date, due: Date) -> Bool {
  any day: Date {
    due <= day and time.days_between(done, day) < job.rule.min_gap and is_allowed(job, day)
  }
}

// The latest completion also settles `due`, which is a later date.
pub spec fn is_done_early(job: Job, last_done: Date?, due: Date) -> Bool {
  opaque
  job.rule.repeat is :fixed and last_done is some(done) and comes_too_soon(job, done, due)
}

// `day` is fewer than `min_gap` days before the visit that a later date of a fixed rule would get.
pub spec fn is_too_close(job: Job, day: Date) -> Bool {
  opaque
  job.rule.repeat is :fixed
    and any due: Date { job.rule.is_due(due, day) and comes_too_soon(job, day, due) }
}

// A visit needs more than an allowed day: it can't be in the past, or too close to the next one.
pub spec fn can_work(job: Job, today: Date, day: Date) -> Bool {
  day >= today and is_allowed(job, day) and not is_too_close(job, day)
}

pub spec fn can_work_on_all(visits: [Visit], job: Job, today: Date) -> Bool {
  every visit in visits { can_work(job, today, visit.date) }
}

// No visit could have been made sooner for any of its due dates.
pub spec fn are_prompt(visits: [Visit], job: Job, today: Date) -> Bool {
  every visit in visits {
    every due in visit.due_dates {
      every day: Date {
        if due <= day < visit.date { not can_work(job, today, day) }
      }
    }
  }
}

// None of this work could have been done by `through`.
spec fn must_wait(waiting: [Date], job: Job, today: Date, through: Date) -> Bool {
  every due in waiting {
    every day: Date {
      if due <= day <= through { not can_work(job, today, day) }
    }
  }
}

// No two visits share a day, and none is without work to do.
pub spec fn are_distinct(visits: [Visit]) -> Bool {
  every i in 0..visits.size {
    visits[i].due_dates.size > 0 and every j in 0..i { visits[j].date < visits[i].date }
  }
}

// The day that the job was last done, once the first `count` visits have been made.
pub spec fn done_after(visits: [Visit], count: Int, last_done: Date?) -> Date? {
  if 1 <= count <= visits.size { visits[count - 1].date } else { last_done }
}

// `dates` has each date up to `end` that has fallen due since `previous`, once and in order, except
// for any that was done early.
pub spec fn is_all_due(
  dates: [Date],
  job: Job,
  last_done: Date?,
  previous: Date?,
  end: Date,
) -> Bool {
  (every i in 0..dates.size {
    every j in 0..i { dates[j] < dates[i] }
  })
    and every day: Date {
      dates.has(day)
        == (day <= end
          and job.rule.is_due(day, previous)
          and not is_done_early(job, last_done, day))
    }
}

// Each visit takes in exactly what has fallen due since the one before.
pub spec fn take_all_due(visits: [Visit], job: Job, last_done: Date?) -> Bool {
  every i in 0..visits.size {
    previous = done_after(visits, i, last_done)
    is_all_due(visits[i].due_dates, job, last_done, previous, visits[i].date)
  }
}

// The promises depend on closures and days off only through the days that they allow.
pub proof fn only_the_allowed_days_matter(
  schedule: Schedule,
  job: Job,
  other: Job,
  last_done: Date?,
  today: Date,
  through: Date,
) {
  require keeps_promises(schedule, job, last_done, today, through)
  require job.rule == other.rule
  require every day: Date { is_allowed(job, day) == is_allowed(other, day) }

  claim keeps_promises(schedule, other, last_done, today, through)

  // These two are built on `is_allowed`, but they're opaque, so the prover has to be told.
  prove every day: Date { is_too_close(job, day) == is_too_close(other, day) }
  prove every day: Date {
    is_done_early(job, last_done, day) == is_done_early(other, last_done, day)
  }
}

// A gap is no longer than the interval, so a regular visit is never too close to the next.
proof fn regular_days_are_not_too_close(job: Job, day: Date) {
  claim if job.rule.interval.lands_on(job.rule.first, day) { not is_too_close(job, day) }

  prove every due: Date {
    if day < due
        and job.rule.interval.lands_on(job.rule.first, day)
        and job.rule.interval.lands_on(job.rule.first, due) {
      time.days_between(day, due) >= job.rule.min_gap
    }
  } by {
    landings_are_far_enough(job.rule.interval, job.rule.first, day, due)
  }
}

// A fixed rule's dates don't depend on the closures: the schedule lists a date if and only if the
// rule alone makes it due. If that day is allowed, it has its own visit, whatever was deferred.
pub proof fn fixed_dates_never_shift(
  schedule: Schedule,
  job: Job,
  last_done: Date?,
  today: Date,
  through: Date,
  day: Date,
) {
  require job.rule.repeat is :fixed
  require keeps_promises(schedule, job, last_done, today, through)

  spec visits = schedule.visits
  spec is_on_beat = job.rule.interval.lands_on(job.rule.first, day) and job.rule.season.has(day)
  spec is_settled = last_done is some(done) and (day <= done or comes_too_soon(job, done, day))
  spec is_due = is_on_beat and not is_settled and day <= through

  claim is_due == (schedule.waiting.has(day) or any visit in visits { visit.due_dates.has(day) })
  claim if is_due and day >= today and is_allowed(job, day) {
    any visit in visits { visit.date == day and visit.due_dates.has(day) }
  }

  regular_days_are_not_too_close(job, day)
  prove every i in 0..visits.size { visits[i].due_dates.has(visits[i].due_dates[0]) }
  prove if last_done is some(done) {
    every i in 0..visits.size { done < visits[i].date }
  }

  // A due date belongs to the first visit that isn't before it.
  if visits.find_where(visit => visit.date >= day) is some(at) {
    prove if is_due { visits[at].due_dates.has(day) }
  } else {
    prove if is_due { schedule.waiting.has(day) }
  }
}

// No due date is counted twice, whatever the kind of rule.
pub proof fn no_date_is_repeated(
  schedule: Schedule,
  job: Job,
  last_done: Date?,
  today: Date,
  through: Date,
  day: Date,
) {
  require keeps_promises(schedule, job, last_done, today, through)

  spec visits = schedule.visits

  claim every i in 0..visits.size {
    if visits[i].due_dates.has(day) {
      not schedule.waiting.has(day) and every j in 0..i { not visits[j].due_dates.has(day) }
    }
  }
}

// A visit is called regular if and only if its rule makes that very day due.
pub proof fn regular_visits_follow_the_rule(
  schedule: Schedule,
  job: Job,
  last_done: Date?,
  today: Date,
  through: Date,
  at: Int,
) {
  require keeps_promises(schedule, job, last_done, today, through)
  require 0 <= at < schedule.visits.size

  spec visit = schedule.visits[at]

  claim if job.rule.repeat is :fixed {
    visit.is_regular() == job.rule.interval.lands_on(job.rule.first, visit.date)
  }

  claim if job.rule.repeat is :after_done {
    visit.is_regular() == match done_after(schedule.visits, at, last_done) {
      some(done) => job.rule.interval.spans(done, visit.date, 1)
      none => visit.date == job.rule.first
    }
  }

  prove visit.due_dates.has(visit.due_dates[0])
  prove not is_done_early(job, last_done, visit.due_dates[0])
  prove not is_done_early(job, last_done, visit.date)
}

// A visit only replaces earlier dates that couldn't be kept, and lists them once each, in order. If
// it replaces none, it's regular, so a line with no note is never a deferred visit.
pub proof fn only_missed_dates_are_replaced(
  schedule: Schedule,
  job: Job,
  last_done: Date?,
  today: Date,
  through: Date,
  at: Int,
) {
  require keeps_promises(schedule, job, last_done, today, through)
  require 0 <= at < schedule.visits.size

  spec visit = schedule.visits[at]

  claim every day in visit.replaces() {
    day < visit.date and (day < today or not is_allowed(job, day))
  }

  claim every i in 0..visit.replaces().size {
    every j in 0..i { visit.replaces()[j] < visit.replaces()[i] }
  }

  claim if visit.replaces().is_empty() { visit.is_regular() }

  prove every day: Date {
    if job.rule.interval.lands_on(job.rule.first, day) { not is_too_close(job, day) }
  } by {
    regular_days_are_not_too_close(job, day)
  }
}
