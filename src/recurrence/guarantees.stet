// What a schedule promises, in the terms that the claims on `plan` and `calendar` use.
part steadiness

import time { Date }
import ./closure { Closure }
import ./days_off { DaysOff }
import ./interval { landings_are_far_enough, span_is_long_enough }
import ./rule { Rule }
import ./schedule { Schedule, Visit }

pub spec fn keeps_promises(
  schedule: Schedule,
  rule: Rule,
  last_done: Date?,
  closures: [Closure],
  days_off: DaysOff,
  today: Date,
  through: Date,
) -> Bool {
  visits = schedule.visits
  done = done_after(visits, visits.size, last_done)
  are_allowed(visits, rule, closures, days_off, today)
    and (every visit in visits { visit.date <= through })
    and are_prompt(visits, rule, closures, days_off, today)
    and must_wait(schedule.waiting, rule, closures, days_off, today, through)
    and are_distinct(visits)
    and take_all_due(visits, rule, last_done, closures, days_off)
    and is_all_due(schedule.waiting, rule, last_done, closures, days_off, done, through)
}

pub spec fn is_allowed(rule: Rule, closures: [Closure], days_off: DaysOff, day: Date) -> Bool {
  rule.season.has(day)
    and rule.work_days.has(day)
    and not days_off.has(day)
    and every closure in closures { not closure.forbids(rule, day) }
}

// The first allowed day from `due` on is fewer than `min_gap` days after `done`.
pub spec fn comes_too_soon(
  rule: Rule,
  closures: [Closure],
  days_off: DaysOff,
  done: Date,
  due: Date,
) -> Bool {
  any day: Date {
    due <= day
      and time.days_between(done, day) < rule.min_gap
      and is_allowed(rule, closures, days_off, day)
  }
}

// The latest completion also settles `due`, which is a later date.
pub spec fn is_done_early(
  rule: Rule,
  closures: [Closure],
  days_off: DaysOff,
  last_done: Date?,
  due: Date,
) -> Bool {
  opaque
  rule.repeat is :fixed
    and last_done is some(done)
    and comes_too_soon(rule, closures, days_off, done, due)
}

// `day` is fewer than `min_gap` days before the visit that a later date of a fixed rule would get.
pub spec fn is_too_close(rule: Rule, closures: [Closure], days_off: DaysOff, day: Date) -> Bool {
  opaque
  rule.repeat is :fixed and any due: Date {
    rule.is_due(due, day) and comes_too_soon(rule, closures, days_off, day, due)
  }
}

pub spec fn can_work(
  rule: Rule,
  closures: [Closure],
  days_off: DaysOff,
  today: Date,
  day: Date,
) -> Bool {
  day >= today
    and is_allowed(rule, closures, days_off, day)
    and not is_too_close(rule, closures, days_off, day)
}

// Each visit is on a day when the work is allowed.
pub spec fn are_allowed(
  visits: [Visit],
  rule: Rule,
  closures: [Closure],
  days_off: DaysOff,
  today: Date,
) -> Bool {
  every visit in visits { can_work(rule, closures, days_off, today, visit.date) }
}

// No visit could have been made sooner for any of its due dates.
pub spec fn are_prompt(
  visits: [Visit],
  rule: Rule,
  closures: [Closure],
  days_off: DaysOff,
  today: Date,
) -> Bool {
  every visit in visits {
    every due in visit.due_dates {
      every day: Date {
        if due <= day < visit.date { not can_work(rule, closures, days_off, today, day) }
      }
    }
  }
}

// None of this work could have been done by `through`.
spec fn must_wait(
  waiting: [Date],
  rule: Rule,
  closures: [Closure],
  days_off: DaysOff,
  today: Date,
  through: Date,
) -> Bool {
  every due in waiting {
    every day: Date {
      if due <= day <= through { not can_work(rule, closures, days_off, today, day) }
    }
  }
}

// No two visits share a day, and none is without work to do.
pub spec fn are_distinct(visits: [Visit]) -> Bool {
  every i in 0..visits.size {
    visits[i].due_dates.size > 0 and every j in 0..i { visits[j].date < visits[i].date }
  }
}

// The day that the job was last done, once the first `count` visits have been made.
pub spec fn done_after(visits: [Visit], count: Int, last_done: Date?) -> Date? {
  if 1 <= count <= visits.size { visits[count - 1].date } else { last_done }
}

// `dates` has each date up to `end` that has fallen due since `done`, once and in order, except
// for any that was done early.
pub spec fn is_all_due(
  dates: [Date],
  rule: Rule,
  last_done: Date?,
  closures: [Closure],
  days_off: DaysOff,
  done: Date?,
  end: Date,
) -> Bool {
  (every i in 0..dates.size {
    every j in 0..i { dates[j] < dates[i] }
  })
    and every day: Date {
      dates.has(day)
        == (day <= end
          and rule.is_due(day, done)
          and not is_done_early(rule, closures, days_off, last_done, day))
    }
}

// Each visit takes in exactly what has fallen due since the one before.
pub spec fn take_all_due(
  visits: [Visit],
  rule: Rule,
  last_done: Date?,
  closures: [Closure],
  days_off: DaysOff,
) -> Bool {
  every i in 0..visits.size {
    done = done_after(visits, i, last_done)
    is_all_due(visits[i].due_dates, rule, last_done, closures, days_off, done, visits[i].date)
  }
}

// A gap is no longer than the interval, so a regular visit is never too close to the next.
proof fn regular_days_are_not_too_close(
  rule: Rule,
  closures: [Closure],
  days_off: DaysOff,
  day: Date,
) {
  claim if rule.interval.lands_on(rule.first, day) {
    not is_too_close(rule, closures, days_off, day)
  }

  prove every due: Date {
    if day < due
        and rule.interval.lands_on(rule.first, day)
        and rule.interval.lands_on(rule.first, due) {
      time.days_between(day, due) >= rule.min_gap
    }
  } by {
    landings_are_far_enough(rule.interval, rule.first, day, due)
  }
}

// A fixed rule's dates don't depend on the closures: the schedule lists a date if and only if the
// rule alone makes it due. If that day is open, it has its own visit, whatever was deferred before.
pub proof fn fixed_dates_never_shift(
  schedule: Schedule,
  rule: Rule,
  last_done: Date?,
  closures: [Closure],
  days_off: DaysOff,
  today: Date,
  through: Date,
  day: Date,
) {
  require rule.repeat is :fixed
  require keeps_promises(schedule, rule, last_done, closures, days_off, today, through)

  spec visits = schedule.visits
  spec is_on_beat = rule.interval.lands_on(rule.first, day) and rule.season.has(day)
  spec is_settled =
    last_done is some(done) and (day <= done or comes_too_soon(rule, closures, days_off, done, day))
  spec is_due = is_on_beat and not is_settled and day <= through

  claim is_due == (schedule.waiting.has(day) or any visit in visits { visit.due_dates.has(day) })
  claim if is_due and day >= today and is_allowed(rule, closures, days_off, day) {
    any visit in visits { visit.date == day and visit.due_dates.has(day) }
  }

  regular_days_are_not_too_close(rule, closures, days_off, day)
  prove every i in 0..visits.size { visits[i].due_dates.has(visits[i].due_dates[0]) }
  prove if last_done is some(done) {
    every i in 0..visits.size { done < visits[i].date }
  }

  // A due date belongs to the first visit that isn't before it.
  if visits.find_where(visit => visit.date >= day) is some(at) {
    prove if is_due { visits[at].due_dates.has(day) }
  } else {
    prove if is_due { schedule.waiting.has(day) }
  }
}

// No due date is counted twice, whatever the kind of rule.
pub proof fn no_date_is_repeated(
  schedule: Schedule,
  rule: Rule,
  last_done: Date?,
  closures: [Closure],
  days_off: DaysOff,
  today: Date,
  through: Date,
  day: Date,
) {
  require keeps_promises(schedule, rule, last_done, closures, days_off, today, through)

  spec visits = schedule.visits

  claim every i in 0..visits.size {
    if visits[i].due_dates.has(day) {
      not schedule.waiting.has(day) and every j in 0..i { not visits[j].due_dates.has(day) }
    }
  }
}

// A visit is called regular if and only if its rule makes that very day due.
pub proof fn regular_visits_follow_the_rule(
  schedule: Schedule,
  rule: Rule,
  last_done: Date?,
  closures: [Closure],
  days_off: DaysOff,
  today: Date,
  through: Date,
  at: Int,
) {
  require keeps_promises(schedule, rule, last_done, closures, days_off, today, through)
  require 0 <= at < schedule.visits.size

  spec visit = schedule.visits[at]

  claim if rule.repeat is :fixed {
    visit.is_regular() == rule.interval.lands_on(rule.first, visit.date)
  }

  claim if rule.repeat is :after_done {
    visit.is_regular() == match done_after(schedule.visits, at, last_done) {
      some(done) => rule.interval.spans(done, visit.date, 1)
      none => visit.date == rule.first
    }
  }

  prove visit.due_dates.has(visit.due_dates[0])
  prove not is_done_early(rule, closures, days_off, last_done, visit.due_dates[0])
  prove not is_done_early(rule, closures, days_off, last_done, visit.date)
}

// A visit only replaces earlier dates that couldn't be kept, and lists them once each, in order. If
// it replaces none, it's regular, so a line with no note is never a deferred visit.
pub proof fn only_missed_dates_are_replaced(
  schedule: Schedule,
  rule: Rule,
  last_done: Date?,
  closures: [Closure],
  days_off: DaysOff,
  today: Date,
  through: Date,
  at: Int,
) {
  require keeps_promises(schedule, rule, last_done, closures, days_off, today, through)
  require 0 <= at < schedule.visits.size

  spec visit = schedule.visits[at]

  claim every day in visit.replaces() {
    day < visit.date and (day < today or not is_allowed(rule, closures, days_off, day))
  }

  claim every i in 0..visit.replaces().size {
    every j in 0..i { visit.replaces()[j] < visit.replaces()[i] }
  }

  claim if visit.replaces().is_empty() { visit.is_regular() }

  prove every day: Date {
    if rule.interval.lands_on(rule.first, day) { not is_too_close(rule, closures, days_off, day) }
  } by {
    regular_days_are_not_too_close(rule, closures, days_off, day)
  }
}
