// Joins the claims on `calendar` and on `entries`. These lemmas make both calls, as the command
// does, so they hold from the records to the visits that get shown.
part of calendar

pub proof fn no_entry_is_in_a_closure(records: Records, today: Date, through: Date) {
  claim if records.calendar(today, through) returns calendar {
    every entry in calendar.entries() {
      records.rules.has(entry.rule) and every closure in records.closures {
        if closure.site.key == entry.rule.site.key
            and (closure.bars is :all or closure.bars.name == entry.rule.work.name) {
          entry.visit.date < closure.first or entry.visit.date > closure.last
        }
      }
    }
  }
}

pub proof fn every_entry_is_on_a_working_day(
  records: Records,
  holidays: [Holiday],
  today: Date,
  through: Date,
) {
  require records.days_off == DaysOff.of(holidays)

  claim if records.calendar(today, through) returns calendar {
    every entry in calendar.entries() {
      day = entry.visit.date
      entry.rule.work_days.is_worked[day.weekday() - 1]
        and every holiday in holidays { day < holiday.first or day > holiday.last }
    }
  }

  if records.calendar(today, through) returns calendar {
    prove every task in calendar.tasks {
      every visit in task.schedule.visits { is_allowed(records.job(task.rule), visit.date) }
    }

    prove every entry in task_by_task(calendar.tasks) {
      is_allowed(records.job(entry.rule), entry.visit.date)
    }

    prove every entry in calendar.entries() {
      is_allowed(records.job(entry.rule), entry.visit.date)
    }
  }
}

// A fixed rule's date is in one of its entries, or is waiting, unless the job was done since, or so
// shortly before that it counts.
pub proof fn no_fixed_date_is_lost(
  records: Records,
  today: Date,
  through: Date,
  at: Int,
  day: Date,
) {
  require 0 <= at < records.rules.size

  spec rule = records.rules[at]

  require rule.repeat is :fixed
  require rule.interval.lands_on(rule.first, day) and rule.season.has(day) and day <= through
  require every done in records.completions {
    if task_key(done.site, done.task) == task_key(rule.site, rule.task) {
      done.date > today
        or (done.date < day and not comes_too_soon(records.job(rule), done.date, day))
    }
  }

  claim if records.calendar(today, through) returns calendar {
    calendar.tasks[at].schedule.waiting.has(day)
      or any entry in calendar.entries() { entry.rule == rule and entry.visit.due_dates.has(day) }
  }

  if records.calendar(today, through) returns calendar {
    spec task = calendar.tasks[at]
    prove task.rule == rule
    fixed_dates_never_shift(task.schedule, records.job(rule), task.last_done, today, through, day)
    visits_are_listed(calendar.tasks, at)
  }
}

pub proof fn no_task_has_two_entries_on_a_day(records: Records, today: Date, through: Date) {
  claim if records.calendar(today, through) returns calendar {
    calendar.entries().all_distinct(entry => booking(entry))
  }

  if records.calendar(today, through) returns calendar { bookings_are_distinct(calendar.tasks) }
}

// An entry is listed if and only if it's one of some task's visits.
pub proof fn entries_come_from_tasks(calendar: Calendar) {
  claim every entry: Entry {
    calendar.entries().has(entry) == any task in calendar.tasks { is_from(task, entry) }
  }
}

spec fn booking(entry: Entry) -> (TaskKey, Date) {
  (task_key(entry.rule.site, entry.rule.task), entry.visit.date)
}

proof fn visits_are_listed(tasks: [PlannedTask], at: Int) {
  require 0 <= at < tasks.size

  claim every visit in tasks[at].schedule.visits {
    task_by_task(tasks).has(Entry { rule: tasks[at].rule, visit })
  }

  if at < tasks.size - 1 { visits_are_listed(tasks[..tasks.size - 1], at) }
}

proof fn bookings_are_distinct(tasks: [PlannedTask]) {
  require tasks.all_distinct(task => task_key(task.rule.site, task.rule.task))
  require every task in tasks { are_distinct(task.schedule.visits) }

  claim task_by_task(tasks).all_distinct(entry => booking(entry))

  if tasks.last() is some(last) {
    spec earlier = tasks[..tasks.size - 1]
    bookings_are_distinct(earlier)
    prove every entry in task_by_task(earlier) {
      any task in earlier { entry.rule == task.rule }
    }
  }
}
