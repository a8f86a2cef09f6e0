// Finds records that have no effect on the calendar, and rules that will have none for years. They
// aren't refused, since a list of closures may cover other people's sites and a log may have
// retired tasks. But each could be a slip that leaves birds unprotected or a job undone.
import time { Date }
import ./calendar { Completion, Records }
import ./matching { TaskKey, compute_task_key, has_site, has_task, task_key }
import ./name { Name }
import ./rule { Rule }

pub type Warning =
  | closure_at_unknown_site(Name)
  | completion_of_unknown_task(Completion)
  | completion_in_future(Completion)
  | no_date_in_season(rule: Rule, from: Date)

const days_in_four_years = 1461

// An unknown site or task is reported once, however many records name it. The rules' warnings come
// last, in the rules' order.
pub fn find(records: Records, today: Date) -> List<Warning> {
  // No record is ignored in silence.
  claim every closure in records.closures {
    has_site(records.rules, closure.site) or warns_of_site(result, closure.site)
  }

  claim every done in records.completions {
    key = task_key(done.site, done.task)
    has_task(records.rules, key) or warns_of_task(result, key)
  }

  claim every done in records.completions {
    if done.date > today { result.has(:completion_in_future(done)) }
  }

  claim every rule in records.rules {
    every from: Date {
      if is_out_of_season(rule, today, from) { result.has(:no_date_in_season(rule, from)) }
    }
  }

  // Nor is a real warning buried among false or repeated ones.
  claim every warning in result { is_true(warning, records, today) }
  claim has_no_repeats(result)

  var warnings = List<Warning>()
  var seen_sites = Set.of(records.rules.map(rule => rule.site.key))
  for closure in records.closures {
    invariant every site: Name {
      seen_sites.has(site.key) == (has_site(records.rules, site) or warns_of_site(warnings, site))
    }

    invariant every warning in warnings { warning is :closure_at_unknown_site(_) }
    invariant every warning in warnings { is_true(warning, records, today) }
    invariant has_no_repeats(warnings)

    if seen_sites.add(closure.site.key) { warnings.push(:closure_at_unknown_site(closure.site)) }
  }

  var seen_tasks = Set.of(records.rules.map(rule => compute_task_key(rule.site, rule.task)))
  for completion in records.completions {
    invariant every key: TaskKey {
      seen_tasks.has(key) == (has_task(records.rules, key) or warns_of_task(warnings, key))
    }

    if seen_tasks.add(compute_task_key(completion.site, completion.task)) {
      warnings.push(:completion_of_unknown_task(completion))
    }

    if completion.date > today { warnings.push(:completion_in_future(completion)) }
  }

  for rule in records.rules {
    if next_date_if_out_of_season(rule, today) is some(from) {
      warnings.push(:no_date_in_season(rule, from))
    }
  }

  warnings
}

// Returns a fixed rule's next date, if that and all its dates in the next four years are out of
// season.
fn next_date_if_out_of_season(rule: Rule, today: Date) -> Date? {
  claim every from: Date { (result == from) == is_out_of_season(rule, today, from) }

  if rule.repeat is :after_done { return none }
  start = try rule.interval.next_landing(rule.first, today)
  var date = start
  while time.days_between(start, date) <= days_in_four_years {
    invariant start <= date and rule.interval.lands_on(rule.first, date)
    invariant every day: Date {
      if start <= day < date and rule.interval.lands_on(rule.first, day) {
        not rule.season.has(day)
      }
    }

    if rule.season.has(date) { return none }
    day_after = date.plus_days(1) else break
    date = rule.interval.next_landing(rule.first, day_after) else break
  }

  start
}

// The rule is fixed, `from` is its first date on or after today, and neither that nor any of its
// dates in the next 1,461 days is in season.
spec fn is_out_of_season(rule: Rule, today: Date, from: Date) -> Bool {
  rule.repeat is :fixed
    and today <= from
    and rule.interval.lands_on(rule.first, from)
    and every day: Date {
      if today <= day and rule.interval.lands_on(rule.first, day) {
        from <= day and if time.days_between(from, day) <= 1461 { not rule.season.has(day) }
      }
    }
}

pub spec fn warns_of_site(warnings: [Warning], site: Name) -> Bool {
  any warning in warnings {
    warning is :closure_at_unknown_site(other) and other.key == site.key
  }
}

spec fn warns_of_task(warnings: [Warning], key: TaskKey) -> Bool {
  any warning in warnings {
    warning is :completion_of_unknown_task(other) and task_key(other.site, other.task) == key
  }
}

spec fn is_true(warning: Warning, records: Records, today: Date) -> Bool {
  match warning {
    :closure_at_unknown_site(site) => not has_site(records.rules, site)
      and any closure in records.closures { closure.site == site }
    :completion_of_unknown_task(done) =>
      not has_task(records.rules, task_key(done.site, done.task)) and records.completions.has(done)
    :completion_in_future(done) => done.date > today and records.completions.has(done)
    :no_date_in_season(rule, from) =>
      records.rules.has(rule) and is_out_of_season(rule, today, from)
  }
}

spec fn has_no_repeats(warnings: [Warning]) -> Bool {
  every j in 0..warnings.size {
    every i in 0..j { not is_repeat(warnings[i], warnings[j]) }
  }
}

// Both warnings are about the same unknown site or task.
spec fn is_repeat(a: Warning, b: Warning) -> Bool {
  match a {
    :closure_at_unknown_site(site) => b is :closure_at_unknown_site(other) and other.key == site.key
    :completion_of_unknown_task(done) => b is :completion_of_unknown_task(other)
      and task_key(other.site, other.task) == task_key(done.site, done.task)
    :completion_in_future(_) | :no_date_in_season(_, _) => false
  }
}

pub Warning is Shown {
  fn text(self) -> Text {
    match self {
      :closure_at_unknown_site(site) => "{site} has a closure, but no rule names that site"
      :completion_of_unknown_task(done) =>
        "{done.task} at {done.site} is recorded as done, but has no rule"
      :completion_in_future(done) =>
        "{done.task} at {done.site} is recorded as done on {done.date}, which is after today"
      :no_date_in_season(rule, from) =>
        "{rule.task} at {rule.site} has no date in season in the four years from {from}"
    }
  }
}
