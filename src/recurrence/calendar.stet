// The library's way in: plans every task from the rules, completed work, closures and days off.
part end_to_end

import csv
import time { Date }
import ./closure { Closure }
import ./days_off { DaysOff, Holiday, no_days_off }
import ./guarantees {
  are_distinct, comes_too_soon, fixed_dates_never_shift, is_allowed, keeps_promises,
  only_the_allowed_days_matter,
}
import ./job { Job }
import ./matching { TaskKey, compute_task_key, has_task, task_key }
import ./name { Name }
import ./rule { Rule }
import ./schedule { Schedule, Visit, plan_job }

pub data Completion { site: Name, task: Name, date: Date }

pub Completion is csv.Csv

// All that is known about the sites. Completions and closures can be in any order.
pub data Records {
  rules: List<Rule>,
  completions: List<Completion> = [],
  closures: List<Closure> = [],
  days_off: DaysOff = no_days_off,
}

// It has one task for each rule, in the rules' order.
pub data Calendar { tasks: List<PlannedTask> }
pub data PlannedTask { rule: Rule, last_done: Date?, schedule: Schedule }
pub data Entry { rule: read Rule, visit: read Visit }

// Two rules for one task would book it twice, and neither would merge with the other.
pub data DuplicateTask { site: Name, task: Name }

pub DuplicateTask is Shown {
  fn text(self) -> Text { "there are two rules for {@task} at {@site}" }
}

// Plans from `today` up to and including `through`. Completions dated after today don't count.
pub fn Records.calendar(self, today: Date, through: Date) -> Calendar fails DuplicateTask {
  claim fails == has_duplicate(@rules)
  claim if succeeds { result.tasks.map(task => task.rule) == @rules }
  claim if succeeds {
    every task in result.tasks {
      key = task_key(task.rule.site, task.rule.task)
      is_latest(task.last_done, @completions, key, today)
        and keeps_promises(task.schedule, @job(task.rule), task.last_done, today, through)
    }
  }

  // No visit lands in a closure. The claim above implies this, but this relies on no definition.
  claim if succeeds {
    every task in result.tasks {
      every closure in @closures {
        if closure.site.key == task.rule.site.key
            and (closure.bars is :all or closure.bars.name == task.rule.work.name) {
          every visit in task.schedule.visits {
            visit.date < closure.first or visit.date > closure.last
          }
        }
      }
    }
  }

  refuse_duplicates(@rules)
  last_done_by_task = latest_completions(@completions, today)
  closures_by_site = @closures.group_by(closure => closure.site.key)

  var tasks = List<PlannedTask>()
  for rule in @rules {
    last_done = last_done_by_task.get(compute_task_key(rule.site, rule.task))
    job = Job { rule, closures: closures_at(closures_by_site, rule.site), days_off: @days_off }
    schedule = plan_job(job, last_done, today, through)

    // For speed, `job` has only its own site's closures, but the claims are about every closure.
    // The others forbid none of its days.
    proof only_the_allowed_days_matter(schedule, job, @job(rule), last_done, today, through)
    tasks.push(PlannedTask { rule, last_done, schedule })
  }

  Calendar { tasks }
}

// The rule with all of the closures, whatever their sites.
spec fn Records.job(self, rule: Rule) -> Job {
  Job { rule, closures: @closures, days_off: @days_off }
}

// Returns every visit in date order. Visits on the same day are in the rules' order.
pub fn Calendar.entries(self) -> List<Entry> {
  // Each visit is there once, with its own task's rule, and nothing else is.
  claim is_permutation(result, task_by_task(@tasks))
  claim every j in 0..result.size {
    every i in 0..j { result[i].visit.date <= result[j].visit.date }
  }

  claim every j in 0..result.size {
    every i in 0..j {
      if result[i].visit.date == result[j].visit.date {
        is_in_rule_order(@tasks, result[i], result[j])
      }
    }
  }

  var entries = List<Entry>()
  for at, task in @tasks {
    invariant entries == task_by_task(@tasks[..at])
    invariant every j in 0..entries.size {
      every i in 0..j { is_in_rule_order(@tasks, entries[i], entries[j]) }
    }

    for visit in task.schedule.visits { entries.push(Entry { rule: task.rule, visit }) }
  }

  entries.sort_by_int(entry => entry.visit.date.day_number())
  entries
}

// Every visit beside its own task's rule: first all of one task's, and then all of the next one's.
spec fn task_by_task(tasks: [PlannedTask]) -> [Entry] {
  tasks.flat_map(task => task.schedule.visits.map(visit => Entry { rule: task.rule, visit }))
}

pub spec fn is_from(task: PlannedTask, entry: Entry) -> Bool {
  entry.rule == task.rule and task.schedule.visits.has(entry.visit)
}

// The task that `first` is from doesn't come after the one that `second` is from.
spec fn is_in_rule_order(tasks: [PlannedTask], first: Entry, second: Entry) -> Bool {
  any b in 0..tasks.size {
    is_from(tasks[b], second) and any a in 0..=b { is_from(tasks[a], first) }
  }
}

spec fn has_duplicate(rules: [Rule]) -> Bool {
  any i in 0..rules.size {
    any j in 0..i {
      task_key(rules[i].site, rules[i].task) == task_key(rules[j].site, rules[j].task)
    }
  }
}

fn refuse_duplicates(rules: [Rule]) {
  claim fails == has_duplicate(rules)

  var seen = Set<TaskKey>()
  for at, rule in rules {
    invariant not has_duplicate(rules[..at])
    invariant every key: TaskKey { seen.has(key) == has_task(rules[..at], key) }

    if not seen.add(compute_task_key(rule.site, rule.task)) {
      fail DuplicateTask { site: rule.site, task: rule.task }
    }
  }
}

// `latest` is the last day up to today on which the task was done, or none if there isn't one.
spec fn is_latest(latest: Date?, completions: [Completion], key: TaskKey, today: Date) -> Bool {
  match latest {
    none => every done in completions { not counts_for(done, key, today) }
    some(date) => (any done in completions { counts_for(done, key, today) and done.date == date })
      and every done in completions {
        if counts_for(done, key, today) { done.date <= date }
      }
  }
}

spec fn counts_for(done: Completion, key: TaskKey, today: Date) -> Bool {
  task_key(done.site, done.task) == key and done.date <= today
}

fn latest_completions(completions: [Completion], today: Date) -> Map<TaskKey, Date> {
  claim every key: TaskKey { is_latest(result.get(key), completions, key, today) }

  var latest = Map<TaskKey, Date>()
  for at, completion in completions {
    invariant every other: TaskKey {
      is_latest(latest.get(other), completions[..at], other, today)
    }

    if completion.date > today { continue }
    key = compute_task_key(completion.site, completion.task)
    if latest.get(key) is some(date) and date >= completion.date { continue }
    latest[key] = completion.date
  }

  latest
}

fn closures_at(closures_by_site: Map<Text, List<Closure>>, site: Name) -> [Closure] {
  closures = closures_by_site.get(site.key) else return []
  closures
}
