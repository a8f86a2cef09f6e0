// The library's way in: plans every task from the rules, completed work and closures.
import csv
import time { Date }
import ./closure { Closure }
import ./name { Name }
import ./rule { Rule }
import ./schedule { Schedule, Visit, plan }

pub data Completion { site: Name, task: Name, date: Date }

pub Completion is csv.Csv

// All that is known about the sites. Completions and closures can be in any order.
pub data Records {
  rules: List<Rule>,
  completions: List<Completion> = [],
  closures: List<Closure> = [],
}

// It has one task for each rule, in the rules' order.
pub data Calendar { tasks: List<PlannedTask> }
pub data PlannedTask { rule: Rule, schedule: Schedule }
pub data Entry { rule: read Rule, visit: read Visit }

// Two rules for one task would book it twice, and neither would merge with the other.
pub data DuplicateTask { site: Name, task: Name }

pub DuplicateTask is Shown {
  fn text(self) -> Text { "there are two rules for {@task} at {@site}" }
}

pub data TaskKey { site: Text, task: Text }

pub fn task_key(site: Name, task: Name) -> TaskKey { TaskKey { site: site.key, task: task.key } }

// Plans from `today` up to and including `through`. Completions dated after today don't count.
pub fn Records.calendar(self, today: Date, through: Date) -> Calendar fails DuplicateTask {
  refuse_duplicates(@rules)
  last_done = latest_completions(@completions, today)
  closures_by_site = @closures.group_by(closure => closure.site.key)

  var tasks = List<PlannedTask>()
  for rule in @rules {
    done = last_done.get(task_key(rule.site, rule.task))
    closures = closures_at(closures_by_site, rule.site)
    tasks.push(PlannedTask { rule, schedule: plan(rule, done, closures, today, through) })
  }

  Calendar { tasks }
}

// Returns every visit in date order. Visits on the same day are in the rules' order.
pub fn Calendar.entries(self) -> List<Entry> {
  var entries = List<Entry>()
  for task in @tasks {
    for visit in task.schedule.visits { entries.push(Entry { rule: task.rule, visit }) }
  }

  entries.sort_by_int(entry => entry.visit.date.day_number())
  entries
}

fn refuse_duplicates(rules: [Rule]) {
  var seen = Set<TaskKey>()
  for rule in rules {
    if not seen.add(task_key(rule.site, rule.task)) {
      fail DuplicateTask { site: rule.site, task: rule.task }
    }
  }
}

fn latest_completions(completions: [Completion], today: Date) -> Map<TaskKey, Date> {
  var latest = Map<TaskKey, Date>()
  for completion in completions {
    if completion.date > today { continue }
    key = task_key(completion.site, completion.task)
    if latest.get(key) is some(date) and date >= completion.date { continue }
    latest[key] = completion.date
  }

  latest
}

fn closures_at(closures_by_site: Map<Text, List<Closure>>, site: Name) -> [Closure] {
  closures = closures_by_site.get(site.key) else return []
  closures
}
