// Finds records that have no effect on the calendar. They aren't refused, since a list of closures
// may cover other people's sites and a log may have retired tasks. But each could be a typing
// mistake, and a misspelled site would leave its birds unprotected.
import time { Date }
import ./calendar { Completion, Records, task_key }
import ./name { Name }

pub type Warning =
  | closure_at_unknown_site(Name)
  | completion_of_unknown_task(Completion)
  | completion_in_future(Completion)

// An unknown site or task is reported once, however many records name it.
pub fn find(records: Records, today: Date) -> List<Warning> {
  var warnings = List<Warning>()
  var seen_sites = Set.of(records.rules.map(rule => rule.site.key))
  for closure in records.closures {
    if seen_sites.add(closure.site.key) { warnings.push(:closure_at_unknown_site(closure.site)) }
  }

  var seen_tasks = Set.of(records.rules.map(rule => task_key(rule.site, rule.task)))
  for completion in records.completions {
    if seen_tasks.add(task_key(completion.site, completion.task)) {
      warnings.push(:completion_of_unknown_task(completion))
    }

    if completion.date > today { warnings.push(:completion_in_future(completion)) }
  }

  warnings
}

pub Warning is Shown {
  fn text(self) -> Text {
    match self {
      :closure_at_unknown_site(site) => "{site} has a closure, but no rule names that site"
      :completion_of_unknown_task(done) =>
        "{done.task} at {done.site} is recorded as done, but has no rule"
      :completion_in_future(done) =>
        "{done.task} at {done.site} is recorded as done on {done.date}, which is after today"
    }
  }
}
