// Cuts the estate's output down to the sites that `--only` chooses. The whole estate is checked and
// planned first, so a choice can't move a date or hide a fault. Choosing no site keeps them all.
import ./recurrence/calendar { Calendar }
import ./recurrence/name { Name }
import ./recurrence/rule { Rule }
import ./recurrence/sites { unlisted }
import ./recurrence/warnings { Warning }

// It has each name once, as it was first typed.
pub data UnmatchedNames { names: List<Name> }

// A mistyped name would otherwise tell a crew that it has no visits.
pub fn check_names(chosen: [Name], rules: [Rule]) fails UnmatchedNames {
  if chosen.is_empty() { return }
  names = unlisted(chosen, rules.map(rule => rule.site))
  if not names.is_empty() { fail UnmatchedNames { names } }
}

pub fn calendar_for(chosen: [Name], take whole: Calendar) -> Calendar {
  if chosen.is_empty() { return whole }
  keys = Set.of(chosen.map(site => site.key))
  whole.tasks.retain(task => keys.has(task.rule.site.key))
  whole
}

pub fn warnings_for(chosen: [Name], take all: List<Warning>) -> List<Warning> {
  if chosen.is_empty() { return all }
  keys = Set.of(chosen.map(site => site.key))
  all.retain(warning => match warning {
    // This may be a chosen site's closure, misspelled, so every crew has to hear of it.
    :closure_at_unknown_site(_) => true
    :completion_of_unknown_task(done) | :completion_in_future(done) => keys.has(done.site.key)
    :no_date_in_season(rule, _) => keys.has(rule.site.key)
  })

  all
}
