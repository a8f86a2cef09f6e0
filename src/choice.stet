// Cuts the estate's output down to the sites that `--only` chooses. The whole estate is checked and
// planned first, so a choice can't move a date or hide a fault. Choosing no site keeps them all.
import ./recurrence/calendar { Calendar }
import ./recurrence/name { Name }
import ./recurrence/rule { Rule }
import ./recurrence/sites { unlisted }

// It has each name once, as it was first typed.
pub data UnmatchedNames { names: List<Name> }

// A mistyped name would otherwise tell a crew that it has no visits.
pub fn check_names(chosen: [Name], rules: [Rule]) fails UnmatchedNames {
  if chosen.is_empty() { return }
  names = unlisted(chosen, rules.map(rule => rule.site))
  if not names.is_empty() { fail UnmatchedNames { names } }
}

pub fn calendar_for(chosen: [Name], take whole: Calendar) -> Calendar {
  if chosen.is_empty() { return whole }
  keys = Set.of(chosen.map(site => site.key))
  whole.tasks.retain(task => keys.has(task.rule.site.key))
  whole
}
