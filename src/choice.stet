// Cuts the estate's output down to the sites that `--only` chooses. The whole estate is checked and
// planned first, so a choice can't move a date or hide a fault. Choosing no site keeps them all.
import ./recurrence/calendar { Calendar }
import ./recurrence/name { Name }

pub fn calendar_for(chosen: [Name], take whole: Calendar) -> Calendar {
  if chosen.is_empty() { return whole }
  keys = Set.of(chosen.map(site => site.key))
  whole.tasks.retain(task => keys.has(task.rule.site.key))
  whole
}
