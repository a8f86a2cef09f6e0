// Cuts the estate's output down to the sites that `--only` chooses. The whole estate is checked and
// planned first, so a choice can't move a date or hide a fault. Choosing no site keeps them all.
import ./recurrence/calendar { Calendar, entries_come_from_tasks }
import ./recurrence/matching { has_site, is_among, unknown_names }
import ./recurrence/name { Name }
import ./recurrence/rule { Rule }
import ./recurrence/warnings { Warning }

// It has each name once, as it was first typed.
pub data UnmatchedNames { names: List<Name> }

// A mistyped name would otherwise tell a crew that it has no visits.
pub fn check_names(chosen: [Name], rules: [Rule]) fails UnmatchedNames {
  claim succeeds == every name in chosen { has_site(rules, name) }
  claim if fails UnmatchedNames { names } {
    (every name in names { chosen.has(name) and not has_site(rules, name) })
      and every name in chosen { has_site(rules, name) or is_among(name, names) }
  }

  if chosen.is_empty() { return }
  names = unknown_names(chosen, rules.map(rule => rule.site))
  if not names.is_empty() { fail UnmatchedNames { names } }
}

pub fn calendar_for(chosen: [Name], take whole: Calendar) -> Calendar {
  claim is_cut_from(result, old whole, chosen)

  if chosen.is_empty() { return whole }
  keys = Set.of(chosen.map(site => site.key))
  whole.tasks.retain(task => keys.has(task.rule.site.key))
  whole
}

pub fn warnings_for(chosen: [Name], take all: List<Warning>) -> List<Warning> {
  claim result == (old all).filter(warning => concerns(warning, chosen))

  if chosen.is_empty() { return all }
  keys = Set.of(chosen.map(site => site.key))
  prove every warning: Warning { compute_concerns(warning, keys) == concerns(warning, chosen) }
  all.retain(warning => compute_concerns(warning, keys))
  all
}

// The code for `concerns`, once some sites have been chosen.
fn compute_concerns(warning: Warning, site_keys: Set<Text>) -> Bool {
  match warning {
    // This may be a chosen site's closure, misspelled, so every crew has to hear of it.
    :closure_at_unknown_site(_) => true
    :completion_of_unknown_task(done) | :completion_in_future(done) => site_keys.has(done.site.key)
    :no_date_in_season(rule, _) => site_keys.has(rule.site.key)
  }
}

// A crew misses none of its own visits, and is sent to nobody else's.
pub proof fn a_crew_gets_just_its_own_entries(chosen: [Name], whole: Calendar) {
  claim every entry in whole.entries() {
    if is_shown(entry.rule.site, chosen) { calendar_for(chosen, whole).entries().has(entry) }
  }

  claim every entry in calendar_for(chosen, whole).entries() {
    is_shown(entry.rule.site, chosen) and whole.entries().has(entry)
  }

  entries_come_from_tasks(whole)
  entries_come_from_tasks(calendar_for(chosen, whole))
}

// `sheet` has the chosen sites' tasks, unchanged and in their order, and no others.
pub spec fn is_cut_from(sheet: Calendar, whole: Calendar, chosen: [Name]) -> Bool {
  sheet.tasks == whole.tasks.filter(task => is_shown(task.rule.site, chosen))
}

spec fn is_shown(site: Name, chosen: [Name]) -> Bool { chosen.is_empty() or is_among(site, chosen) }

spec fn concerns(warning: Warning, chosen: [Name]) -> Bool {
  match warning {
    :closure_at_unknown_site(_) => true
    :completion_of_unknown_task(done) | :completion_in_future(done) => is_shown(done.site, chosen)
    :no_date_in_season(rule, _) => is_shown(rule.site, chosen)
  }
}
