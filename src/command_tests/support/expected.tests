// The slow model of the whole command: what it should print for a generated estate. It builds on
// the model of one task, and shares no logic with the code that it checks.
import time { Date }
import /src/recurrence/examples { on }
import /src/recurrence/model { advance, is_in_season, out_of_season_from, settles }
import ./estate { Estate, EstateRule }
import ./spellings { Site, SpelledSite }

// Lists what falls due, given only the rule, the work that was done and the days of the visits.
pub fn dates_due(estate: Estate, row: EstateRule, visit_days: [Date]) -> List<Date> {
  done = estate.last_done(row)
  (rule, closures, holidays) = (row.rule(), estate.modeled_closures(), estate.holidays())
  dates = match rule.repeat {
    :fixed => List
      .filled_by(200, times => advance(rule.first, rule.interval, times))
      .filter(due => {
        is_settled = done is some(day) and settles(rule, closures, holidays, day, due)
        is_in_season(rule.season, due) and not is_settled
      })
    :after_done => [done.map(day => advance(day, rule.interval, 1)) else rule.first]
      + visit_days.map(day => advance(day, rule.interval, 1))
  }

  dates.filter(due => due <= estate.through())
}

// Goes through the days, and on each one through the rules, so nothing needs sorting.
pub fn expected_rows(estate: Estate) -> List<List<Text>> {
  weekdays = ["Wed", "Thu", "Fri", "Sat", "Sun", "Mon", "Tue"]  // Day 0 is a Wednesday.
  plans = estate.rules().map(rule => (rule, estate.modeled(rule)))

  var rows = List<List<Text>>()
  for day in estate.today().through(estate.through()) {
    for (rule, schedule) in plans {
      visit = schedule.visits.first_where(visit => visit.date == day) else continue
      missed = visit.due_dates.filter(due => due < day)
      if day < estate.from() and missed.all(due => due >= estate.today()) { continue }
      var row = ["{weekdays[time.days_between(on(0), day) % 7]} {day}"] + rule.printed_cells()
      if missed.size == visit.due_dates.size {
        row.push("replaces {joined(missed)}")
      } else if missed.size > 0 {
        row.push("regular visit, also replaces {joined(missed)}")
      }

      rows.push(row)
    }
  }

  if rows.is_empty() { rows.push(["No visits."]) }
  held_up = plans.filter(((_, schedule)) => not schedule.waiting.is_empty())
  if not held_up.is_empty() {
    rows.push([])
    rows.push(["Still waiting for an open day in season:"])
  }

  for (rule, schedule) in held_up {
    rows.push(rule.printed_cells() + ["due {joined(schedule.waiting)}"])
  }

  rows
}

fn joined(dates: [Date]) -> Text { dates.map(day => "{day}").join(", ") }

pub fn expected_warnings(estate: Estate, shown: [Site] = Site.all) -> Text {
  var warnings = List<Text>()
  closed_sites = estate.closures.map(closure => closure.at)
  for at, row in closed_sites {
    is_known = estate.rules().any(rule => rule.site == row.site)
    if not is_known and closed_sites[..at].all(earlier => earlier.site != row.site) {
      site = row.site.forms.spelled(row.spelling)
      warnings.push("{site} has a closure, but no rule names that site")
    }
  }

  for at, row in estate.completions {
    if not shown.has(row.site) { continue }
    job = (row.site, row.task)
    record = "{row.task.forms.spelled(row.spelling)} at {row.site.forms.spelled(row.spelling)}"
    is_known = estate.rules().any(rule => (rule.site, rule.task) == job)
    is_first = estate.completions[..at].all(earlier => (earlier.site, earlier.task) != job)
    if not is_known and is_first {
      warnings.push("{record} is recorded as done, but has no rule")
    }

    if on(row.day) > estate.today() {
      warnings.push("{record} is recorded as done on {on(row.day)}, which is after today")
    }
  }

  for row in estate.rules() {
    if not shown.has(row.site) { continue }
    from = out_of_season_from(row.rule(), estate.today()) else continue
    job = "{row.task.forms.spelled(row.spelling)} at {row.site.forms.spelled(row.spelling)}"
    warnings.push("{job} has no date in season in the four years from {from}")
  }

  warnings.map(warning => "seasonal: warning: {warning}\n").join("")
}

// Has a line for each site in `rows` that isn't listed, as that file first spells it.
pub fn expected_refusals(file: Str, rows: [SpelledSite], listed: [SpelledSite]) -> Text {
  var lines = ""
  for at, row in rows {
    if (listed + rows[..at]).all(other => other.site != row.site) {
      site = row.site.forms.spelled(row.spelling)
      lines += "seasonal: {file}: {site} isn't in the list of sites\n"
    }
  }

  lines
}
