// The command: reads CSV files, and prints the calendar that the library makes of them.
import cli
import io
import system
import time { Date }
import unix { Stderr }
import zone
import ./choice { UnmatchedNames }
import ./input
import ./recurrence/calendar { Records }
import ./recurrence/days_off { DaysOff }
import ./recurrence/matching { has_site }
import ./recurrence/name { Name }
import ./recurrence/sites { UnlistedSites, are_all_listed, check_sites }
import ./recurrence/warnings { Warning, warns_of_site }
import ./report

// Prints a calendar of mowing and inspections that keeps clear of nesting closures.
data Options {
  // CSV with site,task,work,repeat,interval,first,season[,work_days,min_gap]
  rules: cli.File,
  done: cli.File,            // CSV with site,task,date
  closures: cli.File,        // CSV with site,bars,first,last
  sites: cli.File?,          // CSV with site; refuse a rule or a closure at any other site
  days_off: List<cli.File>,  // CSV with first,last; days off at every site; files add up
  through: Date,             // the calendar's last day
  today: Date?,              // plan as if it were this day; earlier work that isn't done is overdue
  from: Date?,               // hide the visits before this day, unless they do overdue work
  only: List<Name>,          // print this site's work, and leave out the sites that aren't chosen
}

Options is cli.Cli {
  rules as "RULES",
  done as "DONE",
  closures as "CLOSURES",
  sites as "--sites FILE",
  days_off as "--days-off FILE",
  through as "--through DATE",
  today as "--today DATE",
  from as "--from DATE",
  only as "--only SITE"
}

type Refusal { message: Text }
type Output { warnings: List<Warning>, calendar: Text }

fn load<T: Owned, E: Shown>(file: cli.File, parse: fn(Str) -> List<T> fails E) -> List<T> {
  text = io.read_text(file.path()) catch e { fail Refusal { message: e.unquoted() } }
  parse(text) catch e { fail Refusal { message: "{file.text()}: {e}" } }
}

fn load_days_off(files: [cli.File]) -> DaysOff {
  DaysOff.of(files.flat_map(file => load(file, input.read_holidays)))
}

fn local_today() -> Date {
  here = zone.local(system.time_zone()) catch e { fail Refusal { message: "{e}" } }
  here.to_local(Clock.now()).date
}

fn prepare_output(options: Options) -> Output {
  // With a list of sites, nothing is planned unless it has the site of every rule and closure.
  claim before Records.calendar(planned, _, _) {
    if options.sites is not none {
      any input.read_sites(_) returned listed { are_all_listed(planned, listed) }
    }
  }

  // What's laid out is the whole estate's calendar, cut down to the chosen sites. Work counts as
  // overdue by the day that it was planned from.
  claim before report.render(sheet, sheet_today, _) {
    any Records.calendar(planned, planned_today, _) returned whole {
      choice.is_cut_from(sheet, whole, options.only)
        and sheet_today == planned_today
        and every name in options.only { has_site(planned.rules, name) }
    }
  }

  // Whichever sites are chosen, no closure is ignored in silence.
  claim if succeeds {
    any Records.calendar(planned, _, _) returned _ {
      every closure in planned.closures {
        has_site(planned.rules, closure.site) or warns_of_site(result.warnings, closure.site)
      }
    }
  }

  today = options.today else local_today()
  from = options.from else today
  if from < today {
    fail Refusal { message: "--from is before today, {today}; to plan from then, use --today" }
  }

  if options.through < from {
    fail Refusal { message: "--through is before the calendar's first day, {from}" }
  }

  records = Records {
    rules: load(options.rules, input.read_rules),
    completions: load(options.done, input.read_completions),
    closures: load(options.closures, input.read_closures),
    days_off: load_days_off(options.days_off),
  }

  if options.sites is some(file) { check_sites(records, load(file, input.read_sites)) }

  calendar = records.calendar(today, options.through) catch e {
    fail Refusal { message: "{options.rules.text()}: {e}" }
  }

  choice.check_names(options.only, records.rules)

  Output {
    warnings: choice.warnings_for(options.only, warnings.find(records, today)),
    calendar: report.render(choice.calendar_for(options.only, calendar), today, from),
  }
}

// The warnings go first, since a calendar without them could ignore a closure in silence.
// `Log.line` wouldn't say if one was lost.
fn print_output(output: Output) {
  for warning in output.warnings {
    line: LogLine = "seasonal: warning: {system.unquoted_line(warning.text())}"
    if Stderr.write("{line}\n") is :failed(reason) { fail io.error("standard error", reason) }
  }

  io.with_stdout(add => add(output.calendar))
}

fn log_unlisted(file: cli.File, unlisted: [Name]) {
  for site in unlisted {
    message = "{file.text()}: {site} isn't in the list of sites"
    Log.line("seasonal: {system.unquoted_line(message)}")
  }
}

fn main() -> u8 {
  options = cli.read<Options>("seasonal") catch e { return cli.report(e) }
  output = prepare_output(options) catch e {
    match e {
      Refusal(refusal) => Log.line("seasonal: {system.unquoted_line(refusal.message)}")
      UnlistedSites(unlisted) => {
        log_unlisted(options.rules, unlisted.in_rules)
        log_unlisted(options.closures, unlisted.in_closures)
      }
      UnmatchedNames(unmatched) => for name in unmatched.names {
        message = "--only: no rule is at {name}"
        Log.line("seasonal: {system.unquoted_line(message)}")
      }
    }

    return 2
  }

  print_output(output) catch e {
    return io.report(3, "seasonal: the output is incomplete: {e}")
  }

  0
}
