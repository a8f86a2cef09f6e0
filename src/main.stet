// The command: reads CSV files, and prints the calendar that the library makes of them.
import cli
import io
import system
import time { Date }
import unix { Stderr }
import zone
import ./choice
import ./input
import ./recurrence/calendar { Calendar, Records }
import ./recurrence/days_off { DaysOff }
import ./recurrence/matching { has_site }
import ./recurrence/name { Name }
import ./recurrence/sites { are_all_listed, check_sites }
import ./recurrence/warnings { Warning, warns_of_site }
import ./report

// Prints a calendar of mowing and inspections that keeps clear of nesting closures.
data Options {
  // CSV with site,task,work,repeat,interval,first,season[,work_days,min_gap]
  rules: cli.File,
  done: cli.File,            // CSV with site,task,date
  closures: cli.File,        // CSV with site,bars,first,last
  sites: cli.File?,          // CSV with site; refuse a rule or a closure at any other site
  days_off: List<cli.File>,  // CSV with first,last; days off at every site; files add up
  through: Date,             // the calendar's last day
  today: Date?,              // plan as if it were this day; earlier work that isn't done is overdue
  from: Date?,               // hide the visits before this day, unless they do overdue work
  only: List<Name>,          // print this site's work, and leave out the sites that aren't chosen
}

Options is cli.Cli {
  rules as "RULES",
  done as "DONE",
  closures as "CLOSURES",
  sites as "--sites FILE",
  days_off as "--days-off FILE",
  through as "--through DATE",
  today as "--today DATE",
  from as "--from DATE",
  only as "--only SITE"
}

// Why there is no calendar. Each message is printed on a line of its own.
type Refusal { messages: List<Text> }
type Dates { today: Date, from: Date, through: Date }
type Output { warnings: List<Warning>, calendar: Text }

fn Refusal.new(message: Str) -> Refusal { Refusal { messages: [message] } }

fn local_today() -> Date {
  here = zone.local(system.time_zone()) catch e { fail Refusal("{e}") }
  here.to_local(Clock.now()).date
}

fn settle_dates(options: Options) -> Dates {
  today = options.today else local_today()
  from = options.from else today
  if from < today {
    fail Refusal("--from is before today, {today}; to plan from then, use --today")
  }

  if options.through < from {
    fail Refusal("--through is before the calendar's first day, {from}")
  }

  Dates { today, from, through: options.through }
}

fn load<T: Owned, E: Shown>(file: cli.File, parse: fn(Str) -> List<T> fails E) -> List<T> {
  text = io.read_text(file.path()) catch e { fail Refusal(e.unquoted()) }
  parse(text) catch e { fail Refusal("{file.text()}: {e}") }
}

fn load_records(options: Options) -> Records {
  Records {
    rules: load(options.rules, input.read_rules),
    completions: load(options.done, input.read_completions),
    closures: load(options.closures, input.read_closures),
    days_off: DaysOff.of(options.days_off.flat_map(file => load(file, input.read_holidays))),
  }
}

fn unlisted_messages(file: cli.File, unlisted: [Name]) -> List<Text> {
  unlisted.map(site => "{file.text()}: {site} isn't in the list of sites")
}

fn refuse_unlisted_sites(options: Options, records: Records) {
  file = options.sites else return
  listed = load(file, input.read_sites)
  check_sites(records, listed) catch e {
    in_rules = unlisted_messages(options.rules, e.in_rules)
    fail Refusal { messages: in_rules + unlisted_messages(options.closures, e.in_closures) }
  }
}

fn plan_calendar(options: Options, records: Records, dates: Dates) -> Calendar {
  records.calendar(dates.today, dates.through) catch e {
    fail Refusal("{options.rules.text()}: {e}")
  }
}

fn refuse_unmatched_names(options: Options, records: Records) {
  choice.check_names(options.only, records.rules) catch e {
    fail Refusal { messages: e.names.map(name => "--only: no rule is at {name}") }
  }
}

fn prepare_output(options: Options) -> Output {
  // With a list of sites, nothing is planned unless it has the site of every rule and closure.
  claim before Records.calendar(planned, _, _) {
    if options.sites is not none {
      any input.read_sites(_) returned listed { are_all_listed(planned, listed) }
    }
  }

  // What's laid out is the whole estate's calendar, cut down to the chosen sites. Work counts as
  // overdue by the day that it was planned from.
  claim before report.render(sheet, sheet_today, _) {
    any Records.calendar(planned, planned_today, _) returned whole {
      choice.is_cut_from(sheet, whole, options.only)
        and sheet_today == planned_today
        and every name in options.only { has_site(planned.rules, name) }
    }
  }

  // Whichever sites are chosen, no closure is ignored in silence.
  claim if succeeds {
    any Records.calendar(planned, _, _) returned _ {
      every closure in planned.closures {
        has_site(planned.rules, closure.site) or warns_of_site(result.warnings, closure.site)
      }
    }
  }

  // Each of these steps can refuse, and the first that does is the only one that the user hears of.
  // So their order is part of the command's behavior, as is the order in which the files load.
  dates = settle_dates(options)
  records = load_records(options)
  refuse_unlisted_sites(options, records)
  whole = plan_calendar(options, records, dates)  // This refuses two rules for one task.
  refuse_unmatched_names(options, records)

  Output {
    warnings: choice.warnings_for(options.only, warnings.find(records, dates.today)),
    calendar: report.render(choice.calendar_for(options.only, whole), dates.today, dates.from),
  }
}

// A message may have a name from a file in it, so it's escaped, or that could erase the line.
fn error_line(message: Str, label: LogLine = "") -> LogLine {
  "seasonal: {label}{system.unquoted_line(message)}"
}

// The warnings go first, since a calendar without them could ignore a closure in silence.
// `Log.line` wouldn't say if one was lost.
fn print_output(output: Output) {
  for warning in output.warnings {
    line = error_line(warning.text(), label: "warning: ")
    if Stderr.write("{line}\n") is :failed(reason) { fail io.error("standard error", reason) }
  }

  io.with_stdout(add => add(output.calendar))
}

fn main() -> u8 {
  options = cli.read<Options>("seasonal") catch e { return cli.report(e) }
  output = prepare_output(options) catch refusal {
    for message in refusal.messages { Log.line(error_line(message)) }
    return 2
  }

  print_output(output) catch e {
    return io.report(3, "seasonal: the output is incomplete: {e}")
  }

  0
}
