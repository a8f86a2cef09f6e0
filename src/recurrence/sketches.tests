// The parts that generated rules, closures and holidays are made of. Each user gives the ranges:
// wide ones to reach far with one task, or narrow ones so that an estate's records often meet.
import time { Date }
import ./closure { Barred, Closure }
import ./days_off { Holiday }
import ./examples { name_of, on }
import ./interval { Interval, Unit }
import ./rule { Repeat, Rule, Work }
import ./season { Season }
import ./work_days { WorkDays, every_day }

pub type UpTo<most> = Int where 0 <= it <= most
pub type OneTo<most> = Int where 1 <= it <= most

// A gap is counted from one end or the other of what its interval allows.
pub type GapChoice = blank | short(UpTo<90>) | long(UpTo<90>)

pub fn GapChoice.days(self, interval: Interval) -> Int {
  longest = interval.count * match interval.unit {
    :day => 1
    :week => 7
    :month => 28
    :year => 365
  }

  match self {
    :blank => 1
    :short(days) => 1 + days % longest
    :long(days) => longest - days % longest
  }
}

pub data RuleSketch<most_units> {
  work: Work,
  repeat: Repeat,
  count: OneTo<most_units>,
  unit: Unit,
  work_days: WorkDays? = none,
  gap: GapChoice,
}

pub fn RuleSketch.interval(self) -> Interval { Interval { count: @count, unit: @unit } }

pub fn RuleSketch.min_gap(self) -> Int { @gap.days(@interval()) }

pub fn RuleSketch.rule(self, site: Str, task: Str, first: Date, season: Season) -> Rule {
  Rule {
    site: name_of(site),
    task: name_of(task),
    work: @work,
    repeat: @repeat,
    interval: @interval(),
    first,
    season,
    work_days: @work_days else every_day,
    min_gap: @min_gap(),
  }
}

// Here and in a holiday, `first` counts from the origin, and `length` is the days after that one.
// The site is a field, and not in a record around this one, because Stet draws much shorter lists
// of nested records, and their closures would hold up half as many plans.
pub data ClosureSketch<Site, latest, longest> {
  at: Site,
  bars: Barred,
  first: UpTo<latest>,
  length: UpTo<longest>,
}

pub fn ClosureSketch.closure(self, site: Str) -> Closure {
  Closure { site: name_of(site), bars: @bars, first: on(@first), last: on(@first + @length) }
}

pub data HolidaySketch<latest, longest> { first: UpTo<latest>, length: UpTo<longest> }

pub fn HolidaySketch.holiday(self) -> Holiday {
  Holiday { first: on(@first), last: on(@first + @length) }
}
