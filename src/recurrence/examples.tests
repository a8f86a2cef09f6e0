// Short ways for tests to write values.
import time { Date }
import ./calendar { Completion }
import ./closure { Closure }
import ./days_off { Holiday }
import ./interval { Interval }
import ./name { Name }
import ./rule { Repeat, Rule }
import ./season { Season }
import ./work_days { WorkDays }

pub fn date(text: Str) -> Date { Date.parse(text) else panic("a test has a bad date") }

pub fn season_of(text: Str) -> Season { Season.read(text) else panic("a test has a bad season") }

pub fn interval_of(text: Str) -> Interval {
  Interval.read(text) else panic("a test has a bad interval")
}

pub fn work_days_of(text: Str) -> WorkDays {
  WorkDays.read(text) else panic("a test has bad working days")
}

pub fn name_of(text: Str) -> Name { Name.of(text) else panic("a test has a blank name") }

// A rule for mowing the paths at the site "Meadow".
pub fn mowing(repeat: Repeat, interval: Str, first: Str, season: Str = "01-01..12-31") -> Rule {
  Rule {
    site: name_of("Meadow"),
    task: name_of("Paths"),
    work: :mowing,
    repeat,
    interval: interval_of(interval),
    first: date(first),
    season: season_of(season),
  }
}

// Most tests are set in 2027, so that year is left out.
pub fn dates_text(dates: [Date]) -> Text {
  dates.map(day => "{day}".replace("2027-", "")).join(" ")
}

// A closure that bars mowing at the site "Meadow".
pub fn closed(first: Str, last: Str) -> Closure {
  Closure { site: name_of("Meadow"), bars: :mowing, first: date(first), last: date(last) }
}

pub fn holiday(first: Str, last: Str) -> Holiday {
  Holiday { first: date(first), last: date(last) }
}

pub fn completed(site: Str, task: Str, day: Str) -> Completion {
  Completion { site: name_of(site), task: name_of(task), date: date(day) }
}

pub fn plus(day: Date, days: Int) -> Date { day.plus_days(days) else panic("tests stay near 2027") }

// Generated dates count from this origin, which is just before a new year with a leap day.
pub fn on(offset: Int) -> Date { plus(date("2027-12-29"), offset) }
