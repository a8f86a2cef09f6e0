// Holidays, when nobody works at any site.
import csv
import time { Date }

// Both `first` and `last` are days off.
pub data Holiday { first: Date, last: Date }
  where first <= last, "the holiday ends before it begins"

pub Holiday is csv.Csv

// Every task asks about the same holidays, so they're kept in order for a binary search.
pub type DaysOff { holidays: List<Holiday> }
  claim are_in_order(@holidays)

pub const no_days_off = DaysOff { holidays: [] }

// The holidays can be in any order, and may overlap.
pub fn DaysOff.of(holidays: [Holiday]) -> DaysOff {
  claim every day: Date { result.has(day) == is_in_any(holidays, day) }

  sorted = holidays.sorted_by(holiday => holiday.first)
  var kept = List<Holiday>()
  for at, holiday in sorted {
    invariant every other in kept {
      every i in at..sorted.size { other.first <= sorted[i].first }
    }

    invariant every day: Date { is_in_any(kept, day) == is_in_any(sorted[..at], day) }

    if kept.last() is some(previous) and holiday.last <= previous.last { continue }
    kept.push(holiday)
  }

  DaysOff { holidays: kept }
}

pub fn DaysOff.has(self, day: Date) -> Bool {
  claim result == is_in_any(@holidays, day)

  over = @holidays.partition_point(holiday => holiday.last < day)
  @holidays.get(over) is some(next) and next.first <= day
}

spec fn is_in_any(holidays: [Holiday], day: Date) -> Bool {
  any holiday in holidays { holiday.first <= day <= holiday.last }
}

spec fn are_in_order(holidays: [Holiday]) -> Bool {
  every j in 0..holidays.size {
    every i in 0..j {
      holidays[i].first <= holidays[j].first and holidays[i].last < holidays[j].last
    }
  }
}
