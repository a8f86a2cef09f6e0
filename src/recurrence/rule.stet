// Rules, which say when a task falls due. They know nothing of closures.
import csv
import time { Date }
import ./interval { Count, Interval }
import ./name { Name }
import ./season { Season, all_year }
import ./work_days { WorkDays, every_day }

pub type Work = mowing | inspection

pub type Repeat =
  | fixed       // due on `first` and at every interval from it, whenever the work is done
  | after_done  // due one interval after the job was last done, or on `first` if it never was

// One recurring task, which its site and its name identify.
pub data Rule {
  site: Name,
  task: Name,
  work: Work,
  repeat: Repeat,
  interval: Interval,
  first: Date,
  season: Season = all_year,
  work_days: WorkDays = every_day,
  min_gap: Count = 1,  // the fewest days from one visit to the next
} where interval.is_at_least(min_gap)

// A field that isn't skipped needs a column in every file that a program decodes as rules.
pub Rule is csv.Csv {
  skip work_days
  skip min_gap
}

// Whether the task falls due on `date`, given the day it was last done. Doing a job settles all
// that was due up to that day.
pub fn Rule.is_due(self, date: Date, last_done: Date?) -> Bool {
  claim if result {
    if last_done is some(done) { done < date } else { @first <= date }
  }

  claim if @repeat is :after_done {
    result == if last_done is some(done) { @interval.spans(done, date, 1) } else { date == @first }
  }

  match @repeat {
    :fixed => {
      if last_done is some(done) and date <= done { return false }
      @season.has(date) and @interval.lands_on(@first, date)
    }

    // This ignores the season: a date that was skipped would leave nothing to count on from.
    :after_done => {
      done = last_done else return date == @first
      @interval.after(done) == date
    }
  }
}
