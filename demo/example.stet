// Calls the library without any files: one fortnightly rule, and one closure.
import time { Date }
import ../src/recurrence/calendar { Records }
import ../src/recurrence/closure { Closure }
import ../src/recurrence/interval { Interval }
import ../src/recurrence/name { Name }
import ../src/recurrence/rule { Rule }

fn main() {
  site = Name.of("North Meadow") else panic("the name isn't blank")
  paths = Rule {
    site,
    task: Name.of("Path edges") else panic("the name isn't blank"),
    work: :mowing,
    repeat: :fixed,
    interval: Interval { count: 2, unit: :week },
    first: in_2027(3, 1),
  }

  nesting = Closure { site, bars: :mowing, first: in_2027(3, 10), last: in_2027(3, 31) }
  records = Records { rules: [paths], closures: [nesting] }
  calendar = records.calendar(today: in_2027(3, 1), through: in_2027(4, 20))
  for entry in calendar.entries() {
    Console.print("{entry.visit.date} {entry.rule.task}, replacing {entry.visit.replaces()}")
  }
}

fn in_2027(month: Int, day: Int) -> Date { Date.of(2027, month, day) else panic("no such date") }
