// Nesting closures: spans of dates when certain work is barred at a site.
import csv
import time { Date }
import ./name { Name }
import ./rule { Rule, Work }

pub type Barred = mowing | inspection | all

// Both `first` and `last` are closed days.
pub data Closure { site: Name, bars: Barred, first: Date, last: Date }
  where first <= last, "the closure ends before it begins"

pub Closure is csv.Csv

table covers(barred: Barred, work: Work) -> Bool {
  :all        | _           => true
  :mowing     | :mowing     => true
  :inspection | :inspection => true
  _           | _           => false
}

pub fn Closure.applies_to(self, rule: Rule) -> Bool {
  @site.key == rule.site.key and covers(@bars, rule.work)
}

// Whether the closure bars this rule's work on `date`.
pub fn Closure.forbids(self, rule: Rule, date: Date) -> Bool {
  claim result
    == (@site.key == rule.site.key
      and (@bars is :all or @bars.name == rule.work.name)
      and not (date < @first or date > @last))

  @first <= date <= @last and @applies_to(rule)
}
