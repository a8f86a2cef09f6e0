// Compares `plan` with a model that is written from the spec and shares no logic with it. Where
// `plan` walks through the days, the model lists the occurrences and then moves each one. The
// warning about seasons has a model here too.
import time { Date }
import ./calendar { Completion, Records }
import ./closure { Closure }
import ./days_off { DaysOff, Holiday }
import ./examples { closed, date, mowing, on, plus }
import ./interval { Interval }
import ./rule { Repeat, Rule }
import ./schedule { Schedule, Visit, plan }
import ./season { Season, all_year }
import ./sketches { ClosureSketch, HolidaySketch, RuleSketch, UpTo }
import ./warnings

// One task's days take in two new years and a leap day.
const last_offset = 450

type Offset = UpTo<last_offset>
type IsElsewhere = Bool

data TaskRule { sketch: RuleSketch<10>, season: Season? }
type TaskClosure = ClosureSketch<IsElsewhere, last_offset, 90>
pub type TaskHoliday = HolidaySketch<last_offset, 16>

fn TaskRule.starting(self, first: Date) -> Rule {
  @sketch.rule("Meadow", "Paths", first, @season else all_year)
}

fn closure_from(sketch: TaskClosure) -> Closure {
  is_elsewhere = sketch.at
  sketch.closure(if is_elsewhere { "Pond" } else { "Meadow" })
}

// Counts from 0 for Monday. The origin is a Wednesday.
pub fn weekday(day: Date) -> Int { (time.days_between(on(0), day) + 2).floor_mod(7) }

pub fn advance(start: Date, interval: Interval, times: Int) -> Date {
  units = interval.count * times
  match interval.unit {
    :day => plus(start, units)
    :week => plus(start, units * 7)
    :month => start.plus_months(units) else panic("tests stay near 2027")
    :year => start.plus_months(units * 12) else panic("tests stay near 2027")
  }
}

pub fn is_in_season(season: Season, day: Date) -> Bool {
  first = season.first.month * 100 + season.first.day
  last = season.last.month * 100 + season.last.day
  number = day.month * 100 + day.day
  if first <= last { first <= number <= last } else { not (last < number < first) }
}

// Returns the day on which work that is due on `due` gets done, or some day after `through`.
fn deferred(
  rule: Rule,
  closures: [Closure],
  holidays: [Holiday],
  due: Date,
  today: Date,
  through: Date,
) -> Date {
  relevant = closures.filter(closure => {
    "{closure.site}" == "{rule.site}" and ["all", rule.work.name].has(closure.bars.name)
  })

  var day = if due < today { today } else { due }
  while day <= through {
    if relevant.first_where(closure => closure.first <= day <= closure.last) is some(closure) {
      day = plus(closure.last, 1)
    } else if holidays.first_where(holiday => holiday.first <= day <= holiday.last)
        is some(holiday) {
      day = plus(holiday.last, 1)
    } else if not is_in_season(rule.season, day) or not rule.work_days.is_worked[weekday(day)] {
      day = plus(day, 1)
    } else {
      break
    }
  }

  day
}

// Whether doing a fixed job on `done` settles its date `due`.
pub fn settles(
  rule: Rule,
  closures: [Closure],
  holidays: [Holiday],
  done: Date,
  due: Date,
) -> Bool {
  far_enough = plus(done, rule.min_gap)
  due <= done or deferred(rule, closures, holidays, due, due, far_enough) < far_enough
}

// Takes the visits in order, and hands the dates of each that is too close to the next on to it.
fn join_close_visits(edit moves: List<(Date, Date)>, min_gap: Int) {
  days = Set.of(moves.map(move => move.1)).keys().sorted()
  for at in 1..days.size {
    if time.days_between(days[at - 1], days[at]) >= min_gap { continue }
    for edit move in moves {
      if move.1 == days[at - 1] { move.1 = days[at] }
    }
  }
}

pub fn model(
  rule: Rule,
  last_done: Date?,
  closures: [Closure],
  today: Date,
  through: Date,
  holidays: [Holiday] = [],
) -> Schedule {
  done = if last_done is some(day) and day > today { none } else { last_done }
  var moves = List<(Date, Date)>()  // Each is a due date and the day that it moves to.
  match rule.repeat {
    :fixed => {
      var times = 0, due = rule.first
      horizon = plus(through, 2 * rule.min_gap)  // A later visit may take in earlier ones.
      while due <= horizon {
        is_settled = done is some(day) and settles(rule, closures, holidays, day, due)
        if is_in_season(rule.season, due) and not is_settled {
          moves.push((due, deferred(rule, closures, holidays, due, today, horizon)))
        }

        times += 1
        due = advance(rule.first, rule.interval, times)
      }

      join_close_visits(edit moves, rule.min_gap)
    }
    :after_done => {
      var due = done.map(day => advance(day, rule.interval, 1)) else rule.first
      while due <= through {
        day = deferred(rule, closures, holidays, due, today, through)
        moves.push((due, day))
        due = advance(day, rule.interval, 1)
      }
    }
  }

  var visits = List<Visit>()
  for day, merged in moves.group_by(move => move.1) {
    if day <= through {
      visits.push(Visit { date: day, due_dates: merged.map(move => move.0) })
    }
  }

  waiting = moves.filter(move => move.0 <= through < move.1).map(move => move.0)
  Schedule { visits, waiting }
}

// Returns the date that the rule's warning about its season should give, if it should have one.
pub fn out_of_season_from(rule: Rule, today: Date) -> Date? {
  if rule.repeat is :after_done { return none }
  var times = 0
  while advance(rule.first, rule.interval, times) < today { times += 1 }

  from = advance(rule.first, rule.interval, times)
  while advance(rule.first, rule.interval, times) <= plus(from, 1461) {
    if is_in_season(rule.season, advance(rule.first, rule.interval, times)) { return none }
    times += 1
  }

  from
}

test "a plan matches the model" (
  task: TaskRule,
  spans: List<TaskClosure>,
  breaks: List<TaskHoliday>,
  first: Offset,
  done: Offset?,
  today: Offset,
  days_ahead: Offset,
) {
  rule = task.starting(on(first))
  closures = spans.map(closure_from)
  holidays = breaks.map(span => span.holiday())
  last_done = done.map(offset => on(offset))
  through = on(today + days_ahead)
  expect plan(rule, last_done, closures, on(today), through, DaysOff.of(holidays))
    == model(rule, last_done, closures, on(today), through, holidays)
}

test "a task that is planned alone gets the schedule that the whole calendar gives it" (
  task: TaskRule,
  spans: List<TaskClosure>,
  first: Offset,
  done: Offset,
  today: Offset,
) {
  rule = task.starting(on(first))
  closures = spans.map(closure_from)
  completions: List<Completion> = [Completion { site: rule.site, task: rule.task, date: on(done) }]
  calendar = Records { rules: [rule], completions, closures }.calendar(on(today), on(600))
  expect plan(rule, on(done), closures, on(today), on(600)) == calendar.tasks[0].schedule
}

test "dates wait in order when overlapping closures run past the calendar's end" {
  rule = mowing(:fixed, "1 day", "2027-04-01")
  closures = [
    closed("2027-04-03", "2027-04-03"),
    closed("2027-04-02", "2027-04-04"),
    closed("2027-04-01", "2027-04-02"),
  ]

  (today, through) = (date("2027-04-01"), date("2027-04-03"))
  expected = Schedule { visits: [], waiting: [today, date("2027-04-02"), through] }
  expect plan(rule, none, closures, today, through) == expected
  expect model(rule, none, closures, today, through) == expected
}

test "making the first visit on its day leaves the rest of the plan as it was" (
  task: TaskRule,
  spans: List<TaskClosure>,
  breaks: List<TaskHoliday>,
  today: Offset,
) {
  rule = task.starting(on(0))
  closures = spans.map(closure_from)
  days_off = DaysOff.of(breaks.map(span => span.holiday()))
  before = plan(rule, none, closures, on(today), on(800), days_off)
  made = before.visits.first() else return
  after = plan(rule, made.date, closures, made.date, on(800), days_off)
  expect after.visits == before.visits[1..] and after.waiting == before.waiting
}

test "every way of closing days in a short stretch matches the model" {
  sketch = RuleSketch<10> {
    work: :mowing,
    repeat: each(Repeat.all),
    count: each(1, 2, 3),
    unit: :day,
    gap: :short(each(0..3)),
  }

  season = Season.read(each("01-01..12-31", "12-30..01-04", "01-02..12-30"))
  rule = TaskRule { sketch, season }.starting(on(0))
  for pattern in 0..256 {
    var closures = List<Closure>()
    for offset in 0..8 {
      if ((pattern >> offset) & 1) == 0 { continue }
      closures.push(Closure { site: rule.site, bars: :all, first: on(offset), last: on(offset) })
    }

    expect plan(rule, none, closures, on(0), on(9)) == model(rule, none, closures, on(0), on(9))
    expect plan(rule, on(1), closures, on(4), on(5)) == model(rule, on(1), closures, on(4), on(5))
  }
}

// These reach intervals of more than four years, and ones that drift slowly through the year.
type LongCount = Int where 1 <= it <= 400
type LongOffset = Int where 0 <= it <= 4000

test "the warning about a rule's season matches the model" (
  task: TaskRule,
  count: LongCount,
  first: LongOffset,
  today: LongOffset,
) {
  interval = Interval { count, unit: task.sketch.unit }
  rule = Rule { ..task.starting(on(first)), interval, min_gap: task.sketch.gap.days(interval) }
  found = warnings.find(Records { rules: [rule] }, on(today))
  expect found == match out_of_season_from(rule, on(today)) {
    some(from) => [warnings.Warning.no_date_in_season(rule, from)]
    none => []
  }
}
