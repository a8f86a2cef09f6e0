# Seasonal task recurrence engine

A library that works out when mowing and inspections are due, and a small command that prints the calendar. Work that falls in a bird nesting closure waits until the site reopens, and the visits that were missed merge into one.

## The command

Build it with `stet release -o out/seasonal`, and then try the files in demo/:

    out/seasonal demo/rules.csv demo/done.csv demo/closures.csv --today 2027-03-10 --through 2027-05-31

```
Mon 2027-03-15  North Meadow  Path edges  mowing
Mon 2027-03-15  North Meadow  Fences      inspection
Thu 2027-03-25  Mill Pond     Banks       mowing
Thu 2027-04-15  North Meadow  Fences      inspection
Mon 2027-05-10  North Meadow  Path edges  mowing      regular visit, also replaces 2027-03-29, 2027-04-12, 2027-04-26
Sat 2027-05-15  North Meadow  Fences      inspection
Fri 2027-05-21  Mill Pond     Banks       mowing      replaces 2027-04-15
Mon 2027-05-24  North Meadow  Path edges  mowing

Still waiting for an open day in season:
Mill Pond  Sluice  inspection  due 2027-04-20
```

The sluice's season ends on May 15 and the pond reopens on May 21, so that inspection waits for next season. Work that was due before today and isn't recorded as done is overdue, and goes on the first day that it can.

`--today` is the local date unless you give it, and `--from DATE` hides earlier visits. The exit code is 0 for a calendar, 2 for a bad option or file, and 3 if the output couldn't be written.

All three files are CSV with a header row, which is all that a file needs if it has nothing to list. Dates are YYYY-MM-DD.

| File | Column | Holds |
|-|-|-|
| rules | `site`, `task` | Names. Each pair has one rule. |
| | `work` | `mowing` or `inspection` |
| | `repeat` | `fixed` counts from `first`. `after_done` counts from the day the job was last done. |
| | `interval` | Such as `10 days`, `2 weeks`, `1 month` or `1 year` |
| | `first` | The first due date. For every other Monday, give a Monday and `2 weeks`. |
| | `season` | Such as `03-01..10-31`, `11-01..02-29` or `all year` |
| done | `site`, `task`, `date` | A job and the day that it was done |
| closures | `site` | A name from the rules |
| | `bars` | `mowing`, `inspection` or `all` |
| | `first`, `last` | The first and last closed days |

## The library

The library is the folder src/recurrence, which reads no files and no clock. Copy it into your project, and import its modules by path. [demo/example.stet](demo/example.stet) is a whole program, and this is the heart of it:

```stet
records = Records { rules: [paths], closures: [nesting] }
calendar = records.calendar(today: in_2027(3, 1), through: in_2027(4, 20))
for entry in calendar.entries() {
  Console.print("{entry.visit.date} {entry.rule.task}, replacing {entry.visit.replaces()}")
}
```

`calendar.tasks` has each task's own visits and its waiting dates, and `schedule.plan` plans a single task. Call `warnings.find` too, as the command does: it reports records that match no rule, such as a closure whose site is misspelled.

## What's proved

For every calendar that `Records.calendar` returns, and every schedule from `plan`:

- No visit is inside a closure that applies to it, out of season, before today or past the calendar's end.
- Work is done on the first such allowed day from its due date on. It's left waiting only if there is none.
- Every due date is in exactly one visit or in the waiting list, and no other date is.
- A task has at most one visit a day, so missed visits merge with each other and with a regular one on reopening day.
- A fixed rule's due dates don't depend on the closures, and each one that is an allowed day has its visit on that day.
- An `after_done` rule is next due exactly one interval after it was last done or last planned.

A calendar has one task for each rule, counts from that task's latest completion up to today, and is refused only if two rules name the same task. The exact statements are in src/recurrence/guarantees.stet and calendar.stet.

These are only tested: which spellings count as the same name, reading the files, putting all tasks' visits in date order, the warnings and the printed text. Plans are also compared with a separate model on generated rules and closures.
