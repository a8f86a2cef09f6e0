# Seasonal task recurrence engine

This is a library that works out when mowing and inspections are due, with a small command that prints the calendar. It is for people who look after grounds where birds nest. A *closure* is a span of dates when certain work is barred at a site. Work that falls in a closure waits until the site reopens, and the visits that were missed merge into one.

Each task has a rule, which is one of two kinds:

- A `fixed` rule keeps to its own dates, such as every other Monday from March to October. A late visit doesn't move the dates that follow.
- An `after_done` rule counts from the day that the job was last done, such as three weeks after the last cut. A late visit moves all that follow.

## Print a calendar

The command reads three CSV files, and demo/ has an example of each. The first, demo/rules.csv, has a rule for each task:

    site,task,work,repeat,interval,first,season
    North Meadow,Path edges,mowing,fixed,2 weeks,2027-03-01,03-01..10-31
    North Meadow,Fences,inspection,fixed,1 month,2027-03-15,all year
    Mill Pond,Banks,mowing,after_done,3 weeks,2027-03-01,03-01..09-30
    Mill Pond,Sluice,inspection,after_done,1 year,2026-04-20,04-01..05-15

The second, demo/done.csv, records the work that has been done:

    site,task,date
    Mill Pond,Sluice,2026-04-20
    North Meadow,Path edges,2027-03-01
    Mill Pond,Banks,2027-03-04

The third, demo/closures.csv, says which work is barred at each site, and when. Closures may overlap or run back to back, as these do:

    site,bars,first,last
    North Meadow,mowing,2027-03-20,2027-04-15
    North Meadow,mowing,2027-04-10,2027-05-09
    Mill Pond,all,2027-04-01,2027-04-30
    Mill Pond,all,2027-05-01,2027-05-20

From the project's top folder, build the command and ask for the calendar from March 10 to May 31:

    stet release -o out/seasonal
    out/seasonal demo/rules.csv demo/done.csv demo/closures.csv --today 2027-03-10 --through 2027-05-31

```
Mon 2027-03-15  North Meadow  Path edges  mowing
Mon 2027-03-15  North Meadow  Fences      inspection
Thu 2027-03-25  Mill Pond     Banks       mowing
Thu 2027-04-15  North Meadow  Fences      inspection
Mon 2027-05-10  North Meadow  Path edges  mowing      regular visit, also replaces 2027-03-29, 2027-04-12, 2027-04-26
Sat 2027-05-15  North Meadow  Fences      inspection
Fri 2027-05-21  Mill Pond     Banks       mowing      replaces 2027-04-15
Mon 2027-05-24  North Meadow  Path edges  mowing

Still waiting for an open day in season:
Mill Pond  Sluice  inspection  due 2027-04-20
```

The path edges miss three Mondays, which merge into the regular visit on May 10. The banks are due three weeks after March 25, and wait until the pond reopens on May 21. The sluice's season has ended by then, so that inspection waits for next season.

Work that was due before today and isn't recorded as done is overdue. It merges in the same way, and goes on the first day that it can.

A closure at a site that has no rule is ignored, with a warning on standard error. So is completed work that has no rule, or is dated after today.

The exit code is 0 for a calendar, even one with warnings. It is 2 for a bad option or file, and 3 if the calendar or a warning couldn't be written.

## The files

All the files are CSV with a header row, which is all that a file needs if it has nothing to list. Dates are YYYY-MM-DD.

| File | Column | Holds |
|-|-|-|
| rules | `site`, `task` | Names. Each pair has one rule. |
| | `work` | `mowing` or `inspection` |
| | `repeat` | `fixed` counts from `first`. `after_done` counts from the day the job was last done. |
| | `interval` | Such as `10 days`, `2 weeks`, `1 month` or `1 year` |
| | `first` | The first due date. For every other Monday, give a Monday and `2 weeks`. |
| | `season` | Such as `03-01..10-31`, `11-01..02-29` or `all year` |
| | `work_days` | Optional. Days or ranges, in any case, such as `Mon..Fri`, `Mon..Wed Fri` or `Sat..Mon`. Blank means every day. |
| | `min_gap` | Optional. The fewest days between visits, from 1 up to the interval, counting a month as 28 days and a year as 365. Blank means 1. |
| done | `site`, `task`, `date` | A job and the day that it was done |
| closures | `site` | A name from the rules |
| | `bars` | `mowing`, `inspection` or `all` |
| | `first`, `last` | The first and last closed days |
| sites | `site` | A site's name. It may be listed twice, or have no rule. |
| days off | `first`, `last` | The first and last days of a holiday at every site. Holidays may overlap. |

**Closures don't repeat each year.** Work that is held over can land in next spring's nesting time, unless that closure is in the file too.

Other columns are ignored, so **a misspelled `work_days` or `min_gap` heading has no effect**. But **a repeated heading is refused,** even for an ignored column.

**No cell may have a line break (CR or LF),** even in a heading or an ignored column, since two ditto marks (`"`) would otherwise make one cell of all the rows between them. The command names the file and the line on which that row begins, prints no calendar and exits with 2. Quoted commas, doubled quotes, blank lines and CR LF line ends are fine.

### Seasons

An `after_done` date that falls outside its season waits for the season to begin. A fixed rule keeps its beat all year, but its dates outside the season are never due, and aren't made up. If its next date and all those in the four years (1,461 days) after it are out of season, the command still prints the calendar, with a warning on standard error:

    seasonal: warning: Trees at North Meadow has no date in season in the four years from 2027-02-15

### Names

Names print as they were typed. They match regardless of case, invisible characters, the kind and number of spaces between words, and how an accent was typed. As for quotes and dashes:

- These are one mark: `` ' ‘ ’ ‚ ‛ ʼ ´ ` ′ ‹ › ``
- These are another: `" “ ” „ ‟ ″ « »`
- A run of dashes, of any kind, counts as one dash.

**A missing quote, a single quote for a double one, a space beside a dash, or the Turkish `ı` for `I` still makes another name.**

## The options

### The calendar's dates

`--through DATE` is the calendar's last day, and is the only option that you have to give. `--today` is the local date unless you give it. `--from DATE` hides earlier visits, but never overdue work: a visit that replaces a date before today is still printed, on its own day.

### A list of sites

`--sites` gives the true list of sites, as in `--sites demo/sites.csv`. If a rule or a closure is at any other site, whatever its dates, the command names each such site and its file, prints no calendar and exits with 2. Completions aren't checked against the list. You can leave the option out, but **without the list, a misspelled rule can escape its closures**, with no warning.

### Working days, days off and a least gap

demo/crew-rules.csv has the same rules with the two optional columns, as in:

    site,task,work,repeat,interval,first,season,work_days,min_gap
    North Meadow,Path edges,mowing,fixed,2 weeks,2027-03-01,03-01..10-31,Mon..Fri,10

And demo/days-off.csv has two holidays:

    first,last
    2027-03-26,2027-03-28
    2027-05-10,2027-05-14

Try them together:

    out/seasonal demo/crew-rules.csv demo/done.csv demo/closures.csv --days-off demo/days-off.csv --today 2027-03-10 --through 2027-05-31

```
Mon 2027-03-15  North Meadow  Path edges  mowing
Mon 2027-03-15  North Meadow  Fences      inspection
Mon 2027-03-29  Mill Pond     Banks       mowing      replaces 2027-03-25
Fri 2027-04-16  North Meadow  Fences      inspection  replaces 2027-04-15
Mon 2027-05-17  North Meadow  Fences      inspection  replaces 2027-05-15
Sat 2027-05-22  Mill Pond     Banks       mowing      replaces 2027-04-19
Mon 2027-05-24  North Meadow  Path edges  mowing      regular visit, also replaces 2027-03-29, 2027-04-12, 2027-04-26, 2027-05-10

Still waiting for an open day in season:
Mill Pond  Sluice  inspection  due 2027-04-20
```

Give `--days-off` once for each file of holidays. They add up, in any order, and the first bad one is refused by name.

A task's *allowed day* is one that is open, in season, among its working days and not a day off. Work that is due on any other day waits for the next allowed day, even if that is next season.

`min_gap` changes only fixed rules. Monday to Friday is a gap of 4.

- A catch-up that would be fewer than `min_gap` days before the next visit joins that visit. The path edges could have been mown on May 17, but that is only 7 days before May 24. If the next visit is after `--through`, the dates up to `--through` are listed as still waiting.
- The latest completion also settles a later due date, if the first allowed day from that date on, even one before today, is fewer than `min_gap` days after the completion. That date is then printed nowhere.

**A `min_gap` equal to the interval can drop or put off many visits.** If a fortnightly job with a gap of 14 is done a day late, its next visit is dropped. A job that is due every 8 days, with a gap of 8 and only Mondays to work on, is done every 56 days.

### One crew's sites

`--only SITE` prints just that site's visits, waiting work and warnings. Give it once for each of a crew's sites:

    out/seasonal demo/rules.csv demo/done.csv demo/closures.csv --only "mill pond" --today 2027-03-10 --through 2027-05-31

```
Thu 2027-03-25  Mill Pond  Banks  mowing
Fri 2027-05-21  Mill Pond  Banks  mowing  replaces 2027-04-15

Still waiting for an open day in season:
Mill Pond  Sluice  inspection  due 2027-04-20
```

A name has to match a whole site's name, but case and spacing don't matter. If it's blank, or no rule is at that site, the command says so, prints no calendar and exits with 2. The files are still checked whole, so a fault at another site is still refused.

**Every crew is warned of a closure whose site has no rule,** since it may be one of their own sites, misspelled.

## The library

The library is the folder src/recurrence, which reads no files and no clock. Copy it into your project, and import its modules by path. [demo/example.stet](demo/example.stet) is a whole program, and this is the heart of it:

```stet
records = Records { rules: [paths], closures: [nesting] }
calendar = records.calendar(today: in_2027(3, 1), through: in_2027(4, 20))
for entry in calendar.entries() {
  Console.print("{entry.visit.date} {entry.rule.task}, replacing {entry.visit.replaces()}")
}
```

Working days, a gap and days off are all optional. `WorkDays` is in work_days.stet, and `DaysOff` and `Holiday` are in days_off.stet:

```stet
work_days = WorkDays.read("Mon..Fri") else panic("those are days")
easter = Holiday { first: in_2027(3, 26), last: in_2027(3, 29) }
records = Records { rules: [Rule { ..paths, work_days, min_gap: 5 }], days_off: DaysOff.of([easter]) }
```

`schedule.plan` takes the days off as an optional last argument, and treats a last-done date after today as none. `csv.decode<Rule>` reads only the seven required columns, and `read_rules` in src/input.stet shows how to read the other two. **A rule that is written to CSV loses its `work_days` and `min_gap`.**

`calendar.tasks` has each task's own visits and its waiting dates, and `schedule.plan` plans a single task. Call `warnings.find` too, as the command does: it reports records that match no rule, such as a closure whose site is misspelled, and fixed rules with no date in season. If you have a list of sites, first call `sites.check_sites(records, listed)`. It fails with `UnlistedSites`, which has the rules' unlisted sites and the closures'.

## What's proved

Stet's prover checks the statements in this section for every possible input, whereas a test tries only some. The next section lists what is only tested.

These hold for every calendar from `Records.calendar` and every schedule from `plan`. A task's *latest completion* is its last one up to today. It *settles* all that was due up to that day, and with `min_gap` it may settle a later date too, as described above.

- No visit is inside a closure that applies to it, out of season, outside its working days, on a day off, before today or past the calendar's end.
- Work is done on the first allowed day from its due date on, and not before today. A fixed rule also skips a day that is fewer than `min_gap` days before the visit that its next date would get. Work is left waiting only if it finds no day by the calendar's end.
- Up to the calendar's end, each due date that isn't settled is in exactly one visit or in the waiting list. No other date is.
- No visit is fewer than `min_gap` days after the task's previous visit or its latest completion, for either kind of rule.
- A later end to the calendar changes no visit. If a visit is recorded as done on its day, a plan from that day has the same later visits for that task.
- A task has at most one visit a day, so missed visits merge with each other and with a regular one on reopening day.
- A fixed rule's due dates never shift. Each one from today to the calendar's end has its visit on that very day, if the day is allowed and the date isn't settled.
- An `after_done` rule is next due exactly one interval after it was last done or last planned.
- A visit is regular if and only if its rule makes that very day due. It replaces only earlier dates that are before today or aren't allowed days, and a visit that replaces none is regular.

**The calendar** has one task for each rule, and is refused only if two rules name the same task. `Calendar.entries` lists each visit once, with its own rule, in date order and in the rules' order within a day.

**Warnings.** `warnings.find` reports these, and nothing else:

- Each site that has a closure but no rule, once.
- Each task that has a completion but no rule, once.
- Each completion dated after today.
- Each fixed rule whose next date from today on is out of season, along with all of its dates in the 1,461 days after that one.

**The list of sites.** With `--sites`, no calendar is planned unless the site of every rule and closure is listed. `sites.check_sites` fails for no other reason, and names just the unlisted sites, once for the rules and once for the closures.

**One crew's sites.** With `--only`:

- The calendar has just the chosen sites' tasks, with the same visits and waiting dates as in the whole calendar. Without the option, it has every task.
- A name is refused as matching nothing if and only if no rule is at that site.
- The filter on warnings keeps, in their order, just those that name a chosen site and those about a closure whose site has no rule. The command has that last kind to print whichever sites are chosen.

**Overdue work.** The visits that are chosen for printing are, in their usual order, just those on or after `--from` and those that replace a date before today. Passing `--from` to that choice, and printing what it chose, are only tested.

The exact statements are in src/main.stet, src/choice.stet, src/report.stet and in src/recurrence: guarantees.stet, steadiness.stet, calendar.stet, end_to_end.stet, warnings.stet, sites.stet and matching.stet.

## What's only tested

The proofs begin once the files have been read, and end before anything is printed. They rely on the standard library's claims about dates and sorting. So these are only tested:

- Which spellings count as the same name.
- Reading the files and the options, finding today's date, and passing those to the library. That includes refusing a line break in a cell, and adding up the files of days off.
- The printed calendar, including the columns' widths, the words "regular visit" and the waiting list.
- The wording, order and printing of the warnings and refusals, and the exit codes.
- That a rule with no date in season is reported just once.
- That the command prints just the warnings that the `--only` filter keeps, and that a blank `--only` is refused.
- That a list with every site changes nothing that the command prints.

**To all of these rules, a misspelled site is another site.** A rule there escapes the real site's closures and is missing from its crew's sheet, and a closure there protects nothing. A list of sites catches both, unless the mistake is itself a listed name. It doesn't catch a misspelled completion, which settles nothing, and whose warning `--only` hides.

The tests run the whole command on generated files, with up to six tasks, names spelled in five ways, working days, gaps, `--days-off`, `--from`, `--sites` and `--only`. They check that printed visits are on allowed days, keep their gap and are steady, that each due date is printed once unless it was settled or `--from` hides its visit, that each overdue date is printed whatever `--from` is, that a crew's lines are the same as in the whole calendar, and that the calendar, the warnings and the unlisted sites match a separate model. Single plans, and the warning about a rule's season, are compared with that model over longer spans.

These are checked at run time, as a value is read or made: a closure or a holiday can't end before it begins, an interval is at least one day, `min_gap` is from 1 up to the interval, a week has a working day, and a season's ends are real days of the year.

## Changing the program

Run `stet prove --thorough` to check the proofs, and `stet test --thorough --scripts` to run the tests. NOTES.md has the rules that a change must keep.

Each module's tests are beside it. The tests of the whole command are in src/command_tests, with a file for each topic, and their setup, generated estates and slow model are in its support folder. The scripts in test/ try the built program.
