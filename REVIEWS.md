# Reviews

## 2027-01-06, at b39b03b
I found one small bug, in matching names, and no wrong date for names that match.

### What I tried
- 4,000 random estates (about 85,000 visits) against a model of my own, written from README.md and NOTES.md. They had overlapping and back-to-back closures, month ends, winter seasons, working days, gaps, days off, `--from` and `--only`. Every visit, waiting date and count of warnings agreed.
- Files that are empty, headerless, cut short, joined end to end, piped or linked. Odd dates, names and time zones, the largest intervals, the year 9999, and output that can't be written. Nothing panicked.
- Size: a year takes 8 s for 50,000 rules that were first due in 2000, and 5 s for one site with 5,000 rules and 5,000 closures.
- The README's three commands, and the library copied into a new project. They work as it says.

The cases below use these files unless they say otherwise, with an empty log of completions and `--today 2027-03-01 --through 2027-04-15`:

    site,task,work,repeat,interval,first,season
    Meadow,Paths,mowing,fixed,2 weeks,2027-03-01,03-01..10-31

    site,bars,first,last
    Meadow,all,2027-03-10,2027-04-05

### Bug: some ways of typing a quote make a different site, so its closure is missed
- **Input:** the rule's site is `“Au”` and the closure's is `„Au“`, as a German word processor types it. Or the rule's is `St John's` and the closure's is `St John´s`, ``St John`s`` or `St John′s`.
- **Right answer:** no mowing from March 10 to April 5, as with `St John’s`. NOTES.md says that names match regardless of "how an accent, a quote or a dash was typed".
- **What it did:** it printed mowing on March 15 and 29, and exited with 0. It did warn that the closure's site has no rule, and `--sites` refuses the files, which is why this is small.

### For the owner to decide
Each of these could be deliberate, but could hurt a user. Those that can put mowing in nesting time come first.

1. **Without `--sites`, a misspelled rule escapes its closure in silence** (README.md says so). Add a rule at `Medow`, and it's mown on March 15 and 29. With `--only Meadow`, it's missing from the crew's sheet, again with no warning.
2. **A closure that bars nothing gives no warning** (NOTES.md says so). With `inspection` typed for `mowing`, or with last year's dates, Meadow is mown on March 15 and 29.
3. **A second `--days-off` silently replaces the first.** With March 1 to 2 in a.csv, `--days-off a.csv --days-off b.csv` prints a visit on March 1, and exits with 0. The first file needn't even exist. Someone with public and company holidays in two files may well try this, now that `--only` adds up. Should a repeat add up, or be refused?
4. **A heading of `Work_Days`, `Min_Gap` or `work days` is ignored in silence** (README.md says so of misspellings). With `Min_Gap` 10, the paths are mown on April 6 and again on April 12.
5. **`--only` hides the warning about the crew's own completion, if its site is misspelled** (NOTES.md says so). Log `Meadw,Paths,2027-02-28` for an `after_done` rule, and `--only Meadow` sends the crew back the next day with no warning. `--sites` doesn't catch it. A closure's misspelled site is shown to every crew, so should this be too?
6. **With `min_gap` equal to the interval, being a day late drops the next visit** (README.md gives the rule). With a gap of 14, and March 1's mowing done on March 2, March 15 is printed nowhere, and the next visit is 27 days later.
7. **Two extra columns with the same heading, such as `note,note`, are refused,** though README.md says that other columns are ignored. The message is clear.
8. **Case matters for the Turkish dotless i:** a closure at `IŞIK` misses a rule at `Işık`, with the same warning as in the bug above.

## 2027-01-06, at e478e2d
I looked where the review above didn't, and found one small bug, in the library. The command gave no date that the rules forbid. The bug above is still there, and an em dash typed as `--`, or `«Au»` for `"Au"`, misses a closure in the same way.

### What I tried
- Following the calendar: 60 estates, planned again on each of 241 days from the growing log. In half, the crew missed jobs and new closures came in. All 5,516 visits made kept to their closures, working days and gaps, and with nothing missed they were the first day's calendar. A release build gave the same output on every twentieth day.
- 15,000 damaged copies of the demo's files. Nothing panicked, and each refusal named a file. Also other ways of writing dates, numbers, headings and options, and wide, right-to-left and control characters in names.
- Slow, non-blocking and closed outputs, and a limit on file size. No line was lost with an exit code of 0.
- The library called directly, and released in a new project without proofs/.
- Size, for 1,000 rules: 2 s for 50 years, 1 s with a million completions, and 18 s for 20 years with 736,000 one-day closures.

The cases below use the same files and dates as above, unless they say otherwise.

### Bug: `schedule.plan` counts a completion dated after today, and loses the visits up to it
- **Input:** `plan(rule, last_done, [], today, through)`, for the rule above with its season left out, where `today` is 2027-03-01, `through` is 2027-04-15 and `last_done` is 2027-04-01, as a slip in a log would give.
- **Right answer:** visits on March 1, 15 and 29 and April 12, as `Records.calendar` gives for that completion. NOTES.md says that one "dated after today is ignored". README.md says of "every schedule from `plan`" that the latest completion is the "last one up to today", and that each due date it doesn't settle is in a visit or waiting.
- **What it did:** it returned only April 12, with nothing waiting and no failure. The command isn't affected.

### For the owner to decide
These are numbered on from the list above. Each exits with 0 and gives no warning.

9. **Two ditto marks in a notes column hide a closure, even with `--sites`.** With the closures below, typed by hand, Meadow is mown on March 15 and 29. It's valid CSV, in which the last row is part of the first one's note. One such mark alone is refused. Should a cell with a line break get a warning?

       site,bars,first,last,note
       Meadow,all,2026-03-10,2026-04-05,"
       Meadow,all,2027-03-10,2027-04-05,"

10. **Work that is held over to next season lands in nesting time, unless next year's closure is already in the file** (NOTES.md says that closures don't repeat). Take a yearly hay cut from 2027-06-01, with the season `05-01..07-31`, and closures from April 1 to August 15 in 2027 and 2028. A plan through 2029 cuts on 2029-05-01. If the closure comes every year, the job can never be done, and nothing says so.
11. **With `min_gap` equal to the interval, working days alone can drop whole years of visits** (README.md gives the rule). Unlike in 6, nobody is late. A fixed `1 year` inspection from Saturday 2028-03-04, with `Mon..Fri` and a gap of 365, is first made on 2030-03-04. Fixed mowing every `8 days` from 2027-03-01, with `Mon` and a gap of 8, is done every 56 days, though every 14 would keep the gap.
12. **`--from` hides overdue work** (README.md says that it hides earlier visits). A yearly inspection that was due on 2026-06-01 and never done is planned for today, so `--from 2027-03-02` prints just `No visits.` Someone who only ever prints next week's sheet will never see it.
13. **A slip in a fixed rule's season or first year can empty its calendar without the four-year warning.** `01-03..01-10`, meant as 1 March to 1 October, gives `No visits.` for the rest of 2027, since a later date falls in that week of January. So does a `first` of 2072-03-01.
14. **A `site` column in the days-off file is ignored** (README.md says so of other columns). `Pond,2027-03-01,2027-03-05` also puts off Meadow's visit, and the closures file, given as `--days-off`, shuts every site.
15. **A library user who writes rules to CSV loses `work_days` and `min_gap`.** `write_record` leaves both out, so `Mon..Fri` and 5 come back as every day and 1. README.md mentions only the reading.
16. **A line break or a tab in a name prints as `�`.** A spreadsheet cell with `North` and `Meadow` on two lines matches `North Meadow`, but the crew's sheet says `North�Meadow`, and `--only` refuses that spelling.
