# Reviews

## 2027-01-06, at b39b03b
I found one small bug, in matching names, and no wrong date for names that match.

### What I tried
- 4,000 random estates (about 85,000 visits) against a model of my own, written from README.md and NOTES.md. They had overlapping and back-to-back closures, month ends, winter seasons, working days, gaps, days off, `--from` and `--only`. Every visit, waiting date and count of warnings agreed.
- Files that are empty, headerless, cut short, joined end to end, piped or linked. Odd dates, names and time zones, the largest intervals, the year 9999, and output that can't be written. Nothing panicked.
- Size: a year takes 8 s for 50,000 rules that were first due in 2000, and 5 s for one site with 5,000 rules and 5,000 closures.
- The README's three commands, and the library copied into a new project. They work as it says.

The cases below use these files unless they say otherwise, with an empty log of completions and `--today 2027-03-01 --through 2027-04-15`:

    site,task,work,repeat,interval,first,season
    Meadow,Paths,mowing,fixed,2 weeks,2027-03-01,03-01..10-31

    site,bars,first,last
    Meadow,all,2027-03-10,2027-04-05

### Bug: some ways of typing a quote make a different site, so its closure is missed
- **Input:** the rule's site is `“Au”` and the closure's is `„Au“`, as a German word processor types it. Or the rule's is `St John's` and the closure's is `St John´s`, ``St John`s`` or `St John′s`.
- **Right answer:** no mowing from March 10 to April 5, as with `St John’s`. NOTES.md says that names match regardless of "how an accent, a quote or a dash was typed".
- **What it did:** it printed mowing on March 15 and 29, and exited with 0. It did warn that the closure's site has no rule, and `--sites` refuses the files, which is why this is small.

### For the owner to decide
Each of these could be deliberate, but could hurt a user. Those that can put mowing in nesting time come first.

1. **Without `--sites`, a misspelled rule escapes its closure in silence** (README.md says so). Add a rule at `Medow`, and it's mown on March 15 and 29. With `--only Meadow`, it's missing from the crew's sheet, again with no warning.
2. **A closure that bars nothing gives no warning** (NOTES.md says so). With `inspection` typed for `mowing`, or with last year's dates, Meadow is mown on March 15 and 29.
3. **A second `--days-off` silently replaces the first.** With March 1 to 2 in a.csv, `--days-off a.csv --days-off b.csv` prints a visit on March 1, and exits with 0. The first file needn't even exist. Someone with public and company holidays in two files may well try this, now that `--only` adds up. Should a repeat add up, or be refused?
4. **A heading of `Work_Days`, `Min_Gap` or `work days` is ignored in silence** (README.md says so of misspellings). With `Min_Gap` 10, the paths are mown on April 6 and again on April 12.
5. **`--only` hides the warning about the crew's own completion, if its site is misspelled** (NOTES.md says so). Log `Meadw,Paths,2027-02-28` for an `after_done` rule, and `--only Meadow` sends the crew back the next day with no warning. `--sites` doesn't catch it. A closure's misspelled site is shown to every crew, so should this be too?
6. **With `min_gap` equal to the interval, being a day late drops the next visit** (README.md gives the rule). With a gap of 14, and March 1's mowing done on March 2, March 15 is printed nowhere, and the next visit is 27 days later.
7. **Two extra columns with the same heading, such as `note,note`, are refused,** though README.md says that other columns are ignored. The message is clear.
8. **Case matters for the Turkish dotless i:** a closure at `IŞIK` misses a rule at `Işık`, with the same warning as in the bug above.
