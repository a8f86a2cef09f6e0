# Notes

## Rules that must always hold
1. Every visit is on an allowed day for its task: one that is in season, among its working days, not a day off and not inside a closure that applies to it, even when closures overlap or run back to back.
2. Work waits no longer than it must: it is done on the first allowed day from its due date on, and not before today. But if that is fewer than `min_gap` days before the visit that a fixed rule's next date would get, it joins that visit, which may join its own next in turn.
3. No due date is lost or counted twice. Each that no completion has settled is in one visit, which records the dates it replaces, or is listed as still waiting. Whatever `--from` is, each overdue date of a chosen site is printed.
4. No visit is fewer than `min_gap` days after the task's previous visit, or after its latest completion up to today, so a task never has two visits on one day. What was missed merges into one visit, which is also the regular visit if one falls on reopening day.
5. Deferral never shifts a fixed rule's later dates, and a regular visit never moves.
6. A rule that counts from the last visit is next due one interval after the job was done, so finishing late shifts what follows.
7. The calendar is steady. A later `--through` changes no visit already shown. If a visit is recorded as done on its day, a plan from that day has the same later visits for that task.
8. A closure whose site matches no rule is never ignored in silence. Every crew is warned of it, whichever sites `--only` chooses, and even if `--sites` lists that site.
9. A fixed rule is warned of if and only if its first date on or after today is out of season, and so are all of its dates in the 1,461 days after that one. With `--only`, its site must also be chosen. Working days, days off and `min_gap` make no difference to this warning or any other.
10. With a list of sites, a calendar is printed only if the site of every rule and closure is on it. A list that has them all changes nothing in the calendar or the warnings.
11. With `--only`, a chosen site has exactly the visits and waiting dates that it has in the whole calendar, and no other site's are printed. Without it, every site's are. The files are checked whole, whichever sites are chosen.
12. A calendar is printed only if every row of every file that is used was read as a row of its own. So a file with a line break in any cell is refused.

## Other rules that a user would notice
- An `after_done` rule misses one date in a closure, however long, since its next date only exists once the job is done.
- Once an `after_done` job has been done, its `first` date no longer matters.
- A fixed rule with no completions is overdue for all of its dates since `first`.
- Future visits are planned as if each is made on its day.
- Unless its rule has `work_days` or a `min_gap`, a deferred visit can fall on any day of the week, and as close as a day to the next regular visit.
- In a month that is too short, a monthly or yearly date is the month's last day. A fixed rule then returns to its own day.
- A completion counts even if its day isn't an allowed one.
- If a warning can't be written, no calendar is printed.
- The warnings about rules with no date in season come last, one for each such rule, in the rules' order. Closures, completions, `--from` and `--through` make no difference to them, and an `after_done` rule never gets one.
- A rule has no dates after the year 9999, so one with none left before then gets no such warning.
- Of several kinds of fault, only the first is reported. The dates come first, then each file in turn (rules, done, closures, days off and sites), then unlisted sites, two rules for one task, and the `--only` names.
- Unlisted sites are named one to a line, as their file first spells them: the rules' first, and then the closures'. No warnings are printed with them.
- Each `--only` name that no rule is at gets one line, as it was first typed, and in the options' order. Being in the list of sites, a closure or a completion isn't enough. No warnings are printed with those lines.
- A closure that bars only work which its site doesn't have gives no warning.
- Spaces at either end of a name don't count. A dash is any character that Unicode calls one, which takes in the minus signs. A name with nothing visible in it is blank.
- If any option but `--days-off` or `--only` is repeated, its last value is used, so an earlier `--sites` file isn't read.
- `--from` can't be before today, and `--through` can't be before the calendar's first day.
- A `min_gap` of 5 may also be written as `5.0` or `+5`.
- CSV columns can be in any order. A row whose cells are all empty is skipped, so in the list of sites it isn't a blank name.
