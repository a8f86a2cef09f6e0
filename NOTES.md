# Notes

## Open questions about the spec
- **What if the site reopens after the season ends?** The spec leaves this to the builder. The work waits for the first open day of a later season, so it is neither dropped nor done out of season.
- **What about work that was due before today and isn't recorded as done?** The spec is silent. It is overdue, and is deferred and merged just like work that a closure held up.
- **How many occurrences does a rule that counts from the last visit miss in a long closure?** One. Its next date only exists once the job is done, so the deferred visit replaces a single date.
- **Is a closure's last date closed?** Yes. Both ends are closed, and the site reopens the day after.

## Rules that must always hold
1. No visit lands inside a closure that applies to it, even when closures overlap or run back to back.
2. Work waits no longer than it must: it is done on the first day, from its due date on, when the site is open and the task is in season.
3. No due date is lost or counted twice. Each is in one visit, which records the dates it replaces, or is listed as still waiting.
4. A task never has two visits on one day. What was missed merges into one visit, which is also the regular visit if one falls on reopening day.
5. A closure never shifts a fixed rule's later dates.
6. A rule that counts from the last visit is next due one interval after the job was done, so finishing late shifts what follows.
