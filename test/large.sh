#!/bin/sh
# Runs the built program, $PROGRAM, on a large estate and on the longest possible calendar.
set -eu

# 10,000 sites each have 5 fortnightly tasks, 10 completions of each and 2 overlapping closures.
awk 'BEGIN {
  print "site,task,work,repeat,interval,first,season" > "rules.csv"
  print "site,task,date" > "done.csv"
  print "site,bars,first,last" > "closures.csv"
  for (site = 0; site < 10000; site++) {
    for (task = 0; task < 5; task++) {
      print "s" site ",t" task ",mowing,fixed,2 weeks,2026-03-02,03-01..10-31" > "rules.csv"
      for (month = 1; month <= 10; month++)
        printf "s%d,t%d,2026-%02d-28\n", site, task, month > "done.csv"
    }
    print "s" site ",mowing,2027-04-01,2027-06-30" > "closures.csv"
    print "s" site ",all,2027-06-01,2027-07-31" > "closures.csv"
  }
}'
"$PROGRAM" rules.csv done.csv closures.csv --today 2027-01-01 --through 2027-12-31 > out

awk '{ count[$2]++ } END { for (day in count) print day, count[day] }' out | sort > counts
for day in 03-01 03-15 03-29 08-01 08-02 08-16 08-30 09-13 09-27 10-11 10-25; do
  echo "2027-$day 50000"
done | diff - counts

# A list of all those sites changes nothing.
awk 'BEGIN { print "site"; for (site = 0; site < 10000; site++) print "S" site }' > sites.csv
"$PROGRAM" rules.csv done.csv closures.csv --sites sites.csv --today 2027-01-01 \
  --through 2027-12-31 > checked
cmp out checked

# Nor does choosing all of them. Choosing two gives their lines, in narrower columns.
"$PROGRAM" rules.csv done.csv closures.csv $(sed '1d; s/^/--only=/' sites.csv) --today 2027-01-01 \
  --through 2027-12-31 > chosen
cmp out chosen
"$PROGRAM" rules.csv done.csv closures.csv --only s99 --only s10 --today 2027-01-01 \
  --through 2027-12-31 > chosen
[ "$(wc -l < chosen)" -eq 110 ]
grep -E ' s(10|99) ' out | sed 's/    t/  t/' | cmp - chosen

# Planned from June, every task is overdue, and a sheet from October still has its catch-up.
"$PROGRAM" rules.csv done.csv closures.csv --today 2027-06-01 --from 2027-10-20 \
  --through 2027-12-31 > out
awk '{ count[$2]++ } END { for (day in count) print day, count[day] }' out | sort > counts
printf '2027-08-01 50000\n2027-10-25 50000\n' | diff - counts

# Ditto marks are found at the end of half a million completions.
sed '1s/$/,note/; 2,499999s/$/,"wet, late"/; 500000,$s/$/,"/' done.csv > dittos.csv
code=0
"$PROGRAM" rules.csv dittos.csv closures.csv --today 2027-01-01 --through 2027-12-31 > out 2> err \
  || code=$?
[ "$code" = 2 ]
[ ! -s out ]
grep -qF 'dittos.csv: a cell has a line break, on line 500000 ' err

# With an empty list, each site is named once for each file.
echo site > no-sites.csv
code=0
"$PROGRAM" rules.csv done.csv closures.csv --sites no-sites.csv --today 2027-01-01 \
  --through 2027-12-31 > out 2> err || code=$?
[ "$code" = 2 ]
[ ! -s out ]
for file in rules.csv closures.csv; do
  sed "1d; s/S\(.*\)/seasonal: $file: s\1 isn't in the list of sites/" sites.csv
done | cmp - err

# Now the crew works Tuesday to Friday, with a gap of 10 days. Of 120,001 holidays, the first of each
# month holds up no visit. The last puts off the catch-up until it has to join the next visit.
sed '1s/$/,work_days,min_gap/; 2,$s/$/,Tue..Fri,10/' rules.csv > crew.csv
awk 'BEGIN {
  print "first,last"
  for (month = 1; month <= 12; month++)
    for (year = 0; year <= 9999; year++)
      printf "%04d-%02d-01,%04d-%02d-01\n", year, month, year, month
  print "2027-08-02,2027-08-09"
}' > off.csv
"$PROGRAM" crew.csv done.csv closures.csv --days-off off.csv --today 2027-01-01 \
  --through 2027-12-31 > out

awk '{ count[$2]++ } END { for (day in count) print day, count[day] }' out | sort > counts
for day in 03-02 03-16 03-30 08-17 08-31 09-14 09-28 10-12 10-26; do
  echo "2027-$day 50000"
done | diff - counts

# Those holidays mean the same in 121 files.
awk 'NR > 1 {
  if (NR % 1000 == 2) { close(file); file = "off-" NR ".csv"; print "first,last" > file }
  print > file
}' off.csv
"$PROGRAM" crew.csv done.csv closures.csv $(printf ' --days-off=%s' off-*.csv) --today 2027-01-01 \
  --through 2027-12-31 > shared
cmp out shared

# A daily task is closed on all but the last day that a date can name, so one visit replaces the
# other 3,652,424 days.
{ head -n 1 rules.csv; echo "s,t,mowing,fixed,1 day,0000-01-01,all year"; } > daily.csv
{ head -n 1 closures.csv; echo "s,all,0000-01-01,9999-12-30"; } > forever.csv
head -n 1 done.csv > nothing-done.csv
"$PROGRAM" daily.csv nothing-done.csv forever.csv --today 0000-01-01 --through 9999-12-31 > out
[ "$(wc -l < out)" -eq 1 ]
[ "$(head -c 14 out)" = "Fri 9999-12-31" ]
[ "$(tr -cd , < out | wc -c)" -eq 3652424 ]

# With a gap of 5,000 years, a catch-up joins a visit that a closure puts off for 2,000 years.
{ head -n 1 crew.csv; echo "s,t,mowing,fixed,5000 years,0000-01-01,all year,,1825000"; } > wide.csv
{ head -n 1 closures.csv; echo "s,all,5000-01-01,6999-12-31"; } > ages.csv
"$PROGRAM" wide.csv nothing-done.csv ages.csv --today 2500-01-01 --through 9999-12-31 > out
[ "$(cat out)" = "Wed 7000-01-01  s  t  mowing  replaces 0000-01-01, 5000-01-01" ]

# 50,000 rules are next due thousands of years from now, and out of season. Each gets its warning.
{
  head -n 1 rules.csv
  awk 'BEGIN {
    for (task = 0; task < 50000; task++)
      print "s,t" task ",mowing,fixed,7000 years,2026-12-15,03-01..10-31"
  }'
} > rare.csv
head -n 1 closures.csv > nothing-closed.csv
"$PROGRAM" rare.csv nothing-done.csv nothing-closed.csv --today 2027-01-01 --through 2027-01-31 \
  > out 2> err
[ "$(cat out)" = "No visits." ]
sed '1d; s/^s,\([^,]*\),.*/seasonal: warning: \1 at s has no date in season/' rare.csv \
  | sed 's/$/ in the four years from 9026-12-15/' | cmp - err
