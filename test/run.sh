#!/bin/sh
# Runs the built program, $PROGRAM, on real files. It starts in an empty folder.
set -eu

cat > rules.csv <<END
site,task,work,repeat,interval,first,season
Meadow,Paths,mowing,fixed,2 weeks,2027-03-01,03-01..10-31
END
cat > done.csv <<END
site,task,date
Meadow,Paths,2027-03-01
END
cat > closures.csv <<END
site,bars,first,last
Meadow,mowing,2027-03-10,2027-03-20
Meadow,all,2027-03-21,2027-03-31
END
cat > expected <<END
Thu 2027-04-01  Meadow  Paths  mowing  replaces 2027-03-15, 2027-03-29
Mon 2027-04-12  Meadow  Paths  mowing
END

"$PROGRAM" rules.csv done.csv closures.csv --today 2027-03-02 --through 2027-04-20 > out
diff expected out

# A list of sites changes nothing if it has every site, and otherwise stops the calendar.
printf 'site\nMeadow\n' > sites.csv
"$PROGRAM" rules.csv done.csv closures.csv --sites sites.csv --today 2027-03-02 \
  --through 2027-04-20 > out
diff expected out

sed s/Meadow/Medow/ rules.csv > mistyped.csv
code=0
"$PROGRAM" mistyped.csv done.csv closures.csv --sites sites.csv --today 2027-03-02 \
  --through 2027-04-20 > out 2> err || code=$?
[ "$code" = 2 ]
[ ! -s out ]
[ "$(cat err)" = "seasonal: mistyped.csv: Medow isn't in the list of sites" ]

# With no --today, the program reads the real clock and time zone.
printf 'site,task,work,repeat,interval,first,season\nA,B,mowing,fixed,1 day,2020-01-01,all year\n' \
  > daily.csv
head -n 1 done.csv > nothing-done.csv
head -n 1 closures.csv > nothing-closed.csv
before=$(date +%F)
"$PROGRAM" daily.csv nothing-done.csv nothing-closed.csv --through 2200-01-01 > out
head -n 1 out | grep -qE "^... ($before|$(date +%F)) "

code=0
"$PROGRAM" rules.csv done.csv missing.csv --today 2027-03-02 --through 2027-04-20 > out 2> err \
  || code=$?
[ "$code" = 2 ]
[ ! -s out ]
grep -qF 'missing.csv: no such file or folder' err

# A calendar that couldn't be written mustn't look like a success.
if [ -c /dev/full ]; then
  code=0
  "$PROGRAM" rules.csv done.csv closures.csv --today 2027-03-02 --through 2027-04-20 \
    > /dev/full 2> err || code=$?
  [ "$code" = 3 ]
  grep -qF 'the output is incomplete' err
fi

# Nor must one whose warning was lost, since it mows inside the misspelled closure.
if [ -c /dev/full ]; then
  sed s/Meadow/Medow/ closures.csv > misspelled.csv
  code=0
  "$PROGRAM" rules.csv done.csv misspelled.csv --today 2027-03-02 --through 2027-04-20 \
    > out 2> /dev/full || code=$?
  [ "$code" = 3 ]
  [ ! -s out ]
fi
