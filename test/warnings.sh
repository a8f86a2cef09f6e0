#!/bin/sh
# The built program, $PROGRAM, gives a calendar only if it has delivered all of its warnings. This
# tries each kind of warning with each way that standard error can fail.
set -eu

# Runs the program with one completion, one closure and any second rule. The exit code is in $code.
run() {
  printf 'site,task,date\n%s\n' "$1" > done.csv
  printf 'site,bars,first,last\n%s,all,2027-03-10,2027-03-20\n' "$2" > closures.csv
  { cat paths.csv; echo "${3-}"; } > rules.csv
  code=0
  "$PROGRAM" rules.csv done.csv closures.csv --today 2027-03-02 --through 2027-04-20 > out \
    || code=$?
}

try_warnings() {
  run Meadow,Paths,2027-03-01 Medow
  echo "unknown site: $code $(wc -l < out)"
  run Meadow,Path,2027-03-01 Meadow
  echo "unknown task: $code $(wc -l < out)"
  run Meadow,Paths,2027-03-03 Meadow
  echo "future date: $code $(wc -l < out)"
  run Meadow,Paths,2027-03-01 Meadow 'Meadow,Trees,inspection,fixed,1 year,2027-02-15,03-01..10-31'
  echo "out of season: $code $(wc -l < out)"
  run Meadow,Paths,2027-03-01 Meadow
  echo "no warning: $code $(wc -l < out)"
}

cat > paths.csv <<END
site,task,work,repeat,interval,first,season
Meadow,Paths,mowing,fixed,2 weeks,2027-03-01,all year
END

# Each line has the exit code and the number of visits that were printed.
cat > delivered <<END
unknown site: 0 3
unknown task: 0 4
future date: 0 4
out of season: 0 3
no warning: 0 3
END
cat > lost <<END
unknown site: 3 0
unknown task: 3 0
future date: 3 0
out of season: 3 0
no warning: 0 3
END

try_warnings 2> /dev/null | diff delivered -
try_warnings 2< paths.csv | diff lost -
try_warnings 2>&- | diff lost -
if [ -c /dev/full ]; then try_warnings 2> /dev/full | diff lost -; fi
