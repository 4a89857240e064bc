#!/bin/sh
# Names logs more than once to the built program, $PROGRAM, with real links, pipes and thousands of
# files. It starts in an empty folder.
set -eu

log_of() { printf 'site,date,depth\nA,2024-05-01,%s\n' "$1"; }

expect_verdict() {
  wanted=$1
  shift
  timeout 60 "$PROGRAM" --start 05-01 --end 05-01 --depth 12 --days 1 --daily-mean "$@" > report
  grep -qx "A, 2024: $wanted" report || { echo "$1 $2 ...: expected $wanted"; cat report; exit 1; }
}

# With b.csv, the mean fails if the 10 counts once, and is met if it counts twice.
log_of 10 > a.csv
log_of 15 > b.csv
ln -s a.csv soft.csv
ln a.csv hard.csv
expect_verdict failed a.csv soft.csv b.csv hard.csv "$PWD/a.csv"
expect_verdict met a.csv - b.csv < a.csv

# A pipe is read each time it's named. The other pipe holds the second 10 back until the first has
# been read to its end.
mkfifo twice between
timeout 60 sh -c 'cat a.csv > twice; cat b.csv > between; cat a.csv > twice' &
expect_verdict met twice between twice
wait

# While the program waits for a pipe, the logs on both sides of it are saved again, as a sync does.
# The disk may then give the new c.csv the id that the old a.csv had.
rm hard.csv
log_of 13 > c.csv
timeout 60 sh -c 'exec 3> between; for log in a c; do cp $log.csv new; mv new $log.csv; done
  printf "site,date,depth\nA,2024-05-01,14\n" >&3' &
expect_verdict failed a.csv between c.csv a.csv
wait

# Five thousand logs whose mean is just too deep. The shallow half are named twice.
awk 'BEGIN {
  for (number = 0; number < 5000; number++) {
    name = (number % 2 ? "deep" : "shallow") number ".log"
    printf "site,date,depth\nA,2024-05-01,%s\n", (number % 2 ? 13 : number ? 11 : 11.5) > name
    close(name)
  }
}'
expect_verdict failed *.log ./shallow*.log
