#!/bin/sh
# A report that can't be written ends the built program, $PROGRAM, with exit code 3. The simulated
# machine's standard output never fills up, so this needs the real one.
set -eu

if [ ! -c /dev/full ]; then
  echo "this machine has no device that's always full" > "$SKIP_FILE"
  exit 0
fi

expect_lost() {
  code=0
  "$PROGRAM" --start 05-01 --end 05-03 --depth 30 --days 3 "$@" > /dev/full 2> message || code=$?
  [ "$code" = 3 ] || { echo "$*: expected exit code 3, but got $code"; exit 1; }
  echo 'hydroperiod: the report is incomplete: "standard output": the disk is full' | diff - message
}

# A short report is only written at the end, and a long one while there's still more to come.
printf 'site,date,depth\nA,2024-05-01,1\n' > short.csv
printf 'site,date,depth\nA,0001-05-01,1\nA,2024-05-01,1\nB,2024-05-01,1\n' > long.csv
expect_lost short.csv
expect_lost long.csv
expect_lost --table short.csv
expect_lost --table long.csv
expect_lost --daily-mean short.csv
