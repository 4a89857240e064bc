#!/bin/sh
# Runs the built program, $PROGRAM, on large logs. It starts in an empty folder.
set -eu

expect_count() {
  found=$(grep -c -- "$2" report || true)
  [ "$found" = "$1" ] || { echo "expected $1 lines with '$2', but found $found"; exit 1; }
}

# Thirty wells, read every hour for five years: 1.3 million rows, through a pipe. Each is wet from
# May 1 to 14. In a third of them one hour of May 7 is dry, and in another third that day is lost.
awk 'BEGIN {
  print "site,date,depth"
  split("31 28 31 30 31 30 31 31 30 31 30 31", month_length)
  for (year = 2019; year <= 2023; year++)
    for (month = 1; month <= 12; month++)
      for (day = 1; day <= month_length[month]; day++)
        for (hour = 0; hour < 24; hour++)
          for (well = 0; well < 30; well++) {
            depth = (month == 5 && day <= 14) ? 12.5 : 61.25
            if (month == 5 && day == 7 && well % 3 == 1 && hour == 15) depth = 30.1
            if (month == 5 && day == 7 && well % 3 == 2) depth = ""
            printf "well %d,%d-%02d-%02d %02d:00,%s\n", well, year, month, day, hour, depth
          }
}' | tee hourly.csv | "$PROGRAM" --start 04-15 --end 10-15 --depth 30 --days 14 - > report
expect_count 50 ': met$'
expect_count 50 ': failed$'
expect_count 50 ': undetermined$'
expect_count 50 'Gap that matters  *20..-05-07 (1 day)$'

# The same wells over seven years, of which the first and the last have no rows.
three_of_seven='--start 04-15 --end 10-15 --depth 30 --days 14 --year 2018..2024 --years-met 3'
"$PROGRAM" $three_of_seven hourly.csv > report
expect_count 10 'overall: met$'
expect_count 10 'overall: failed$'
expect_count 10 'overall: undetermined$'
expect_count 50 '(needs 1 missing day wet)$'
expect_count 20 '(needs 14 missing days wet)$'
"$PROGRAM" $three_of_seven --table hourly.csv > report
expect_count 10 ',met,14,undetermined,0,5,met$'
expect_count 10 ',failed,7,undetermined,0,0,failed$'
expect_count 10 ',undetermined,7,undetermined,0,0,undetermined$'

# By the mean, that one dry hour doesn't end a run, but the lost day is still missing.
"$PROGRAM" $three_of_seven --daily-mean --table hourly.csv > report
expect_count 20 ',met,14,undetermined,0,5,met$'
expect_count 10 ',undetermined,7,undetermined,0,0,undetermined$'

# Two wells, each with half a million readings on one day that cancel out. The least depth that can
# be written then tips the balance for one of them.
awk 'BEGIN {
  print "site,date,depth\ntipped,2024-05-01,5e-324"
  split("6998.9 0.1 0.2 -0.3 -6998.9", depths)
  for (row = 0; row < 500000; row++)
    printf "level,2024-05-01,%s\ntipped,2024-05-01,%s\n", depths[row % 5 + 1], depths[row % 5 + 1]
}' | "$PROGRAM" --start 05-01 --end 05-01 --depth 0 --days 1 --daily-mean - > report
expect_count 1 '^level, 2024: met$'
expect_count 1 '^tipped, 2024: failed$'

# The widest span of years, with the longest season, and nearly every day missing.
printf 'site,date,depth\nA,0001-01-01,1\nA,9998-12-31,1\n' > wide.csv
"$PROGRAM" --start 07-01 --end 06-30 --depth 30 --days 365 wide.csv > report
expect_count 9999 ': undetermined$'
expect_count 1 'Season  *9998-07-01 to 9999-06-30 (365 days)$'

# Every year that can be chosen. A run of half the season has the most places to be.
all_years='--start 07-01 --end 06-30 --depth 30 --days 183 --year 0..9998 --years-met 9999'
"$PROGRAM" $all_years wide.csv > report
expect_count 1 '^Overall: met in at least 9999 of 9999 years$'
expect_count 1 'Still needed  *9999 years$'
expect_count 2 '(needs 182 missing days wet)$'
expect_count 9997 '(needs 183 missing days wet)$'
"$PROGRAM" $all_years --table wide.csv > report
expect_count 1 '^site,0-1,0-1 run,.*,9998-9999,9998-9999 run,years met,overall$'
expect_count 1 '^A,undetermined,1\(,undetermined,0\)*,undetermined,1,0,undetermined$'
