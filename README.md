# Wetland Hydroperiod Reporter

Reads monitoring-well logs, and reports whether each site stayed saturated for long enough in each
year's growing season. Missing days are never guessed.

| Verdict | Meaning |
|-|-|
| met | Recorded days alone make a long enough run. |
| failed | The site would fall short even if every missing day had been wet. |
| undetermined | It depends on the missing days. The report lists the gaps that could change the answer. |

## Running it

    stet build
    tmp/main --start 05-01 --end 05-14 --depth 30 --days 7 example/wells.csv

That prints [example/report.txt](example/report.txt), which has one site with each verdict, such as:

    Sedge Meadow, 2024: undetermined
      Season                2024-05-01 to 2024-05-14 (14 days)
      Days                  6 saturated, 4 not saturated, 4 missing
      Longest recorded run  2024-05-04 to 2024-05-06 (3 days)
      Longest possible run  2024-05-04 to 2024-05-11 (8 days)
      Gap that matters      2024-05-07 to 2024-05-08 (2 days)

The longest possible run is the one that the site would have if every missing day had been wet.

| Option | Meaning |
|-|-|
| `--start MM-DD`, `--end MM-DD` | The growing season's first and last days. It may cross New Year. |
| `--depth DEPTH` | Water at this depth or nearer the surface is saturated. Use the logs' unit. |
| `--days N` | How many saturated days in a row are required. |
| `--year YEAR` | Optional, and can be repeated. Report on this year for every site. Without it, each site gets every year from its first row to its last. |
| `--missing CODE` | Optional, and can be repeated. A number that stands for a missing reading, such as -9999. |

Name any number of logs, or `-` for standard input. The exit code is 0 for a report, whatever its
verdicts, 1 for a mistake in a log, 2 for a wrong option or a file that can't be read, and 3 if the
report couldn't be written. A mistake in a log is given with its file and line, and nothing is reported.

## The logs

A log is a CSV file in UTF-8. Its header names the columns `site`, `date` and `depth`, in any order
and any case. Other columns are ignored, and rows may come in any order.

    site,date,depth
    Oak Rise,2024-05-01,24
    Oak Rise,2024-05-02 06:30,-1.5
    Oak Rise,2024-05-03,
    Oak Rise,2024-05-04,dry

- **Depth is measured down from the ground's surface,** so standing water is negative. Convert a log
  that's measured from the top of the pipe, or that counts upward, before you use it.
- `dry` means that the well had no water, and counts as not saturated. If a well is shallower than
  `--depth`, leave such a reading blank, since it settles nothing.
- A blank depth, `NA` or `NaN` is a missing reading, just like a day with no row.
- **With several readings in one day,** the day is saturated only if all of them are. Missing ones
  are left out, so a day is missing only when it has no reading at all.

## What's proved, and what's tested

Proved for every input, from the point where a row has been read:
- A season is "met" exactly when its recorded days hold a long enough run, and "failed" exactly when
  no such run is possible. Filling in missing days never overturns either, and a season with no
  missing day is never undetermined.
- A season is judged on exactly its own dates, one day after another. Nothing recorded outside them
  changes its verdict.
- The gaps found for an undetermined season are exactly those with a day that could decide it.
- The runs found are the longest that there are.
- A reading is saturated exactly when its depth is within the limit. A day counts as the rule for
  several readings says, whatever their order, and a reading changes no other day.

Only tested: reading the options and the logs, filing each row under its site, choosing the years,
and the report's text, including the dates that it prints. Verdicts and gaps are also compared with
a brute-force model for every season of up to seven days, and a script runs the built program on
1.3 million rows.
