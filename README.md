# Wetland Hydroperiod Reporter

This command is for wetland consultants who need to know whether the ground at each site stayed wet
for long enough in a year's growing season. It reads logs from monitoring wells, which record the depth
to water, and looks for unbroken runs of saturated days. It never guesses at a missing day, so each
site and year gets one of three verdicts.

| Verdict | Meaning |
|-|-|
| met | Recorded days alone make a long enough run. |
| failed | The site would fall short even if every missing day had been wet. |
| undetermined | It depends on the missing days. The report lists the gaps that could change the answer. |

## A first report

A log is a CSV file with a row for each reading. [example/wells.csv](example/wells.csv) begins like this:

    site,date,depth
    Cattail Flat,2024-05-01,-2
    Cattail Flat,2024-05-02,-1.5
    Cattail Flat,2024-05-03,0
    Cattail Flat,2024-05-04,3.5

Suppose that the season is May 1 to 14, and that the water has to be no deeper than 30, in the log's
unit, for seven days in a row. Build the program and run it from the project's top folder:

    stet build
    tmp/main --start 05-01 --end 05-14 --depth 30 --days 7 example/wells.csv

That prints [example/report.txt](example/report.txt), which has one site with each verdict. It ends
with this one:

    Sedge Meadow, 2024: undetermined
      Season                2024-05-01 to 2024-05-14 (14 days)
      Days                  6 saturated, 4 not saturated, 4 missing
      Longest recorded run  2024-05-04 to 2024-05-06 (3 days)
      Longest possible run  2024-05-04 to 2024-05-11 (8 days)
      Gap that matters      2024-05-07 to 2024-05-08 (2 days)

The longest possible run is the one that the site would have if every missing day had been wet. Here,
readings for May 7 and 8 would settle the verdict. Of equally long runs, the earliest is shown. A run
never continues into the next season, even when seasons are whole years.

Before you rely on a report from your own logs, read
[what can give a wrong verdict](#what-can-give-a-wrong-verdict).

## Options

The first four options are required, and they apply to every site and year.

| Option | Meaning |
|-|-|
| `--start MM-DD` | This is the first day of the growing season. |
| `--end MM-DD` | This is its last day. The season may cross New Year. |
| `--depth DEPTH` | Water at this depth or nearer the surface is saturated. Use the logs' unit. |
| `--days N` | This many saturated days in a row are required. |
| `--missing CODE` | Take this number, such as -9999, for a missing reading. The option can be repeated. |
| `--daily-mean` | Judge each day by [the mean of its readings](#the-daily-mean), so that they needn't all be saturated. |
| `--year YEAR` | Report on this year for every site, or on a range such as `2015..2024`, with both ends included. The option can be repeated, and a year that's named twice counts once. Without it, each site gets every year from its first row to its last. |
| `--years-met K` | Also [judge each site overall](#several-years). It must meet K of the years that `--year` chooses, so that option is needed too. |
| `--table` | Print [a table](#the-table) in place of the report. |

Name any number of logs, or `-` for standard input. A file counts once, however often it's named,
whether by the same path, another path, a symbolic link or a hard link. A copy is another log. Standard
input and pipes are read each time they're named.

| Exit code | Meaning |
|-|-|
| 0 | The report was printed, whatever its verdicts. |
| 1 | A log has a mistake. The message gives its file and line, and nothing is reported. |
| 2 | An option is wrong, or a file can't be read. |
| 3 | The report couldn't be written. |
| 141 | The report's reader closed the pipe. |

## The logs

A log is a CSV file in UTF-8, whose lines end in LF or CRLF. Its header names the columns `site`, `date`
and `depth`, in any order and any case. Other columns are ignored, and rows may come in any order.

    site,date,depth
    Oak Rise,2024-05-01,24
    Oak Rise,2024-05-02 06:30,-1.5
    Oak Rise,2024-05-03,
    Oak Rise,2024-05-04,dry

- Depth is measured down from the ground's surface, so standing water is negative.
- `dry` means that the well had no water, and counts as not saturated.
- A blank depth, `NA` or `NaN` is a missing reading, just like a day with no row.
- A number that looks like a logger's code for no reading is refused until `--missing` names it, even
  if it's a true depth in millimeters. Those numbers are -999, with or without a fraction, and any from
  6999 up or from -6999 down.
- A day with several readings is saturated only if all of them are, unless you pass `--daily-mean`.
  Missing ones are left out, so a day is missing only when it has no reading at all.
- Spaces, zero-width joiners and non-joiners (U+200D, U+200C) at either end of a site's name are ignored.
- No cell may hold a line break (a line feed or a carriage return), even in quotes, in the header or in
  a column that's ignored. Nothing can tell such a note from rows lost between two stray quotes, so the
  log is refused. Put each note on one line.
- Every log needs a row after its header, so a download that came out empty is refused by name. Blank
  lines and lines of commas are ignored and aren't rows, but a row with a missing reading is one.

### What can give a wrong verdict

The program doesn't notice any of these, so check your logs for them.

- **A log that's measured from the top of the pipe, or that counts upward,** has to be converted before
  you use it. **Blank its codes for no reading first,** since a converted code can pass for a depth,
  even with `--missing`.
- **A small code for no reading,** such as -99, -99.9 or 999, passes for a depth. Always name your
  logger's code with `--missing`.
- **Times should be local, not UTC.** A reading belongs to the date that's written, and nothing is
  converted between time zones.
- **`dry` counts as not saturated, however shallow the well is.** If a well is shallower than `--depth`,
  leave such a reading blank, since it settles nothing.
- **A day that was only partly recorded** is judged on the readings that it has, even if that's just one.
- **A log that's cut off inside its last depth** is read as it stands, since it needn't end with a line
  break. So 45 may become 4 and make a "met". A cut can shorten a site's name too, from `W12` to `W1`.
  Check the last line of a log whose download or copy was interrupted.
- **A mistyped year,** such as 2042 for 2024, takes the row out of its season.
- **A decimal comma,** as in `12,9` for 12.9, is read as 12 if the row is otherwise a cell short.
- **Names that differ only in case,** such as `Marsh` and `marsh`, are two sites, and each is judged
  without the other's rows. An extra space or a joiner inside a name splits a site in two as well, and
  so can other unseen characters. Look for such twins in the report.
- **Wells that share a name** are one site, and `--daily-mean` averages them together. Give each its own
  name to judge them apart.
- **Overlapping downloads count twice in a mean,** as does any reading that's listed twice. Remove the
  overlap before you use `--daily-mean`.

## The daily mean

The water table dips each afternoon, so one deep reading can end a run. With `--daily-mean`, a day is
saturated when the mean of the site's depths for that date is `--depth` or less. The site in
[example/dips.csv](example/dips.csv) fails without the option, but is met with it:

    tmp/main --start 05-01 --end 05-03 --depth 12 --days 3 --daily-mean example/dips.csv

The report's heading says which rule was used:

    Growing season: 05-01 to 05-03
    Saturated: depth to water of 12 or less, as the mean of the day's readings
    Required: 3 saturated days in a row

    Willow Swale, 2024: met
      Season                2024-05-01 to 2024-05-03 (3 days)
      Days                  3 saturated, 0 not saturated, 0 missing
      Longest recorded run  2024-05-01 to 2024-05-03 (3 days)

- The mean is exact, in decimal, and isn't rounded. With a limit of 12, readings of 10 and 14 make a
  saturated day, and 12 and 12.008 don't.
- Every reading weighs the same, whatever its time and whichever log has it, so **overlapping downloads
  count twice.** Standing water counts as the negative number that it is.
- Missing readings are left out, and a day with none left is missing.
- `dry` has no depth to average, so a day with a `dry` reading is not saturated, whatever else it has.

## Several years

With `--years-met`, each site's years are followed by an overall verdict. This command asks whether the
sites in [example/years.csv](example/years.csv) met two of three years, which needn't be consecutive:

    tmp/main --start 05-01 --end 05-04 --depth 12 --days 3 \
      --year 2022..2024 --years-met 2 example/years.csv

Its report ends like this:

    Sedge Meadow, overall: undetermined
      Years                 1 met, 0 failed, 2 undetermined
      Still needed          1 year
      Year that matters     2024 (needs 1 missing day wet)
      Year that matters     2022 (needs 3 missing days wet)

Here a site is met if at least two years are met, failed if the met and undetermined years together are
fewer than two, and otherwise undetermined. A year with no rows, such as this site's 2022, has every day
missing, and isn't taken for dry.

Each undetermined year is listed with the fewest of its missing days that would have to have been wet
for it to be met. The one that needs the fewest comes first, or the earlier if two tie. A year's gaps
are in its own section.

## The table

`--table` prints the same verdicts as CSV:

    tmp/main --start 05-01 --end 05-04 --depth 12 --days 3 \
      --year 2022..2024 --years-met 2 --table example/years.csv

Each site has a row, with each year's verdict and the number of days in its longest recorded run:

    site,2022,2022 run,2023,2023 run,2024,2024 run,years met,overall
    Cattail Flat,met,3,met,4,failed,1,2,met
    Sedge Meadow,undetermined,0,met,4,undetermined,1,1,undetermined

- The last two columns need `--years-met`.
- Without `--year`, every site is judged in every year from the earliest to the latest that the report
  would give for any site.
- The table doesn't say whether you used `--daily-mean`, so keep a note of that.
- Names are written as they are, so have a spreadsheet import that column as text if one could pass for
  a formula or a date.

## What's proved, and what's only tested

In short, it's proved that the verdicts follow from the readings that the program has kept. Reading the
logs is partly proved and partly only tested. Reading the options and most of the report's wording are
only tested.

### What's proved

Stet's prover has shown that the statements below hold for every input. They speak of runs that finish,
so they don't rule out a crash or running out of memory. Nor do they catch the mistakes under
[What can give a wrong verdict](#what-can-give-a-wrong-verdict).

**No log or line is passed over.**
- Every log that's named is read, and names that were found to lead to one file are read just once.
- Each line after the header is either kept as a row or refused, unless it has only blank cells. No
  line is ever taken for part of another row.
- Nothing is reported if a line is found to be bad, a log can't be read, or a log has no row.
- A row's site, date and depth come from the columns with those names. Every row is kept under its own
  site and date, and no row is made up.
- A reading is missing only if its cell is blank, `NA`, `NaN` or a `--missing` code. No such code is
  taken for a depth, and nor is a number that [looks like a code](#the-logs).

**Each day follows from its readings.**
- A day is missing exactly when it has no reading.
- Without `--daily-mean`, a day is saturated exactly when it has readings and each is a depth of
  `--depth` or less.
- With `--daily-mean`, a day is saturated exactly when it has a depth, has no `dry`, and the unrounded
  mean of the depths that were kept is `--depth` or less.
- `--daily-mean` never takes a saturated day away, so it never costs a season a "met" or gives it a
  "failed". This rests on a check as the program runs: it would stop if a depth were within the limit
  by one rule and beyond it by the other.

**Each verdict follows from the days.**
- A season is "met" exactly when it has enough days in a row recorded as saturated, and "failed"
  exactly when it wouldn't even if every missing day had been wet. With no missing day, it's never
  undetermined.
- A site is met overall exactly when recorded days alone meet enough of the chosen years, and failed
  overall exactly when it would fall short even if every missing day of each had been wet.
- More rows for days that had no reading, or for whole years of them, never overturn a "met" or a
  "failed", in a season or overall.
- The order of the rows changes no season's verdict. Nor do blank readings, other sites' rows or rows
  outside the season. Without `--daily-mean`, nor do repeated rows.

**The right runs, gaps and years are found.**
- The runs are the longest that there are, and the earliest if several tie.
- The gaps of an undetermined season are exactly those with a day that could decide it. There is at
  least one, and they come whole, in order and once each.
- The years that matter are exactly the undetermined ones, with the fewest days needed first and then
  the earliest. The days needed are the fewest missing ones that would have to have been wet for that
  year to be met, and there is at least one.

**The report and the table have every site and year.**
- The report is its heading and then one section for each site and year, in order. With `--years-met`,
  an overall section follows each site's years. Each section's first line has its site, its year and
  the verdict that was found.
- The years are those in the ranges of `--year`, once each, or else those from the site's first row to
  its last, which include every season in which it has a row.
- The table has its header and a row for each site, in the same order. It has every year that the
  report gives for any site, and with `--year` no other.
- A row's cells have the same verdicts as the report, the longest recorded runs and the number of
  years met.
- Once the options are accepted, the exit code is 0 exactly when the whole report or table was written.

The ranges of `--depth`, `--days`, `--year`, `--years-met` and each row's date are checked as they're read.

### What's only tested

No proof covers these jobs:
- reading the options, finding which file a name leads to, opening it, and splitting it into lines and
  cells
- accepting a good line, since the proofs would hold for a reader that refused every line
- noticing a bad time of day, or a carriage return in a cell
- deciding which spellings of a name count as one site
- putting each row into a mean just once, with the digits that were written (up to 15 significant ones)
- wording the heading, a year's name, and all of a section after its first line, including the counts,
  dates and years that it prints
- wording the table's header, and joining and quoting a row's cells
- giving the right message and line number, and the right one of the exit codes 1, 2 and 3

The tests try the program in these ways:
- On generated logs, the whole report and the table are compared with each other, and with a plain
  model that has its own calendar. The seasons are up to a year long, and some touch February 29 or New
  Year. The daily mean is compared on a short season with many readings near the limit.
- Verdicts, gaps and the days needed are compared with brute force for every season of up to seven
  days, and overall verdicts for every record of three two-day seasons.
- Fifteen kinds of bad line are each tried among generated good ones. Stray quotes are tried with the
  columns in any order, and generated notes, with and without line breaks, in the header and in rows.
- Each read of a log is made to fail in turn, and files are named by generated mixes of paths and links.
- Scripts run the built program on 1.3 million rows, on a mean of half a million readings, on all 9,999
  years, on 5,000 logs, on named pipes, and with its output on a full disk.

## Working on the code

These commands run the proofs and the tests:

    stet prove --thorough
    stet test --thorough --scripts

Start reading at src/main.stet. Each module's tests are beside it, those of the whole command are in
src/main.tests and src/command/, and the scripts are in test/. [NOTES.md](NOTES.md) has the rules that
must always hold, and the finer ones that this page leaves out.
