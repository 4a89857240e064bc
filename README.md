# Wetland Hydroperiod Reporter

Reads monitoring-well logs, and reports whether each site stayed saturated for long enough in each
year's growing season. Missing days are never guessed.

| Verdict | Meaning |
|-|-|
| met | Recorded days alone make a long enough run. |
| failed | The site would fall short even if every missing day had been wet. |
| undetermined | It depends on the missing days. The report lists the gaps that could change the answer. |

## Running it

    stet build
    tmp/main --start 05-01 --end 05-14 --depth 30 --days 7 example/wells.csv

That prints [example/report.txt](example/report.txt), which has one site with each verdict, such as:

    Sedge Meadow, 2024: undetermined
      Season                2024-05-01 to 2024-05-14 (14 days)
      Days                  6 saturated, 4 not saturated, 4 missing
      Longest recorded run  2024-05-04 to 2024-05-06 (3 days)
      Longest possible run  2024-05-04 to 2024-05-11 (8 days)
      Gap that matters      2024-05-07 to 2024-05-08 (2 days)

The longest possible run is the one that the site would have if every missing day had been wet. A run
never continues into the next season, even when seasons are whole years.

| Option | Meaning |
|-|-|
| `--start MM-DD`, `--end MM-DD` | The growing season's first and last days. It may cross New Year. |
| `--depth DEPTH` | Water at this depth or nearer the surface is saturated. Use the logs' unit. |
| `--days N` | How many saturated days in a row are required. |
| `--daily-mean` | Optional. Judge each day by the mean of its readings, so that they needn't all be saturated. Overlapping downloads count twice in a mean. |
| `--year YEAR` | Optional, and can be repeated. Report on this year for every site, or on a range such as `2015..2024`, with both ends included. A year that's named twice counts once. Without it, each site gets every year from its first row to its last. |
| `--years-met K` | Optional, and needs `--year`. Also judge each site overall: it must meet K of the chosen years, which needn't be consecutive. |
| `--table` | Optional. Print CSV in place of the report, with a row for each site. |
| `--missing CODE` | Optional, and can be repeated. A number that stands for a missing reading, such as -9999. |

Name any number of logs, or `-` for standard input. The exit code is 0 for a report, whatever its
verdicts, 1 for a mistake in a log, 2 for a wrong option or a file that can't be read, and 3 if the
report couldn't be written, or 141 if its reader closed the pipe. A mistake in a log is given with its
file and line, and nothing is reported.

A file counts once, however often it's named, whether by the same path, another path, a symbolic link
or a hard link. A copy is another log. Standard input and pipes are read each time they're named.

## The daily mean

The water table dips each afternoon, so with an hourly logger one deep reading can end a run. With
`--daily-mean`, a day is saturated when the mean of the site's depths for that date is `--depth` or
less, and the report's heading says so. The table has no heading, so keep a note of which rule you used.

- The mean isn't rounded. With a limit of 12, readings of 10 and 14 make a saturated day, and 12 and
  12.008 don't.
- Every reading weighs the same, whatever its time and whichever log has it. Standing water counts as
  the negative number that it is.
- **Overlapping downloads count twice in a mean,** as does any reading that's listed twice. That can
  change a verdict, and isn't noticed, so remove the overlap first.
- **Wells that share a name are averaged together,** so give each its own name to judge them apart.
- Missing readings are left out, and a day with none left is missing.
- `dry` has no depth to average, so a day with a `dry` reading is not saturated, whatever else it has.

## Several years

With `--year 2020..2024 --years-met 3`, each site's years are followed by an overall verdict. It's met
if at least three years are met, failed if the met and undetermined years together are fewer than
three, and otherwise undetermined. A year with no rows has every day missing, and isn't taken for dry.

    Oak Rise, overall: undetermined
      Years                 2 met, 1 failed, 2 undetermined
      Still needed          1 year
      Year that matters     2023 (needs 1 missing day wet)
      Year that matters     2021 (needs 4 missing days wet)

Each undetermined year is listed with the fewest of its missing days that would have to have been wet
for it to be met, so the first is the nearest to being met. Its gaps are in its own section.

`--table` prints the same verdicts as CSV, with the days in each year's longest recorded run:

    site,2023,2023 run,2024,2024 run,years met,overall
    Oak Rise,undetermined,6,met,15,1,met

The last two columns need `--years-met`. Without `--year`, every site is judged in every year from the
earliest to the latest that any site has. Names are written as they are, so have a spreadsheet import
that column as text if one could pass for a formula or a date.

## The logs

A log is a CSV file in UTF-8. Its header names the columns `site`, `date` and `depth`, in any order
and any case. Other columns are ignored, and rows may come in any order.

    site,date,depth
    Oak Rise,2024-05-01,24
    Oak Rise,2024-05-02 06:30,-1.5
    Oak Rise,2024-05-03,
    Oak Rise,2024-05-04,dry

- **Depth is measured down from the ground's surface,** so standing water is negative. Convert a log
  that's measured from the top of the pipe, or that counts upward, before you use it. **Blank its
  codes for no reading first,** since a converted code can pass for a depth, even with `--missing`.
- **Times should be local, not UTC.** A reading belongs to the date that's written.
- `dry` means that the well had no water, and counts as not saturated. If a well is shallower than
  `--depth`, leave such a reading blank, since it settles nothing.
- A blank depth, `NA` or `NaN` is a missing reading, just like a day with no row.
- **Name your logger's code for no reading with `--missing`.** One that no shallow well could
  measure, such as -9999, is refused until you do, but a small one such as -99 passes for a depth.
- **With several readings in one day,** the day is saturated only if all of them are, unless you
  pass `--daily-mean`. Missing ones are left out, so a day is missing only when it has no reading at all.
- **No cell may hold a line break** (a line feed or a carriage return), even in quotes, in the header
  or in a column that's ignored. Nothing can tell such a note from rows lost between two stray quotes,
  so the log is refused. Put each note on one line. Lines may end in LF or CRLF.
- **Every log needs a row after its header,** so a download that came out empty is refused by name.
  Blank lines and lines of commas aren't rows, but a row with a missing reading is one.
- Spaces, zero-width joiners and non-joiners (U+200D, U+200C) at either end of a site's name are
  ignored. Inside a name they're kept, and other unseen characters can still split a site in two.

These mistakes in a log can pass unnoticed, and each can give a wrong verdict:
- **A log that's cut off inside its last depth** is read as it stands, so 45 may become 4 and make a
  "met". A cut can shorten a site's name too, from `W12` to `W1`. Check the last line of a log whose
  download or copy was interrupted.
- **A mistyped year,** such as 2042 for 2024, takes the row out of its season.
- **A decimal comma,** as in `12,9` for 12.9, is read as 12 if the row is otherwise a cell short.
- **Names that differ only in case,** such as `Marsh` and `marsh`, are two sites, and each is judged
  without the other's rows. Look for such twins in the report.

## What's proved, and what's tested

These are proved for every input. They speak of runs that finish, so they don't rule out a crash or
running out of memory.

**Reading the logs**
- Every log that's named is read, and names that were found to lead to one file are read just once
  between them. Finding which file a name leads to is only tested.
- Once a line is found to be bad, or a log can't be read, nothing is reported. Each line after the
  header is either kept as a row or refused, unless it has only blank cells. The mistakes above still
  aren't noticed.
- No line is ever taken for part of another row, and nothing is reported if a log has no row.
- A row's site, date and depth come from the columns with those names. A reading is missing only if
  its cell is blank, `NA`, `NaN` or a `--missing` code, and no such code is ever taken for a depth.
  Nor is -999, with or without a fraction, or any number from 6999 up or from -6999 down.
- Every row that's read is kept under its own site and date, and no row is made up. A day is missing
  exactly when it has no reading.
- Without `--daily-mean`, a day is saturated exactly when it has readings and each is a depth of
  `--depth` or less.

**The daily mean**
- With `--daily-mean`, a day is saturated exactly when it has a depth, has no `dry`, and the unrounded
  mean of the depths that were kept is `--depth` or less. That each row goes into the mean just once,
  with the digits that were written (up to 15 significant ones), is only tested.
- The option never changes which days are missing. It never takes a saturated day away either, so it
  never costs a season a "met" or gives it a "failed". That part rests on a check as the program runs:
  it would stop if a depth were within the limit by one rule and beyond it by the other.

**The verdicts,** in terms of those rows and the calendar
- A season is "met" exactly when it has enough days in a row recorded as saturated, and "failed"
  exactly when it wouldn't even if every missing day had been wet. With no missing day, it's never
  undetermined.
- More rows for days that had no reading never overturn a "met" or a "failed".
- The order of the rows changes no verdict. Nor do blank readings, other sites' rows or rows outside
  the season. Without `--daily-mean`, nor do repeated rows.
- The gaps found for an undetermined season are exactly those with a day that could decide it. There
  is at least one, and they come whole, in order and once each.
- The runs found are the longest that there are, and the earliest if several tie.

**The overall verdict,** in the same terms
- A site is met exactly when recorded days alone meet enough of the chosen years, and failed exactly
  when it would fall short even if every missing day of each had been wet.
- More rows for days that had no reading, or for whole years of them, never overturn either.
- The years found to matter are exactly the undetermined ones, with the fewest days needed first and
  then the earliest. The days needed are the fewest missing ones that would have to have been wet for
  that year to be met, and there is at least one.

**The report and the table**
- The report is its heading and then one section for each site and year, in order. With `--years-met`,
  an overall section follows each site's years. Each section's first line has its site, its year and
  the verdict that was found.
- The years are those in the ranges of `--year`, once each, or else those from the site's first row to
  its last, which include every season in which it has a row.
- The table has its header and a row for each site, in the same order. It has every year that the
  report gives for any site, and with `--year` no other. A row's cells have the same verdicts as the
  report, and the longest recorded runs and the number of years met.
- Once the options are accepted, the exit code is 0 exactly when the whole report or table was written.

**Where the proofs stop.** These are only tested too:
- Reading the options, opening the files that they name, and splitting those into lines and cells.
- That a good line is accepted, and that a bad time of day or a carriage return in a cell is noticed.
  The proofs would hold for a reader that refused every line.
- Which spellings of a name count as one site.
- The text of the heading, how a year is named, and all of a section after its first line, including
  the counts, dates and years that it prints.
- The table's header, and joining and quoting a row's cells.
- The messages, their line numbers, and which of the exit codes 1, 2 and 3 is given.

The tests compare the whole report and the table with a plain model that has its own calendar, and
with each other, on generated logs, for seasons of up to a year and those that touch February 29 or
New Year. The daily mean is compared with the model on a short season with many readings near the
limit. Verdicts, gaps and the days needed are compared with brute force for every season of up to
seven days, and overall verdicts for every record of three two-day seasons. Fifteen kinds of bad line
are each tried among generated good ones, and stray quotes are tried with the columns in any order.
Generated notes, with and without line breaks, are tried in the header and in rows.
Each read of a log is made to fail in turn. Files are named by generated mixes of paths and links.
Scripts run the built program on 1.3 million rows, on a mean of half a million readings, on all 9,999
years, on 5,000 logs, on named pipes, and with its output on a full disk.

That `--depth`, `--days`, `--year`, `--years-met` and each row's date are in range is checked as
they're read.
