# Reviews

## 2027-01-06, after `--daily-mean`

**No bug found.**

### What was tried, on the built program
- 4,000 generated pairs of logs against a separate model, with exact fractions for the means and brute
  force for the gaps and the days needed. They covered both rules for a day, ties at the limit,
  February 29, New Year, ranges of years and `--years-met`. Every report and table matched.
- About 150 odd depths, dates, names, notes, encodings, line endings and options, and 864 pairs of rows
  joined by stray quotes, with the columns in every order.
- Logs that were cut short, joined end to end, named twice, linked, replaced during the run, or the
  program's own output. A folder, a closed input or output, a full disk, and 5,000 logs at once.
- Five million rows, 200,000 sites, 400,000 columns and a depth of a million digits, each in 4 s or
  less. A year mistyped as 0204 made a table of 500 sites take 12 s.

### For the owner to decide
These are mostly known gaps, and each was seen. Unless it says otherwise, an example is run with
`--start 05-01 --end 05-01 --depth 12 --days 1`, and its readings are for 2024-05-01.

The first seven give a wrong or doubtful verdict with no warning.

1. **Should a small code such as -99 be refused too?** It does more harm in a mean. Readings of 40, 40
   and -99 are "failed" by the usual rule, but "met" with `--daily-mean`, since the one code outweighs
   the real readings. With `--missing -99` they're "failed" again. Alone, -99 is "met" by either rule.
2. **Should a log with no final line break get a warning?** A last depth of 45 that's cut to 4 turns
   "failed" into "met". The same goes for a name, which README.md and NOTES.md don't mention: under the
   header `date,depth,site`, a last row `2024-05-01,5,W12` that's cut to `W1` turns the site W1 from
   "undetermined" into "met".
3. **Should one file that's named twice be refused with `--daily-mean`?** If a.csv has 10 and b.csv has
   15, `a.csv b.csv` is "failed" and `a.csv a.csv b.csv` is "met". A link to a.csv does the same. The
   ticket asks that repeats count twice, but two overlapping wildcards are enough to cause this.
4. **Should a day need some number of readings?** 5 at 00:00 and a blank at 15:00 is "met", and it
   becomes "failed" if the blank turns out to be 40. With `--daily-mean`, 14 alone is "failed", and a
   late 10 makes it "met". The report doesn't show that a day was only partly recorded.
5. **Should names that are nearly the same get a warning?** `Marsh` at 5 and `marsh` at 40 give Marsh a
   "met", where one site would fail. So does a doubled space inside a name. So does a zero-width joiner
   or non-joiner (U+200D, U+200C) at a name's end, and then the two sites print exactly alike.
6. **Should notes of several lines be allowed at all?** They let stray quotes hide a row, and it takes
   just one lost comma, since that makes both the bad date and the missing cell. Under the header
   `site,date,depth,note`, the lines `A,2024-05-01,5,"` and `A2024-05-01,40,"` are "met", and the 40 is
   lost. Meanwhile a true note whose second line is `Saw frogs, newts, cattail, sedge` stops the whole
   report, with a message about stray quotes.
7. **Should `dry` fail a day when the well is shallower than `--depth`?** It does, though the water may
   have been within the limit. The program isn't told how deep a well is.
8. **Should the table say which rule made it?** The same log gives "met" or "failed" in tables of the
   same form, with and without `--daily-mean`.

Also seen, and not worth a question: 12.00000000000000001 counts as 12, and a site called `=1+1` goes
into the table unaltered, as the owner has ruled.

## 2027-01-06, a second review, where the first didn't look

**No bug found.** Question 9 comes nearest, since the gap is wider than README.md and NOTES.md say.

### What was tried, on the built program
- 30,000 logs with one to three bytes damaged. Each was refused with a line number, or gave the same
  table as a separate CSV reader. Also 2,400 pairs of short lines with good dates, joined by stray quotes.
- 400,000 means of neighboring floats and 17-digit ties, against exact fractions. All matched, and the
  check that could stop the program never did.
- 144,683 Unicode characters in names, composed and decomposed, through the table and back. 81 seasons
  that start or end near February 29 or New Year, around 1900, 2000 and 2100. Rows at the 1 MiB limit.
- Input that came a byte at a time, from a named pipe, a terminal or a connection that was reset. Slow
  and non-blocking output, a file size limit one byte short, signals, and few file descriptors. No run
  that was cut short ended with 0.
- Odd file names, `-` twice, and about 60 ways to misspell an option or its value.
- 1,000 sites over 30 years (8.8 million days) took 8 s and 0.9 GB, or 13 s and 1.9 GB with
  `--daily-mean`. An unclosed quote before 1.5 million rows was refused at once, at its own line.

### For the owner to decide
Each was seen, and gave no warning. The examples are run as in the first review.

9. **Should stray quotes be noticed when the dates are good?** README.md and NOTES.md say that it takes
   both a bad date and a cell too few, but two cells too few can do. Under the header
   `date,note,site,depth`, the lines `2024-05-01,"` and `2024-05-02,",A,5` put May 2's reading on May 1,
   which is then "met". It's valid CSV, and NOTES.md's exact rule for refusing a cell lets it through.
   See question 6.
10. **Should a depth far above the ground be refused?** README.md says to convert a log that's measured
    from the top of the pipe, but not to blank its codes first. Taking 30 off -999 makes -1029, which is
    "met" even with `--missing -999`. So is -9999 turned from centimeters to inches (-3936.6), and -99.9
    exported from a 32-bit float (-99.9000015258789), each with its code named.
11. **Should a log that's nearly all negative get a warning?** One that counts upward is wet throughout:
    water 45 below the ground, written as -45, is "met". README.md warns of it, but the program only
    notices a negative `--depth`.
12. **Should a date in the future be refused?** Readings of 5 and 40 fail, but if the 40's year is
    mistyped as 2042, they're "met", and with `--year 2024` nothing shows that the row was there.
13. **Should times in UTC get a warning?** 5 at `05:00:00-07:00` and 40 at `17:30:00-07:00` are "failed".
    The same moments written in UTC are "met", since the afternoon's dip moves to May 2.
14. **Should wells that share a name be averaged together?** Under `site,well,date,depth`, one well at 2
    and another at 20 are "failed", but "met" with `--daily-mean`. Only NOTES.md says that they're one site.
15. **Should a row that leaves off its last comma be able to hide a split number?** Under
    `site,date,depth,note`, the row `A,2024-05-01,12,9` (for 12.9) is "met", and so is
    `A,2024-05-01,1,250`. It can't be told from a note of 9 or 250. With the last comma, it's refused.
16. **Should a run cross New Year when the season is the whole year?** With `--start 01-01 --end 12-31
    --days 14`, a site that's wet only from December 25 to January 7 fails both years.
17. **Should options that no site could meet be refused?** `--days 14` in a season of ten days fails
    every site, as NOTES.md says. The report shows the season's length, but the table doesn't.
18. **Should a log with only a header get a warning, when it's one of several?** It's passed over, so a
    well whose download came out empty is absent from the report, where it might be "undetermined".

## The owner's answers

The ticket "Four ways that the logs are misread without a word" changed the program for questions 3, 6,
9 and 18, and for the joiners in question 5. The rest are settled as the program stands.
