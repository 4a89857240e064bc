# Reviews

## 2027-01-06, after `--daily-mean`

**No bug found.**

### What was tried, on the built program
- 4,000 generated pairs of logs against a separate model, with exact fractions for the means and brute
  force for the gaps and the days needed. They covered both rules for a day, ties at the limit,
  February 29, New Year, ranges of years and `--years-met`. Every report and table matched.
- About 150 odd depths, dates, names, notes, encodings, line endings and options, and 864 pairs of rows
  joined by stray quotes, with the columns in every order.
- Logs that were cut short, joined end to end, named twice, linked, replaced during the run, or the
  program's own output. A folder, a closed input or output, a full disk, and 5,000 logs at once.
- Five million rows, 200,000 sites, 400,000 columns and a depth of a million digits, each in 4 s or
  less. A year mistyped as 0204 made a table of 500 sites take 12 s.

### For the owner to decide
These are mostly known gaps, and each was seen. Unless it says otherwise, an example is run with
`--start 05-01 --end 05-01 --depth 12 --days 1`, and its readings are for 2024-05-01.

The first seven give a wrong or doubtful verdict with no warning.

1. **Should a small code such as -99 be refused too?** It does more harm in a mean. Readings of 40, 40
   and -99 are "failed" by the usual rule, but "met" with `--daily-mean`, since the one code outweighs
   the real readings. With `--missing -99` they're "failed" again. Alone, -99 is "met" by either rule.
2. **Should a log with no final line break get a warning?** A last depth of 45 that's cut to 4 turns
   "failed" into "met". The same goes for a name, which README.md and NOTES.md don't mention: under the
   header `date,depth,site`, a last row `2024-05-01,5,W12` that's cut to `W1` turns the site W1 from
   "undetermined" into "met".
3. **Should one file that's named twice be refused with `--daily-mean`?** If a.csv has 10 and b.csv has
   15, `a.csv b.csv` is "failed" and `a.csv a.csv b.csv` is "met". A link to a.csv does the same. The
   ticket asks that repeats count twice, but two overlapping wildcards are enough to cause this.
4. **Should a day need some number of readings?** 5 at 00:00 and a blank at 15:00 is "met", and it
   becomes "failed" if the blank turns out to be 40. With `--daily-mean`, 14 alone is "failed", and a
   late 10 makes it "met". The report doesn't show that a day was only partly recorded.
5. **Should names that are nearly the same get a warning?** `Marsh` at 5 and `marsh` at 40 give Marsh a
   "met", where one site would fail. So does a doubled space inside a name. So does a zero-width joiner
   or non-joiner (U+200D, U+200C) at a name's end, and then the two sites print exactly alike.
6. **Should notes of several lines be allowed at all?** They let stray quotes hide a row, and it takes
   just one lost comma, since that makes both the bad date and the missing cell. Under the header
   `site,date,depth,note`, the lines `A,2024-05-01,5,"` and `A2024-05-01,40,"` are "met", and the 40 is
   lost. Meanwhile a true note whose second line is `Saw frogs, newts, cattail, sedge` stops the whole
   report, with a message about stray quotes.
7. **Should `dry` fail a day when the well is shallower than `--depth`?** It does, though the water may
   have been within the limit. The program isn't told how deep a well is.
8. **Should the table say which rule made it?** The same log gives "met" or "failed" in tables of the
   same form, with and without `--daily-mean`.

Also seen, and not worth a question: 12.00000000000000001 counts as 12, and a site called `=1+1` goes
into the table unaltered, as the owner has ruled.
