# Notes

## Open questions about the spec
None.

## Rules that must always hold
1. A site is only told "met" when recorded saturated days alone make a long enough run, and then it always is.
2. A site is only told "failed" when it would fall short even if every missing day had been wet, and then it always is.
3. Finding readings for the missing days later never overturns a "met" or a "failed".
4. An undetermined verdict points to every gap that could change it, and to no other.
5. Days outside the growing season never lengthen a run.
6. A day with no reading is never taken for wet or dry, and a line that can't be read is never skipped.
7. The order of the readings never changes a verdict.
8. A site is met overall exactly when recorded days alone meet enough years, and failed overall exactly when it would fall short even if every missing day of every chosen year had been wet.
9. Readings found later, for missing days or whole missing years, never overturn an overall "met" or "failed".
10. The table and the report never disagree.
11. Names go into the table unaltered, apart from CSV's quotes, even if a spreadsheet could take one for a formula or a date.
12. Without `--daily-mean`, a day is saturated only if all its readings are, and no answer depends on a mean.
13. `--daily-mean` never takes a saturated day away, and never changes which days are missing.
14. Naming a file again never changes the answer.
15. No line of a log is ever taken for part of another row.

## Other rules
- `-` is never taken for a file that's also named, so `a.csv - < a.csv` counts a.csv's readings twice. A path such as /dev/stdin that leads to an ordinary file is one more name for that file.
- Water exactly at the depth limit counts: with a limit of 30, a reading of 30 is saturated.
- With `--daily-mean`, a day is saturated when the mean of the site's depths for that date is `--depth` or less. Every reading weighs the same, one that's listed twice counts twice, and standing water counts as a negative number. Missing readings are left out, and a day with a `dry` reading is not saturated.
- The mean is exact, in decimal: with a limit of 0.15, readings of 0.1 and 0.2 make a saturated day. But a depth or a limit with more than 15 significant digits may be rounded as it's read, with or without `--daily-mean`, so 12.00000000000000001 is 12.
- A gap matters if its readings could change the year's verdict. It's left out if the verdict would be the same whatever it held, however the other gaps turned out.
- A growing season can cross New Year, and belongs to the year in which it starts.
- Each run of the command has one season, for every site and year.
- A partly recorded day isn't missing: it's judged on the readings that it has, even one. So a dry reading that turns up later for a day that was counted as saturated can overturn a "met". With `--daily-mean`, a shallow one that turns up for a day that wasn't saturated can also overturn a "failed".
- Small codes for no reading, such as -99, -99.9 and 999, are depths unless `--missing` names them.
- A log needn't end with a line break, so one that was cut off inside its last depth or name is read as it stands.
- `dry` always counts as not saturated, however shallow the well is.
- "Marsh" and "marsh" are two sites, and each is judged on its own rows.
- Sites are listed by name, in byte order, and then by year. Wells that share a name are one site. Names must match exactly, apart from what can't be seen: spaces and zero-width joiners and non-joiners around them, the kind of space inside them, zero-width spaces, soft hyphens, and whether an accent was typed as a character of its own.
- A reading belongs to the date that's written. Its time may be H:MM or H:MM:SS, and an offset may follow the seconds, but nothing is converted between time zones.
- Dates must be in the years 0001 to 9998.
- A season that crosses New Year is named like 2023-2024, in the report and the table. It counts as one year, and `--year 2023` chooses it. A row between two such seasons counts toward the next when the years are chosen.
- Outside leap years, a season that starts on 02-29 starts on March 1, and one that ends on it ends on February 28.
- A season with fewer days than `--days` fails.
- Of equally long runs, the earliest is shown. A gap is shown whole, as far as the season's edges, even if only some of its days matter.
- A depth of 6999 or more, above or below the ground, is taken for a logger's code for no reading, and so is -999 with or without a fraction. It's refused unless `--missing` names it, even if it's a true depth in millimeters.
- A negative `--depth` is refused.
- A row of more than 1 MiB is refused.
- Blank lines, and rows of nothing but commas, are ignored.
- `--year` takes a year or a range such as `2015..2024`, whose ends are both included and may be equal. Each end is from 0 to 9998, and a range that runs backward is refused. A year that's named twice counts once.
- `--years-met K` is refused without `--year`, or unless K is from 1 to the number of chosen years. Options are refused before any log is read.
- An undetermined site lists every undetermined year, with the fewest missing days that would have to have been wet for it to be met. The smallest number comes first, and then the earlier year.
- Counts of years are written without commas, as in "1000 of 2000 years".
- Without `--year`, the table has every year from the earliest to the latest that the report would give for any site, and judges every site in all of them.
