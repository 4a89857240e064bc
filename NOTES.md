# Notes

## Open questions about the spec
None.

## Rules that must always hold
Comments in src/row_rules.stet cite these by number.

1. A site is "met" in a year exactly when recorded saturated days alone make a long enough run, and overall exactly when they do so in enough of the chosen years.
2. A site is "failed", in a year or overall, exactly when it would fall short even if every missing day had been wet.
3. Readings found later, for missing days or whole missing years, never overturn a "met" or a "failed", in a year or overall.
4. An undetermined verdict points to every gap that could change it, and to no other. A gap is left out if the verdict would be the same whatever it held, however the other gaps turned out.
5. Days outside the growing season never lengthen a run.
6. A day with no reading is never taken for wet or dry.
7. The order of the readings never changes a verdict.
8. A line that can't be read is never skipped, and no line is ever taken for part of another row.
9. Naming a file again never changes the answer.
10. The table and the report never disagree.
11. Names go into the table unaltered, apart from CSV's quotes, even if a spreadsheet could take one for a formula or a date.
12. A day is saturated only if all its readings are, unless `--daily-mean` is given. That option never takes a saturated day away, and never changes which days are missing.

## Other rules
These are the ones that neither SPEC.md nor README.md gives.

### Options
- A wrong option is refused before any log is read.
- A negative `--depth` is refused.
- Each end of a `--year` range is from 0 to 9998. The ends may be equal, but a range that runs backward is refused.
- `--years-met K` is refused unless K is from 1 to the number of chosen years.

### Logs
- `-` is never taken for a file that's also named, so `a.csv - < a.csv` counts a.csv's readings twice. A path such as /dev/stdin that leads to an ordinary file is one more name for that file.
- A row of more than 1 MiB is refused.
- Dates must be in the years 0001 to 9998.
- A time may be H:MM or H:MM:SS, and an offset may follow the seconds.
- A depth or a limit with more than 15 significant digits may be rounded as it's read, with or without `--daily-mean`, so 12.00000000000000001 is 12.
- Two names are one site if they differ only in the kind of space inside them, in zero-width spaces or soft hyphens, or in whether an accent was typed as a character of its own.

### Seasons and days
- A season that crosses New Year belongs to the year in which it starts, and counts as one year. It's named like 2023-2024 in the report and the table, and `--year 2023` chooses it. A row between two such seasons counts toward the next when the years are chosen.
- Outside leap years, a season that starts on 02-29 starts on March 1, and one that ends on it ends on February 28.
- A season with fewer days than `--days` fails.
- A partly recorded day isn't missing, so rule 3 doesn't cover it. A dry reading that turns up later for a day that was counted as saturated can overturn a "met". With `--daily-mean`, a shallow one that turns up for a day that wasn't saturated can also overturn a "failed".

### The report
- Sites are listed by name, in byte order, and then by year.
- A gap is shown as far as the season's edges, even if only some of its days matter.
- Counts of years are written without commas, as in "1000 of 2000 years".
