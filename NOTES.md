# Notes

## Open questions about the spec
- **Does water exactly at the depth limit count?** Here it does: with a limit of 30, a reading of 30 is saturated.
- **Which gaps matter?** Here, those whose readings could change the verdict. A gap is left out if the verdict would be the same whatever it held, however the other gaps turned out.
- **Can a growing season cross New Year?** Here it can, and it belongs to the year in which it starts.
- **Is there one season for every site and year?** Here there is, for each run of the command.
- **Is a partly recorded day missing?** Here it isn't: it's judged on the readings that it has, even one. So a dry reading that turns up later for a day that was counted as saturated can overturn a "met". The alternative is to call a day missing if it has a blank reading and no dry one.
- **Should small codes for no reading be refused too?** Here -99, -99.9 and 999 are depths unless `--missing` names them, since a log in centimeters or millimeters could mean them. So an unnamed -99 counts as standing water, and can make a "met". The alternative is to have the consultant give the range that the wells can measure.
- **Must a log end with a line break?** Here it needn't, as in any CSV. So a log that was cut off inside its last depth, leaving 4 of 45, is read as it stands, and can make a "met". The alternative is to refuse a last line that has no ending.
- **Does `dry` always count as not saturated?** Here it does, since the program doesn't know how deep a well is. So `dry` from a well that's shallower than `--depth` can make a "failed". The alternative is a column for the well's depth.
- **Are "Marsh" and "marsh" one site?** Here they're two, and each is judged on its own rows. The alternative is to ignore case, or to refuse names that differ only in it.
- **Should a note be allowed several lines?** Here it is, since spreadsheets write them. So stray quotes can only be told from a long note by what lies between them, and a line can still pass for part of the note if the joined lines have both a bad date and a cell too few. The alternative is to refuse every line break in a cell.

## Rules that must always hold
1. A site is only told "met" when recorded saturated days alone make a long enough run, and then it always is.
2. A site is only told "failed" when it would fall short even if every missing day had been wet, and then it always is.
3. Finding readings for the missing days later never overturns a "met" or a "failed".
4. An undetermined verdict points to every gap that could change it, and to no other.
5. Days outside the growing season never lengthen a run.
6. A day with no reading is never taken for wet or dry, and a line that can't be read is never skipped.
7. The order of the readings never changes a verdict.

## Other rules
- Sites are listed by name, in byte order, and then by year. Wells that share a name are one site. Names must match exactly, apart from what can't be seen: spaces around them, the kind of space inside them, zero-width spaces, soft hyphens, and whether an accent was typed as a character of its own.
- A reading belongs to the date that's written. Its time may be H:MM or H:MM:SS, and an offset may follow the seconds, but nothing is converted between time zones.
- Dates must be in the years 0001 to 9998.
- A season that crosses New Year is named like 2023-2024, and `--year 2023` chooses it. A row between two such seasons counts toward the next when the years are chosen.
- Outside leap years, a season that starts on 02-29 starts on March 1, and one that ends on it ends on February 28.
- A season with fewer days than `--days` fails.
- Of equally long runs, the earliest is shown. A gap is shown whole, as far as the season's edges, even if only some of its days matter.
- A depth of 6999 or more, above or below the ground, is taken for a logger's code for no reading, and so is -999 with or without a fraction. It's refused unless `--missing` names it, even if it's a true depth in millimeters.
- A negative `--depth` is refused, and so are logs that have no rows between them.
- A quoted cell with a line break is refused if two of its row's lines each have as many commas as a whole row, or if it has two commas and a date by itself between commas or line breaks. That's what two ditto marks (") make of the rows between them, which would otherwise be lost.
- A row of more than 1 MiB is refused.
- Blank lines, and rows of nothing but commas, are ignored.
