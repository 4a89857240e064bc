# Notes

## Open questions about the spec
- **Does water exactly at the depth limit count?** Here it does: with a limit of 30, a reading of 30 is saturated.
- **Which gaps matter?** Here, those whose readings could change the verdict. A gap is left out if the verdict would be the same whatever it held, however the other gaps turned out.
- **Can a growing season cross New Year?** Here it can, and it belongs to the year in which it starts.
- **Is there one season for every site and year?** Here there is, for each run of the command.

## Rules that must always hold
1. A site is only told "met" when recorded saturated days alone make a long enough run, and then it always is.
2. A site is only told "failed" when it would fall short even if every missing day had been wet, and then it always is.
3. Finding the missing readings later never overturns a "met" or a "failed".
4. An undetermined verdict points to every gap that could change it, and to no other.
5. Days outside the growing season never lengthen a run.
6. A day with no reading is never taken for wet or dry, and a line that can't be read is never skipped.
7. The order of the readings never changes a verdict.
