// The rules of NOTES.md, stated for a site's rows as they're read. There's no code here.
import ./assessment { assess }
import ./season { Season, Year, is_in_season }
import ./survey { Survey, is_reading_for, names_site }
import ./verdict { Required }
import ./well_log { Row }

// Whether every reading that `rows` has for this site and season is also in `others`.
pub spec fn are_among(rows: [Row], others: [Row], name: Str, season: Season, year: Year) -> Bool {
  every row in rows {
    if is_reading_for(row, name, row.date) and is_in_season(season, year, row.date) {
      any other in others { identical(other, row) }
    }
  }
}

// Rules 5 and 7. A site's season depends only on which readings it has. Their order and repeats
// make no difference, and nor do blank rows, other sites' rows or rows outside the season.
pub proof fn only_its_own_readings_count(
  a: Survey,
  b: Survey,
  name: Str,
  season: Season,
  year: Year,
  required: Required,
) {
  require identical(a.max_depth, b.max_depth), names_site(a.rows, name), names_site(b.rows, name)
  require are_among(a.rows, b.rows, name, season, year)
  require are_among(b.rows, a.rows, name, season, year)

  spec one = assess(a.site(name), season, year, required)
  spec other = assess(b.site(name), season, year, required)
  claim one.days == other.days and one.verdict == other.verdict
}

// Rule 3. `later` has the readings of `first`, and more for any number of the days that had none.
pub proof fn late_rows_overturn_nothing(
  first: Survey,
  later: Survey,
  name: Str,
  season: Season,
  year: Year,
  required: Required,
) {
  require identical(first.max_depth, later.max_depth)
  require names_site(first.rows, name), names_site(later.rows, name)
  require are_among(first.rows, later.rows, name, season, year)
  require every row in later.rows {
    if is_reading_for(row, name, row.date) and is_in_season(season, year, row.date) {
      (any known in first.rows { identical(known, row) })
        or not any known in first.rows { is_reading_for(known, name, row.date) }
    }
  }

  spec was = assess(first.site(name), season, year, required)
  spec now = assess(later.site(name), season, year, required)
  claim was.verdict is :undetermined or now.verdict == was.verdict

  prove verdict.fills_in(now.days, was.days)
  verdict.late_readings_overturn_nothing(was.days, now.days, required)
}
