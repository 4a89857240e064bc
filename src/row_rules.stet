// The rules of NOTES.md, stated for a site's rows as they're read. There's no code here.
import time { Date }
import ./assessment { assess, assess_years }
import ./log_row { Row, is_reading_for, names_site, readings_for }
import ./overall { YearsMet }
import ./runs { Day, Kind }
import ./saturation { DayRule, a_mean_ignores_order, day_in }
import ./season { Season, Year, is_in_season }
import ./survey { Survey }
import ./verdict { Required }
import ./year_choice { YearChoice }

// One site's season in one year.
pub spec data Scope { name: Text, season: Season, year: Year }

// What the rows say about the calendar's day `number`, or none if that isn't in the season.
pub spec fn day_at(sites: Survey, scope: Scope, number: Int) -> Day? {
  opaque
  date = Date.from_day_number(try time.DayNumber.of(number))
  if not is_in_season(scope.season, scope.year, date) { return none }
  day_in(sites.rows, sites.saturation, scope.name, date)
}

// Whether the `count` days from the calendar's day `first` are all in the season, and of this kind.
pub spec fn is_stretch(sites: Survey, scope: Scope, first: Int, count: Int, kind: Kind) -> Bool {
  every number in first..first + count {
    day_at(sites, scope, number) is some(day)
      and (day is :wet or day is :missing and kind is :wet_or_missing)
  }
}

// Rules 1 and 2 for one year, by the calendar and the rows alone.
pub proof fn verdicts_follow_the_rows(
  sites: Survey,
  name: Str,
  season: Season,
  year: Year,
  required: Required,
) {
  require names_site(sites.rows, name)

  spec found = assess(sites.site(name), season, year, required)
  spec scope = Scope { name, season, year }
  claim (found.verdict is :met)
    == any first: Int { is_stretch(sites, scope, first, required, :wet) }
  claim (found.verdict is :failed)
    == not any first: Int { is_stretch(sites, scope, first, required, :wet_or_missing) }

  // The season's list of days is the calendar from the day `base` on, so their runs are the same.
  spec dates = found.dates
  spec base = if dates.size > 0 { Int(dates[0].day_number()) } else { 0 }
  prove every at in 0..dates.size { dates[at].day_number() == base + at }
  prove every at in 0..dates.size {
    Date.from_day_number(dates[at].day_number()) == dates[at]
      and is_in_season(season, year, dates[at])
  }

  prove every at in 0..dates.size { day_at(sites, scope, base + at) == found.days[at] }
  prove every number: Int {
    if day_at(sites, scope, number) is some(day) {
      0 <= number - base < dates.size and day == found.days[number - base]
    }
  }

  prove every at in 0..=dates.size - required {
    verdict.is_all_wet(found.days, at, at + required)
      == is_stretch(sites, scope, base + at, required, :wet)
  }

  prove every at in 0..=dates.size - required {
    verdict.has_no_dry(found.days, at, at + required)
      == is_stretch(sites, scope, base + at, required, :wet_or_missing)
  }

  prove every first: Int, kind: Kind {
    if is_stretch(sites, scope, first, required, kind) {
      day_at(sites, scope, first) is not none
        and day_at(sites, scope, first + required - 1) is not none
        and 0 <= first - base <= dates.size - required
    }
  }
}

// Whether every reading that `rows` has for this site and season is also in `others`.
pub spec fn are_among(rows: [Row], others: [Row], name: Str, season: Season, year: Year) -> Bool {
  every row in rows {
    if is_reading_for(row, name, row.date) and is_in_season(season, year, row.date) {
      any other in others { identical(other, row) }
    }
  }
}

// Whether each day of the season that has readings in `rows` has the same ones in `others`, and
// each as many times.
pub spec fn repeat_alike(
  rows: [Row],
  others: [Row],
  name: Str,
  season: Season,
  year: Year,
) -> Bool {
  every date: Date {
    if is_in_season(season, year, date) and not readings_for(rows, name, date).is_empty() {
      is_permutation(readings_for(rows, name, date), readings_for(others, name, date))
    }
  }
}

// Rules 5 and 7. A site's season depends only on which readings it has. Their order makes no
// difference, and nor do blank rows, other sites' rows or rows outside the season. Repeats only
// count in a mean.
pub proof fn only_its_own_readings_count(
  a: Survey,
  b: Survey,
  name: Str,
  season: Season,
  year: Year,
  required: Required,
) {
  require identical(a.saturation, b.saturation), names_site(a.rows, name), names_site(b.rows, name)
  require are_among(a.rows, b.rows, name, season, year)
  require are_among(b.rows, a.rows, name, season, year)
  require a.saturation.rule is :every_reading or repeat_alike(a.rows, b.rows, name, season, year)

  spec one = assess(a.site(name), season, year, required)
  spec other = assess(b.site(name), season, year, required)
  claim one.days == other.days and one.verdict == other.verdict

  prove every date: Date {
    if is_in_season(season, year, date) {
      readings_for(a.rows, name, date).is_empty() == readings_for(b.rows, name, date).is_empty()
    }
  }

  prove every date: Date {
    if is_in_season(season, year, date) {
      day_in(a.rows, a.saturation, name, date) == day_in(b.rows, b.saturation, name, date)
    }
  } by {
    a_mean_ignores_order(
      readings_for(a.rows, name, date),
      readings_for(b.rows, name, date),
      a.saturation.max_depth,
    )
    cases a.saturation.rule
  }
}

// Whether `later` has the readings of `first` for this site and season, and more only for days that
// had none. In a mean, a repeat is one more reading.
pub spec fn only_fills_gaps(
  first: [Row],
  later: [Row],
  rule: DayRule,
  name: Str,
  season: Season,
  year: Year,
) -> Bool {
  if rule is :daily_mean { return repeat_alike(first, later, name, season, year) }
  are_among(first, later, name, season, year) and every row in later {
    if is_reading_for(row, name, row.date) and is_in_season(season, year, row.date) {
      (any known in first { identical(known, row) })
        or not any known in first { is_reading_for(known, name, row.date) }
    }
  }
}

// Rule 3. `later` has the readings of `first`, and more for any number of the days that had none.
pub proof fn late_rows_overturn_nothing(
  first: Survey,
  later: Survey,
  name: Str,
  season: Season,
  year: Year,
  required: Required,
) {
  require identical(first.saturation, later.saturation)
  require names_site(first.rows, name), names_site(later.rows, name)
  require only_fills_gaps(first.rows, later.rows, first.saturation.rule, name, season, year)

  spec was = assess(first.site(name), season, year, required)
  spec now = assess(later.site(name), season, year, required)
  claim was.verdict is :undetermined or now.verdict == was.verdict

  prove every date: Date {
    if is_in_season(season, year, date)
        and day_in(first.rows, first.saturation, name, date) is not :missing {
      day_in(first.rows, first.saturation, name, date)
        == day_in(later.rows, later.saturation, name, date)
    }
  } by {
    a_mean_ignores_order(
      readings_for(first.rows, name, date),
      readings_for(later.rows, name, date),
      first.saturation.max_depth,
    )
  }

  verdict.late_readings_overturn_nothing(was.days, now.days, required)
}

// Whether the season has `required` days in a row of this kind.
pub spec fn has_stretch(sites: Survey, scope: Scope, required: Int, kind: Kind) -> Bool {
  any first: Int { is_stretch(sites, scope, first, required, kind) }
}

// Rules 1 and 2 for the overall verdict, by the calendar and the rows alone.
pub proof fn overall_verdicts_follow_the_rows(
  sites: Survey,
  name: Str,
  season: Season,
  years: [Year],
  required: Required,
  years_met: YearsMet,
) {
  require names_site(sites.rows, name)

  spec found = assess_years(sites.site(name), season, years, required)
  spec recorded =
    years.count(year => has_stretch(sites, Scope { name, season, year }, required, :wet))
  spec possible =
    years.count(year => has_stretch(sites, Scope { name, season, year }, required, :wet_or_missing))
  claim (overall.judge(found, years_met) is :met) == (recorded >= years_met)
  claim (overall.judge(found, years_met) is :failed) == (possible < years_met)

  prove every at, year in years {
    (found[at].verdict is :met) == has_stretch(sites, Scope { name, season, year }, required, :wet)
      and (found[at].verdict is not :failed)
        == has_stretch(sites, Scope { name, season, year }, required, :wet_or_missing)
  } by {
    verdicts_follow_the_rows(sites, name, season, year, required)
  }

  // Each year agrees with its rows, so the counts of the met years and of the possible ones do too.
  counts_match(
    found,
    years,
    one => verdict.has_wet_run(one.days, one.required),
    year => has_stretch(sites, Scope { name, season, year }, required, :wet),
  )
  counts_match(
    found,
    years,
    one => verdict.could_have_wet_run(one.days, one.required),
    year => has_stretch(sites, Scope { name, season, year }, required, :wet_or_missing),
  )
}

proof fn counts_match<A: Exact, B: Exact>(xs: [A], ys: [B], f: fn(A) -> Bool, g: fn(B) -> Bool) {
  require xs.size == ys.size, every at, x in xs { f(x) == g(ys[at]) }
  claim xs.count(f) == ys.count(g)

  if xs.size > 0 { counts_match(xs[..xs.size - 1], ys[..ys.size - 1], f, g) }
}

// Rule 3 for the overall verdict. The days that had no reading may be whole years.
pub proof fn late_rows_overturn_nothing_overall(
  first: Survey,
  later: Survey,
  name: Str,
  season: Season,
  years: [Year],
  required: Required,
  years_met: YearsMet,
) {
  require identical(first.saturation, later.saturation)
  require names_site(first.rows, name), names_site(later.rows, name)
  require every year in years {
    only_fills_gaps(first.rows, later.rows, first.saturation.rule, name, season, year)
  }

  spec was = assess_years(first.site(name), season, years, required)
  spec now = assess_years(later.site(name), season, years, required)
  claim overall.judge(was, years_met) is :undetermined
    or overall.judge(now, years_met) == overall.judge(was, years_met)

  prove every at, year in years {
    was[at].verdict is :undetermined or now[at].verdict == was[at].verdict
  } by {
    late_rows_overturn_nothing(first, later, name, season, year, required)
  }

  overall.settling_years_overturns_nothing(was, now, years_met)
}

// Toward rule 10. The table has every year that the report gives for a site. If years are chosen it
// has just those, so the two reach their overall verdicts from the same list.
pub proof fn the_table_has_the_reports_years(
  sites: Survey,
  name: Str,
  season: Season,
  choice: YearChoice,
) {
  require names_site(sites.rows, name)

  spec reported = choice.for_sites(sites, [name], season)
  spec columns = choice.for_sites(sites, sites.names(), season)
  claim every year in reported { columns.has(year) }
  claim choice.named.is_empty() or columns == reported
}

// Rule 12. From the same rows and limit, means leave each saturated day saturated and the same days
// missing. So they never cost a site a "met", or give it a "failed".
pub proof fn means_take_nothing_away(
  strict: Survey,
  by_mean: Survey,
  name: Str,
  season: Season,
  year: Year,
  required: Required,
) {
  require strict.saturation.rule is :every_reading, by_mean.saturation.rule is :daily_mean
  require identical(strict.saturation.max_depth, by_mean.saturation.max_depth)
  require identical(strict.rows, by_mean.rows), names_site(strict.rows, name)

  spec was = assess(strict.site(name), season, year, required)
  spec now = assess(by_mean.site(name), season, year, required)
  claim now.days.size == was.days.size and every at, day in was.days {
    (day is not :wet or now.days[at] is :wet) and (day is :missing) == (now.days[at] is :missing)
  }

  claim was.verdict is not :met or now.verdict is :met
  claim now.verdict is not :failed or was.verdict is :failed
}
