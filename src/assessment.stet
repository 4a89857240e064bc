// Applies the consultant's criteria to one site, a year at a time.
import time { Date }
import ./runs { Day }
import ./season { Season, Year, is_in_season }
import ./site { Site }
import ./verdict { Required, Verdict, could_have_wet_run, has_wet_run }

// `dates` and `days` both have an entry for each day of the season.
pub type Assessment {
  pub readonly year: Year,
  pub readonly dates: List<Date>,
  pub readonly days: List<Day>,
  pub readonly required: Required,
  pub readonly verdict: Verdict,
}
  claim @days.size == @dates.size
  claim (@verdict is :met) == has_wet_run(@days, @required)
  claim (@verdict is :failed) == not could_have_wet_run(@days, @required)

pub fn assess(site: Site, season: Season, year: Year, required: Required) -> Assessment {
  claim result.year == year and result.dates == season.dates(year) and result.required == required
  claim every at, date in result.dates { result.days[at] == site.on(date) }

  dates = season.dates(year)
  days = dates.map(date => site.on(date))
  Assessment { year, dates, days, required, verdict: verdict.judge(days, required) }
}

pub fn assess_years(
  site: Site,
  season: Season,
  years: [Year],
  required: Required,
) -> List<Assessment> {
  claim result.size == years.size
  claim every at, year in years { result[at] == assess(site, season, year, required) }

  years.map(year => assess(site, season, year, required))
}

// Whatever was recorded outside a year's season, its assessment is the same.
pub proof fn days_out_of_season_are_ignored(
  a: Site,
  b: Site,
  season: Season,
  year: Year,
  required: Required,
) {
  require every date: Date {
    if is_in_season(season, year, date) { a.on(date) == b.on(date) }
  }

  claim assess(a, season, year, required).days == assess(b, season, year, required).days
  claim assess(a, season, year, required).verdict == assess(b, season, year, required).verdict
}
