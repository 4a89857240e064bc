// Files the rows of every log under their sites.
import time { Date }
import ./assessment
import ./log_row { Row, names_site }
import ./saturation { Saturation, day_by_every_reading, day_in, is_no_drier }
import ./season { Season, Year, is_in_season }
import ./site { Site }

// `rows` has every row that was added. It's only there for the claims, and takes no memory.
pub type Survey {
  pub readonly saturation: Saturation,
  pub readonly rows: ProofOnly<List<Row>> = proof_only([]),
  sites: Map<Text, Site> = Map(),
}
  claim every name: Text { @sites.has(name) == names_site(@rows, name) }
  claim every name, record in @sites {
    identical(record.saturation, @saturation) and record.agrees_with(@rows, name)
  }

pub fn Survey.new(saturation: Saturation) -> Survey {
  claim result.rows.is_empty() and identical(result.saturation, saturation)

  Survey { saturation }
}

pub fn Survey.add(edit self, row: Row) {
  claim identical(@rows, old @rows + [row]) and identical(@saturation, old @saturation)

  edit record = @sites.get_or_insert_by(row.site, () => Site(@saturation))
  spec was = record
  record.add(row.date, row.reading)
  proof site.agrees_after_adding(was, record, @rows, row)
  @rows = proof_only(@rows + [row])
}

// Lists each site that has a row, once, in byte order.
pub fn Survey.names(self) -> List<Text> {
  claim every name: Text { result.has(name) == names_site(@rows, name) }
  claim every at in 1..result.size { result[at - 1] < result[at] }

  @sites.keys().sorted()
}

pub fn Survey.site(self, name: Str) -> read Site {
  require @sites.has(name)
  proved require names_site(@rows, name)
  claim every date: Date { result.on(date) == day_in(@rows, @saturation, name, date) }
  claim every date: Date {
    is_no_drier(result.on(date), day_by_every_reading(@rows, @saturation.max_depth, name, date))
  }

  claim every date: Date {
    result.has_row(date) == any row in @rows { row.site == name and row.date == date }
  }

  record = @sites.get(name) else panic("a site that has a row has a record")
  proof site.no_day_is_drier(record, @rows, name)
  record
}

// Lists the years to report for one site, in order. `chosen` is empty unless the user named some.
pub fn Survey.years(self, name: Str, season: Season, chosen: [Year]) -> List<Year> {
  require @sites.has(name)
  proved require names_site(@rows, name)
  claim every year: Year {
    result.has(year)
      == if chosen.is_empty() {
        (any row in @rows { row.site == name and season.year_of(row.date) <= year })
          and any row in @rows { row.site == name and year <= season.year_of(row.date) }
      } else {
        chosen.has(year)
      }
  }

  claim every at in 1..result.size { result[at - 1] < result[at] }

  // No site drops out of the report, and nor does a season that has a row, unless the user asks.
  claim not result.is_empty()
  claim every row in @rows, year: Year {
    if chosen.is_empty() and row.site == name and is_in_season(season, year, row.date) {
      result.has(year)
    }
  }

  if chosen.is_empty() { return assessment.logged_years(@site(name), season) }
  Set.of(chosen).keys().sorted()
}

// Lists the years of a table, in which every site is judged in the same ones.
pub fn Survey.shared_years(self, season: Season, chosen: [Year]) -> List<Year> {
  claim every year: Year {
    result.has(year)
      == if chosen.is_empty() {
        (any row in @rows { season.year_of(row.date) <= year })
          and any row in @rows { year <= season.year_of(row.date) }
      } else {
        chosen.has(year)
      }
  }

  claim every at in 1..result.size { result[at - 1] < result[at] }

  if not chosen.is_empty() { return Set.of(chosen).keys().sorted() }
  season.years_spanning(@logged_dates())
}

// Lists each date on which any site has a row.
fn Survey.logged_dates(self) -> List<Date> {
  claim every date: Date {
    result.has(date) == any row in @rows { row.date == date }
  }

  var dates = Set<Date>()
  names = @names()
  for at, name in names {
    invariant every date: Date {
      dates.has(date) == any row in @rows { row.date == date and names[..at].has(row.site) }
    }

    dates.extend(@site(name).logged_dates())
  }

  prove every row in @rows { names_site(@rows, row.site) and names.has(row.site) }
  dates.keys()
}
