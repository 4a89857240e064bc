// Chooses the years in which sites are judged: those that the user names, or else those of the
// logs.
import ./log_row { names_site }
import ./season { Season, Year, is_in_season }
import ./survey { Survey }

// The years from `first` to `last`, with both included. It's written as 2015..2024, or as one year.
pub data YearRange { first: Year, last: Year } where first <= last

pub YearRange is Shown {
  fn text(self) -> Text { "{@first}..{@last}" }
}

pub YearRange is FromText {
  misfit = "must be a year from 0 to 9998, or a range from one to a later one, such as 2015..2024"

  fn read(text: Str) -> YearRange? {
    (start, end) = text.cut_text("..")
    first = try Year.of(try start.to_int())
    last = try Year.of(try (end else start).to_int())
    if first <= last { YearRange { first, last } } else { none }
  }
}

pub fn YearRange.years(self) -> List<Year> {
  claim every year: Year { result.has(year) == (@first <= year <= @last) }
  claim every at in 1..result.size { result[at - 1] < result[at] }

  List.filled_by(@last - @first + 1, offset => Year(@first + offset))
}

// `named` has the years that the user named, once each and in order. It's empty if there were none.
pub type YearChoice { pub readonly named: List<Year> }
  claim every at in 1..@named.size { @named[at - 1] < @named[at] }

pub fn YearChoice.new(ranges: [YearRange]) -> YearChoice {
  claim every year: Year {
    result.named.has(year) == any range in ranges { range.first <= year <= range.last }
  }

  var years = Set<Year>()
  for at, range in ranges {
    invariant every year: Year {
      years.has(year) == any done in ranges[..at] { done.first <= year <= done.last }
    }

    years.extend(range.years())
  }

  YearChoice { named: years.keys().sorted() }
}

// Lists, in order, the years in which to judge the sites called `names`. Unless the user named
// some, they run from the first row of any of those sites to the last. The report asks for one site
// at a time, and the table for all of them.
pub fn YearChoice.for_sites(self, sites: Survey, names: [Text], season: Season) -> List<Year> {
  proved require every name in names { names_site(sites.rows, name) }
  claim every year: Year {
    result.has(year)
      == if @named.is_empty() {
        (any row in sites.rows { names.has(row.site) and season.year_of(row.date) <= year })
          and any row in sites.rows { names.has(row.site) and year <= season.year_of(row.date) }
      } else {
        @named.has(year)
      }
  }

  claim every at in 1..result.size { result[at - 1] < result[at] }

  // No site drops out of the report, and nor does a season that has a row, unless the user asks.
  claim names.is_empty() or not result.is_empty()
  claim every row in sites.rows, year: Year {
    if @named.is_empty() and names.has(row.site) and is_in_season(season, year, row.date) {
      result.has(year)
    }
  }

  if not @named.is_empty() { return @named }

  ranges = names.map(name => logged_range(sites, name, season))
  earliest = ranges.min_by(range => range.first) else return []
  latest = ranges.max_by(range => range.last) else return []
  YearRange { first: earliest.first, last: latest.last }.years()
}

// Returns the years from one site's first row to its last.
fn logged_range(sites: Survey, name: Str, season: Season) -> YearRange {
  proved require names_site(sites.rows, name)
  claim any row in sites.rows {
    row.site == name and season.year_of(row.date) == result.first
  }

  claim any row in sites.rows { row.site == name and season.year_of(row.date) == result.last }
  claim every row in sites.rows {
    if row.site == name { result.first <= season.year_of(row.date) <= result.last }
  }

  dates = sites.site(name).logged_dates()
  earliest = dates.min_by(date => season.year_of(date)) else panic("every site has a row")
  latest = dates.max_by(date => season.year_of(date)) else panic("every site has a row")
  YearRange { first: season.year_of(earliest), last: season.year_of(latest) }
}
