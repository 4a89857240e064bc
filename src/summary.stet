// Tabulates the verdicts as CSV, with a row for each site.
import csv
import ./assessment { Assessment, assess_years }
import ./criteria { Criteria }
import ./log_row { names_site }
import ./overall { YearsMet }
import ./runs
import ./season { Year }
import ./survey { Survey }

pub fn header(criteria: Criteria, years: [Year]) -> Text {
  season = criteria.season
  var cells: List<Text> = ["site"]
  for year in years { cells += [season.name(year), "{season.name(year)} run"] }
  if criteria.years_met is not none { cells += ["years met", "overall"] }
  line(cells)
}

pub fn row(sites: Survey, name: Str, criteria: Criteria, years: [Year]) -> Text {
  proved require names_site(sites.rows, name)

  spec assessed = assess_years(sites.site(name), criteria.season, years, criteria.required)
  claim result == line(row_cells(name, assessed, criteria.years_met))

  found = assess_years(sites.site(name), criteria.season, years, criteria.required)
  line(row_cells(name, found, criteria.years_met))
}

fn row_cells(name: Str, years: [Assessment], years_met: YearsMet?) -> List<Text> {
  claim result.size == 1 + 2 * years.size + if years_met is none { 0 } else { 2 }
  claim result[0] == name
  claim every at, found in years {
    result[1 + 2 * at] == found.verdict.name
      and result[2 + 2 * at] == "{runs.longest(found.days, :wet).size()}"
  }

  claim if years_met is some(wanted) {
    result[result.size - 2] == "{overall.count(years, :met)}"
      and result[result.size - 1] == overall.judge(years, wanted).name
  }

  var cells: List<Text> = [name]
  for found in years {
    cells.push(found.verdict.name)
    cells.push("{runs.longest(found.days, :wet).size()}")
  }

  if years_met is some(wanted) {
    cells.push("{overall.count(years, :met)}")
    cells.push(overall.judge(years, wanted).name)
  }

  cells
}

// This would also quote a line break or a byte-order mark, but no site's name has one.
fn line(cells: [Text]) -> Text {
  var text = ""
  csv.add_exact_row(edit text, cells, ',', line_ending: :lf)
  text
}
