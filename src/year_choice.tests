import ./log_row { Row }
import ./sketch { between, date, every_reading, naming }

const summer = between("04-15", "10-15")
const winter = between("10-01", "03-31")

// Returns a survey that has a row with no reading for each of these sites and dates.
fn survey_of(rows: [(Str, Str)]) -> Survey {
  var sites = Survey(every_reading(30.0))
  for (name, day) in rows {
    sites.add(Row { site: name, date: date(day), reading: :missing })
  }

  sites
}

test "a range of years reads back as it prints" (range: YearRange) {
  expect YearRange.read("{range}") == range
}

expect YearRange.read(each("2024", "+2024", "2024..2024")) == YearRange { first: 2024, last: 2024 }

test "years are listed once and in order, however their ranges overlap" {
  ranges = [(2022, 2024), (2015, 2015), (2021, 2022), (2023, 2023)]
  expect YearChoice(ranges.map(((first, last)) => YearRange { first, last })).named
    == [2015, 2021, 2022, 2023, 2024]
  expect YearChoice([]).named.is_empty()
}

test "a site's years run from its own first row to its last, unless some are named" {
  sites = survey_of([("A", "2024-01-15"), ("B", "2019-06-01"), ("A", "2021-06-01")])
  expect naming([]).for_sites(sites, ["A"], summer) == [2021, 2022, 2023, 2024]
  expect naming([]).for_sites(sites, ["A"], winter) == [2021, 2022, 2023]
  expect naming([]).for_sites(sites, ["B"], summer) == [2019]
  expect naming([2030, 2001, 2030]).for_sites(sites, ["B"], summer) == [2001, 2030]
}

test "shared years run from any site's first row to any site's last, unless some are named" {
  sites = survey_of([("A", "2024-01-15"), ("B", "2021-06-01")])
  expect naming([]).for_sites(sites, sites.names(), summer) == [2021, 2022, 2023, 2024]
  expect naming([]).for_sites(sites, sites.names(), winter) == [2021, 2022, 2023]
  expect naming([2030, 2001, 2030]).for_sites(sites, sites.names(), summer) == [2001, 2030]
}

test "a year with no rows is listed only if it lies between two that have some" {
  var sites = survey_of([("Marsh", "2024-01-01")])
  sites.add(Row { site: "Marsh", date: date("2021-12-31"), reading: :depth(8.0) })
  expect naming([]).for_sites(sites, ["Marsh"], summer) == [2021, 2022, 2023, 2024]
  expect naming([]).for_sites(sites, ["Marsh"], winter) == [2021, 2022, 2023]
  expect naming([]).for_sites(survey_of([]), [], summer).is_empty()
}
