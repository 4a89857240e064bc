import ./sketch { between, date, empty_site, site_from, sketch }

test "wet days on either side of the season don't lengthen a run" {
  marsh = site_from("2024-04-28", "WWWWW.WWWWW")
  expect assess(marsh, between("05-01", "05-05"), 2024, 3).verdict == :failed
  expect assess(marsh, between("04-30", "05-05"), 2024, 3).verdict == :met
  expect assess(marsh, between("05-01", "05-06"), 2024, 3).verdict == :met
}

test "nor do missing ones" {
  expect assess(site_from("2024-05-01", "WW.WW"), between("05-01", "05-05"), 2024, 3).verdict
    == :failed
}

test "the days of the season before and after the log are missing" {
  found = assess(site_from("2024-05-02", "W.W"), between("05-01", "05-06"), 2024, 3)
  expect found.days == sketch("?W.W??")
  expect found.verdict == :undetermined
}

test "a run crosses New Year only if the season does" {
  marsh = site_from("2023-12-29", ".WWWW.")
  expect assess(marsh, between("12-01", "01-31"), 2023, 4).verdict == :met
  expect assess(marsh, between("01-01", "12-31"), each(2023, 2024), 4).verdict == :undetermined
}

test "a year with no rows is listed if it lies between two that have some" {
  var marsh = site_from("2024-01-01", "?")
  marsh.add(date("2021-12-31"), :depth(8.0))
  expect logged_years(marsh, between("04-15", "10-15")) == [2021, 2022, 2023, 2024]
  expect logged_years(marsh, between("10-01", "03-31")) == [2021, 2022, 2023]
  expect logged_years(empty_site(), between("04-15", "10-15")).is_empty()
}
