import ./sketch { between, site_from, sketch }

test "wet days on either side of the season don't lengthen a run" {
  marsh = site_from("2024-04-28", "WWWWW.WWWWW")
  expect assess(marsh, between("05-01", "05-05"), 2024, 3).verdict == :failed
  expect assess(marsh, between("04-30", "05-05"), 2024, 3).verdict == :met
  expect assess(marsh, between("05-01", "05-06"), 2024, 3).verdict == :met
}

test "missing days on either side of the season don't lengthen a possible run" {
  expect assess(site_from("2024-05-01", "WW.WW"), between("05-01", "05-05"), 2024, 3).verdict
    == :failed
}

test "the days of the season before and after the log are missing" {
  found = assess(site_from("2024-05-02", "W.W"), between("05-01", "05-06"), 2024, 3)
  expect found.days == sketch("?W.W??")
  expect found.verdict == :undetermined
}

test "a run crosses New Year only if the season does" {
  marsh = site_from("2023-12-29", ".WWWW.")
  expect assess(marsh, between("12-01", "01-31"), 2023, 4).verdict == :met
  expect assess(marsh, between("01-01", "12-31"), each(2023, 2024), 4).verdict == :undetermined
}
