import ./sketch { between, date, every_reading }

test "each row is filed under its own site and date, and sites are listed in byte order" {
  may_day = date("2024-05-01")
  var sites = Survey(every_reading(30.0))
  expect sites.names().is_empty()
  sites.add(Row { site: "marsh", date: may_day, reading: :depth(30.0) })
  sites.add(Row { site: "Pool", date: may_day, reading: :missing })
  sites.add(Row { site: "Marsh", date: may_day, reading: :depth(30.5) })

  expect sites.names() == ["Marsh", "Pool", "marsh"]
  expect sites.site("marsh").on(may_day) == :wet
  expect sites.site("marsh").on(date("2024-05-02")) == :missing
  expect sites.site("Pool").on(may_day) == :missing
  expect sites.site("Marsh").on(may_day) == :dry
}

test "a site's years run from its own first row to its last, unless some are chosen" {
  var sites = Survey(every_reading(30.0))
  for (name, day) in [("A", "2024-01-15"), ("B", "2019-06-01"), ("A", "2021-06-01")] {
    sites.add(Row { site: name, date: date(day), reading: :missing })
  }

  expect sites.years("A", between("04-15", "10-15"), []) == [2021, 2022, 2023, 2024]
  expect sites.years("A", between("10-01", "03-31"), []) == [2021, 2022, 2023]
  expect sites.years("B", between("04-15", "10-15"), []) == [2019]
  expect sites.years("B", between("04-15", "10-15"), [2030, 2001, 2030]) == [2001, 2030]
}

test "the shared years run from any site's first row to any site's last, unless some are chosen" {
  var sites = Survey(every_reading(30.0))
  for (name, day) in [("A", "2024-01-15"), ("B", "2021-06-01")] {
    sites.add(Row { site: name, date: date(day), reading: :missing })
  }

  expect sites.shared_years(between("04-15", "10-15"), []) == [2021, 2022, 2023, 2024]
  expect sites.shared_years(between("10-01", "03-31"), []) == [2021, 2022, 2023]
  expect sites.shared_years(between("04-15", "10-15"), [2030, 2001, 2030]) == [2001, 2030]
}
