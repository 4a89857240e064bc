import ./sketch { date, every_reading }

test "each row is filed under its own site and date, and sites are listed in byte order" {
  may_day = date("2024-05-01")
  var sites = Survey(every_reading(30.0))
  expect sites.names().is_empty()
  sites.add(Row { site: "marsh", date: may_day, reading: :depth(30.0) })
  sites.add(Row { site: "Pool", date: may_day, reading: :missing })
  sites.add(Row { site: "Marsh", date: may_day, reading: :depth(30.5) })

  expect sites.names() == ["Marsh", "Pool", "marsh"]
  expect sites.site("marsh").on(may_day) == :wet
  expect sites.site("marsh").on(date("2024-05-02")) == :missing
  expect sites.site("Pool").on(may_day) == :missing
  expect sites.site("Marsh").on(may_day) == :dry
}
