import ./sketch { date, empty_site, reading_for, sketch }

fn day_with(readings: Str) -> Day {
  var site = empty_site()
  for day in sketch(readings) { site.add(date("2024-05-01"), reading_for(day)) }
  site.on(date("2024-05-01"))
}

test "a day is wet only if it has readings and all of them are wet" {
  expect day_with(each("W", "WW", "W?", "?W")) == :wet
  expect day_with(each(".", "W.", ".W", "W.W", "?.", ".?")) == :dry
  expect day_with(each("", "?", "??")) == :missing
}
