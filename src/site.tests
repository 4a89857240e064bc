import ./sketch { date, sketch }

test "water at the limit or above it is saturated" {
  expect Reading.depth(each(30.48, 30.0, 0.0, -5.0)).classify(30.48) == :wet
  expect Reading.depth(30.481).classify(30.48) == :dry
  expect Reading.dry_well.classify(30.48) == :dry
  expect Reading.missing.classify(30.48) == :missing
}

fn day_with(readings: Str) -> Day {
  var site = Site()
  for reading in sketch(readings) { site.add(date("2024-05-01"), reading) }
  site.on(date("2024-05-01"))
}

test "a day is wet only if it has readings and all of them are wet" {
  expect day_with(each("W", "WW", "W?", "?W")) == :wet
  expect day_with(each(".", "W.", ".W", "W.W", "?.", ".?")) == :dry
  expect day_with(each("", "?", "??")) == :missing
}
