fn day_of(readings: [Reading], max_depth: F64) -> Day {
  var mean = Mean.no_reading
  for reading in readings { mean = mean.including(reading, max_depth) }
  mean.classify()
}

fn day_of_depths(depths: [F64], max_depth: F64) -> Day {
  day_of(depths.map(depth => Reading.depth(depth)), max_depth)
}

test "water at the limit or above it is saturated" {
  expect classify(:depth(each(30.48, 30.0, 0.0, -5.0)), 30.48) == :wet
  expect classify(:depth(30.481), 30.48) == :dry
  expect classify(:dry_well, 30.48) == :dry
  expect classify(:missing, 30.48) == :missing
}

test "a mean at the limit is saturated, and one that's any deeper isn't" {
  expect day_of_depths([10.0, 14.0], 12.0) == :wet
  expect day_of_depths([12.0, each(12.008, 12.000000000000002)], 12.0) == :dry
  expect day_of_depths([12.0, -12.0, 5e-324], 0.0) == :dry
}

test "decimals that floats would round still meet the limit" {
  expect day_of_depths([0.1, 0.2], 0.15) == :wet
  expect day_of_depths([0.1, 0.1, 0.1], 0.1) == :wet
  expect day_of_depths(List.filled(86_400, 30.48), 30.48) == :wet
}

test "standing water counts as a negative number, and a repeated reading counts twice" {
  expect day_of_depths([-4.0, 28.0], 12.0) == :wet
  expect day_of_depths([10.0, 15.0], 12.0) == :dry
  expect day_of_depths([10.0, 10.0, 15.0], 12.0) == :wet
}

test "missing readings are left out, and a day with nothing else is missing" {
  expect day_of([:missing, :depth(15.0), :missing, :depth(11.0)], 12.0) == :dry
  expect day_of([:depth(9.0), :missing, :depth(13.0)], 12.0) == :wet
  expect day_of(List.filled(each(0..3), Reading.missing), 12.0) == :missing
}

test "a dry well makes the day dry, wherever it comes" {
  var readings: List<Reading> = [:depth(-500.0), :missing, :depth(2.0)]
  readings.insert(each(0..=3), :dry_well)
  expect day_of(readings, 12.0) == :dry
  expect day_of([:dry_well], 12.0) == :dry
}

test "a day that's saturated in every reading is saturated in the mean" (
  depths: List<F64>,
  spare: F64,
) {
  finite = depths.filter(depth => depth.is_finite())
  deepest = finite.max_by(depth => depth) else return
  expect day_of_depths(finite, deepest) == :wet
  if spare.is_finite() and spare > deepest { expect day_of_depths(finite, spare) == :wet }
}

type Hundredths = Int where -5000 <= it <= 5000

test "a mean that's exactly at the limit is saturated, in either order" (
  offsets: List<Hundredths>,
  limit: Hundredths,
) {
  max_depth = F64.from_decimal(limit, -2)
  for (nudge, expected) in [(0, Day.wet), (1, Day.dry)] {
    var balanced: List<Int> = offsets.map(offset => Int(offset))
    balanced.push(nudge - balanced.sum())
    depths = balanced.map(offset => F64.from_decimal(limit + offset, -2))
    expect day_of_depths(depths, max_depth) == expected
    expect day_of_depths(depths.reversed(), max_depth) == expected
  }
}
