import ./model { every_filling }
import ./sketch { years_from }

test "the years that are met needn't be consecutive" {
  expect judge(years_from(2020, ["WW", "..", "W?", "WW"]), 2) == :met
}

test "a year with a dead logger isn't a dry one" {
  expect judge(years_from(2020, ["WW", "..", "??"]), 2) == :undetermined
  expect judge(years_from(2020, ["WW", "..", "??"]), 3) == :failed
}

test "the years that need the fewest days come first, and then the earliest" {
  open = years_that_matter(years_from(2020, ["??", "WW", "W?", ".?", "??", "?W"]))
  expect open.map(one => (Int(one.year), Int(one.days_needed)))
    == [(2022, 1), (2025, 1), (2020, 2), (2024, 2)]
}

// The model tries every way that the missing days of all the years could have gone.
test "every record of three two-day seasons agrees with a model" {
  years_met = each(1..=3)
  for letters in every_filling("?? ?? ??", ["W", ".", "?"]) {
    outcomes = every_filling(letters, ["W", "."])
    successes = outcomes.count(outcome => outcome.count("WW") >= years_met)
    answer = judge(years_from(2020, letters.words().list()), years_met)
    expect (answer is :met) == (successes == outcomes.size)
    expect (answer is :failed) == (successes == 0)
  }
}
