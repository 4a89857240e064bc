import ./model { deciding_gaps, every_filling }
import ./sketch { sketch }

fn gaps_in(letters: Str, required: Required) -> List<(Int, Int)> {
  that_matter(sketch(letters), required).map(gap => (Int(gap.start), Int(gap.end)))
}

test "a gap that could join or finish a run matters" {
  expect gaps_in("W?W", 3) == [(1, 2)]
  expect gaps_in("?WW?", 3) == [(0, 1), (3, 4)]
  expect gaps_in("?????", 3) == [(0, 5)]
}

test "a gap that dry days hem in doesn't matter" { expect gaps_in("??.W?.WW?.?", 3) == [(8, 9)] }

test "a gap doesn't matter if it only counts once another has settled the verdict" {
  expect gaps_in("WW?W?", 3) == [(2, 3)]
  expect gaps_in("?W?WW", 3) == [(2, 3)]
}

// The model tries every way that the missing days could have gone.
test "every season of up to seven days agrees with a model" {
  size = each(1..=7)
  required = each(1..=5)
  run = "W".repeat(required)
  for letters in every_filling("?".repeat(size), ["W", ".", "?"]) {
    outcomes = every_filling(letters, ["W", "."])
    successes = outcomes.count(outcome => outcome.contains(run))
    answer = verdict.judge(sketch(letters), required)
    expect (answer is :met) == (successes == outcomes.size)
    expect (answer is :failed) == (successes == 0)
    if answer is not :undetermined { continue }

    expected = deciding_gaps(letters, required)
    expect not expected.is_empty()
    expect gaps_in(letters, required) == expected
  }
}
