import ./model { every_filling, fewest_wet_days }
import ./sketch { sketch }

test "a gap counts only as far as it's needed" {
  expect days_needed(sketch(each("WW????", "????WW")), 3) == 1
  expect days_needed(sketch("??????"), 4) == 4
}

test "the days may be in several gaps, and outside the longest possible run" {
  expect days_needed(sketch(".W?W?W."), 5) == 2
  expect days_needed(sketch("W???W.WW?W"), 4) == 1
}

test "a dry day can't be bridged" { expect days_needed(sketch("WW.W??"), 3) == 2 }

test "every undetermined season of up to seven days agrees with a model" {
  size = each(1..=7)
  required = each(1..=7)
  for letters in every_filling("?".repeat(size), ["W", ".", "?"]) {
    if verdict.judge(sketch(letters), required) is :undetermined {
      expect days_needed(sketch(letters), required) == fewest_wet_days(letters, required)
    }
  }
}
