import ./sketch { sketch }

test "a missing day breaks a wet run, but not a possible one" {
  days = sketch("WW?W.WWW")
  expect longest(days, :wet) == Run { start: 5, end: 8 }
  expect longest(days, :wet_or_missing) == Run { start: 0, end: 4 }
}

test "the earlier of two equal runs is the longest" {
  expect longest(sketch(".WW.WW"), :wet) == Run { start: 1, end: 3 }
}

test "with no wet day, the longest run is empty" {
  expect longest(sketch(each("", ".", "?.?")), :wet).size() == 0
}
