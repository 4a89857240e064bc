import ./sketch { sketch }

test "a recorded run of the required length meets the test, wherever it lies" {
  expect judge(sketch(each("WWW", "WWW.?", "?.WWW", ".WWWW.")), 3) == :met
}

test "a season fails if even wet gaps would leave it short" {
  expect judge(sketch(each("", "WW", "??", "WW.WW", "W?.??.?W")), 3) == :failed
}

test "a season is undetermined if only wet gaps could make its run" {
  expect judge(sketch(each("???", "WW?", "?WW", "WW?WW", ".W?W.")), 3) == :undetermined
}
