fn is_same(a: Number, b: Number) -> Bool {
  not a.minus(b).is_positive() and not b.minus(a).is_positive()
}

test "decimals add up as they're written" {
  expect is_same(Number(0.1).plus(Number(0.2)), Number(0.3))
  expect is_same(Number(-4.0).plus(Number(300.25)), Number(296.25))
  expect not is_same(Number(0.1).plus(Number(0.2)), Number(0.30000000000000004))
}

test "the smallest number isn't lost beside the largest" {
  (least, most) = (Number(5e-324), Number(F64.max_value()))
  expect most.plus(least).minus(most).is_positive()
  expect is_same(most.plus(least).minus(most), least)
}

test "zero isn't positive, whichever sign it has" {
  expect not Number(each(0.0, -0.0, -5e-324)).is_positive()
}

type Digits = Int where -999_999_999_999 <= it <= 999_999_999_999
type Places = Int where 0 <= it <= 300

test "sums of up to 15 digits match those of whole numbers" (a: Digits, b: Digits, places: Places) {
  left = Number(F64.from_decimal(a, 2 - places))
  right = Number(F64.from_decimal(b, -places))
  expect is_same(left.plus(right), Number(F64.from_decimal(100 * a + b, -places)))
  expect left.minus(right).is_positive() == (100 * a > b)
}

fn expect_same_order(a: F64, b: F64) {
  if not a.is_finite() or not b.is_finite() { return }
  expect Number(a).minus(Number(b)).is_positive() == (a > b)
  expect Number(b).minus(Number(a)).is_positive() == (b > a)
}

test "numbers are in the same order as their floats, even neighboring ones" (a: F64, b: F64) {
  expect_same_order(a, b)
  expect_same_order(a, a.nextafter(b))
}
