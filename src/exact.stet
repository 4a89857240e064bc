// Adds and subtracts depths without rounding. In floats, the mean of 0.1 and 0.2 is more than 0.15,
// and a sum depends on the order of its terms.
import big

// No float's decimal digits go further than this from the point.
type Exponent = Int where -400 <= it <= 400

// The number `digits` times ten to the power `exponent`.
pub type Number { digits: big.Integer, exponent: Exponent }

// Claims count in steps of 1e-400, so that every number is a whole one.
spec fn steps(digits: Int, exponent: Int) -> Int { digits * big.power(10, exponent + 400) }

pub spec fn Number.value(self) -> Int { steps(@digits.value(), @exponent) }

// The value of the decimal that `float` prints as.
pub spec fn value_of(float: F64) -> Int {
  if float.decimal_digits() is some((digits, exponent)) { steps(digits, exponent) } else { 0 }
}

// Returns the decimal that `float` prints as. If it was read from one of up to 15 significant
// digits, that's the one that was written.
pub fn Number.new(float: F64) -> Number {
  claim result.value() == value_of(float)

  (digits, exponent) = float.decimal_digits() else panic("a number that was read is finite")
  Number { digits: big.Integer.from_int(digits), exponent }
}

pub fn Number.plus(self, other: Number) -> Number {
  claim result.value() == @value() + other.value()

  exponent = min(@exponent, other.exponent)
  Number { digits: @digits_at(exponent).add(other.digits_at(exponent)), exponent }
}

pub fn Number.minus(self, other: Number) -> Number {
  claim result.value() == @value() - other.value()

  @plus(Number { digits: other.digits.neg(), exponent: other.exponent })
}

pub fn Number.is_positive(self) -> Bool {
  claim result == (@value() > 0)

  @digits.sign() > 0
}

// Returns the digits that this number has when it's written with a smaller exponent.
fn Number.digits_at(self, exponent: Exponent) -> big.Integer {
  require exponent <= @exponent
  claim steps(result.value(), exponent) == @value()

  if exponent == @exponent { return @digits }
  proof big.exponents_add(10, @exponent - exponent, exponent + 400)
  @digits.mul(big.Integer.from_int(10).pow(@exponent - exponent))
}
