// Exact numbers, which are only rounded to be shown.
import big { Integer }

// Every figure that a team is shown has one decimal place.
pub type Tenths = Decimal(1)

// No other tenth is nearer to the fraction. Both kinds of fraction are proved to round this way.
pub spec fn is_nearest_tenth(tenths: Tenths, numerator: Int, denominator: Int) -> Bool {
  -denominator <= 2 * (tenths.units * denominator - 10 * numerator) <= denominator
}

// A report's fractions fit in an Int, and it makes hundreds of them. Unlike a Fraction, one of
// these allocates nothing, which is the only reason for having both.
pub data SmallFraction { numerator: Int, denominator: Int } where denominator > 0

pub fn SmallFraction.rounded(self) -> Tenths {
  claim is_nearest_tenth(result, @numerator, @denominator)

  Tenths.units(10 * @numerator).div(@denominator, :half_even)
}

// A fit's fractions come from inverting a matrix, and run to dozens of digits.
pub data Fraction { numerator: Integer, denominator: Integer }
  where not denominator.negative and not denominator.is_zero()

pub fn Fraction.mul(self, other: Fraction) -> Fraction {
  Fraction {
    numerator: @numerator.mul(other.numerator),
    denominator: @denominator.mul(other.denominator),
  }
}

pub fn Fraction.rounded(self) -> Tenths {
  claim @rounds_to(result)

  tenths = @numerator.mul_int(10).div_rounded(@denominator, :half_even)?.to_int()
  Tenths.units(tenths else panic("a figure is under 10^17 nm"))
}

pub spec fn Fraction.rounds_to(self, tenths: Tenths) -> Bool {
  is_nearest_tenth(tenths, @numerator.value(), @denominator.value())
}

pub fn Fraction.rounded_root(self) -> Tenths {
  require not @numerator.negative

  square = @numerator.magnitude.mul(big.Nat.from_u64(400)).div_rem(@denominator.magnitude)
    else panic("a denominator isn't zero")
  twentieths = square.quotient.sqrt()
  is_exact = square.remainder.is_zero() and twentieths.mul(twentieths) == square.quotient

  // A root that lies between two twentieths rounds as their midpoint does.
  fortieths = twentieths.to_integer().mul_int(2).add_int(if is_exact { 0 } else { 1 })
  Fraction { numerator: fortieths, denominator: Integer.from_int(40) }.rounded()
}
