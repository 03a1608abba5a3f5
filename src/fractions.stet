// Exact numbers, which are only rounded to be shown.
import big { Integer }
import ./estimates { Tenths }

pub data Fraction { numerator: Integer, denominator: Integer }
  where not denominator.negative and not denominator.is_zero()

pub fn Fraction.mul(self, other: Fraction) -> Fraction {
  Fraction {
    numerator: @numerator.mul(other.numerator),
    denominator: @denominator.mul(other.denominator),
  }
}

pub fn Fraction.rounded(self) -> Tenths {
  claim @rounds_to(result)

  tenths = @numerator.mul_int(10).div_rounded(@denominator, :half_even)?.to_int()
  Tenths.units(tenths else panic("a figure is under 10^17 nm"))
}

// No other tenth is nearer.
pub spec fn Fraction.rounds_to(self, tenths: Tenths) -> Bool {
  error = tenths.units * @denominator.value() - 10 * @numerator.value()
  -@denominator.value() <= 2 * error <= @denominator.value()
}

pub fn Fraction.rounded_root(self) -> Tenths {
  require not @numerator.negative

  square = @numerator.magnitude.mul(big.Nat.from_u64(400)).div_rem(@denominator.magnitude)
    else panic("a denominator isn't zero")
  twentieths = square.quotient.sqrt()
  is_exact = square.remainder.is_zero() and twentieths.mul(twentieths) == square.quotient

  // A root that lies between two twentieths rounds as their midpoint does.
  fortieths = twentieths.to_integer().mul_int(2).add_int(if is_exact { 0 } else { 1 })
  Fraction { numerator: fortieths, denominator: Integer.from_int(40) }.rounded()
}
