fn fraction(numerator: Int, denominator: Int) -> Fraction {
  Fraction { numerator: Integer.from_int(numerator), denominator: Integer.from_int(denominator) }
}

test "a fraction goes to the nearest tenth, and from halfway to the even one" {
  expect fraction(-32, 3).rounded() == -10.7
  expect fraction(1, 4).rounded() == 0.2 and fraction(-3, 4).rounded() == -0.8
}

test "both kinds of fraction round alike, even from halfway" {
  for denominator in 1..=40 {
    for numerator in -80..=80 {
      expect SmallFraction { numerator, denominator }.rounded()
        == fraction(numerator, denominator).rounded()
    }
  }
}

test "a square root is rounded in the same way" {
  expect fraction(0, 7).rounded_root() == 0.0 and fraction(20, 1).rounded_root() == 4.5
  expect fraction(1, 16).rounded_root() == 0.2 and fraction(9, 16).rounded_root() == 0.8
  expect fraction(1_000_001, 16_000_000).rounded_root() == 0.3
  expect fraction(8_999_999, 16_000_000).rounded_root() == 0.7
}

test "a root is within a twentieth of the true one" (numerator: u32, below: u16) {
  denominator = Int(below) + 1
  tenths = fraction(numerator, denominator).rounded_root().units
  expect max(2 * tenths - 1, 0).pow(2) * denominator <= 400 * Int(numerator)
  expect (2 * tenths + 1).pow(2) * denominator >= 400 * Int(numerator)
}
