// Exact fractions, so that the tests can check chances with no rounding.

import big { Integer }
import wander { Chance }

// An exact fraction, whose bottom is positive.
pub data Ratio { top: Integer, bottom: Integer }

pub fn ratio(top: i128, bottom: i128 = 1) -> Ratio {
  Ratio { top: Integer.from_i128(top), bottom: Integer.from_i128(bottom) }
}

pub fn Ratio.times(self, other: Ratio) -> Ratio {
  Ratio { top: @top.mul(other.top), bottom: @bottom.mul(other.bottom) }
}

pub fn Ratio.plus(self, other: Ratio) -> Ratio {
  top = @top.mul(other.bottom).add(other.top.mul(@bottom))
  Ratio { top, bottom: @bottom.mul(other.bottom) }
}

// The other has to be positive.
pub fn Ratio.divided_by(self, other: Ratio) -> Ratio {
  @times(Ratio { top: other.bottom, bottom: other.top })
}

pub fn Ratio.minus(self, other: Ratio) -> Ratio { @plus(other.times(ratio(-1))) }
pub fn Ratio.equals(self, other: Ratio) -> Bool { @minus(other).top.is_zero() }
pub fn Ratio.is_under(self, other: Ratio) -> Bool { @minus(other).top.sign() < 0 }
pub fn Ratio.is_at_most(self, other: Ratio) -> Bool { not other.is_under(self) }
pub fn Ratio.to_float(self) -> F64 { @top.divide_to_float(@bottom) else panic("too large") }

pub fn total(terms: [Ratio]) -> Ratio {
  var sum = ratio(0)
  for term in terms { sum = sum.plus(term) }
  sum
}

pub fn exact(chance: Chance) -> Ratio { ratio(chance.numerator, chance.denominator) }

test "fractions are exact, and needn't be in lowest terms" {
  (third, half) = (ratio(1, 3), ratio(2, 4))
  expect total([third, half]).equals(ratio(5, 6)) and not third.equals(half)
  expect third.divided_by(half).equals(ratio(2, 3)) and half.to_float() == 0.5
  expect third.is_at_most(third) and third.is_at_most(half) and not half.is_at_most(third)
}
