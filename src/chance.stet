// An exact probability.

import ./tickets { Count }

// A fraction from 0 to 1. It's in lowest terms, so `==` compares values.
pub type Chance { pub readonly numerator: i128, pub readonly denominator: i128 }
  claim 0 <= @numerator <= @denominator and @denominator > 0

Chance is Equal

Chance is Shown {
  fn text(self) -> Text {
    if @denominator == 1 { "{@numerator}" } else { "{@numerator}/{@denominator}" }
  }
}

internal fn Chance.of(count: Count, total: Count) -> Chance {
  require count <= total, total > 0
  claim result.numerator * total == count * result.denominator

  divisor = greatest_common_divisor(count, total)
  Chance { numerator: count / divisor, denominator: total / divisor }
}

pub fn Chance.to_float(self) -> F64 { F64(@numerator) / F64(@denominator) }

fn greatest_common_divisor(a: Count, b: Count) -> Count {
  require b > 0
  claim result > 0 and a % result == 0 and b % result == 0
  decreases b

  // allow(deep-input): Euclid's algorithm takes under 200 steps on numbers of 127 bits.
  if a % b == 0 { b } else { greatest_common_divisor(b, a % b) }
}

expect "{Chance.of(0, 7)} {Chance.of(12, 18)} {Chance.of(5, 5)}" == "0 2/3 1"
expect Chance.of(1 << 100, 1 << 102).to_float() == 0.25

test "a chance is in lowest terms" (count: u16, rest: u16, scale: u32) {
  total = Int(count) + rest + 1
  chance = Chance.of(i128(count) * (i128(scale) + 1), i128(total) * (i128(scale) + 1))
  expect chance.denominator == total / total.gcd(count)
}
