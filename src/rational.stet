// Rational numbers that aren't negative, for claims. They're what a Fraction or a Float stands for.
// Unlike a Fraction's, their arithmetic has no limits and never runs.
part proofs/errors

// A Rational isn't in lowest terms, so `is_same_as` compares values, and == says more than that.
pub spec data Rational { numerator: Int, denominator: Int } where numerator >= 0 and denominator > 0

pub spec fn Rational.whole(number: Int) -> Rational {
  require number >= 0

  Rational { numerator: number, denominator: 1 }
}

// `pow2` of a negative number is 1, so the exponent may have either sign.
pub spec fn Rational.power_of_two(exponent: Int) -> Rational {
  Rational { numerator: pow2(exponent), denominator: pow2(-exponent) }
}

pub spec fn Rational.is_same_as(self, other: Rational) -> Bool {
  @numerator * other.denominator == other.numerator * @denominator
}

pub spec fn Rational.is_at_most(self, other: Rational) -> Bool {
  @numerator * other.denominator <= other.numerator * @denominator
}

pub spec fn Rational.plus(self, other: Rational) -> Rational {
  Rational {
    numerator: @numerator * other.denominator + other.numerator * @denominator,
    denominator: @denominator * other.denominator,
  }
}

pub spec fn Rational.times(self, other: Rational) -> Rational {
  Rational {
    numerator: @numerator * other.numerator,
    denominator: @denominator * other.denominator,
  }
}

pub spec fn Rational.over(self, divisor: Rational) -> Rational {
  require divisor.numerator > 0

  Rational {
    numerator: @numerator * divisor.denominator,
    denominator: @denominator * divisor.numerator,
  }
}

// Whether the two differ by at most `roundings` parts in 2^64 of the larger one. Rounding to a
// Float moves a number by at most one such part.
pub spec fn Rational.is_within(self, roundings: Int, other: Rational) -> Bool {
  are_within(roundings, @numerator * other.denominator, other.numerator * @denominator)
}

// Whether the two differ by at most `roundings` parts in 2^64 of `scale`. A difference is only as
// accurate as the numbers that it was taken from, however small it is itself.
pub spec fn Rational.is_within_at_scale(
  self,
  roundings: Int,
  other: Rational,
  scale: Rational,
) -> Bool {
  gap = @numerator * other.denominator - other.numerator * @denominator
  max(gap, -gap) * scale.denominator * (1 << 64)
    <= roundings * scale.numerator * @denominator * other.denominator
}

spec fn are_within(roundings: Int, a: Int, b: Int) -> Bool {
  roundings >= 0 and (a - b) * (1 << 64) <= roundings * a and (b - a) * (1 << 64) <= roundings * b
}
