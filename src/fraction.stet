// Exact fractions that aren't negative. They hold what the planner typed, so that no rounding
// decides whether a target is refused, and they turn the floats' totals back into decimals.
import big { Nat, NatDivision }
import system
import ./rational { Rational }

// A Fraction isn't kept in lowest terms, so == doesn't compare values.
pub type Fraction { pub readonly numerator: Nat, pub readonly denominator: Nat }
  claim @denominator.value() > 0

pub spec fn Fraction.value(self) -> Rational {
  Rational { numerator: @numerator.value(), denominator: @denominator.value() }
}

pub fn Fraction.whole(number: u64) -> Fraction {
  claim result.value() == Rational.whole(number)

  Fraction { numerator: Nat.from_u64(number), denominator: Nat.from_u64(1) }
}

// Reads digits with an optional decimal point, such as 12, 0.25 or .5.
pub fn Fraction.parse(text: Str) -> Fraction? {
  spec point = text.find('.') else text.size
  spec places = text.bytes[min(point + 1, text.size)..]
  spec digits = text.bytes[..point] + places
  claim (result is not none) == (digits.size > 0 and every digit in digits { '0' <= digit <= '9' })
  claim if result is some(number) {
    number.numerator.value() == value_of_digits(digits, 10)
      and number.denominator.value() == big.power(10, places.size)
  }

  (whole, after_point) = text.cut('.')
  decimals = after_point else ""
  numerator = try Nat.parse_decimal("{whole}{decimals}", system.no_limit)
  Fraction { numerator, denominator: power_of_ten(decimals.size) }
}

fn power_of_ten(exponent: Size) -> Nat { Nat.from_u64(10).pow(exponent) }

fn divide(dividend: Nat, denominator: Nat) -> NatDivision {
  proved require denominator.value() > 0

  dividend.div_rem(denominator) else panic("a denominator isn't 0")
}

pub fn Fraction.is_zero(self) -> Bool { @numerator.is_zero() }

pub spec fn Fraction.is_above(self, other: Fraction) -> Bool {
  @numerator.value() * other.denominator.value() > other.numerator.value() * @denominator.value()
}

pub fn Fraction.exceeds(self, other: Fraction) -> Bool {
  claim result == @is_above(other)

  @numerator.mul(other.denominator).compare(other.numerator.mul(@denominator)) > 0
}

// Returns a fraction that's no larger, and agrees to about twice a float's digits. It's quick to
// compare, however many digits this one has.
pub fn Fraction.short_lower_bound(self) -> Fraction {
  claim result.value().is_at_most(@value())

  excess = min(@numerator.bit_length(), @denominator.bit_length()) - 128
  if excess <= 0 { return self }
  proof dropping_digits_lowers(@numerator.value(), @denominator.value(), big.power(2, excess))
  Fraction {
    numerator: @numerator.shr(excess),
    denominator: @denominator.shr(excess).add(Nat.from_u64(1)),
  }
}

proof fn dropping_digits_lowers(numerator: Int, denominator: Int, unit: Int) {
  require numerator >= 0, denominator > 0, unit > 0
  claim (numerator / unit) * denominator <= numerator * (denominator / unit + 1)
}

// Of two decimals' denominators, one divides the other. The sum keeps the larger, so that it
// doesn't get longer with every term.
pub fn Fraction.add(self, other: Fraction) -> Fraction {
  claim result.value().is_same_as(@value().plus(other.value()))

  is_finer = @denominator.compare(other.denominator) > 0
  (fine, coarse) = if is_finer { (self, other) } else { (other, self) }
  division = divide(fine.denominator, coarse.denominator)
  if division.remainder.is_zero() {
    return Fraction {
      ..fine,
      numerator: fine.numerator.add(coarse.numerator.mul(division.quotient)),
    }
  }

  Fraction {
    numerator: @numerator.mul(other.denominator).add(other.numerator.mul(@denominator)),
    denominator: @denominator.mul(other.denominator),
  }
}

// Returns none if `other` is the larger.
pub fn Fraction.checked_sub(self, other: Fraction) -> Fraction? {
  claim (result is none) == other.is_above(self)
  claim if result is some(rest) { rest.value().plus(other.value()).is_same_as(@value()) }

  numerator = try @numerator.mul(other.denominator).checked_sub(other.numerator.mul(@denominator))
  Fraction { numerator, denominator: @denominator.mul(other.denominator) }
}

pub fn Fraction.mul(self, other: Fraction) -> Fraction {
  claim result.numerator.value() == @numerator.value() * other.numerator.value()
  claim result.denominator.value() == @denominator.value() * other.denominator.value()

  Fraction {
    numerator: @numerator.mul(other.numerator),
    denominator: @denominator.mul(other.denominator),
  }
}

pub fn Fraction.div(self, divisor: Fraction) -> Fraction {
  require not divisor.is_zero()
  claim result.value() == @value().over(divisor.value())

  Fraction {
    numerator: @numerator.mul(divisor.denominator),
    denominator: @denominator.mul(divisor.numerator),
  }
}

pub fn Fraction.div_whole(take self, divisor: Int) -> Fraction {
  require divisor > 0
  claim result.value() == (old self).value().over(Rational.whole(divisor))

  if divisor > 1 { @denominator = @denominator.mul(Nat.from_u64(u64(divisor))) }
  self
}

// The limits are those of a Nat's shifts.
pub type Shift = Int where -(1 << 56) <= it <= 1 << 56

pub fn Fraction.times_power_of_two(self, exponent: Shift) -> Fraction {
  claim result.value() == @value().times(Rational.power_of_two(exponent))

  proof powers_of_two_agree(max(exponent, -exponent))
  if exponent >= 0 {
    Fraction { ..self, numerator: @numerator.shl(exponent) }
  } else {
    Fraction { ..self, denominator: @denominator.shl(-exponent) }
  }
}

pub proof fn powers_of_two_agree(exponent: Int) { claim big.power(2, exponent) == pow2(exponent) }

// Returns none if the fraction isn't a whole number, or is too large.
pub fn Fraction.to_u64(self) -> u64? {
  division = divide(@numerator, @denominator)
  if division.remainder.is_zero() { division.quotient.to_u64() } else { none }
}

// Whether `whole` is the whole number nearest to the fraction times `scale`. A tie goes to the even
// one.
pub spec fn Fraction.rounds_to(self, scale: Int, whole: Int) -> Bool {
  error = @numerator.value() * scale - whole * @denominator.value()
  margin = 2 * max(error, -error)
  margin < @denominator.value() or (margin == @denominator.value() and whole % 2 == 0)
}

pub fn Fraction.nearest_whole(self) -> Nat {
  claim @rounds_to(1, result.value())

  division = divide(@numerator, @denominator)
  versus_half = division.remainder.shl(1).compare(@denominator)
  rounds_up = versus_half > 0 or (versus_half == 0 and division.quotient.is_odd())
  if rounds_up { division.quotient.add(Nat.from_u64(1)) } else { division.quotient }
}

// Returns the nearest number that has this many decimal places.
pub fn Fraction.rounded(self, places: Size) -> Fraction {
  claim result.denominator.value() == big.power(10, places)
  claim @rounds_to(result.denominator.value(), result.numerator.value())

  scale = power_of_ten(places)
  scaled = Fraction { ..self, numerator: @numerator.mul(scale) }
  Fraction { numerator: scaled.nearest_whole(), denominator: scale }
}

// Writes this many decimal places, and drops the rest.
pub fn Fraction.truncated_text(self, places: Size) -> Text {
  require places > 0

  scaled = @numerator.mul(power_of_ten(places))
  division = divide(scaled, @denominator)
  digits = division.quotient.decimal().pad_start(places + 1, '0')
  point = digits.size - places
  "{digits[..point]}.{digits[point..]}"
}
