// Lemmas for the claims about converting between fractions and Floats.
part of softfloat

// A result that `is_nearest_to` accepts is at least as near to the exact value as any other Float
// is. All three are measured in the same unit, which is fine enough to make them whole.
pub proof fn no_float_is_nearer_to(rounded: Float, exact: Rational, other: Float) {
  require is_nearest_to(rounded, exact)

  spec unit = min(0, min(rounded.exponent, other.exponent))
  spec value = exact.numerator * pow2(-unit)
  claim difference(rounded.in_units(unit) * exact.denominator, value)
    <= difference(other.in_units(unit) * exact.denominator, value)

  if rounded.significand != 0 {
    neighbors_are_apart(rounded, other, unit)
    last_place = pow2(rounded.exponent - unit)
    exponents_add(rounded.exponent, -unit)
    rounding_ignores_terms(
      rounded.significand,
      exact.times(Rational.power_of_two(-rounded.exponent)),
      Rational { numerator: value, denominator: exact.denominator * last_place },
    )
    nearer_than_a_neighbor(
      rounded.significand,
      last_place,
      other.in_units(unit),
      value,
      exact.denominator,
    )
  }
}

proof fn nearer_than_a_neighbor(
  significand: Int,
  last_place: Int,
  other: Int,
  value: Int,
  divisor: Int,
) {
  require last_place > 0, divisor > 0, value >= 0
  require rounds_to_significand(
    Rational { numerator: value, denominator: divisor * last_place },
    significand,
  )

  spec gap = other - significand * last_place

  require gap == 0
    or gap >= last_place
    or -gap >= last_place
    or (significand == top_bit and -2 * gap >= last_place)

  claim difference(significand * last_place * divisor, value) <= difference(other * divisor, value)
}

proof fn rounding_ignores_terms(significand: Int, a: Rational, b: Rational) {
  require a.is_same_as(b), rounds_to_significand(a, significand)
  claim rounds_to_significand(b, significand)

  scaling_keeps_order(a.numerator, significand * a.denominator, b.denominator)
}

// 2^(a + b) is 2^a * 2^b, whatever their signs.
proof fn exponents_add(a: Int, b: Int) {
  claim pow2(a + b) * pow2(-a) * pow2(-b) == pow2(a) * pow2(b) * pow2(-(a + b))

  (up, down) = (max(a + b, 0), max(-(a + b), 0))
  pow2_of_sum(max(-a, 0), max(-b, 0))
  pow2_of_sum(up, max(-a, 0) + max(-b, 0))
  pow2_of_sum(max(a, 0), max(b, 0))
  pow2_of_sum(down, max(a, 0) + max(b, 0))
}

proof fn exponents_subtract(a: Float, b: Float) {
  require b.significand != 0

  spec significands = Rational.whole(a.significand).over(Rational.whole(b.significand))
  spec gap = a.exponent - b.exponent
  claim significands.times(Rational.power_of_two(gap)).is_same_as(a.value().over(b.value()))

  exponents_add(a.exponent, -b.exponent)
}

spec fn is_below_power(number: Rational, exponent: Int) -> Bool {
  number.numerator * pow2(-exponent) < pow2(exponent) * number.denominator
}

// A number of at most `high` bits, divided by one of more than `low` bits, is below 2^(high - low).
proof fn quotient_is_below_power(dividend: Int, high: Int, divisor: Int, low: Int) {
  require high >= 0, low >= 0, 0 <= dividend < big.power(2, high), divisor >= big.power(2, low)
  claim dividend * pow2(low - high) < pow2(high - low) * divisor

  fraction.powers_of_two_agree(low)
  if high >= low { pow2_of_sum(high - low, low) } else { pow2_of_sum(high, low - high) }
}

proof fn bit_lengths_bound_the_number(number: Rational, above: Int, below: Int) {
  require above > 0, big.power(2, above - 1) <= number.numerator < big.power(2, above)
  require below > 0, big.power(2, below - 1) <= number.denominator < big.power(2, below)
  claim is_below_power(number, above - below + 1), not is_below_power(number, above - below - 1)

  quotient_is_below_power(number.numerator, above, number.denominator, below - 1)
  quotient_is_below_power(number.denominator, below, number.numerator, above - 1)
}

proof fn scaling_moves_the_power(number: Rational, exponent: Int, bits: Int) {
  require bits >= 0

  spec scaled = number.times(Rational.power_of_two(-exponent))
  claim is_below_power(number, exponent + bits)
    == (scaled.numerator < pow2(bits) * scaled.denominator)

  exponents_add(exponent, bits)
  (up, down) = (pow2(exponent + bits), pow2(-(exponent + bits)))
  scaling_keeps_order(number.numerator * down, up * number.denominator, pow2(-exponent))
}

// This is the rounding in `Float.nearest`, once it has chosen the exponent.
proof fn whole_is_a_significand(number: Rational, exponent: Int, scaled: Fraction, whole: Int) {
  require is_below_power(number, exponent + 64), not is_below_power(number, exponent + 63)
  require scaled.value() == number.times(Rational.power_of_two(-exponent)),
    scaled.rounds_to(1, whole)
  claim top_bit <= whole <= 1 << 64
  claim rounds_to_significand(scaled.value(), whole)
  claim if whole == 1 << 64 {
    rounds_to_significand(number.times(Rational.power_of_two(-(exponent + 1))), top_bit)
  }

  scaling_moves_the_power(number, exponent, 63)
  scaling_moves_the_power(number, exponent, 64)
  exact = scaled.value()
  prove top_bit * exact.denominator <= exact.numerator < (1 << 64) * exact.denominator
}

// Dividing just the significand rounds as dividing the whole Float would.
proof fn quotient_keeps_its_rounding(dividend: Float, divisor: Int, quotient: Float) {
  require divisor > 0, dividend.significand != 0

  spec small = Rational.whole(dividend.significand).over(Rational.whole(divisor))

  require is_nearest_to(quotient, small)

  spec exact = dividend.value().over(Rational.whole(divisor))
  spec scaled = exact.times(Rational.power_of_two(-(quotient.exponent + dividend.exponent)))
  claim quotient.significand != 0, rounds_to_significand(scaled, quotient.significand)

  exponents_add(quotient.exponent, dividend.exponent)
  rounding_ignores_terms(
    quotient.significand,
    small.times(Rational.power_of_two(-quotient.exponent)),
    scaled,
  )
}
