// Lemmas that the nearest Float is within one part in 2^64 of the exact value.
part of softfloat

pub proof fn constants_are_exact() {
  claim zero.value().numerator == 0, one.value().is_same_as(Rational.whole(1))
}

pub proof fn conversion_is_within_a_rounding(rounded: Float, exact: Rational) {
  require is_nearest_to(rounded, exact)
  claim rounded.value().is_within(1, exact)
}

pub proof fn sum_is_within_a_rounding(rounded: Float, a: Float, b: Float) {
  require is_nearest_sum(rounded, a, b)
  claim rounded.value().is_within(1, a.value().plus(b.value()))

  unit = min(a.exponent, b.exponent)
  (a_units, b_units) = (units(a.in_units(unit), unit), units(b.in_units(unit), unit))
  sum = units(a.in_units(unit) + b.in_units(unit), unit)
  nearest_is_within_a_rounding(rounded, a.in_units(unit) + b.in_units(unit), unit)
  units_keep_the_value(a, unit)
  units_keep_the_value(b, unit)
  rational.error_of_sum(a_units, b_units, 0, a.value(), b.value())
  rational.errors_add_up(sum, 0, a_units.plus(b_units), 0, a.value().plus(b.value()))
  rational.errors_add_up(rounded.value(), 1, sum, 0, a.value().plus(b.value()))
}

pub proof fn product_is_within_a_rounding(rounded: Float, a: Float, b: Float) {
  require is_nearest_product(rounded, a, b)
  claim rounded.value().is_within(1, a.value().times(b.value()))

  (count, unit) = (a.significand * b.significand, a.exponent + b.exponent)
  nearest_is_within_a_rounding(rounded, count, unit)
  exponents_add(a.exponent, b.exponent)
  rational.errors_add_up(rounded.value(), 1, units(count, unit), 0, a.value().times(b.value()))
}

proof fn nearest_is_within_a_rounding(rounded: Float, exact: Int, unit: Int) {
  require exact >= 0, is_nearest(rounded, exact, unit)
  claim rounded.value().is_within(1, units(exact, unit))

  if rounded.significand != 0 {
    count = rounded.in_units(unit)
    scale = Rational.power_of_two(unit)
    rational.error_of_product(Rational.whole(count), 1, Rational.whole(exact), scale, 0, scale)
    units_keep_the_value(rounded, unit)
    rational.errors_add_up(rounded.value(), 0, units(count, unit), 1, units(exact, unit))
  }
}

proof fn units_keep_the_value(float: Float, unit: Int) {
  require unit <= float.exponent
  claim units(float.in_units(unit), unit).is_same_as(float.value())

  exponents_add(float.exponent - unit, unit)
}
