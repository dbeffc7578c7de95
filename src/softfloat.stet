// Floating-point numbers that are built from integers, with a word for the significand and a whole
// word for the exponent. Every result is the nearest Float, and a tie goes to the even significand.
//
// Buzen's method never subtracts weights, so there's no sign, infinity, NaN or subnormal.
// An exponent that outgrows its word panics.
import big
import ./fraction { Fraction, Shift }
import ./rational { Rational }

part proofs/conversion, proofs/precision, proofs/rounding

const top_bit: u64 = 0x8000_0000_0000_0000

// The number significand * 2^exponent.
pub type Float { significand: u64, exponent: Int }
  // Each number has just one form, so == compares values.
  claim @significand >= top_bit or (@significand == 0 and @exponent == 0)

pub const zero = Float { significand: 0, exponent: 0 }
pub const one = Float { significand: top_bit, exponent: -63 }

pub spec fn Float.value(self) -> Rational { units(@significand, @exponent) }

// The number count * 2^unit.
spec fn units(count: Int, unit: Int) -> Rational {
  require count >= 0

  Rational.whole(count).times(Rational.power_of_two(unit))
}

// Whether `rounded` is the Float nearest to exact * 2^unit, with a tie going to the even
// significand. The lemma `no_float_is_nearer` checks this definition against every other Float.
pub spec fn is_nearest(rounded: Float, exact: Int, unit: Int) -> Bool {
  if rounded.significand == 0 { return exact == 0 }
  last_place = pow2(rounded.exponent - unit)
  needed = margin(exact - rounded.in_units(unit), rounded.significand)
  rounded.exponent >= unit
    and (needed < last_place or (needed == last_place and rounded.significand % 2 == 0))
}

// The exact value as a multiple of 2^unit, for a unit that's no more than the exponent.
pub spec fn Float.in_units(self, unit: Int) -> Int { @significand * pow2(@exponent - unit) }

pub spec fn is_nearest_sum(rounded: Float, a: Float, b: Float) -> Bool {
  unit = min(a.exponent, b.exponent)
  is_nearest(rounded, a.in_units(unit) + b.in_units(unit), unit)
}

pub spec fn is_nearest_product(rounded: Float, a: Float, b: Float) -> Bool {
  is_nearest(rounded, a.significand * b.significand, a.exponent + b.exponent)
}

// This is `is_nearest` for any rational number. The lemma `no_float_is_nearer_to` checks it.
pub spec fn is_nearest_to(rounded: Float, exact: Rational) -> Bool {
  if rounded.significand == 0 { return exact.numerator == 0 }
  rounds_to_significand(exact.times(Rational.power_of_two(-rounded.exponent)), rounded.significand)
}

spec fn rounds_to_significand(exact: Rational, significand: Int) -> Bool {
  needed = margin(exact.numerator - significand * exact.denominator, significand)
  needed < exact.denominator or (needed == exact.denominator and significand % 2 == 0)
}

// How large the last place has to be, for this error to be at most half of the way to the next
// Float. Just below a power of two, the Floats are twice as close together.
spec fn margin(error: Int, significand: Int) -> Int {
  if error >= 0 { 2 * error } else if significand == top_bit { -4 * error } else { -2 * error }
}

pub fn Float.nearest(number: Fraction) -> Float {
  claim is_nearest_to(result, number.value())
  claim never panics except ["deep recursion"]  // A long Nat is multiplied and divided by halves.

  if number.is_zero() { return zero }

  // This leaves a significand between 2^63 and 2^65, which may be one bit too long.
  var exponent = number.numerator.bit_length() - number.denominator.bit_length() - 64
  if not Fraction.whole(1).times_power_of_two(exponent + 64).exceeds(number) { exponent += 1 }

  scaled = number.times_power_of_two(-exponent)
  rounded = scaled.nearest_whole()
  proof {
    bit_lengths_bound_the_number(
      number.value(),
      number.numerator.bit_length(),
      number.denominator.bit_length(),
    )
    whole_is_a_significand(number.value(), exponent, scaled, rounded.value())
  }

  significand = rounded.to_u64() else {
    return Float { significand: top_bit, exponent: exponent + 1 }  // It rounded up to 2^64.
  }

  if significand < top_bit { panic("the exponent leaves a significand of 64 bits") }
  Float { significand, exponent }
}

// Divides exactly. The result is small if the two are close, however enormous they both are.
pub fn Float.ratio(self, divisor: Float) -> Fraction {
  proved require not divisor.is_zero()
  claim result.value().is_same_as(@value().over(divisor.value())) by {
    exponents_subtract(self, divisor)
  }

  if @is_zero() { return Fraction.whole(0) }
  significands = Fraction.whole(@significand).div(Fraction.whole(divisor.significand))
  significands.times_power_of_two(exponent_gap(@exponent, divisor.exponent))
}

// Panics if the gap is more than a Nat can be shifted by.
fn exponent_gap(a: Int, b: Int) -> Shift { a - b }

// Panics if the sum outgrows its word. It's a function so that main's claim can allow just this.
inline fn add_exponents(a: Int, b: Int) -> Int { a + b }

pub fn Float.is_zero(self) -> Bool { @significand == 0 }

pub inline fn Float.add(self, other: Float) -> Float {
  claim is_nearest_sum(result, self, other)

  if @is_zero() { return other }
  if other.is_zero() { return self }
  if @exponent >= other.exponent { add_ordered(self, other) } else { add_ordered(other, self) }
}

inline fn add_ordered(larger: Float, smaller: Float) -> Float {
  proved require not larger.is_zero(), not smaller.is_zero(), larger.exponent >= smaller.exponent
  claim is_nearest_sum(result, larger, smaller)

  // The distance between two Ints may not fit in an Int, but it always fits in a u64.
  distance = u64.wrap(larger.exponent -% smaller.exponent)
  prove distance == larger.exponent - smaller.exponent
  if distance > 64 {
    proof distant_addend_is_lost(larger, smaller)
    return larger  // The smaller one is under half of the last place.
  }

  (aligned, low) = shift_right_wide(smaller.significand, Int(distance))
  proof aligned_sum_rounds_alike(larger, smaller, aligned * (1 << 64) + low)
  high = larger.significand +% aligned
  if high >= aligned { return round(high, low, larger.exponent) }

  // The sum carried, so the distance is under 64 and the bit that's shifted out of `low` is 0.
  prove low % 2 == 0
  prove 2 * ((top_bit | (high >> 1)) * (1 << 64) + ((high <<% 63) | (low >> 1)))
    == (high + (1 << 64)) * (1 << 64) + low
  round(top_bit | (high >> 1), (high <<% 63) | (low >> 1), add_exponents(larger.exponent, 1))
}

// Returns the shifted word, and a second word that starts with the bits that were shifted out.
inline fn shift_right_wide(word: u64, distance: Int) -> (u64, u64) {
  require 0 <= distance <= 64
  claim result.0 * (1 << 64) + result.1 == word * pow2(64 - distance) by {
    pow2_is_shift(64 - distance)
  }

  claim result.0 == 0 or result.1 % 2 == 0

  if distance == 0 { return (word, 0) }
  if distance == 64 { return (0, word) }
  (word >> distance, word <<% (64 - distance))
}

pub inline fn Float.mul(self, other: Float) -> Float {
  claim is_nearest_product(result, self, other)

  if @is_zero() or other.is_zero() { return zero }
  high = @significand.mul_high(other.significand)
  low = @significand *% other.significand
  exponent = add_exponents(@exponent, other.exponent)
  prove high * (1 << 64) + low == @significand * other.significand
  if high >= top_bit { return round(high, low, add_exponents(exponent, 64)) }

  // Both factors have their top bits set, so the product has at most one leading zero.
  round((high << 1) | (low >> 63), low <<% 1, add_exponents(exponent, 63))
}

pub fn Float.div_whole(self, divisor: Int) -> Float {
  require divisor > 0
  claim is_nearest_to(result, @value().over(Rational.whole(divisor)))

  if @is_zero() { return zero }
  quotient = Float.nearest(Fraction.whole(@significand).div_whole(divisor))
  proof quotient_keeps_its_rounding(self, divisor, quotient)
  Float { ..quotient, exponent: add_exponents(quotient.exponent, @exponent) }
}

// Rounds (high + low / 2^64) * 2^exponent.
inline fn round(high: u64, low: u64, exponent: Int) -> Float {
  proved require high >= top_bit
  claim result.exponent >= exponent and is_nearest(result, high * (1 << 64) + low, exponent - 64)

  // An odd last bit tips an exact half over, and changes no other comparison.
  rounds_up = (low | (high & 1)) > top_bit
  significand = high +% u64(rounds_up)
  if significand == 0 {
    return Float { significand: top_bit, exponent: add_exponents(exponent, 1) }
  }

  Float { significand, exponent }
}
