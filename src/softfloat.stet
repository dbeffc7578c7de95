// Floating-point numbers that are built from integers, with a word for the significand and a whole
// word for the exponent. Every result is the nearest Float, and a tie goes to the even significand.
//
// Buzen's method only adds and multiplies weights, so there's no sign, infinity, NaN or subnormal.
// An exponent that outgrows its word panics.
import ./fraction { Fraction }

const top_bit: u64 = 0x8000_0000_0000_0000

// The number significand * 2^exponent.
pub type Float { significand: u64, exponent: Int }
  // Each number has just one form, so == compares values.
  claim @significand >= top_bit or (@significand == 0 and @exponent == 0)

pub const zero = Float { significand: 0, exponent: 0 }
pub const one = Float { significand: top_bit, exponent: -63 }

pub fn Float.nearest(number: Fraction) -> Float {
  if number.is_zero() { return zero }

  // This leaves a significand between 2^63 and 2^65, which may be one bit too long.
  var exponent = number.numerator.bit_length() - number.denominator.bit_length() - 64
  if not Fraction.whole(1).times_power_of_two(exponent + 64).exceeds(number) { exponent += 1 }

  match number.times_power_of_two(-exponent).nearest_whole().to_u64() {
    some(significand) => Float { significand, exponent }
    none => Float { significand: top_bit, exponent: exponent + 1 }  // It rounded up to 2^64.
  }
}

// Divides exactly. The result is small if the two are close, however enormous they both are.
pub fn Float.ratio(self, divisor: Float) -> Fraction {
  require not divisor.is_zero()

  if @is_zero() { return Fraction.whole(0) }
  significands = Fraction.whole(@significand).div(Fraction.whole(divisor.significand))
  significands.times_power_of_two(@exponent - divisor.exponent)
}

pub fn Float.is_zero(self) -> Bool { @significand == 0 }

pub inline fn Float.add(self, other: Float) -> Float {
  if @is_zero() { return other }
  if other.is_zero() { return self }
  if @exponent >= other.exponent { add_ordered(self, other) } else { add_ordered(other, self) }
}

inline fn add_ordered(larger: Float, smaller: Float) -> Float {
  // The distance between two Ints may not fit in an Int, but it always fits in a u64.
  distance = u64.wrap(larger.exponent -% smaller.exponent)
  if distance > 64 { return larger }  // The smaller one is under half of the last place.

  (aligned, low) = shift_right_wide(smaller.significand, Int(distance))
  high = larger.significand +% aligned
  if high >= aligned { return round(high, low, larger.exponent) }

  // The sum carried, so the distance is under 64 and the bit that's shifted out of `low` is 0.
  round(top_bit | (high >> 1), (high <<% 63) | (low >> 1), larger.exponent + 1)
}

// Returns the shifted word, and a second word that starts with the bits that were shifted out.
inline fn shift_right_wide(word: u64, distance: Int) -> (u64, u64) {
  require 0 <= distance <= 64

  if distance == 0 { return (word, 0) }
  if distance == 64 { return (0, word) }
  (word >> distance, word <<% (64 - distance))
}

pub inline fn Float.mul(self, other: Float) -> Float {
  if @is_zero() or other.is_zero() { return zero }
  high = @significand.mul_high(other.significand)
  low = @significand *% other.significand
  exponent = @exponent + other.exponent
  if high >= top_bit { return round(high, low, exponent + 64) }

  // Both factors have their top bits set, so the product has at most one leading zero.
  round((high << 1) | (low >> 63), low <<% 1, exponent + 63)
}

// Rounds (high + low / 2^64) * 2^exponent, where the top bit of `high` is set.
inline fn round(high: u64, low: u64, exponent: Int) -> Float {
  // An odd last bit tips an exact half over, and changes no other comparison.
  rounds_up = (low | (high & 1)) > top_bit
  significand = high +% u64(rounds_up)
  if significand == 0 {
    return Float { significand: top_bit, exponent: exponent + 1 }
  }

  Float { significand, exponent }
}
