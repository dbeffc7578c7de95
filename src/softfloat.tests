import big { Nat }
import ./helpers { is_same, number }

const all_ones = u64.max_value()

fn float(significand: u64, exponent: Int) -> Float {
  require significand >= top_bit

  Float { significand, exponent }
}

// Rounds exact * 2^exponent in the slow and obvious way.
fn plain_round(exact: Nat, exponent: Int) -> Float {
  excess = exact.bit_length() - 64
  kept = exact.shr(excess).to_u64() else panic("64 bits are left")
  versus_half = exact.low_bits(excess).shl(1).compare(Nat.from_u64(1).shl(excess))
  if versus_half < 0 or (versus_half == 0 and kept % 2 == 0) {
    return float(kept, exponent + excess)
  }

  if kept == all_ones { return float(top_bit, exponent + excess + 1) }
  float(kept + 1, exponent + excess)
}

fn plain_add(a: Float, b: Float) -> Float {
  unit = min(a.exponent, b.exponent)
  a_units = Nat.from_u64(a.significand).shl(a.exponent - unit)
  b_units = Nat.from_u64(b.significand).shl(b.exponent - unit)
  plain_round(a_units.add(b_units), unit)
}

fn plain_mul(a: Float, b: Float) -> Float {
  plain_round(Nat.from_u64(a.significand).mul(Nat.from_u64(b.significand)), a.exponent + b.exponent)
}

test "sums and products match exact arithmetic" (a_bits: u64, b_bits: u64, exponent: i32, gap: i8) {
  a = float(a_bits | top_bit, exponent)
  b = float(b_bits | top_bit, Int(exponent) + gap)
  expect a.add(b) == plain_add(a, b)
  expect a.mul(b) == plain_mul(a, b)
}

// Generated significands seldom tie, or carry all the way up.
test "significands at the edges match exact arithmetic, at every distance" {
  edges = [
    top_bit,
    top_bit + 1,
    top_bit + 2,
    top_bit + 3,
    top_bit + top_bit / 2,
    all_ones - 1,
    all_ones,
  ]
  for a_bits in edges {
    for b_bits in edges {
      for gap in -67..=67 {
        (a, b) = (float(a_bits, 0), float(b_bits, gap))
        expect a.add(b) == plain_add(a, b)
        expect a.mul(b) == plain_mul(a, b)
      }
    }
  }
}

test "a tie goes to the even significand" {
  half = float(top_bit, -64)
  expect float(top_bit, 0).add(half) == float(top_bit, 0)
  expect float(top_bit + 1, 0).add(half) == float(top_bit + 2, 0)
  expect float(all_ones, 0).add(half) == float(top_bit, 1)

  three_halves = float(0xc000_0000_0000_0000, -63)
  expect float(top_bit + 1, 0).mul(three_halves) == float(0xc000_0000_0000_0002, 0)
  expect float(top_bit + 3, 0).mul(three_halves) == float(0xc000_0000_0000_0004, 0)
}

test "zero and one act as they should" (bits: u64, exponent: i32) {
  a = float(bits | top_bit, exponent)
  expect a.add(zero) == a and zero.add(a) == a and zero.add(zero) == zero
  expect a.mul(zero) == zero and zero.mul(a) == zero
  expect a.mul(one) == a
}

test "exponents use the whole word" {
  var huge = one.add(one)
  for _ in 0..62 { huge = huge.mul(huge) }
  expect huge == float(top_bit, (1 << 62) - 63)

  largest = float(all_ones, Int.max_value())
  smallest = float(top_bit, Int.min_value())
  expect largest.add(smallest) == largest and smallest.add(largest) == largest
}

test "a decimal becomes the nearest Float" {
  expect Float.nearest(number("0")) == zero and Float.nearest(number("1.0")) == one
  expect Float.nearest(number("0.1")) == float(0xcccc_cccc_cccc_cccd, -67)
  expect Float.nearest(number("9223372036854775808.5")) == float(top_bit, 0)
  expect Float.nearest(number("9223372036854775808.50000000000000000000001"))
    == float(top_bit + 1, 0)
  expect Float.nearest(number("18446744073709551615.4")) == float(all_ones, 0)
  expect Float.nearest(number("18446744073709551615.5")) == float(top_bit, 1)
  expect Float.nearest(number("18446744073709551619")) == float(top_bit + 2, 1)
}

test "an exact product converts to the rounded one" (a_bits: u64, b_bits: u64, exponent: i8) {
  (a, b) = (float(a_bits | top_bit, exponent), float(b_bits | top_bit, -64))
  expect Float.nearest(a.ratio(one)) == a
  expect Float.nearest(a.ratio(one).mul(b.ratio(one))) == a.mul(b)
}

test "a ratio of enormous numbers is exact" {
  huge = float(top_bit, 1 << 60)
  expect is_same(float(0xc000_0000_0000_0000, (1 << 60) - 2).ratio(huge), number("0.375"))
  expect zero.ratio(huge).is_zero()
}

type Divisor = Int where it > 0

test "a quotient is the exact one, rounded once" (bits: u64, exponent: i8, divisor: Divisor) {
  a = float(bits | top_bit, exponent)
  expect a.div_whole(divisor) == Float.nearest(a.ratio(one).div(number("{divisor}")))
  expect zero.div_whole(divisor) == zero
}
