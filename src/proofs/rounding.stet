// Lemmas for the claims that sums and products are rounded to nearest.
part of softfloat

spec fn difference(a: Int, b: Int) -> Int { max(a - b, b - a) }

// A result that `is_nearest` accepts is at least as near to the exact value as any other Float is.
pub proof fn no_float_is_nearer(rounded: Float, exact: Int, unit: Int, other: Float) {
  require is_nearest(rounded, exact, unit)

  spec common = min(unit, other.exponent)
  spec value = exact * pow2(unit - common)
  claim difference(rounded.in_units(common), value) <= difference(other.in_units(common), value)

  if rounded.significand != 0 {
    unit_is_arbitrary(rounded, exact, unit, common)
    neighbors_are_apart(rounded, other, common)
  }
}

// The next Float is a last place away, or half of one below a power of two.
proof fn neighbors_are_apart(float: Float, other: Float, unit: Int) {
  require float.significand != 0, unit <= float.exponent, unit <= other.exponent

  spec gap = other.in_units(unit) - float.in_units(unit)
  spec last_place = pow2(float.exponent - unit)
  claim gap == 0
    or gap >= last_place
    or -gap >= last_place
    or (float.significand == top_bit and -2 * gap >= last_place)

  // The one with the higher exponent has a last place that's at least twice as large.
  other_place = pow2(other.exponent - unit)
  if other.exponent > float.exponent {
    // The prover only needs the second case, but the argument has both.
    prove other_place >= 2 * last_place
  } else if other.exponent < float.exponent {
    prove last_place >= 2 * other_place
  }
}

proof fn unit_is_arbitrary(rounded: Float, exact: Int, unit: Int, finer: Int) {
  require finer <= unit <= rounded.exponent
  claim is_nearest(rounded, exact, unit) == is_nearest(rounded, exact * pow2(unit - finer), finer)

  pow2_of_sum(rounded.exponent - unit, unit - finer)
}

proof fn distant_addend_is_lost(larger: Float, smaller: Float) {
  require larger.significand != 0, larger.exponent - smaller.exponent > 64
  claim is_nearest_sum(larger, larger, smaller)

  pow2_grows(65, larger.exponent - smaller.exponent)
}

// `aligned` is the smaller one, in units that are a word below the larger one's last place.
proof fn aligned_sum_rounds_alike(larger: Float, smaller: Float, aligned: Int) {
  require 0 <= larger.exponent - smaller.exponent <= 64
  require aligned == smaller.in_units(larger.exponent - 64)

  spec sum = larger.significand * (1 << 64) + aligned
  claim every rounded: Float {
    if rounded.exponent >= larger.exponent and is_nearest(rounded, sum, larger.exponent - 64) {
      is_nearest_sum(rounded, larger, smaller)
    }
  } by {
    distance = larger.exponent - smaller.exponent
    pow2_of_sum(distance, 64 - distance)
    unit_is_arbitrary(
      rounded,
      larger.in_units(smaller.exponent) + smaller.significand,
      smaller.exponent,
      larger.exponent - 64,
    )
  }
}
