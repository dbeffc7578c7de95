// Lemmas on how rounding errors spread through arithmetic. No number is negative, so nothing
// cancels: a sum is as accurate as its terms, and the errors of a product's factors add up.
part of rational

pub proof fn errors_add_up(a: Rational, j: Int, b: Rational, k: Int, c: Rational) {
  require a.is_within(j, b), b.is_within(k, c)
  claim a.is_within(j + k, c)

  whole_errors_add_up(
    a.numerator * b.denominator * c.denominator,
    j,
    b.numerator * a.denominator * c.denominator,
    k,
    c.numerator * b.denominator * a.denominator,
  )
}

pub proof fn error_may_grow(a: Rational, j: Int, b: Rational, k: Int) {
  require a.is_within(j, b), j <= k
  claim a.is_within(k, b)
}

pub proof fn error_of_sum(a: Rational, b: Rational, k: Int, exact_a: Rational, exact_b: Rational) {
  require a.is_within(k, exact_a), b.is_within(k, exact_b)
  claim a.plus(b).is_within(k, exact_a.plus(exact_b))

  scaling_keeps_error(
    k,
    a.numerator * exact_a.denominator,
    exact_a.numerator * a.denominator,
    b.denominator * exact_b.denominator,
  )
  scaling_keeps_error(
    k,
    b.numerator * exact_b.denominator,
    exact_b.numerator * b.denominator,
    a.denominator * exact_a.denominator,
  )
}

pub proof fn error_of_product(
  a: Rational,
  j: Int,
  exact_a: Rational,
  b: Rational,
  k: Int,
  exact_b: Rational,
) {
  require a.is_within(j, exact_a), b.is_within(k, exact_b)
  claim a.times(b).is_within(j + k, exact_a.times(exact_b))

  scaling_keeps_error(
    j,
    a.numerator * exact_a.denominator,
    exact_a.numerator * a.denominator,
    b.numerator * b.denominator,
  )
  scaling_keeps_error(
    k,
    b.numerator * exact_b.denominator,
    exact_b.numerator * b.denominator,
    exact_a.numerator * exact_a.denominator,
  )
  errors_add_up(a.times(b), j, exact_a.times(b), k, exact_a.times(exact_b))
}

pub proof fn error_of_quotient(
  a: Rational,
  j: Int,
  exact_a: Rational,
  b: Rational,
  k: Int,
  exact_b: Rational,
) {
  require a.is_within(j, exact_a), b.is_within(k, exact_b), b.numerator > 0, exact_b.numerator > 0
  claim a.over(b).is_within(j + k, exact_a.over(exact_b))

  one = Rational.whole(1)
  error_of_product(a, j, exact_a, one.over(b), k, one.over(exact_b))
}

pub proof fn error_of_part(
  part: Rational,
  k: Int,
  exact_part: Rational,
  rest: Rational,
  whole: Rational,
) {
  require part.plus(rest).is_within(k, whole), exact_part.plus(rest).is_same_as(whole), k <= 1 << 63
  claim part.is_within_at_scale(2 * k, exact_part, whole)

  (sum, exact_sum) = (part.plus(rest), exact_part.plus(rest))
  errors_add_up(sum, k, whole, 0, exact_sum)
  gap = part.numerator * exact_part.denominator - exact_part.numerator * part.denominator
  (a, b) = (sum.numerator * exact_part.denominator, exact_sum.numerator * part.denominator)
  error_as_share_of_either(k, a, b)
  common = part.denominator * exact_part.denominator
  bound_in_other_terms(
    gap * (1 << 64),
    2 * k,
    b,
    rest.denominator,
    whole.numerator * common,
    whole.denominator,
  )
  bound_in_other_terms(
    -gap * (1 << 64),
    2 * k,
    b,
    rest.denominator,
    whole.numerator * common,
    whole.denominator,
  )
}

// This is `error_of_part`, for a part that came out as 0.
pub proof fn error_of_lost_part(
  part: Rational,
  k: Int,
  exact_part: Rational,
  rest: Rational,
  whole: Rational,
) {
  require part.numerator == 0,
    part.plus(rest).is_within(k, whole),
    exact_part.plus(rest).is_same_as(whole)
  claim part.is_within_at_scale(k, exact_part, whole)

  errors_add_up(rest, 0, part.plus(rest), k, whole)
  gap = whole.numerator * rest.denominator - rest.numerator * whole.denominator
  prove gap * exact_part.denominator == exact_part.numerator * whole.denominator * rest.denominator
  bound_in_other_terms(
    gap * (1 << 64),
    k,
    whole.numerator * rest.denominator,
    1,
    whole.numerator * rest.denominator * exact_part.denominator,
    exact_part.denominator,
  )
  (lost, allowed) = (
    exact_part.numerator * whole.denominator * (1 << 64),
    k * whole.numerator * exact_part.denominator,
  )
  scaling_keeps_order(lost, allowed, rest.denominator)
  mul_monotonic(lost, allowed, part.denominator)
}

pub proof fn part_is_at_most_whole(other: Rational, part: Rational, whole: Rational) {
  require other.plus(part).is_same_as(whole)
  claim part.is_at_most(whole)
}

pub proof fn between_is_within(k: Int, low: Rational, middle: Rational, high: Rational) {
  require low.is_within(k, high), low.is_at_most(middle), middle.is_at_most(high)
  claim low.is_within(k, middle), middle.is_within(k, high)

  (a, b, c) = (low.denominator, middle.denominator, high.denominator)
  whole_between_is_within(
    k,
    low.numerator * b * c,
    middle.numerator * a * c,
    high.numerator * a * b,
  )
}

proof fn whole_between_is_within(k: Int, low: Int, middle: Int, high: Int) {
  require 0 <= low <= middle <= high, are_within(k, low, high)
  claim are_within(k, low, middle), are_within(k, middle, high)
}

proof fn error_as_share_of_either(k: Int, a: Int, b: Int) {
  require a >= 0, b >= 0, are_within(k, a, b), k <= 1 << 63
  claim (a - b) * (1 << 64) <= 2 * k * b, (b - a) * (1 << 64) <= 2 * k * b
}

// If x <= k * a/b, and a/b is c/d, then x <= k * c/d.
proof fn bound_in_other_terms(x: Int, k: Int, a: Int, b: Int, c: Int, d: Int) {
  require b > 0, d > 0, x * b <= k * a, a * d == c * b
  claim x * d <= k * c
}

proof fn scaling_keeps_error(k: Int, a: Int, b: Int, factor: Int) {
  require factor >= 0
  claim if are_within(k, a, b) { are_within(k, a * factor, b * factor) }
  claim if factor > 0 and are_within(k, a * factor, b * factor) { are_within(k, a, b) }
}

proof fn whole_errors_add_up(a: Int, j: Int, b: Int, k: Int, c: Int) {
  require a >= 0, b >= 0, c >= 0, are_within(j, a, b), are_within(k, b, c)
  claim are_within(j + k, a, c)

  losses_add_up(a, j, b, k, c)
  losses_add_up(c, k, b, j, a)
}

proof fn losses_add_up(a: Int, j: Int, b: Int, k: Int, c: Int) {
  require a >= 0, b >= 0, c >= 0, j >= 0, k >= 0
  require (a - b) * (1 << 64) <= j * a, (b - c) * (1 << 64) <= k * b
  claim (a - c) * (1 << 64) <= (j + k) * a
}

pub proof fn at_most_is_transitive(a: Rational, b: Rational, c: Rational) {
  claim if a.is_at_most(b) and b.is_at_most(c) { a.is_at_most(c) }
}
