// Lemmas that carry the model's rule for capacity over to the stations as they were typed.
part of sizing

proof fn same_value_compares_alike(a: Rational, b: Rational, other: Rational) {
  require a.is_same_as(b)
  claim a.is_at_most(other) == b.is_at_most(other)
  claim other.is_at_most(a) == other.is_at_most(b)
}
