// Lemmas for the claims about when a throughput meets the target.
part of sizing

proof fn rounding_keeps_order(target: Fraction, wanted: Nat, throughput: Fraction, reached: Nat) {
  require target.rounds_to(1_000_000_000, wanted.value())
  require throughput.rounds_to(1_000_000_000, reached.value())
  claim if not target.is_above(throughput) { wanted.value() <= reached.value() }
  claim if is_short_by_over_a_billionth(throughput, target) { wanted.value() > reached.value() }

  rounds_over_common_denominator(target, wanted, throughput.denominator)
  rounds_over_common_denominator(throughput, reached, target.denominator)
}

// This is `rounds_to`, with both sides multiplied by the other fraction's denominator.
proof fn rounds_over_common_denominator(rate: Fraction, billionths: Nat, factor: Nat) {
  require factor.value() > 0, rate.rounds_to(1_000_000_000, billionths.value())

  spec common = rate.denominator.value() * factor.value()
  spec error = 1_000_000_000 * rate.numerator.value() * factor.value() - billionths.value() * common
  claim -common <= 2 * error <= common
  claim billionths.value() % 2 == 0 or -common < 2 * error < common
}
