// Lemmas that the computed totals stay close to the model's.
part of buzen

proof fn error_of_step(
  after: Float,
  before: Float,
  demand: Float,
  one_fewer: Float,
  error: Int,
  exact_before: Rational,
  exact_demand: Rational,
  exact_fewer: Rational,
) {
  require is_step(after, before, demand, one_fewer)
  require before.value().is_within(error, exact_before), demand.value().is_within(1, exact_demand)
  require one_fewer.value().is_within(error - 2, exact_fewer)
    or (one_fewer.is_zero() and exact_fewer.numerator == 0)

  spec exact_product = exact_demand.times(exact_fewer)
  spec exact_sum = exact_before.plus(exact_product)
  claim after.value().is_within(error + 1, exact_sum)

  prove every product: Float {
    if softfloat.is_nearest_product(product, demand, one_fewer)
        and softfloat.is_nearest_sum(after, before, product) {
      after.value().is_within(error + 1, exact_sum)
    }
  } by {
    if one_fewer.value().is_within(error - 2, exact_fewer) {
      softfloat.product_is_within_a_rounding(product, demand, one_fewer)
      rational.error_of_product(
        demand.value(),
        1,
        exact_demand,
        one_fewer.value(),
        error - 2,
        exact_fewer,
      )
      unrounded = demand.value().times(one_fewer.value())
      rational.errors_add_up(product.value(), 1, unrounded, error - 1, exact_product)
    }

    softfloat.sum_is_within_a_rounding(after, before, product)
    rational.error_of_sum(before.value(), product.value(), error, exact_before, exact_product)
  }
}

proof fn no_total_is_zero(by_fleet: [Float], exact: Model) {
  require exact.has_work(), are_totals_of(by_fleet, exact)
  require roundings(exact, by_fleet.size) < 1 << 64
  claim every fleet in 0..by_fleet.size { by_fleet[fleet].value().numerator > 0 } by {
    model.totals_are_positive(exact, fleet)
    rational.error_keeps_sign(by_fleet[fleet].value(), roundings(exact, fleet), exact.total(fleet))
  }
}
