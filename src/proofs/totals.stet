// Lemmas that the computed totals stay close to the model's.
part of buzen

spec fn last_station(exact: Model) -> model.Station {
  require exact.stations.size > 0

  exact.stations[exact.stations.size - 1]
}

spec fn without_last(exact: Model) -> Model {
  require exact.stations.size > 0

  exact.first(exact.stations.size - 1)
}

spec fn is_last_station(load: Load, exact: Model) -> Bool {
  exact.stations.size > 0
    and exact.seconds(last_station(exact).demand()).is_same_as(load.demand.value())
    and last_station(exact).benches == load.benches
}

spec fn are_totals_before_last(by_fleet: [Float], exact: Model) -> Bool {
  exact.stations.size > 0 and are_totals_of(by_fleet, without_last(exact))
}

spec fn are_factors_of(factors: [Float], exact: Model) -> Bool {
  every ahead in 0..factors.size { is_factor_of(factors[ahead], exact, ahead) }
}

spec fn is_factor_of(factor: Float, exact: Model, ahead: Int) -> Bool {
  opaque

  exact.stations.size > 0
    and ahead >= 0
    and factor.value().is_within(1, exact.seconds(last_station(exact).factor(ahead)))
}

// A total is only used, and only has to be right, if it's for no more robots than the largest
// fleet, counting those ahead.
spec fn are_totals_behind(by_ahead: [Float], exact: Model, fleet: Int, largest_fleet: Int) -> Bool {
  every ahead in 0..by_ahead.size {
    if fleet < 0 {
      by_ahead[ahead].is_zero()
    } else {
      fleet + ahead > largest_fleet or is_total_behind(by_ahead[ahead], exact, fleet, ahead)
    }
  }
}

spec fn is_total_behind(total: Float, exact: Model, fleet: Int, ahead: Int) -> Bool {
  opaque

  ahead >= 0 and total.value().is_within(roundings(exact, fleet), exact.total_behind(fleet, ahead))
}

proof fn conversion_is_accurate(rounded: Float, typed: Rational, exact: Rational) {
  require softfloat.is_nearest_to(rounded, typed), exact.is_same_as(typed)
  claim rounded.value().is_within(1, exact)

  softfloat.conversion_is_within_a_rounding(rounded, typed)
}

proof fn factor_is_accurate(factor: Float, load: Load, ahead: Int, exact: Model) {
  require is_last_station(load, exact), 0 <= ahead < load.benches

  spec typed = load.demand.value().over(Rational.whole(ahead + 1))

  require softfloat.is_nearest_to(factor, typed)

  claim is_factor_of(factor, exact, ahead)

  conversion_is_accurate(factor, typed, exact.seconds(last_station(exact).factor(ahead)))
}

proof fn service_keeps_accuracy(
  before: Float,
  demand: Float,
  after: Float,
  load: Load,
  exact: Model,
) {
  require is_last_station(load, exact), is_service_of(before, without_last(exact))
  require softfloat.is_nearest_to(demand, load.demand.value())
  require softfloat.is_nearest_sum(after, before, demand)
  claim is_service_of(after, exact)

  error = exact.stations.size
  (earlier, last) =
    (exact.seconds(without_last(exact).service()), exact.seconds(last_station(exact).demand()))
  conversion_is_accurate(demand, load.demand.value(), last)
  rational.error_of_sum(before.value(), demand.value(), error, earlier, last)
  softfloat.sum_is_within_a_rounding(after, before, demand)
  rational.errors_add_up(
    after.value(),
    error + 1,
    earlier.plus(last),
    0,
    exact.seconds(exact.service()),
  )
}

proof fn start_is_accurate(by_fleet: [Float], drive: Float, exact: Model) {
  require exact.stations.is_empty(), drive.value().is_within(1, exact.seconds(exact.drive))
  require by_fleet.size > 0, by_fleet[0] == softfloat.one
  require every fleet in 1..by_fleet.size {
    is_driving_step(by_fleet[fleet], drive, fleet, by_fleet[fleet - 1])
  }

  decreases by_fleet.size
  claim are_totals_of(by_fleet, exact)

  last = by_fleet.size - 1
  if last == 0 {
    model.totals_start(exact, 0)
    softfloat.constants_are_exact()
  } else {
    start_is_accurate(by_fleet[..last], drive, exact)
    error_of_driving_step(by_fleet[last], drive, last, by_fleet[last - 1], exact)
  }
}

proof fn error_of_driving_step(
  after: Float,
  drive: Float,
  fleet: Int,
  one_fewer: Float,
  exact: Model,
) {
  require exact.stations.is_empty(), drive.value().is_within(1, exact.seconds(exact.drive))
  require fleet > 0,
    is_driving_step(after, drive, fleet, one_fewer),
    is_total_of(one_fewer, exact, fleet - 1)
  claim is_total_of(after, exact, fleet)

  robots = Rational.whole(fleet)
  (quotient, exact_factor) = (drive.value().over(robots), exact.seconds(exact.drive).over(robots))
  exact_product = exact_factor.times(exact.total(fleet - 1))
  rational.error_of_quotient(drive.value(), 1, exact.seconds(exact.drive), robots, 0, robots)
  model.driving_follows_recurrence(exact, fleet)
  prove every factor: Float {
    if softfloat.is_nearest_to(factor, quotient)
        and softfloat.is_nearest_product(after, factor, one_fewer) {
      is_total_of(after, exact, fleet)
    }
  } by {
    softfloat.conversion_is_within_a_rounding(factor, quotient)
    rational.error_of_product(
      factor.value(),
      2,
      exact_factor,
      one_fewer.value(),
      3 * fleet - 3,
      exact.total(fleet - 1),
    )
    softfloat.product_is_within_a_rounding(after, factor, one_fewer)
    rational.errors_add_up(after.value(), 3 * fleet, exact_product, 0, exact.total(fleet))
  }
}

proof fn robot_keeps_accuracy(
  before: [Float],
  after: [Float],
  factors: [Float],
  elsewhere: Float,
  exact: Model,
  fleet: Int,
  largest_fleet: Int,
) {
  require exact.stations.size > 0, 0 <= fleet <= largest_fleet
  require before.size == after.size, after.size == factors.size > 0, are_factors_of(factors, exact)
  require factors.size == min(last_station(exact).benches, largest_fleet)
  require is_total_of(elsewhere, without_last(exact), fleet)
  require are_totals_behind(before, exact, fleet - 1, largest_fleet)
  require every ahead in 0..factors.size {
    is_step(after[ahead], elsewhere, factors[ahead], before[min(ahead + 1, factors.size - 1)])
  }

  claim are_totals_behind(after, exact, fleet, largest_fleet), is_total_of(after[0], exact, fleet)

  prove every ahead in 0..after.size {
    if fleet + ahead <= largest_fleet { is_total_behind(after[ahead], exact, fleet, ahead) }
  } by {
    next = min(ahead + 1, factors.size - 1)
    if next == ahead and fleet > 0 { last_total_stands_in(before[next], exact, fleet - 1, ahead) }
    step_keeps_accuracy(after[ahead], elsewhere, factors[ahead], before[next], exact, fleet, ahead)
  }
}

proof fn last_total_stands_in(total: Float, exact: Model, fleet: Int, ahead: Int) {
  require exact.stations.size > 0, ahead >= 0, is_total_behind(total, exact, fleet, ahead)
  require fleet == 0 or ahead + 1 >= last_station(exact).benches
  claim is_total_behind(total, exact, fleet, ahead + 1)

  model.totals_start(exact, ahead)
  model.totals_start(exact, ahead + 1)
  if fleet != 0 { model.full_benches_settle_the_total(exact, fleet, ahead) }
}

proof fn step_keeps_accuracy(
  after: Float,
  elsewhere: Float,
  factor: Float,
  one_fewer: Float,
  exact: Model,
  fleet: Int,
  ahead: Int,
) {
  require exact.stations.size > 0, fleet >= 0, ahead >= 0
  require is_step(after, elsewhere, factor, one_fewer), is_factor_of(factor, exact, ahead)
  require is_total_of(elsewhere, without_last(exact), fleet)
  require if fleet == 0 {
    one_fewer.is_zero()
  } else {
    is_total_behind(one_fewer, exact, fleet - 1, ahead + 1)
  }

  claim is_total_behind(after, exact, fleet, ahead)

  (without, exact_factor) = (without_last(exact), exact.seconds(last_station(exact).factor(ahead)))
  (error, exact_fewer) = (roundings(without, fleet), exact.total_behind(fleet - 1, ahead + 1))
  error_of_step(
    after,
    elsewhere,
    factor,
    one_fewer,
    error,
    without.total(fleet),
    exact_factor,
    exact_fewer,
  )
  model.totals_follow_recurrence(exact, fleet, ahead)
  sum = without.total(fleet).plus(exact_factor.times(exact_fewer))
  rational.errors_add_up(after.value(), error + 1, sum, 0, exact.total_behind(fleet, ahead))
}

proof fn error_of_step(
  after: Float,
  before: Float,
  factor: Float,
  one_fewer: Float,
  error: Int,
  exact_before: Rational,
  exact_factor: Rational,
  exact_fewer: Rational,
) {
  require is_step(after, before, factor, one_fewer)
  require before.value().is_within(error, exact_before), factor.value().is_within(1, exact_factor)
  require one_fewer.value().is_within(error - 2, exact_fewer)
    or (one_fewer.is_zero() and exact_fewer.numerator == 0)

  spec exact_product = exact_factor.times(exact_fewer)
  spec exact_sum = exact_before.plus(exact_product)
  claim after.value().is_within(error + 1, exact_sum)

  prove every product: Float {
    if softfloat.is_nearest_product(product, factor, one_fewer)
        and softfloat.is_nearest_sum(after, before, product) {
      after.value().is_within(error + 1, exact_sum)
    }
  } by {
    if one_fewer.value().is_within(error - 2, exact_fewer) {
      softfloat.product_is_within_a_rounding(product, factor, one_fewer)
      rational.error_of_product(
        factor.value(),
        1,
        exact_factor,
        one_fewer.value(),
        error - 2,
        exact_fewer,
      )
      unrounded = factor.value().times(one_fewer.value())
      rational.errors_add_up(product.value(), 1, unrounded, error - 1, exact_product)
    }

    softfloat.sum_is_within_a_rounding(after, before, product)
    rational.error_of_sum(before.value(), product.value(), error, exact_before, exact_product)
  }
}

proof fn model_has_work(loads: [Load], drive: Fraction) {
  require any load in loads { load.demand.value().numerator > 0 }
  claim model_of(loads, drive).has_work()
}

proof fn no_total_is_zero(by_fleet: [Float], exact: Model) {
  require exact.has_work(), are_totals_of(by_fleet, exact)
  require roundings(exact, by_fleet.size) < 1 << 64
  claim every fleet in 0..by_fleet.size { by_fleet[fleet].value().numerator > 0 } by {
    model.totals_are_positive(exact, fleet)
  }
}
