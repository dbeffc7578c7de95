// What a planner can rely on when the target is a share.
part of sizing

// If the larger share gets a fleet, so does the smaller, and it has no more robots.
pub proof fn larger_share_gets_no_smaller_fleet(
  warehouse: Stations,
  totals: Totals,
  smaller: Fraction,
  larger: Fraction,
) {
  require not smaller.is_above(larger)

  claim if goal(warehouse, :share(smaller)) returns low
      and goal(warehouse, :share(larger)) returns high
      and smallest_fleet(totals, low.orders_per_hour) returns for_low
      and smallest_fleet(totals, high.orders_per_hour) returns some(many) {
    for_low is some(few) and few <= many
  }

  low = goal(warehouse, :share(smaller)).orders_per_hour
  high = goal(warehouse, :share(larger)).orders_per_hour
  busiest = busiest_station(warehouse)
  prove goal(warehouse, :share(smaller)).share_of == busiest
  prove goal(warehouse, :share(larger)).share_of == busiest
  same_value_compares_alike(percent_busy(busiest, low), smaller.value(), larger.value())
  same_value_compares_alike(percent_busy(busiest, high), larger.value(), percent_busy(busiest, low))
  common_factor_cancels(low.value(), high.value(), percent_per_order(busiest))
  more_orders_get_no_smaller_fleet(totals, low, high)
}

proof fn more_orders_get_no_smaller_fleet(totals: Totals, low: Fraction, high: Fraction) {
  require not low.is_above(high)
  claim if smallest_fleet(totals, low) returns for_low
      and smallest_fleet(totals, high) returns some(many) {
    for_low is some(few) and few <= many
  }
}

// `check_capacity` refuses just the targets that can't be met, so this says which shares it takes.
pub proof fn shares_run_up_to_100(warehouse: Stations, percent: Fraction) {
  spec rate = goal(warehouse, :share(percent)).orders_per_hour
  spec whole = Rational.whole(100)
  claim model_of(warehouse).can_meet(rate.value())
    == (not whole.is_at_most(percent.value())
      or (is_alone(warehouse) and percent.value().is_at_most(whole)))

  busiest = goal(warehouse, :share(percent)).share_of else return
  busiest_decides(warehouse, busiest, rate.value())
  same_value_compares_alike(percent_busy(busiest, rate), percent.value(), whole)
}

proof fn share_keeps_benches_busy(station: Station, percent: Rational, rate: Fraction) {
  require seconds(station) > 0
  require rate.value()
    == Rational.whole(3600).over(bench_demand_of(station)).times(percent).over(Rational.whole(100))
  claim percent_busy(station, rate).is_same_as(percent)
}

proof fn common_factor_cancels(a: Rational, b: Rational, factor: Rational) {
  require factor.numerator > 0, a.times(factor).is_at_most(b.times(factor))
  claim a.is_at_most(b)
}
