// Lemmas that carry the model's rule for capacity over to the stations as they were typed.
part of sizing

proof fn busiest_decides(warehouse: [Station], busiest: Station, target: Rational) {
  require warehouse.has(busiest), seconds(busiest) > 0
  require every station in warehouse { not is_busier(station, busiest) }

  spec exact = model_of(warehouse)
  spec limit = Rational.whole(3600).over(bench_demand_of(busiest))
  claim exact.can_meet(target)
    == (not limit.is_at_most(target) or (is_alone(warehouse) and target.is_at_most(limit)))

  position = warehouse.find(busiest) else return
  most = exact.stations[position].per_bench()
  benches_share_the_demand(exact, position, busiest)
  prove every at in 0..warehouse.size { exact.stations[at].per_bench() <= most } by {
    ticks_keep_order(exact.stations[at].per_bench(), warehouse[at], most, busiest, exact)
  }

  // The search is slow to see this by itself.
  prove every at in 0..warehouse.size {
    (exact.stations[at].demand() > 0) == (seconds(warehouse[at]) > 0)
  } by {
    zero_is_only_same_as_zero(exact.demand(at), demand_of(warehouse[at]))
  }

  zero_is_only_same_as_zero(exact.seconds(exact.drive), stations.driving_of(warehouse))
  model.capacity_decides(exact, position, target)
  capacity = Rational.whole(3600).over(exact.seconds(most))
  same_value_compares_alike(capacity, limit, target)
}

proof fn busier_is_overloaded_too(station: Station, busier: Station, target: Fraction) {
  require not is_busier(station, busier)
  claim if is_overloaded(station, target) { is_overloaded(busier, target) }

  rational.at_most_is_transitive(
    target.value().times(bench_demand_of(station)),
    target.value().times(bench_demand_of(busier)),
    Rational.whole(3600),
  )
}

proof fn benches_share_the_demand(exact: Model, at: Int, typed: Station) {
  require 0 <= at < exact.stations.size, exact.demand(at).is_same_as(demand_of(typed))
  require exact.stations[at].benches == typed.benches
  claim exact.seconds(exact.stations[at].per_bench()).is_same_as(bench_demand_of(typed))
}

proof fn ticks_keep_order(a_ticks: Int, a: Station, b_ticks: Int, b: Station, exact: Model) {
  require a_ticks >= 0, exact.seconds(a_ticks).is_same_as(bench_demand_of(a))
  require b_ticks >= 0, exact.seconds(b_ticks).is_same_as(bench_demand_of(b))
  require not is_busier(a, b)
  claim a_ticks <= b_ticks

  same_value_compares_alike(exact.seconds(a_ticks), bench_demand_of(a), bench_demand_of(b))
}

proof fn same_value_compares_alike(a: Rational, b: Rational, other: Rational) {
  require a.is_same_as(b)
  claim a.is_at_most(other) == b.is_at_most(other)
  claim other.is_at_most(a) == other.is_at_most(b)
}

proof fn zero_is_only_same_as_zero(a: Rational, b: Rational) {
  require a.is_same_as(b)
  claim (a.numerator == 0) == (b.numerator == 0)
}
