// Lemmas that carry the model's rule for capacity over to the stations as they were typed.
part of sizing

proof fn busiest_decides(warehouse: [Station], busiest: Station, target: Rational) {
  require warehouse.has(busiest), seconds(busiest) > 0
  require every station in warehouse { not is_busier(station, busiest) }

  spec exact = model_of(warehouse)
  spec limit = Rational.whole(3600).over(demand_of(busiest))
  spec is_alone = warehouse.count(station => seconds(station) > 0) <= 1
  claim exact.can_meet(target)
    == (not limit.is_at_most(target) or (is_alone and target.is_at_most(limit)))

  position = warehouse.find(busiest) else return
  prove every at in 0..warehouse.size { exact.demands[at] <= exact.demands[position] } by {
    ticks_keep_order(exact.demands[at], warehouse[at], exact.demands[position], busiest, exact)
  }

  same_stations_work(warehouse, exact.demands)
  model.capacity_decides(exact, position, target)
  capacity = Rational.whole(3600).over(exact.demand(position))
  same_value_compares_alike(capacity, limit, target)
}

proof fn ticks_keep_order(a_ticks: Int, a: Station, b_ticks: Int, b: Station, exact: Model) {
  require a_ticks >= 0, exact.seconds(a_ticks).is_same_as(demand_of(a))
  require b_ticks >= 0, exact.seconds(b_ticks).is_same_as(demand_of(b))
  require not is_busier(a, b)
  claim a_ticks <= b_ticks

  same_value_compares_alike(exact.seconds(a_ticks), demand_of(a), demand_of(b))
}

proof fn same_stations_work(warehouse: [Station], demands: [Int]) {
  require demands.size == warehouse.size
  require every at, station in warehouse { (demands[at] > 0) == (seconds(station) > 0) }
  decreases warehouse.size
  claim demands.count(demand => demand > 0) == warehouse.count(station => seconds(station) > 0)

  last = warehouse.size - 1
  if last >= 0 { same_stations_work(warehouse[..last], demands[..last]) }
}

proof fn same_value_compares_alike(a: Rational, b: Rational, other: Rational) {
  require a.is_same_as(b)
  claim a.is_at_most(other) == b.is_at_most(other)
  claim other.is_at_most(a) == other.is_at_most(b)
}
