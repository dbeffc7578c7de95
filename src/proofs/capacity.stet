// Lemmas on which targets some fleet can meet, however large it has to be.
part of model

// Those are the targets below the busiest station's capacity, and the capacity itself if no other
// station has work.
pub proof fn capacity_decides(exact: Model, busiest: Int, target: Rational) {
  require 0 <= busiest < exact.demands.size, exact.demands[busiest] > 0
  require every demand in exact.demands { demand <= exact.demands[busiest] }

  spec capacity = Rational.whole(3600).over(exact.demand(busiest))
  spec is_alone = exact.demands.count(demand => demand > 0) <= 1
  claim exact.can_meet(target)
    == (not capacity.is_at_most(target) or (is_alone and target.is_at_most(capacity)))

  if not capacity.is_at_most(target) {
    large_fleet_meets(exact, busiest, target)
  } else if is_alone and target.is_at_most(capacity) {
    one_robot_meets(exact, busiest, target)
  } else {
    prove every fleet: AnyFleet { not exact.meets(fleet, target) } by {
      fleet_misses(exact, busiest, target, fleet.robots)
    }
  }
}

// One robot keeps a lone station busy.
proof fn one_robot_meets(exact: Model, station: Int, target: Rational) {
  require 0 <= station < exact.demands.size, exact.demands.sum() == exact.demands[station] > 0
  require target.is_at_most(Rational.whole(3600).over(exact.demand(station)))
  claim exact.can_meet(target)

  lone_robot_only_takes_service(exact)

  // This names the fleet for `can_meet`.
  prove exact.meets(AnyFleet { robots: 1 }, target)
}

proof fn fleet_misses(exact: Model, station: Int, target: Rational, robots: Int) {
  require exact.has_work(), robots >= 1, 0 <= station < exact.demands.size
  require exact.demands[station] > 0

  spec capacity = Rational.whole(3600).over(exact.demand(station))

  require capacity.is_at_most(target)
  require exact.demands.sum() > exact.demands[station] or not target.is_at_most(capacity)

  claim not target.is_at_most(exact.orders_per_hour(robots))

  station_is_sometimes_idle(exact.demands, robots, station)
  idleness_costs_orders(
    target.numerator,
    exact.demands[station],
    3600 * exact.ticks_per_second * target.denominator,
    exact.all_weight(robots),
    exact.all_weight(robots - 1),
  )
}

// The algebra of that, where g and g1 are G(n) and G(n - 1).
proof fn idleness_costs_orders(orders: Int, demand: Int, hour: Int, g: Int, g1: Int) {
  require demand > 0, hour > 0, g1 > 0, hour <= orders * demand, demand * g1 <= g
  require hour < orders * demand or demand * g1 < g
  claim hour * g1 < orders * g
}

// `idle` is the weight of the placements that leave the station empty.
proof fn station_is_sometimes_idle(demands: [Int], robots: Int, station: Int) {
  require robots >= 0, 0 <= station < demands.size, every demand in demands { demand >= 0 }
  decreases demands.size + robots

  spec idle = total_weight(demands, robots) - demands[station] * total_weight(demands, robots - 1)
  claim idle >= 0
  claim if robots == 0 or demands.sum() > demands[station] { idle > 0 }

  if robots == 0 { return }

  last = demands.size - 1
  total_weight_splits(demands, robots)
  if station == last {
    if demands[..last].sum() > 0 { total_weight_is_positive(demands[..last], robots) }
  } else {
    station_is_sometimes_idle(demands[..last], robots, station)
    station_is_sometimes_idle(demands, robots - 1, station)
  }
}

proof fn large_fleet_meets(exact: Model, busiest: Int, target: Rational) {
  require exact.has_work(), 0 <= busiest < exact.demands.size, exact.demands[busiest] > 0
  require every demand in exact.demands { demand <= exact.demands[busiest] }

  spec capacity = Rational.whole(3600).over(exact.demand(busiest))

  require not capacity.is_at_most(target)

  claim exact.can_meet(target)

  // The target is at most work / (work + 1) of the capacity, and this fleet reaches that share.
  stations = exact.demands.size
  work = target.numerator * exact.demands[busiest]
  robots = stations * work + 1
  equal_stations_are_slowest(exact.demands, robots, exact.demands[busiest])
  share_is_enough(
    stations,
    robots,
    target.numerator,
    exact.demands[busiest],
    3600 * exact.ticks_per_second * target.denominator,
    exact.all_weight(robots),
    exact.all_weight(robots - 1),
  )
  prove exact.meets(AnyFleet { robots }, target)
}

// The algebra of that choice, for m stations and n robots. g and g1 are G(n) and G(n - 1).
proof fn share_is_enough(m: Int, n: Int, orders: Int, most: Int, hour: Int, g: Int, g1: Int) {
  require m > 0, orders >= 0, most > 0, g1 >= 0, orders * most < hour
  require n == m * (orders * most) + 1, n * g <= (m + n - 1) * most * g1
  claim orders * g <= hour * g1
}

// With m stations, n robots reach at least n / (n + m - 1) of the capacity, as they would if every
// station were as busy as the busiest.
proof fn equal_stations_are_slowest(demands: [Int], robots: Int, most: Int) {
  require robots >= 0, most >= 0, every demand in demands { 0 <= demand <= most }
  decreases demands.size + robots
  claim robots * total_weight(demands, robots)
    <= (demands.size + robots - 1) * most * total_weight(demands, robots - 1)

  if robots == 0 or demands.is_empty() { return }

  (others, last) = (demands[..demands.size - 1], demands[demands.size - 1])
  equal_stations_are_slowest(others, robots, most)
  equal_stations_are_slowest(demands, robots - 1, most)
  total_weight_splits(demands, robots)
}
