// Lemmas on which targets some fleet can meet, however large it has to be.
part of model

// The demand on each bench, which is a robot's factor once they're all in use.
pub spec fn Station.per_bench(self) -> Int { @factor(@benches - 1) }

// Those are the targets below the busiest station's capacity, and the capacity itself if there's no
// driving and no other station has work.
pub proof fn capacity_decides(exact: Model, busiest: Int, target: Rational) {
  require 0 <= busiest < exact.stations.size, exact.stations[busiest].demand() > 0
  require every station in exact.stations {
    station.per_bench() <= exact.stations[busiest].per_bench()
  }

  spec capacity = Rational.whole(3600).over(exact.seconds(exact.stations[busiest].per_bench()))
  spec is_alone = exact.drive == 0 and exact.stations.count(station => station.demand() > 0) <= 1
  claim exact.can_meet(target)
    == (not capacity.is_at_most(target) or (is_alone and target.is_at_most(capacity)))

  if not capacity.is_at_most(target) {
    large_fleet_meets(exact, busiest, target)
  } else if is_alone and target.is_at_most(capacity) {
    robot_for_each_bench_meets(exact, busiest, target)
  } else {
    prove every fleet: AnyFleet { not exact.meets(fleet, target) } by {
      fleet_misses(exact, busiest, target, fleet.robots)
    }
  }
}

// With a robot for each bench and nowhere else to be, a lone station's benches are never idle.
proof fn robot_for_each_bench_meets(exact: Model, station: Int, target: Rational) {
  require 0 <= station < exact.stations.size

  spec lone = exact.stations[station]

  require exact.drive == 0,
    exact.service() == lone.demand() > 0,
    exact.has_benches_for(lone.benches)
  require target.is_at_most(Rational.whole(3600).over(exact.seconds(lone.per_bench())))

  claim exact.can_meet(target)

  free_benches_keep_the_weight(exact, lone.benches)
  orders = lone.benches * exact.all_weight(lone.benches - 1)
  prove exact.all_weight(lone.benches) == lone.per_bench() * orders
  mul_monotonic(
    target.numerator * lone.per_bench(),
    3600 * exact.ticks_per_second * target.denominator,
    orders,
  )

  // This names the fleet for `can_meet`.
  prove exact.meets(AnyFleet { robots: lone.benches }, target)
}

proof fn fleet_misses(exact: Model, station: Int, target: Rational, robots: Int) {
  require exact.has_work(), robots >= 1, 0 <= station < exact.stations.size
  require exact.stations[station].demand() > 0

  spec capacity = Rational.whole(3600).over(exact.seconds(exact.stations[station].per_bench()))

  require capacity.is_at_most(target)
  require exact.has_time_away_from(station) or not target.is_at_most(capacity)

  claim not target.is_at_most(exact.orders_per_hour(robots))

  bench_is_sometimes_idle(exact, robots, 0, station)
  idleness_costs_orders(
    target.numerator,
    exact.stations[station].per_bench(),
    3600 * exact.ticks_per_second * target.denominator,
    exact.all_weight(robots),
    robots * exact.all_weight(robots - 1),
  )
}

spec fn Model.has_time_away_from(self, station: Int) -> Bool {
  require 0 <= station < @stations.size

  @drive > 0 or @service() > @stations[station].demand()
}

// The algebra of that, where g and g1 are in the ratio of G(n) and G(n - 1).
proof fn idleness_costs_orders(orders: Int, demand: Int, hour: Int, g: Int, g1: Int) {
  require demand > 0, hour > 0, g1 > 0, hour <= orders * demand, demand * g1 <= g
  require hour < orders * demand or demand * g1 < g
  claim hour * g1 < orders * g
}

// The weight of all placements, each times the share of the station's benches that it leaves idle.
spec fn Model.idle_weight(self, robots: Int, ahead: Int, station: Int) -> Int {
  require ahead >= 0, 0 <= station < @stations.size

  @weighted_sum(:one, robots, ahead)
    - robots * @stations[station].per_bench() * @weighted_sum(:one, robots - 1, ahead)
}

proof fn bench_is_sometimes_idle(exact: Model, robots: Int, ahead: Int, station: Int) {
  require robots >= 0, ahead >= 0, 0 <= station < exact.stations.size
  decreases exact.stations.size + robots

  spec idle = exact.idle_weight(robots, ahead, station)
  claim idle >= 0
  claim if robots == 0 or exact.has_time_away_from(station) { idle > 0 }

  if robots == 0 { return }

  last = exact.stations.size - 1
  (others, factor) = (exact.first(last), exact.stations[last].factor(ahead))
  if station == last {
    last_station_is_sometimes_empty(exact, robots, ahead)
    if exact.has_time_away_from(station) { total_weight_is_positive(others, robots, 0) }
  } else {
    total_weight_splits(exact, robots, ahead)
    total_weight_splits(exact, robots - 1, ahead)
    bench_is_sometimes_idle(others, robots, 0, station)
    bench_is_sometimes_idle(exact, robots - 1, ahead + 1, station)
    idle_with_fewer = exact.idle_weight(robots - 1, ahead + 1, station)
    prove idle == others.idle_weight(robots, 0, station) + robots * factor * idle_with_fewer
  }
}

proof fn last_station_is_sometimes_empty(exact: Model, robots: Int, ahead: Int) {
  require robots >= 0, ahead >= 0, exact.stations.size > 0
  decreases robots

  spec last = exact.stations.size - 1
  spec others = exact.first(last)
  claim exact.idle_weight(robots, ahead, last) >= others.weighted_sum(:one, robots, 0)

  total_weight_splits(exact, robots, ahead)
  if robots == 0 { return }

  (factor, per_bench) = (exact.stations[last].factor(ahead), exact.stations[last].per_bench())
  (idle, empty) =
    (exact.idle_weight(robots - 1, ahead + 1, last), others.weighted_sum(:one, robots - 1, 0))
  total_weight_splits(exact, robots - 1, ahead)
  last_station_is_sometimes_empty(exact, robots - 1, ahead + 1)
  factors_shrink(exact.stations[last], ahead)
  prove exact.idle_weight(robots, ahead, last)
    == others.weighted_sum(:one, robots, 0) + robots * (factor * idle - per_bench * empty)
}

proof fn factors_shrink(station: Station, ahead: Int) {
  require ahead >= 0
  claim station.per_bench() <= station.factor(ahead + 1) <= station.factor(ahead)
  claim if ahead + 1 >= station.benches { station.factor(ahead) == station.per_bench() }
}

proof fn large_fleet_meets(exact: Model, busiest: Int, target: Rational) {
  require exact.has_work(), 0 <= busiest < exact.stations.size, exact.stations[busiest].demand() > 0

  spec most = exact.stations[busiest].per_bench()

  require every station in exact.stations { station.per_bench() <= most }
  require not Rational.whole(3600).over(exact.seconds(most)).is_at_most(target)

  claim exact.can_meet(target)

  // The target leaves the busiest benches a little time to spare, and this fleet spreads the
  // overhead thinly enough to fit in it.
  robots = target.numerator * exact.overhead() + 1
  order_time_is_limited(exact, robots, 0, most)
  spare_time_is_enough(
    exact.overhead(),
    robots,
    target.numerator,
    most,
    3600 * exact.ticks_per_second * target.denominator,
    exact.all_weight(robots),
    exact.all_weight(robots - 1),
  )
  prove exact.meets(AnyFleet { robots }, target)
}

// The algebra of that choice, for n robots. An order takes g / g1 ticks.
proof fn spare_time_is_enough(
  overhead: Int,
  n: Int,
  orders: Int,
  most: Int,
  hour: Int,
  g: Int,
  g1: Int,
) {
  require overhead >= 0, orders >= 0, most > 0, g1 >= 0, orders * most < hour
  require n == orders * overhead + 1, g <= (overhead + most * n) * g1
  claim orders * g <= hour * (n * g1)

  mul_monotonic(orders * (overhead + most * n), hour * n, g1)
}

// A generous allowance for an order's driving, and for its service while benches are free.
spec fn Model.overhead(self) -> Int {
  claim result >= 0

  @drive + @stations.sum(station => station.demand() * station.benches)
}

// An order takes no longer than the overhead, plus a turn of the busiest benches for each robot.
// The robots ahead have used up some of the last station's allowance.
proof fn order_time_is_limited(exact: Model, robots: Int, ahead: Int, most: Int) {
  require robots >= 1,
    ahead >= 0,
    most >= 0,
    every station in exact.stations { station.per_bench() <= most }
  decreases exact.stations.size + robots

  spec last = exact.stations.size - 1
  spec used = if last < 0 { 0 } else { exact.stations[last].allowance_used(ahead) }
  spec limit = exact.overhead() - used + most * robots
  claim exact.weighted_sum(:one, robots, ahead)
    <= limit * exact.weighted_sum(:one, robots - 1, ahead)

  if last < 0 {
    weighted_sum_starts(exact, :one, robots, ahead)
    weighted_sum_starts(exact, :one, robots - 1, ahead)
    return
  }

  (others, station) = (exact.first(last), exact.stations[last])
  total_weight_splits(exact, robots, ahead)
  total_weight_splits(exact, robots - 1, ahead)
  order_time_is_limited(others, robots, 0, most)
  robot_ahead_lightens(exact, robots - 1, ahead)

  rest = limit - station.factor(ahead)
  (without, without_fewer) =
    (others.weighted_sum(:one, robots, 0), others.weighted_sum(:one, robots - 1, 0))
  (behind, behind_fewer) = (
    exact.weighted_sum(:one, robots - 1, ahead + 1),
    exact.weighted_sum(:one, robots - 2, ahead + 1),
  )
  mul_monotonic(others.overhead() + most * robots, rest, without_fewer)
  if robots > 1 {
    order_time_is_limited(exact, robots - 1, ahead + 1, most)
    mul_monotonic(
      exact.overhead() - station.allowance_used(ahead + 1) + most * (robots - 1),
      rest,
      behind_fewer,
    )
  }

  limit_survives_a_robot(
    robots,
    station.factor(ahead),
    rest,
    without,
    without_fewer,
    behind,
    behind_fewer,
  )
}

spec fn Station.allowance_used(self, ahead: Int) -> Int { @demand() * min(ahead, @benches - 1) }

// The algebra of that induction, for n robots.
proof fn limit_survives_a_robot(
  n: Int,
  factor: Int,
  rest: Int,
  without: Int,
  without_fewer: Int,
  behind: Int,
  behind_fewer: Int,
) {
  spec fewer = without_fewer + (n - 1) * factor * behind_fewer

  require n >= 1, factor >= 0, behind <= fewer
  require without <= rest * without_fewer, n == 1 or behind <= rest * behind_fewer

  claim without + n * factor * behind <= (rest + factor) * fewer
}

proof fn robot_ahead_lightens(exact: Model, robots: Int, ahead: Int) {
  require robots >= 0, ahead >= 0, exact.stations.size > 0
  decreases robots
  claim exact.weighted_sum(:one, robots, ahead + 1) <= exact.weighted_sum(:one, robots, ahead)

  total_weight_splits(exact, robots, ahead)
  total_weight_splits(exact, robots, ahead + 1)
  if robots == 0 { return }

  robot_ahead_lightens(exact, robots - 1, ahead + 1)
}
