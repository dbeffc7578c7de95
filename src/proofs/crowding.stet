// Lemmas that every further robot makes an order take longer.
part of model

// With m stations, each robot after the first adds at least 1/m of a lone robot's time. It adds
// exactly that if the stations are equal.
pub proof fn robots_slow_an_order(exact: Model, robots: Int) {
  require exact.has_work(), robots >= 1

  spec stations = exact.demands.size
  spec slowdown = Rational { numerator: stations + robots - 1, denominator: stations }
  claim exact.order_seconds(1).times(slowdown).is_at_most(exact.order_seconds(robots))

  lone_robot_only_takes_service(exact)
  equal_stations_are_quickest(exact.demands, robots)
  mul_monotonic(
    (stations + robots - 1) * exact.demands.sum() * exact.all_weight(robots - 1),
    stations * robots * exact.all_weight(robots),
    exact.ticks_per_second,
  )
}

proof fn equal_stations_are_quickest(demands: [Int], robots: Int) {
  require robots >= 0, every demand in demands { demand >= 0 }
  decreases demands.size + robots
  claim (demands.size + robots - 1) * demands.sum() * total_weight(demands, robots - 1)
    <= demands.size * robots * total_weight(demands, robots)

  if robots == 0 or demands.sum() == 0 { return }

  (others, last) = (demands[..demands.size - 1], demands[demands.size - 1])
  equal_stations_are_quickest(others, robots)
  equal_stations_are_quickest(demands, robots - 1)
  total_weight_splits(demands, robots)
  if others.size > 0 {
    bound_survives_a_station(
      others.size,
      robots,
      others.sum(),
      last,
      total_weight(others, robots),
      total_weight(demands, robots - 1),
      total_weight(demands, robots - 2),
    )
  }
}

// The algebra of that induction. A station with demand d joins m others whose demands add up to s.
// `without` is G(n) before it does, and g1 and g2 are G(n - 1) and G(n - 2) afterward.
proof fn bound_survives_a_station(m: Int, n: Int, s: Int, d: Int, without: Int, g1: Int, g2: Int) {
  require m > 0, n > 0, s >= 0, d >= 0, s + d > 0, g1 >= 0
  require (m + n - 1) * s * (g1 - d * g2) <= m * n * without
  require (m + n - 1) * (s + d) * g2 <= (m + 1) * (n - 1) * g1

  spec slack = (m + 1) * n * (without + d * g1) - (m + n) * (s + d) * g1
  claim slack >= 0

  slack_without = m * n * without - (m + n - 1) * s * (g1 - d * g2)
  slack_fewer = (m + 1) * (n - 1) * g1 - (m + n - 1) * (s + d) * g2
  imbalance = (s - m * d) * (s - m * d)

  // The slack is made of three terms, and none is negative.
  prove slack * (m * (s + d))
    == slack_without * ((m + 1) * (s + d))
      + slack_fewer * ((m + 1) * s * d)
      + imbalance * ((n - 1) * g1)
  mul_nonnegative(slack_without, (m + 1) * (s + d))
  mul_nonnegative(slack_fewer, (m + 1) * s * d)
  mul_nonnegative(imbalance, (n - 1) * g1)
  scaling_keeps_order(slack, 0, m * (s + d))
}
