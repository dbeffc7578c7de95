// Lemmas that work out averages over all placements from the totals alone.
part of model

// The throughput is the one at which each station gets just the work that it does: an hour's orders
// take it as many seconds as it spends with a robot.
pub proof fn throughput_matches_busy_time(exact: Model, robots: Int, station: Int) {
  require exact.has_work(), robots >= 1, 0 <= station < exact.demands.size

  spec busy_share = exact.average(robots, busy_weight(exact.demands, robots, station))
  claim exact.orders_per_hour(robots)
    .times(exact.demand(station))
    .is_same_as(Rational.whole(3600).times(busy_share))

  busy_weight_is_a_total(exact.demands, robots, station)
}

proof fn busy_weight_is_a_total(demands: [Int], robots: Int, station: Int) {
  require 0 <= station < demands.size
  decreases demands.size + max(robots + 1, 0)
  claim busy_weight(demands, robots, station)
    == demands[station] * total_weight(demands, robots - 1)

  total_weight_starts(demands, robots - 1)
  if robots < 0 { return }
  last = demands.size - 1
  if station == last {
    weighted_sum_splits(demands, robots, counts => in_service(counts, station), _ => 0, _ => 1)
    unfold total_weight(demands, robots - 1)
  } else {
    weighted_sum_splits(
      demands,
      robots,
      counts => in_service(counts, station),
      counts => in_service(counts, station),
      counts => in_service(counts, station),
    )
    busy_weight_is_a_total(demands[..last], robots, station)
    busy_weight_is_a_total(demands, robots - 1, station)
    unfold busy_weight(demands[..last], robots, station)
    unfold busy_weight(demands, robots - 1, station)
    total_weight_starts(demands[..last], robots - 1)
    total_weight_starts(demands, robots - 2)
    if robots > 0 { total_weight_splits(demands, robots - 1) }
  }
}

// The robots in line are all those that aren't being served.
proof fn line_weight_from_totals(demands: [Int], robots: Int) {
  decreases demands.size + max(robots + 1, 0)
  claim line_weight(demands, robots)
    == robots * total_weight(demands, robots) - demands.sum() * total_weight(demands, robots - 1)

  if robots < 0 or demands.is_empty() { return }

  last = demands.size - 1
  line_weight_splits(demands, robots)
  line_weight_from_totals(demands[..last], robots)
  line_weight_from_totals(demands, robots - 1)
  busy_weight_is_a_total(demands, robots - 1, last)
  total_weight_starts(demands[..last], robots - 1)
  total_weight_splits(demands, robots)
}

proof fn line_weight_splits(demands: [Int], robots: Int) {
  require demands.size > 0, robots >= 0

  spec last = demands.size - 1
  claim line_weight(demands, robots)
    == line_weight(demands[..last], robots)
      + demands[last] * (line_weight(demands, robots - 1) + busy_weight(demands, robots - 1, last))

  fewer = placements(demands.size, robots - 1)

  weighted_sum_splits(
    demands,
    robots,
    counts => in_line(counts),
    counts => in_line(counts),
    counts => in_line(counts) + in_service(counts, last),
  )
  prove fewer.sum(counts => weight(demands, counts) * (in_line(counts) + in_service(counts, last)))
    == fewer.sum(counts => weight(demands, counts) * in_line(counts))
      + fewer.sum(counts => weight(demands, counts) * in_service(counts, last))
  unfold line_weight(demands[..last], robots)
  unfold busy_weight(demands, robots - 1, last)
}

// This is `total_weight_splits`, with each weight multiplied by some amount.
proof fn weighted_sum_splits(
  demands: [Int],
  robots: Int,
  amount: fn([Int]) -> Int,
  if_empty: fn([Int]) -> Int,
  if_added: fn([Int]) -> Int,
) {
  require demands.size > 0, robots >= 0

  spec last = demands.size - 1
  spec empty = placements(last, robots)
  spec fewer = placements(demands.size, robots - 1)

  require every counts in empty { amount(counts + [0]) == if_empty(counts) }
  require every counts in fewer { amount(with_robot_at_last(counts)) == if_added(counts) }

  claim placements(demands.size, robots).sum(counts => weight(demands, counts) * amount(counts))
    == empty.sum(counts => weight(demands[..last], counts) * if_empty(counts))
      + demands[last] * fewer.sum(counts => weight(demands, counts) * if_added(counts))

  prove demands == demands[..last] + [demands[last]]
  prove every counts in empty {
    weight(demands, counts + [0]) * amount(counts + [0])
      == weight(demands[..last], counts) * if_empty(counts)
  } by {
    empty_station_keeps_weight(demands[..last], demands[last], counts)
  }

  prove every counts in fewer {
    weight(demands, with_robot_at_last(counts)) * amount(with_robot_at_last(counts))
      == demands[last] * (weight(demands, counts) * if_added(counts))
  } by {
    robot_multiplies_weight(demands[..last], demands[last], counts)
  }

  sum_same(
    empty,
    counts => weight(demands, counts + [0]) * amount(counts + [0]),
    counts => weight(demands[..last], counts) * if_empty(counts),
  )
  sum_scaled(
    fewer,
    demands[last],
    counts => weight(demands, counts) * if_added(counts),
    counts => weight(demands, with_robot_at_last(counts)) * amount(with_robot_at_last(counts)),
  )
}

proof fn total_weight_is_positive(demands: [Int], robots: Int) {
  require robots >= 0, demands.sum() > 0 or robots == 0, every demand in demands { demand >= 0 }
  decreases demands.size + robots
  claim total_weight(demands, robots) > 0

  total_weight_starts(demands, robots)
  if robots == 0 { return }
  last = demands.size - 1
  total_weight_splits(demands, robots)
  total_weight_is_positive(demands, robots - 1)
  if demands[last] == 0 { total_weight_is_positive(demands[..last], robots) }
}

pub proof fn totals_are_positive(exact: Model, robots: Int) {
  require exact.has_work(), robots >= 0
  claim exact.total(robots).numerator > 0

  total_weight_is_positive(exact.demands, robots)
}

pub proof fn totals_give_the_pace(exact: Model, robots: Int) {
  require exact.has_work(), robots >= 1
  claim exact.total(robots - 1).numerator > 0
    and exact.total(robots)
      .over(exact.total(robots - 1))
      .is_same_as(exact.seconds_between_orders(robots))

  totals_are_positive(exact, robots - 1)
  prove exact.ticks_per_second.power(robots)
    == exact.ticks_per_second * exact.ticks_per_second.power(robots - 1)
}

// An order's time is its wait plus a lone robot's time, and each robot is in line or being served.
pub proof fn waiting_and_service_add_up(exact: Model, robots: Int) {
  require exact.has_work(), robots >= 1

  spec service = exact.order_seconds(1)
  spec being_served = service.over(exact.seconds_between_orders(robots))
  claim exact.wait_seconds(robots).plus(service).is_same_as(exact.order_seconds(robots))
  claim exact.robots_in_line(robots).plus(being_served).is_same_as(Rational.whole(robots))

  line_weight_from_totals(exact.demands, robots)
  lone_robot_only_takes_service(exact)
}

proof fn lone_robot_only_takes_service(exact: Model) {
  require exact.has_work()
  claim exact.order_seconds(1) == exact.seconds(exact.demands.sum())

  total_weight_starts(exact.demands, 0)
  total_weight_of_one_robot(exact.demands)
}

proof fn total_weight_of_one_robot(demands: [Int]) {
  claim total_weight(demands, 1) == demands.sum()

  total_weight_starts(demands, 0)
  if demands.size > 0 {
    total_weight_splits(demands, 1)
    total_weight_of_one_robot(demands[..demands.size - 1])
  }
}
