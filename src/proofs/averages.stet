// Lemmas that work out averages over all placements from the totals alone.
part of model

// The throughput is the one at which each station gets just the work that it does: an hour's orders
// take it as many seconds as its benches spend with a robot.
pub proof fn throughput_matches_busy_time(exact: Model, robots: Int, station: Int) {
  require exact.has_work(), robots >= 1, 0 <= station < exact.stations.size

  spec busy_benches = exact.average(:served_at(station), robots)
  claim exact.orders_per_hour(robots)
    .times(exact.demand(station))
    .is_same_as(Rational.whole(3600).times(busy_benches))

  weighted_sum_is_a_total(exact, :served_at(station), robots, 0)
}

// The ticks for which an order's robot is counted in an amount, if it never waits.
spec fn Model.ticks_in(self, amount: Amount) -> Int {
  match amount {
    :driving => @drive
    :being_served => @service()
    :served_at(station) => if 0 <= station < @stations.size {
      @stations[station].demand()
    } else {
      0
    }
    :one | :in_line => 0
  }
}

// This is Little's law. The second term is for the benches that the robots ahead are using.
proof fn weighted_sum_is_a_total(exact: Model, amount: Amount, robots: Int, ahead: Int) {
  require robots >= 0, ahead >= 0, amount is not :one, amount is not :in_line
  decreases exact.stations.size + robots

  spec last = exact.stations.size - 1
  claim exact.weighted_sum(amount, robots, ahead)
    == robots * exact.ticks_in(amount) * exact.weighted_sum(:one, robots - 1, ahead)
      + if last < 0 {
        0
      } else {
        exact.measure_at(last, amount, ahead) * exact.first(last).weighted_sum(:one, robots, 0)
      }

  if last < 0 {
    weighted_sum_starts(exact, amount, robots, ahead)
    weighted_sum_starts(exact, :one, robots - 1, ahead)
    return
  }

  (others, factor) = (exact.first(last), exact.stations[last].factor(ahead))
  weighted_sum_splits(exact, amount, robots, ahead)
  weighted_sum_is_a_total(others, amount, robots, 0)
  prove others.weighted_sum(amount, robots, 0)
    == robots * others.ticks_in(amount) * others.weighted_sum(:one, robots - 1, 0)
  if robots == 0 { return }

  weighted_sum_is_a_total(exact, amount, robots - 1, ahead + 1)
  total_weight_splits(exact, robots - 1, ahead)
  prove exact.ticks_in(amount)
    == others.ticks_in(amount) + factor * exact.measure_at(last, amount, ahead + 1)
}

proof fn each_robot_is_counted(exact: Model, robots: Int, ahead: Int) {
  require robots >= 0, ahead >= 0, ahead == 0 or exact.stations.size > 0
  decreases exact.stations.size + robots
  claim exact.weighted_sum(:driving, robots, ahead)
      + exact.weighted_sum(:being_served, robots, ahead)
      + exact.weighted_sum(:in_line, robots, ahead)
    == (robots + ahead) * exact.weighted_sum(:one, robots, ahead)

  last = exact.stations.size - 1
  if last < 0 {
    weighted_sum_starts(exact, :one, robots, ahead)
    weighted_sum_starts(exact, :driving, robots, ahead)
    return
  }

  total_weight_splits(exact, robots, ahead)
  weighted_sum_splits(exact, :driving, robots, ahead)
  weighted_sum_splits(exact, :being_served, robots, ahead)
  weighted_sum_splits(exact, :in_line, robots, ahead)
  prove exact.measure_at(last, :being_served, ahead) + exact.measure_at(last, :in_line, ahead)
    == ahead
  each_robot_is_counted(exact.first(last), robots, 0)
  if robots > 0 { each_robot_is_counted(exact, robots - 1, ahead + 1) }
}

proof fn line_is_empty(exact: Model, robots: Int, ahead: Int) {
  require robots >= 0, ahead >= 0, exact.has_benches_for(robots + ahead)

  spec last = exact.stations.size - 1

  require ahead == 0 or (last >= 0 and exact.stations[last].demand() > 0)
  decreases exact.stations.size + robots

  claim exact.weighted_sum(:in_line, robots, ahead) == 0

  if last < 0 { return }
  weighted_sum_splits(exact, :in_line, robots, ahead)
  line_is_empty(exact.first(last), robots, 0)
  if robots > 0 and exact.stations[last].demand() > 0 {
    line_is_empty(exact, robots - 1, ahead + 1)
  }
}

proof fn total_weight_is_positive(exact: Model, robots: Int, ahead: Int) {
  require robots >= 0, ahead >= 0, exact.has_work() or exact.drive > 0 or robots == 0
  decreases exact.stations.size + robots
  claim exact.weighted_sum(:one, robots, ahead) > 0

  empty_fleet_weighs_one(exact, ahead)
  last = exact.stations.size - 1
  if robots == 0 or last < 0 { return }
  total_weight_splits(exact, robots, ahead)
  total_weight_is_positive(exact, robots - 1, ahead + 1)
  if exact.stations[last].demand() == 0 { total_weight_is_positive(exact.first(last), robots, 0) }
}

pub proof fn totals_are_positive(exact: Model, robots: Int) {
  require exact.has_work(), robots >= 0
  claim exact.total(robots).numerator > 0

  total_weight_is_positive(exact, robots, 0)
}

pub proof fn totals_give_the_pace(exact: Model, robots: Int) {
  require exact.has_work(), robots >= 1
  claim exact.total(robots - 1).numerator > 0
    and exact.total(robots)
      .over(exact.total(robots - 1))
      .is_same_as(exact.seconds_between_orders(robots))

  scale_grows(exact, robots, 0, 0)
}

// Little's law gives the robots that are driving or being served from an order's time at each.
pub proof fn robots_follow_the_pace(exact: Model, robots: Int) {
  require exact.has_work(), robots >= 1

  spec pace = exact.seconds_between_orders(robots)
  claim exact.seconds(exact.drive).over(pace).is_same_as(exact.robots_driving(robots))
  claim exact.seconds(exact.service()).over(pace).is_same_as(exact.robots_being_served(robots))

  moving_robots_weigh(exact, robots)
}

proof fn moving_robots_weigh(exact: Model, robots: Int) {
  require exact.has_work(), robots >= 1

  spec orders = robots * exact.all_weight(robots - 1)
  claim exact.weighted_sum(:driving, robots, 0) == exact.drive * orders
  claim exact.weighted_sum(:being_served, robots, 0) == exact.service() * orders

  weighted_sum_is_a_total(exact, :driving, robots, 0)
  weighted_sum_is_a_total(exact, :being_served, robots, 0)
}

pub proof fn robots_add_up_to_the_fleet(exact: Model, robots: Int) {
  require exact.has_work(), robots >= 1
  claim exact.robots_driving(robots)
    .plus(exact.robots_being_served(robots))
    .plus(exact.robots_in_line(robots))
    .is_same_as(Rational.whole(robots))

  each_robot_is_counted(exact, robots, 0)
}

// An order's time is its wait plus a lone robot's time, and a robot that isn't in line is busy with
// the latter.
pub proof fn wait_and_lone_time_add_up(exact: Model, robots: Int) {
  require exact.has_work(), robots >= 1

  spec alone = exact.order_seconds(1)
  spec busy = alone.over(exact.seconds_between_orders(robots))
  claim exact.wait_seconds(robots).plus(alone).is_same_as(exact.order_seconds(robots))
  claim exact.robots_in_line(robots).plus(busy).is_same_as(Rational.whole(robots))

  each_robot_is_counted(exact, robots, 0)
  moving_robots_weigh(exact, robots)
  lone_robot_never_waits(exact)
  prove exact.weighted_sum(:in_line, robots, 0)
    == robots * exact.all_weight(robots)
      - (exact.drive + exact.service()) * robots * exact.all_weight(robots - 1)
}

pub proof fn driving_and_service_add_up(exact: Model, robots: Int) {
  require exact.has_work(), robots >= 1
  claim exact.robots_driving(robots)
    .plus(exact.robots_being_served(robots))
    .is_same_as(exact.order_seconds(1).over(exact.seconds_between_orders(robots)))

  moving_robots_weigh(exact, robots)
  lone_robot_never_waits(exact)
}

proof fn lone_robot_never_waits(exact: Model) {
  require exact.has_work()
  claim exact.order_seconds(1) == exact.seconds(exact.drive + exact.service())

  empty_fleet_weighs_one(exact, 0)
  free_benches_keep_the_weight(exact, 1)
}

// With a bench for each robot, an order takes as long as it takes a lone robot.
pub proof fn free_benches_cost_no_time(exact: Model, robots: Int) {
  require exact.has_work(), robots >= 1, exact.has_benches_for(robots)
  claim exact.order_seconds(robots).is_same_as(exact.order_seconds(1))

  lone_robot_never_waits(exact)
  free_benches_keep_the_weight(exact, robots)
}

proof fn free_benches_keep_the_weight(exact: Model, robots: Int) {
  require exact.has_work(), robots >= 1, exact.has_benches_for(robots)
  claim exact.all_weight(robots) == (exact.drive + exact.service()) * exact.all_weight(robots - 1)

  each_robot_is_counted(exact, robots, 0)
  moving_robots_weigh(exact, robots)
  line_is_empty(exact, robots, 0)
}
