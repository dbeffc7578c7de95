// Lemmas that carry the totals' accuracy over to the figures.
part of buzen

proof fn pace_is_accurate(by_fleet: [Float], exact: Model, fleet: Int, pace: Rational) {
  require 1 <= fleet < by_fleet.size, exact.has_work(), are_totals_of(by_fleet, exact)
  require every each in by_fleet { each.value().numerator > 0 }

  spec total = by_fleet[fleet].value()
  spec fewer = by_fleet[fleet - 1].value()
  spec error = roundings(exact, fleet) + roundings(exact, fleet - 1)

  require pace.is_same_as(total.over(fewer))

  claim pace.is_within(2 * roundings(exact, fleet), exact.seconds_between_orders(fleet))
  claim pace.numerator > 0

  model.totals_give_the_pace(exact, fleet)
  exact_pace = exact.total(fleet).over(exact.total(fleet - 1))
  rational.error_of_quotient(
    total,
    roundings(exact, fleet),
    exact.total(fleet),
    fewer,
    roundings(exact, fleet - 1),
    exact.total(fleet - 1),
  )
  rational.errors_add_up(pace, 0, total.over(fewer), error, exact_pace)
  rational.errors_add_up(pace, error, exact_pace, 3, exact.seconds_between_orders(fleet))
}

proof fn headroom_covers_the_error(estimate: Rational, k: Int, exact: Rational, factor: Rational) {
  require 0 <= k < 1 << 63, estimate.is_within(2 * k, exact)
  require factor == Rational { numerator: 1 << 63, denominator: (1 << 63) - k }
  claim exact.is_at_most(estimate.times(factor))
  claim estimate.times(factor).is_within(4 * k, exact)

  rational.errors_add_up(estimate.times(factor), 2 * k, estimate, 2 * k, exact)
}

proof fn headroom_covers_a_lone_robot(
  exact: Model,
  fleet: Int,
  alone: Rational,
  in_fleet: Rational,
  noise: Rational,
) {
  spec error = roundings(exact, fleet)

  require exact.has_work(), fleet >= 1, error <= 1 << 59
  require alone.is_within(2 * roundings(exact, 1), exact.order_seconds(1))
  require in_fleet.is_within(2 * error, exact.order_seconds(fleet))
  require noise == Rational { numerator: 1 << 63, denominator: (1 << 63) - 2 * error }

  spec longest = alone.times(noise)
  claim longest.is_within(6 * error, exact.order_seconds(1))
  claim if in_fleet.is_at_most(alone) or exact.has_benches_for(fleet) {
    in_fleet.is_at_most(longest)
  }

  rational.error_may_grow(alone, 2 * roundings(exact, 1), exact.order_seconds(1), 2 * error)
  rational.errors_add_up(longest, 4 * error, alone, 2 * error, exact.order_seconds(1))
  if exact.has_benches_for(fleet) {
    model.free_benches_cost_no_time(exact, fleet)
    rational.errors_add_up(
      in_fleet,
      2 * error,
      exact.order_seconds(fleet),
      0,
      exact.order_seconds(1),
    )
    rational.errors_add_up(alone, 2 * error, exact.order_seconds(1), 2 * error, in_fleet)
  }
}

proof fn lost_wait_is_small(exact: Model, fleet: Int, longest: Rational, in_fleet: Rational) {
  spec error = roundings(exact, fleet)

  require exact.has_work(), fleet >= 1, longest.is_within(6 * error, exact.order_seconds(1))
  require in_fleet.is_within(2 * error, exact.order_seconds(fleet)), in_fleet.is_at_most(longest)

  spec no_wait = Rational.whole(0)
  spec alone = exact.order_seconds(1)
  spec whole = exact.order_seconds(fleet)
  claim no_wait.plus(alone).is_within(8 * error, whole)
  claim no_wait.is_within_at_scale(8 * error, exact.wait_seconds(fleet), whole)

  model.wait_and_lone_time_add_up(exact, fleet)
  rational.part_is_at_most_whole(exact.wait_seconds(fleet), alone, whole)
  if whole.is_at_most(longest) {
    rational.between_is_within(6 * error, alone, whole, longest)
    rational.error_may_grow(alone, 6 * error, whole, 8 * error)
  } else {
    rational.between_is_within(2 * error, in_fleet, longest, whole)
    rational.errors_add_up(alone, 6 * error, longest, 2 * error, whole)
  }

  rational.error_of_lost_part(no_wait, 8 * error, exact.wait_seconds(fleet), alone, whole)
}

proof fn wait_is_accurate(
  exact: Model,
  fleet: Int,
  wait: Rational,
  alone: Rational,
  in_fleet: Rational,
) {
  spec error = roundings(exact, fleet)

  require exact.has_work(), fleet >= 1, error <= 1 << 60, wait.plus(alone).is_same_as(in_fleet)
  require alone.is_within(2 * roundings(exact, 1), exact.order_seconds(1))
  require in_fleet.is_within(2 * error, exact.order_seconds(fleet))

  claim wait.plus(exact.order_seconds(1)).is_within(4 * error, exact.order_seconds(fleet))
  claim wait.is_within_at_scale(8 * error, exact.wait_seconds(fleet), exact.order_seconds(fleet))

  (exact_alone, whole) = (exact.order_seconds(1), exact.order_seconds(fleet))
  rational.error_may_grow(exact_alone, 2 * roundings(exact, 1), alone, 2 * error)
  rational.error_of_sum(wait, exact_alone, 2 * error, wait, alone)
  rational.errors_add_up(wait.plus(exact_alone), 2 * error, wait.plus(alone), 0, in_fleet)
  rational.errors_add_up(wait.plus(exact_alone), 2 * error, in_fleet, 2 * error, whole)
  model.wait_and_lone_time_add_up(exact, fleet)
  rational.error_of_part(wait, 4 * error, exact.wait_seconds(fleet), exact_alone, whole)
}

// How many robots are driving or being served.
spec fn out_of_line(exact: Model, fleet: Int) -> Rational {
  require exact.has_work(), fleet >= 1

  exact.order_seconds(1).over(exact.seconds_between_orders(fleet))
}

proof fn line_is_accurate(exact: Model, fleet: Int, wait: Rational, pace: Rational) {
  spec error = roundings(exact, fleet)
  spec wait_error = if wait.numerator == 0 { 8 * error } else { 4 * error }

  require exact.has_work(), fleet >= 1, error <= 1 << 60, pace.numerator > 0
  require wait.plus(exact.order_seconds(1)).is_within(wait_error, exact.order_seconds(fleet))
  require pace.is_within(2 * error, exact.seconds_between_orders(fleet))

  spec line = wait.over(pace)
  spec robots = Rational.whole(fleet)
  claim line.is_within_at_scale(16 * error, exact.robots_in_line(fleet), robots)
  claim line.plus(out_of_line(exact, fleet)).is_within(12 * error, robots)

  (rest, exact_line) = (out_of_line(exact, fleet), exact.robots_in_line(fleet))
  robots_add_up(
    fleet,
    wait,
    wait_error,
    exact.order_seconds(1),
    pace,
    exact.seconds_between_orders(fleet),
    error,
  )
  model.wait_and_lone_time_add_up(exact, fleet)
  if wait.numerator == 0 {
    rational.error_may_grow(line.plus(rest), 12 * error, robots, 16 * error)
    rational.error_of_lost_part(line, 16 * error, exact_line, rest, robots)
  } else {
    rational.error_of_part(line, 8 * error, exact_line, rest, robots)
  }
}

proof fn robots_add_up(
  fleet: Int,
  wait: Rational,
  wait_error: Int,
  alone: Rational,
  pace: Rational,
  exact_pace: Rational,
  error: Int,
) {
  require fleet >= 1, pace.numerator > 0, exact_pace.numerator > 0

  spec robots = Rational.whole(fleet)
  spec counted = wait.over(pace).plus(alone.over(exact_pace))

  require wait.plus(alone).is_within(wait_error, exact_pace.times(robots))
  require pace.is_within(2 * error, exact_pace)

  claim counted.is_within(wait_error + 4 * error, robots)

  (line, time, exact_time) = (wait.over(pace), wait.plus(alone), exact_pace.times(robots))
  time_error = wait_error + 2 * error
  rational.error_of_quotient(alone, 0, alone, exact_pace, 2 * error, pace)
  rational.error_of_sum(line, alone.over(exact_pace), 2 * error, line, alone.over(pace))
  rational.errors_add_up(counted, 2 * error, line.plus(alone.over(pace)), 0, time.over(pace))
  rational.error_of_quotient(time, wait_error, exact_time, pace, 2 * error, exact_pace)
  rational.errors_add_up(time.over(pace), time_error, exact_time.over(exact_pace), 0, robots)
  rational.errors_add_up(counted, 2 * error, time.over(pace), time_error, robots)
}

// This is for the part of an order that's spent driving, or the part that's spent being served.
proof fn part_is_accurate(
  exact: Model,
  fleet: Int,
  rounded: Float,
  rounded_error: Int,
  seconds: Rational,
  ticks: Int,
  pace: Rational,
  exact_robots: Rational,
) {
  spec error = roundings(exact, fleet)

  require exact.has_work(), fleet >= 1, ticks >= 0, pace.numerator > 0, rounded_error <= error
  require rounded.value().is_within(rounded_error, exact.seconds(ticks))
  require seconds.is_same_as(rounded.value().over(softfloat.one.value()))

  spec exact_pace = exact.seconds_between_orders(fleet)

  require pace.is_within(2 * error, exact_pace)
  require exact.seconds(ticks).over(exact_pace).is_same_as(exact_robots)

  claim seconds.over(pace).is_within(3 * error, exact_robots)

  softfloat.constants_are_exact()
  prove seconds.is_same_as(rounded.value())
  rational.error_may_grow(seconds, rounded_error, exact.seconds(ticks), error)
  rational.error_of_quotient(seconds, error, exact.seconds(ticks), pace, 2 * error, exact_pace)
  rational.errors_add_up(
    seconds.over(pace),
    3 * error,
    exact.seconds(ticks).over(exact_pace),
    0,
    exact_robots,
  )
}

proof fn parts_add_up(
  exact: Model,
  fleet: Int,
  driving: Rational,
  served: Rational,
  line: Rational,
) {
  spec error = roundings(exact, fleet)

  require exact.has_work(), fleet >= 1
  require driving.is_within(3 * error, exact.robots_driving(fleet))
  require served.is_within(3 * error, exact.robots_being_served(fleet))
  require line.plus(out_of_line(exact, fleet)).is_within(12 * error, Rational.whole(fleet))

  claim line.plus(driving.plus(served)).is_within(15 * error, Rational.whole(fleet))

  (exact_driving, exact_served) = (exact.robots_driving(fleet), exact.robots_being_served(fleet))
  (both, rest) = (driving.plus(served), out_of_line(exact, fleet))
  model.driving_and_service_add_up(exact, fleet)
  rational.errors_add_up(both, 3 * error, exact_driving.plus(exact_served), 0, rest)
  rational.error_of_sum(line, both, 3 * error, line, rest)
}
