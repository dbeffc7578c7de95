// Lemmas that carry the totals' accuracy over to the figures.
part of buzen

proof fn pace_is_accurate(by_fleet: [Float], exact: Model, fleet: Int, pace: Rational) {
  require 1 <= fleet < by_fleet.size, exact.has_work(), are_totals_of(by_fleet, exact)
  require every each in by_fleet { each.value().numerator > 0 }

  spec total = by_fleet[fleet].value()
  spec fewer = by_fleet[fleet - 1].value()
  spec error = roundings(exact, fleet) + roundings(exact, fleet - 1)

  require pace.is_same_as(total.over(fewer))

  claim pace.is_within(2 * roundings(exact, fleet), exact.seconds_between_orders(fleet))
  claim pace.numerator > 0

  model.totals_give_the_pace(exact, fleet)
  exact_pace = exact.total(fleet).over(exact.total(fleet - 1))
  rational.error_of_quotient(
    total,
    roundings(exact, fleet),
    exact.total(fleet),
    fewer,
    roundings(exact, fleet - 1),
    exact.total(fleet - 1),
  )
  rational.errors_add_up(pace, 0, total.over(fewer), error, exact_pace)
  rational.errors_add_up(pace, error, exact_pace, 3, exact.seconds_between_orders(fleet))
}

proof fn headroom_covers_the_error(estimate: Rational, k: Int, exact: Rational, factor: Rational) {
  require 0 <= k < 1 << 63, estimate.is_within(2 * k, exact)
  require factor == Rational { numerator: 1 << 63, denominator: (1 << 63) - k }
  claim exact.is_at_most(estimate.times(factor))
  claim estimate.times(factor).is_within(4 * k, exact)

  rational.errors_add_up(estimate.times(factor), 2 * k, estimate, 2 * k, exact)
}

proof fn wait_is_accurate(
  exact: Model,
  fleet: Int,
  wait: Rational,
  alone: Rational,
  in_fleet: Rational,
) {
  spec error = roundings(exact, fleet)

  require exact.has_work(), fleet >= 1, error <= 1 << 60, wait.plus(alone).is_same_as(in_fleet)
  require alone.is_within(2 * roundings(exact, 1), exact.order_seconds(1))
  require in_fleet.is_within(2 * error, exact.order_seconds(fleet))

  claim wait.plus(exact.order_seconds(1)).is_within(4 * error, exact.order_seconds(fleet))
  claim wait.is_within_at_scale(8 * error, exact.wait_seconds(fleet), exact.order_seconds(fleet))

  (service, whole) = (exact.order_seconds(1), exact.order_seconds(fleet))
  rational.error_may_grow(service, 2 * roundings(exact, 1), alone, 2 * error)
  rational.error_of_sum(wait, service, 2 * error, wait, alone)
  rational.errors_add_up(wait.plus(service), 2 * error, wait.plus(alone), 0, in_fleet)
  rational.errors_add_up(wait.plus(service), 2 * error, in_fleet, 2 * error, whole)
  model.waiting_and_service_add_up(exact, fleet)
  rational.error_of_part(wait, 4 * error, exact.wait_seconds(fleet), service, whole)
}

proof fn line_is_accurate(exact: Model, fleet: Int, wait: Rational, pace: Rational) {
  spec error = roundings(exact, fleet)

  require exact.has_work(), fleet >= 1, error <= 1 << 60, pace.numerator > 0
  require wait.plus(exact.order_seconds(1)).is_within(4 * error, exact.order_seconds(fleet))
  require pace.is_within(2 * error, exact.seconds_between_orders(fleet))

  claim wait.over(pace)
    .is_within_at_scale(16 * error, exact.robots_in_line(fleet), Rational.whole(fleet))

  (service, exact_pace) = (exact.order_seconds(1), exact.seconds_between_orders(fleet))
  robots_add_up(fleet, wait, service, pace, exact_pace, error)
  model.waiting_and_service_add_up(exact, fleet)
  rational.error_of_part(
    wait.over(pace),
    8 * error,
    exact.robots_in_line(fleet),
    service.over(exact_pace),
    Rational.whole(fleet),
  )
}

proof fn robots_add_up(
  fleet: Int,
  wait: Rational,
  service: Rational,
  pace: Rational,
  exact_pace: Rational,
  error: Int,
) {
  require fleet >= 1, pace.numerator > 0, exact_pace.numerator > 0

  spec robots = Rational.whole(fleet)
  spec counted = wait.over(pace).plus(service.over(exact_pace))

  require wait.plus(service).is_within(4 * error, exact_pace.times(robots))
  require pace.is_within(2 * error, exact_pace)

  claim counted.is_within(8 * error, robots)

  (line, time, exact_time) = (wait.over(pace), wait.plus(service), exact_pace.times(robots))
  rational.error_of_quotient(service, 0, service, exact_pace, 2 * error, pace)
  rational.error_of_sum(line, service.over(exact_pace), 2 * error, line, service.over(pace))
  rational.errors_add_up(counted, 2 * error, line.plus(service.over(pace)), 0, time.over(pace))
  rational.error_of_quotient(time, 4 * error, exact_time, pace, 2 * error, exact_pace)
  rational.errors_add_up(time.over(pace), 6 * error, exact_time.over(exact_pace), 0, robots)
  rational.errors_add_up(counted, 2 * error, time.over(pace), 6 * error, robots)
}
