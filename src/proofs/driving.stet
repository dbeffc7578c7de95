// Lemmas that an order's driving can be added up by halves.
part of stations

proof fn halves_add_up(
  stations: [Station],
  half: Int,
  first: Rational,
  second: Rational,
  total: Rational,
) {
  require 0 <= half <= stations.size, total.is_same_as(first.plus(second))
  require first.is_same_as(driving_of(stations[..half])),
    second.is_same_as(driving_of(stations[half..]))
  claim total.is_same_as(driving_of(stations))

  (exact_first, exact_second) = (driving_of(stations[..half]), driving_of(stations[half..]))
  driving_splits(stations, half)
  rational.error_of_sum(first, second, 0, exact_first, exact_second)
  rational.errors_add_up(total, 0, first.plus(second), 0, driving_of(stations))
}

proof fn driving_splits(stations: [Station], half: Int) {
  require 0 <= half <= stations.size
  decreases stations.size
  claim driving_of(stations) == driving_of(stations[..half]).plus(driving_of(stations[half..]))

  last = stations.size - 1
  if half > last { return }
  driving_splits(stations[..last], half)
}
