// Lemmas that turn sums over all placements into Buzen's recurrence.
part of model

pub proof fn each_placement_is_listed_once(counts: List<Int>, stations: Int, robots: Int) {
  decreases max(stations, 0) + max(robots + 1, 0)
  claim placements(stations, robots).count(listed => listed == counts)
    == if is_placement(counts, stations, robots) { 1 } else { 0 }

  if stations > 0 and is_placement(counts, stations, robots) {
    (others, last) = (counts[..stations - 1], counts[stations - 1])
    prove counts == others + [last]
    if last == 0 {
      each_placement_is_listed_once(others, stations - 1, robots)
    } else {
      each_placement_is_listed_once(others + [last - 1], stations, robots - 1)
    }
  }
}

proof fn benches_share_evenly(station: Station, benches: Int) {
  require 1 <= benches <= station.benches
  claim station.demand() / benches * benches == station.demand()

  share = station.units * factorial_without(station.benches, benches)
  prove station.demand() == share * benches by { unfold station.demand() }
}

spec fn factorial_without(number: Int, left_out: Int) -> Int {
  require 1 <= left_out <= number
  decreases number
  claim result >= 1, result * left_out == factorial(number)

  if number == left_out {
    factorial(number - 1)
  } else {
    number * factorial_without(number - 1, left_out)
  }
}

// A placement either leaves the last station alone, or has a first robot there, which is ahead of
// the rest. All the other lemmas rest on this one and the next, and never look at a placement.
proof fn weighted_sum_splits(exact: Model, amount: Amount, robots: Int, ahead: Int) {
  require exact.stations.size > 0, robots >= 0, ahead >= 0

  spec last = exact.stations.size - 1
  spec others = exact.first(last)
  spec factor = robots * exact.stations[last].factor(ahead)
  claim exact.weighted_sum(amount, robots, ahead)
    == others.weighted_sum(amount, robots, 0)
      + exact.measure_at(last, amount, ahead) * others.weighted_sum(:one, robots, 0)
      + factor * exact.weighted_sum(amount, robots - 1, ahead + 1)

  (empty, fewer) = (placements(last, robots), placements(last + 1, robots - 1))
  sum_with_empty_station(exact, amount, empty, robots, ahead)
  sum_with_robot_at_last(exact, amount, fewer, robots, ahead)
  sum_join(
    empty.map(counts => counts + [0]),
    fewer.map(counts => with_robot_at_last(counts)),
    counts => exact.weighted(amount, counts, robots, ahead),
  )
}

proof fn weighted_sum_starts(exact: Model, amount: Amount, robots: Int, ahead: Int) {
  require ahead >= 0
  claim if robots < 0 { exact.weighted_sum(amount, robots, ahead) == 0 }
  claim if robots >= 0 and exact.stations.is_empty() {
    exact.weighted_sum(amount, robots, ahead)
      == exact.drive.power(robots) * match amount {
        :one => 1
        :driving => robots
        else => 0
      }
  }
}

proof fn sum_with_empty_station(
  exact: Model,
  amount: Amount,
  listed: [List<Int>],
  robots: Int,
  ahead: Int,
) {
  spec last = exact.stations.size - 1

  require last >= 0, ahead >= 0, every counts in listed { counts.size == last }
  decreases listed.size

  spec others = exact.first(last)
  claim listed
      .map(counts => counts + [0])
      .sum(counts => exact.weighted(amount, counts, robots, ahead))
    == listed.sum(counts => others.weighted(amount, counts, robots, 0))
      + exact.measure_at(last, amount, ahead) * listed.sum(
        counts => others.weighted(:one, counts, robots, 0)
      )

  final = listed.last() else return
  sum_with_empty_station(exact, amount, listed[..listed.size - 1], robots, ahead)
  empty_station_keeps_weight(exact, amount, final, robots, ahead)
}

proof fn empty_station_keeps_weight(
  exact: Model,
  amount: Amount,
  counts: [Int],
  robots: Int,
  ahead: Int,
) {
  require exact.stations.size == counts.size + 1, ahead >= 0

  spec others = exact.first(counts.size)
  claim exact.weighted(amount, counts + [0], robots, ahead)
    == others.weighted(amount, counts, robots, 0)
      + exact.measure_at(counts.size, amount, ahead) * others.weighted(:one, counts, robots, 0)

  each_placement_measures_one(others, counts, robots)
}

proof fn each_placement_measures_one(exact: Model, counts: [Int], robots: Int) {
  decreases counts.size
  claim exact.measure(:one, counts, robots, 0) == 1

  if counts.is_empty() or counts.size != exact.stations.size { return }
  last = counts.size - 1
  each_placement_measures_one(exact.first(last), counts[..last], robots - counts[last])
}

proof fn sum_with_robot_at_last(
  exact: Model,
  amount: Amount,
  listed: [List<Int>],
  robots: Int,
  ahead: Int,
) {
  spec last = exact.stations.size - 1

  require last >= 0, robots >= 0, ahead >= 0
  require every counts in listed { counts.size == last + 1 and counts[last] >= 0 }
  decreases listed.size

  claim listed
      .map(counts => with_robot_at_last(counts))
      .sum(counts => exact.weighted(amount, counts, robots, ahead))
    == robots * exact.stations[last].factor(ahead)
      * listed.sum(counts => exact.weighted(amount, counts, robots - 1, ahead + 1))

  final = listed.last() else return
  sum_with_robot_at_last(exact, amount, listed[..listed.size - 1], robots, ahead)
  robot_multiplies_weight(exact, amount, final, robots, ahead)
}

proof fn robot_multiplies_weight(
  exact: Model,
  amount: Amount,
  counts: [Int],
  robots: Int,
  ahead: Int,
) {
  spec last = counts.size - 1

  require exact.stations.size == counts.size > 0, counts[last] >= 0, robots >= 0, ahead >= 0

  spec factor = robots * exact.stations[last].factor(ahead)
  claim exact.weighted(amount, with_robot_at_last(counts), robots, ahead)
    == factor * exact.weighted(amount, counts, robots - 1, ahead + 1)

  prove exact.stations[last].weight(counts[last] + 1, robots, ahead)
    == factor * exact.stations[last].weight(counts[last], robots - 1, ahead + 1)
}

// This is Buzen's recurrence, in whole numbers.
proof fn total_weight_splits(exact: Model, robots: Int, ahead: Int) {
  require exact.stations.size > 0, robots >= 0, ahead >= 0

  spec last = exact.stations.size - 1
  claim exact.weighted_sum(:one, robots, ahead)
    == exact.first(last).weighted_sum(:one, robots, 0)
      + robots * exact.stations[last].factor(ahead)
        * exact.weighted_sum(:one, robots - 1, ahead + 1)

  weighted_sum_splits(exact, :one, robots, ahead)
}

proof fn empty_fleet_weighs_one(exact: Model, ahead: Int) {
  require ahead >= 0
  decreases exact.stations.size
  claim exact.weighted_sum(:one, 0, ahead) == 1

  if exact.stations.size > 0 {
    total_weight_splits(exact, 0, ahead)
    empty_fleet_weighs_one(exact.first(exact.stations.size - 1), 0)
  }
}

// Once the benches are full, one more robot ahead changes nothing.
pub proof fn full_benches_settle_the_total(exact: Model, robots: Int, ahead: Int) {
  require exact.stations.size > 0, ahead + 1 >= exact.stations[exact.stations.size - 1].benches
  decreases max(robots + 1, 0)
  claim exact.weighted_sum(:one, robots, ahead + 1) == exact.weighted_sum(:one, robots, ahead)

  if robots < 0 { return }
  total_weight_splits(exact, robots, ahead)
  total_weight_splits(exact, robots, ahead + 1)
  full_benches_settle_the_total(exact, robots - 1, ahead + 1)
}

pub proof fn totals_start(exact: Model, ahead: Int) {
  require ahead >= 0
  claim exact.total_behind(-1, ahead).numerator == 0,
    exact.total_behind(0, ahead) == Rational.whole(1)

  empty_fleet_weighs_one(exact, ahead)
}

pub proof fn driving_follows_recurrence(exact: Model, robots: Int) {
  require exact.stations.is_empty(), robots >= 1

  spec factor = exact.seconds(exact.drive).over(Rational.whole(robots))
  claim factor.times(exact.total(robots - 1)).is_same_as(exact.total(robots))

  weighted_sum_starts(exact, :one, robots, 0)
  weighted_sum_starts(exact, :one, robots - 1, 0)
  scale_grows(exact, robots, 0, 0)
}

pub proof fn totals_follow_recurrence(exact: Model, robots: Int, ahead: Int) {
  require exact.stations.size > 0, robots >= 0, ahead >= 0

  spec last = exact.stations.size - 1
  spec without = exact.first(last).total(robots)
  spec factor = exact.seconds(exact.stations[last].factor(ahead))
  spec fewer = exact.total_behind(robots - 1, ahead + 1)
  claim without.plus(factor.times(fewer)).is_same_as(exact.total_behind(robots, ahead))

  total_weight_splits(exact, robots, ahead)
  if robots == 0 { return }
  scales_cancel(without, factor, fewer, exact.total_behind(robots, ahead), robots)
}

proof fn scales_cancel(
  without: Rational,
  factor: Rational,
  fewer: Rational,
  total: Rational,
  robots: Int,
) {
  require without.denominator == total.denominator
  require total.denominator == robots * factor.denominator * fewer.denominator
  require total.numerator == without.numerator + robots * factor.numerator * fewer.numerator
  claim without.plus(factor.times(fewer)).is_same_as(total)
}

proof fn scale_grows(exact: Model, robots: Int, ahead: Int, fewer_ahead: Int) {
  require robots >= 1, ahead >= 0, fewer_ahead >= 0
  claim exact.total_behind(robots, ahead).denominator
    == robots * exact.ticks_per_second * exact.total_behind(robots - 1, fewer_ahead).denominator
}
