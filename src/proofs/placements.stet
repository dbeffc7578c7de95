// Lemmas that turn sums over all placements into Buzen's recurrence.
part of model

pub proof fn each_placement_is_listed_once(counts: List<Int>, stations: Int, robots: Int) {
  decreases max(stations, 0) + max(robots + 1, 0)
  claim placements(stations, robots).count(listed => listed == counts)
    == if is_placement(counts, stations, robots) { 1 } else { 0 }

  if stations > 0 and is_placement(counts, stations, robots) {
    (others, last) = (counts[..stations - 1], counts[stations - 1])
    prove counts == others + [last]
    if last == 0 {
      each_placement_is_listed_once(others, stations - 1, robots)
    } else {
      each_placement_is_listed_once(others + [last - 1], stations, robots - 1)
    }
  }
}

proof fn empty_station_keeps_weight(others: [Int], demand: Int, counts: [Int]) {
  require counts.size == others.size
  claim weight(others + [demand], counts + [0]) == weight(others, counts)
}

proof fn robot_multiplies_weight(others: [Int], demand: Int, counts: [Int]) {
  require counts.size == others.size + 1, counts[others.size] >= 0
  claim weight(others + [demand], with_robot_at_last(counts))
    == demand * weight(others + [demand], counts)
}

proof fn total_weight_splits(demands: [Int], robots: Int) {
  require demands.size > 0, robots >= 0

  spec last = demands.size - 1
  claim total_weight(demands, robots)
    == total_weight(demands[..last], robots) + demands[last] * total_weight(demands, robots - 1)

  (empty, fewer) = (placements(last, robots), placements(demands.size, robots - 1))
  prove every counts in empty {
    weight(demands, counts + [0]) == weight(demands[..last], counts)
  }

  prove every counts in fewer {
    weight(demands, with_robot_at_last(counts)) == demands[last] * weight(demands, counts)
  } by {
    robot_multiplies_weight(demands[..last], demands[last], counts)
  }

  sum_scaled(
    fewer,
    demands[last],
    counts => weight(demands, counts),
    counts => weight(demands, with_robot_at_last(counts)),
  )
  unfold total_weight(demands, robots)
}

proof fn total_weight_starts(demands: [Int], robots: Int) {
  decreases demands.size + max(robots + 1, 0)
  claim if robots == 0 { total_weight(demands, robots) == 1 }
  claim if robots < 0 or (robots > 0 and demands.is_empty()) { total_weight(demands, robots) == 0 }

  if robots == 0 and demands.size > 0 {
    total_weight_splits(demands, 0)
    total_weight_starts(demands[..demands.size - 1], 0)
    total_weight_starts(demands, -1)
  }
}

pub proof fn totals_follow_recurrence(exact: Model, station: Int, robots: Int) {
  require 0 <= station < exact.demands.size, robots >= 0

  spec added = exact.first(station + 1)
  spec with_robot_there = exact.demand(station).times(added.total(robots - 1))
  claim exact.first(station).total(robots).plus(with_robot_there).is_same_as(added.total(robots))

  total_weight_splits(added.demands, robots)
  prove added.demands[..station] == exact.first(station).demands
  if robots > 0 {
    prove exact.ticks_per_second.power(robots)
      == exact.ticks_per_second * exact.ticks_per_second.power(robots - 1)
  }
}
