// What the figures would be if every placement of the robots were counted, with no rounding. None
// of this runs. The claims in buzen.stet compare the computed figures with it.
import ./rational { Rational }

part proofs/averages, proofs/capacity, proofs/placements

// Each station's demand is a whole number of ticks, so that every weight is whole too.
pub spec data Model { demands: List<Int>, ticks_per_second: Int }
  where ticks_per_second > 0 and every demand in demands { demand >= 0 }

pub spec fn Model.of(seconds: [Rational]) -> Model {
  claim result.demands.size == seconds.size
  claim every station in 0..seconds.size { result.demand(station).is_same_as(seconds[station]) }

  last = seconds.last() else return Model { demands: [], ticks_per_second: 1 }
  others = Model.of(seconds[..seconds.size - 1])
  Model {
    demands: others.demands.map(demand => demand * last.denominator)
      + [last.numerator * others.ticks_per_second],
    ticks_per_second: others.ticks_per_second * last.denominator,
  }
}

pub spec fn Model.seconds(self, ticks: Int) -> Rational {
  require ticks >= 0

  Rational { numerator: ticks, denominator: @ticks_per_second }
}

pub spec fn Model.demand(self, station: Int) -> Rational {
  require 0 <= station < @demands.size

  @seconds(@demands[station])
}

// The warehouse with only its first few stations.
pub spec fn Model.first(self, stations: Int) -> Model {
  require 0 <= stations <= @demands.size

  Model { ..self, demands: @demands[..stations] }
}

// G(robots), the total weight of all placements, with the demands in seconds.
pub spec fn Model.total(self, robots: Int) -> Rational {
  Rational {
    numerator: total_weight(@demands, robots),
    denominator: @ticks_per_second.power(robots),
  }
}

pub spec fn Model.has_work(self) -> Bool { @demands.sum() > 0 }

// The lemma `throughput_matches_busy_time` checks this against the placements.
pub spec fn Model.orders_per_hour(self, robots: Int) -> Rational {
  require @has_work(), robots >= 1

  Rational.whole(3600).over(@seconds_between_orders(robots))
}

// An `any` over a plain Int would leave out the fleets that don't fit in 64 bits.
spec data AnyFleet { robots: Int } where robots >= 1

// Whether a fleet of some size, however large, finishes this many orders an hour.
pub spec fn Model.can_meet(self, target: Rational) -> Bool {
  @has_work() and any fleet: AnyFleet { @meets(fleet, target) }
}

spec fn Model.meets(self, fleet: AnyFleet, target: Rational) -> Bool {
  require @has_work()

  target.is_at_most(@orders_per_hour(fleet.robots))
}

// G(robots) / G(robots - 1).
pub spec fn Model.seconds_between_orders(self, robots: Int) -> Rational {
  require @has_work(), robots >= 1
  claim result.numerator > 0

  @seconds(@all_weight(robots)).over(Rational.whole(@all_weight(robots - 1)))
}

// How many robots are at a station that's serving another, on average.
pub spec fn Model.robots_in_line(self, robots: Int) -> Rational {
  require @has_work(), robots >= 1

  @average(robots, line_weight(@demands, robots))
}

// The time that all the robots spend in lines, for each order that's finished.
pub spec fn Model.wait_seconds(self, robots: Int) -> Rational {
  require @has_work(), robots >= 1

  @robots_in_line(robots).times(@seconds_between_orders(robots))
}

// The same for all of their time, whether they're in a line or being served.
pub spec fn Model.order_seconds(self, robots: Int) -> Rational {
  require @has_work(), robots >= 1

  @seconds_between_orders(robots).times(Rational.whole(robots))
}

// The average of an amount, given its sum over all placements with each multiplied by its weight.
spec fn Model.average(self, robots: Int, weighted_sum: Int) -> Rational {
  require @has_work(), robots >= 0, weighted_sum >= 0

  Rational { numerator: weighted_sum, denominator: @all_weight(robots) }
}

spec fn Model.all_weight(self, robots: Int) -> Int {
  require @has_work(), robots >= 0
  claim result > 0 by { total_weight_is_positive(@demands, robots) }

  total_weight(@demands, robots)
}

// A placement has the number of robots at each station.
spec fn is_placement(counts: [Int], stations: Int, robots: Int) -> Bool {
  counts.size == stations and counts.sum() == robots and every count in counts { count >= 0 }
}

// The lemma `each_placement_is_listed_once` checks this list against `is_placement`.
spec fn placements(stations: Int, robots: Int) -> List<List<Int>> {
  decreases max(stations, 0) + max(robots + 1, 0)
  claim every counts in result { is_placement(counts, stations, robots) }

  if stations <= 0 or robots < 0 {
    return if stations == 0 and robots == 0 { [[]] } else { [] }
  }

  placements(stations - 1, robots).map(counts => counts + [0])
    + placements(stations, robots - 1).map(counts => with_robot_at_last(counts))
}

spec fn with_robot_at_last(counts: [Int]) -> List<Int> {
  last = counts.last() else return []
  counts[..counts.size - 1] + [last + 1]
}

// The product of each robot's station's demand.
spec fn weight(demands: [Int], counts: [Int]) -> Int {
  claim if every demand in demands { demand >= 0 } { result >= 0 }

  if demands.is_empty() or counts.size != demands.size { return 1 }
  last = demands.size - 1
  weight(demands[..last], counts[..last]) * demands[last].power(counts[last])
}

spec fn total_weight(demands: [Int], robots: Int) -> Int {
  opaque

  claim if every demand in demands { demand >= 0 } { result >= 0 }

  placements(demands.size, robots).sum(counts => weight(demands, counts))
}

// The weight of the placements that have a robot at this station.
spec fn busy_weight(demands: [Int], robots: Int, station: Int) -> Int {
  opaque

  claim if every demand in demands { demand >= 0 } { result >= 0 }

  placements(demands.size, robots)
    .sum(counts => weight(demands, counts) * in_service(counts, station))
}

spec fn in_service(counts: [Int], station: Int) -> Int {
  if 0 <= station < counts.size and counts[station] > 0 { 1 } else { 0 }
}

// Each placement's weight, times the robots that are in line there.
spec fn line_weight(demands: [Int], robots: Int) -> Int {
  opaque

  claim if every demand in demands { demand >= 0 } { result >= 0 }

  placements(demands.size, robots).sum(counts => weight(demands, counts) * in_line(counts))
}

spec fn in_line(counts: [Int]) -> Int {
  claim result >= 0

  counts.sum(count => max(count - 1, 0))
}
