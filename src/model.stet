// What the figures would be if every placement of the robots were counted, with no rounding. None
// of this runs. The claims in buzen.stet compare the computed figures with it.
import ./rational { Rational }

part proofs/averages, proofs/capacity, proofs/placements

// A station as it's listed, with its demand in seconds.
pub spec data Load { demand: Rational, benches: Int } where benches >= 1

// Times are whole numbers of ticks, so that every weight is whole too.
pub spec data Model { stations: List<Station>, drive: Int, ticks_per_second: Int }
  where ticks_per_second > 0 and drive >= 0

// Its demand is `units` * benches! ticks, which any number of its benches can share evenly.
pub spec data Station { units: Int, benches: Int } where units >= 0 and benches >= 1

pub spec fn Station.demand(self) -> Int {
  opaque

  claim result >= 0, (result > 0) == (@units > 0)

  @units * factorial(@benches)
}

// The demand, shared among the benches that are in use once a robot has joined `ahead` others.
pub spec fn Station.factor(self, ahead: Int) -> Int {
  opaque

  require ahead >= 0
  claim result * min(ahead + 1, @benches) == @demand() by {
    benches_share_evenly(self, min(ahead + 1, @benches))
  }

  claim 0 <= result <= @demand(), (result > 0) == (@demand() > 0)

  @demand() / min(ahead + 1, @benches)
}

spec fn factorial(number: Int) -> Int {
  decreases number
  claim result >= 1

  if number <= 0 { 1 } else { number * factorial(number - 1) }
}

pub spec fn Model.of(loads: [Load], drive: Rational) -> Model {
  decreases loads.size
  claim result.stations.size == loads.size, result.seconds(result.drive).is_same_as(drive)
  claim every station in 0..loads.size {
    result.demand(station).is_same_as(loads[station].demand)
      and result.stations[station].benches == loads[station].benches
  }

  last = loads.last()
    else return Model { stations: [], drive: drive.numerator, ticks_per_second: drive.denominator }

  others = Model.of(loads[..loads.size - 1], drive)
  scale = last.demand.denominator * factorial(last.benches)
  Model {
    stations: others.stations.map(station => Station { ..station, units: station.units * scale })
      + [Station { units: last.demand.numerator * others.ticks_per_second, benches: last.benches }],
    drive: others.drive * scale,
    ticks_per_second: others.ticks_per_second * scale,
  }
}

pub spec fn Model.seconds(self, ticks: Int) -> Rational {
  require ticks >= 0

  Rational { numerator: ticks, denominator: @ticks_per_second }
}

pub spec fn Model.demand(self, station: Int) -> Rational {
  require 0 <= station < @stations.size

  @seconds(@stations[station].demand())
}

// The ticks of service that an order gets from all of the stations.
pub spec fn Model.service(self) -> Int {
  claim result >= 0

  @stations.sum(station => station.demand())
}

// The warehouse with only its first few stations, and all of its driving.
pub spec fn Model.first(self, stations: Int) -> Model {
  require 0 <= stations <= @stations.size

  Model { ..self, stations: @stations[..stations] }
}

// G(robots), the total weight of all placements, with the times in seconds.
pub spec fn Model.total(self, robots: Int) -> Rational { @total_behind(robots, 0) }

// The same, for a fleet that always finds some other robots `ahead` of it at the last station. The
// recurrence needs these, and in every figure `ahead` is 0.
pub spec fn Model.total_behind(self, robots: Int, ahead: Int) -> Rational {
  require ahead >= 0

  Rational {
    numerator: @weighted_sum(:one, robots, ahead),
    denominator: factorial(robots) * @ticks_per_second.power(robots),
  }
}

pub spec fn Model.has_work(self) -> Bool { @service() > 0 }

// Whether every working station has a bench for each robot.
pub spec fn Model.has_benches_for(self, robots: Int) -> Bool {
  every station in @stations { station.demand() == 0 or robots <= station.benches }
}

// The lemma `throughput_matches_busy_time` checks this against the placements.
pub spec fn Model.orders_per_hour(self, robots: Int) -> Rational {
  require @has_work(), robots >= 1

  Rational.whole(3600).over(@seconds_between_orders(robots))
}

// An `any` over a plain Int would leave out the fleets that don't fit in 64 bits.
spec data AnyFleet { robots: Int } where robots >= 1

// Whether a fleet of some size, however large, finishes this many orders an hour.
pub spec fn Model.can_meet(self, target: Rational) -> Bool {
  @has_work() and any fleet: AnyFleet { @meets(fleet, target) }
}

spec fn Model.meets(self, fleet: AnyFleet, target: Rational) -> Bool {
  require @has_work()

  target.is_at_most(@orders_per_hour(fleet.robots))
}

// G(robots) / G(robots - 1).
pub spec fn Model.seconds_between_orders(self, robots: Int) -> Rational {
  require @has_work(), robots >= 1
  claim result.numerator > 0

  @seconds(@all_weight(robots)).over(Rational.whole(robots * @all_weight(robots - 1)))
}

// How many robots are driving, on average.
pub spec fn Model.robots_driving(self, robots: Int) -> Rational {
  require @has_work(), robots >= 1

  @average(:driving, robots)
}

// How many have a bench.
pub spec fn Model.robots_being_served(self, robots: Int) -> Rational {
  require @has_work(), robots >= 1

  @average(:being_served, robots)
}

// How many are at a station whose benches are all serving others.
pub spec fn Model.robots_in_line(self, robots: Int) -> Rational {
  require @has_work(), robots >= 1

  @average(:in_line, robots)
}

// The time that all the robots spend in lines, for each order that's finished.
pub spec fn Model.wait_seconds(self, robots: Int) -> Rational {
  require @has_work(), robots >= 1

  @robots_in_line(robots).times(@seconds_between_orders(robots))
}

// The same for all of their time, whether they're driving, in a line or being served.
pub spec fn Model.order_seconds(self, robots: Int) -> Rational {
  require @has_work(), robots >= 1

  @seconds_between_orders(robots).times(Rational.whole(robots))
}

// The average of an amount over all placements, each in proportion to its weight.
spec fn Model.average(self, amount: Amount, robots: Int) -> Rational {
  require @has_work(), robots >= 0

  Rational { numerator: @weighted_sum(amount, robots, 0), denominator: @all_weight(robots) }
}

spec fn Model.all_weight(self, robots: Int) -> Int {
  require @has_work(), robots >= 0
  claim result > 0 by { total_weight_is_positive(self, robots, 0) }

  @weighted_sum(:one, robots, 0)
}

// Each placement's weight times its amount, added up.
spec fn Model.weighted_sum(self, amount: Amount, robots: Int, ahead: Int) -> Int {
  opaque

  require ahead >= 0
  claim result >= 0

  placements(@stations.size, robots).sum(counts => @weighted(amount, counts, robots, ahead))
}

spec fn Model.weighted(self, amount: Amount, counts: [Int], robots: Int, ahead: Int) -> Int {
  require ahead >= 0
  claim result >= 0

  @weight(counts, robots, ahead) * @measure(amount, counts, robots, ahead)
}

// A placement has the number of robots at each station. The rest of the robots are driving.
spec fn is_placement(counts: [Int], stations: Int, robots: Int) -> Bool {
  counts.size == stations and counts.sum() <= robots and every count in counts { count >= 0 }
}

// The lemma `each_placement_is_listed_once` checks this list against `is_placement`.
spec fn placements(stations: Int, robots: Int) -> List<List<Int>> {
  decreases max(stations, 0) + max(robots + 1, 0)
  claim every counts in result { is_placement(counts, stations, robots) }

  if stations <= 0 or robots < 0 {
    return if stations == 0 and robots >= 0 { [[]] } else { [] }
  }

  placements(stations - 1, robots).map(counts => counts + [0])
    + placements(stations, robots - 1).map(counts => with_robot_at_last(counts))
}

spec fn with_robot_at_last(counts: [Int]) -> List<Int> {
  last = counts.last() else return []
  counts[..counts.size - 1] + [last + 1]
}

// The product of each robot's factor. With d robots driving, their factors come to drive^d / d!. So
// that it's whole, every placement's weight is multiplied by robots!, which leaves the fleet's
// size, counting down, beside each factor at a station.
spec fn Model.weight(self, counts: [Int], robots: Int, ahead: Int) -> Int {
  require ahead >= 0
  decreases counts.size
  claim result >= 0

  if counts.is_empty() or counts.size != @stations.size { return @drive.power(robots) }
  last = counts.size - 1
  @first(last).weight(counts[..last], robots - counts[last], 0)
    * @stations[last].weight(counts[last], robots, ahead)
}

spec fn Station.weight(self, count: Int, robots: Int, ahead: Int) -> Int {
  require ahead >= 0
  decreases count
  claim result >= 0

  if count <= 0 {
    1
  } else {
    max(robots, 0) * @factor(ahead) * @weight(count - 1, robots - 1, ahead + 1)
  }
}

// What can be measured of a placement. All but the first are numbers of robots.
spec type Amount = one | driving | being_served | served_at(Int) | in_line

spec fn Model.measure(self, amount: Amount, counts: [Int], robots: Int, ahead: Int) -> Int {
  require ahead >= 0
  decreases counts.size
  claim result >= 0

  if counts.is_empty() or counts.size != @stations.size {
    return match amount {
      :one => 1
      :driving => max(robots, 0)
      else => 0
    }
  }

  last = counts.size - 1
  @first(last).measure(amount, counts[..last], robots - counts[last], 0)
    + @measure_at(last, amount, counts[last] + ahead)
}

// A station's part of an amount. No robot is in line there while a bench is free.
spec fn Model.measure_at(self, station: Int, amount: Amount, count: Int) -> Int {
  require 0 <= station < @stations.size

  benches = @stations[station].benches
  match amount {
    :one | :driving => 0
    :being_served => min(max(count, 0), benches)
    :served_at(asked) => if asked == station { min(max(count, 0), benches) } else { 0 }
    :in_line => max(count - benches, 0)
  }
}
