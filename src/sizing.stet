// Decides whether a target can be met, and by how many robots. Rates are in orders an hour.
import ./buzen { Fleet, Totals }
import ./fraction { Fraction }
import ./model { Model }
import ./rational { Rational }
import ./stations { Station, Stations }
import ./target { Target }

part proofs/refusal, proofs/shares

// The target is either beyond the busiest station's capacity, or exactly at it.
pub data OutOfReach { busiest: Station, is_beyond_capacity: Bool }

// What a target comes to on one floor. If it's a share, `share_of` is the busiest station.
pub data Goal { orders_per_hour: Fraction, share_of: Station? }

// For claims, a station gives `seconds(station)` of service to every `orders(station)` orders, and
// each of its benches gives that much to every `bench_orders(station)`.
spec fn seconds(station: Station) -> Int {
  claim result >= 0

  station.service_seconds.numerator.value() * station.visits_per_order.numerator.value()
}

spec fn orders(station: Station) -> Int {
  claim result > 0

  station.service_seconds.denominator.value() * station.visits_per_order.denominator.value()
}

spec fn bench_orders(station: Station) -> Int {
  claim result > 0

  orders(station) * station.benches
}

spec fn demand_of(station: Station) -> Rational {
  Rational { numerator: seconds(station), denominator: orders(station) }
}

spec fn bench_demand_of(station: Station) -> Rational {
  Rational { numerator: seconds(station), denominator: bench_orders(station) }
}

spec fn model_of(warehouse: [Station]) -> Model {
  loads =
    warehouse.map(station => model.Load { demand: demand_of(station), benches: station.benches })
  Model.of(loads, stations.driving_of(warehouse))
}

spec fn is_busier(a: Station, b: Station) -> Bool {
  not bench_demand_of(a).is_at_most(bench_demand_of(b))
}

// Whether an hour's orders would give each of the station's benches more than an hour's work.
spec fn is_overloaded(station: Station, target: Fraction) -> Bool {
  not target.value().times(bench_demand_of(station)).is_at_most(Rational.whole(3600))
}

// Whether robots have nowhere to be but the one working station.
spec fn is_alone(warehouse: [Station]) -> Bool {
  warehouse.count(station => seconds(station) > 0) <= 1
    and stations.driving_of(warehouse).numerator == 0
}

// How many hundredths of an hour each of the station's benches gives to an order.
spec fn percent_per_order(station: Station) -> Rational {
  Rational { numerator: 100 * seconds(station), denominator: 3600 * bench_orders(station) }
}

spec fn percent_busy(station: Station, rate: Fraction) -> Rational {
  rate.value().times(percent_per_order(station))
}

pub fn goal(warehouse: Stations, target: Target) -> Goal {
  claim match target {
    :orders(per_hour) => result.orders_per_hour == per_hour and result.share_of is none
    :share(percent) => result.share_of is some(busiest)
      and warehouse.has(busiest)
      and seconds(busiest) > 0
      and percent_busy(busiest, result.orders_per_hour).is_same_as(percent.value())
      and every station in warehouse { not is_busier(station, busiest) }
  }

  match target {
    :orders(per_hour) => Goal { orders_per_hour: per_hour, share_of: none }
    :share(percent) => {
      busiest = busiest_station(warehouse)
      orders_per_hour = capacity(busiest).mul(percent).div_whole(100)
      proof share_keeps_benches_busy(busiest, percent.value(), orders_per_hour)
      Goal { orders_per_hour, share_of: busiest }
    }
  }
}

// Fails if no fleet could meet the target, because the busiest station can't keep up with it.
pub fn check_capacity(warehouse: Stations, target: Fraction) {
  // No target is refused that some fleet could meet, and none is accepted that no fleet could.
  claim succeeds == model_of(warehouse).can_meet(target.value())

  claim if any station in warehouse { is_overloaded(station, target) } {
    fails OutOfReach { is_beyond_capacity: true, .. }
  }

  claim if fails OutOfReach(refusal) {
    warehouse.has(refusal.busiest)
      and refusal.is_beyond_capacity == is_overloaded(refusal.busiest, target)
      and every station in warehouse { not is_busier(station, refusal.busiest) }
  }

  busiest = busiest_station(warehouse)

  // This is why it's enough to check one station.
  prove every station in warehouse {
    if is_overloaded(station, target) { is_overloaded(busiest, target) }
  } by {
    busier_is_overloaded_too(station, busiest, target)
  }

  proof busiest_decides(warehouse, busiest, target.value())

  limit = capacity(busiest)
  prove limit.value() == Rational.whole(3600).over(bench_demand_of(busiest))
  if limit.exceeds(target) { return }
  if target.exceeds(limit) { fail OutOfReach { busiest, is_beyond_capacity: true } }

  // Even a huge fleet is sometimes all driving or at another working station, which leaves the
  // busiest idle.
  if can_be_elsewhere(warehouse) { fail OutOfReach { busiest, is_beyond_capacity: false } }
}

// Whether an order has any driving, or more than one station is working.
fn can_be_elsewhere(warehouse: [Station]) -> Bool {
  claim result == not is_alone(warehouse)

  working_count = warehouse.count(station => not station.demand().is_zero())
  working_count > 1 or warehouse.any(station => station.has_driving())
}

// Returns the throughput at which none of the station's benches is ever idle.
pub fn capacity(station: Station) -> Fraction {
  require not station.demand().is_zero()

  buzen.seconds_per_hour.div(demand_per_bench(station))
}

fn demand_per_bench(station: Station) -> Fraction {
  claim result.value() == bench_demand_of(station)

  station.demand().div_whole(station.benches)
}

// Returns the first of the stations that have the lowest capacity. It compares halves, since a
// single pass would multiply the leader's numbers, however long they are, once for every other
// station.
fn busiest_station(stations: [Station]) -> Station {
  require stations.size > 0
  decreases stations.size
  claim stations.has(result)
  claim if stations.any(station => seconds(station) > 0) { seconds(result) > 0 }
  claim every station in stations { not is_busier(station, result) }

  if stations.size == 1 { return stations[0] }
  half = stations.size / 2
  (first, second) = (busiest_station(stations[..half]), busiest_station(stations[half..]))
  busiest = if demand_per_bench(second).exceeds(demand_per_bench(first)) { second } else { first }
  prove every station in stations { not is_busier(station, busiest) }

  busiest
}

pub fn totals_of(warehouse: Stations, largest_fleet: Fleet) -> Totals {
  drive = stations.total_driving(warehouse)
  Totals(warehouse.map(station => station.load()), drive, largest_fleet)
}

// Returns none if even the largest fleet falls short.
pub fn smallest_fleet(totals: Totals, target: Fraction) -> Fleet? {
  claim if result is some(chosen) {
    chosen <= totals.largest_fleet()
      and totals.orders_per_hour(chosen) returns _
      and not target.is_above(totals.orders_per_hour(chosen))
  }

  claim every fleet in 1..=totals.largest_fleet() {
    if not target.is_above(totals.orders_per_hour(fleet)) {
      result is some(chosen) and chosen <= fleet
    }
  }

  // The floats' rounding never costs the planner a robot.
  claim every fleet in 1..=totals.largest_fleet() {
    if target.value().is_at_most(totals.exact.orders_per_hour(fleet)) {
      result is some(chosen) and chosen <= fleet
    }
  }

  // A share has as many digits as the busiest station's numbers, which may be too many to multiply
  // for every fleet.
  nearly = target.short_lower_bound()

  // A binary search would rely on the computed throughput never falling, and rounding can break
  // that.
  for fleet in 1..=totals.largest_fleet() {
    invariant every smaller in 1..fleet {
      not target.value().is_at_most(totals.exact.orders_per_hour(smaller))
    }

    throughput = totals.orders_per_hour(fleet)
    proof rational.at_most_is_transitive(nearly.value(), target.value(), throughput.value())
    if not nearly.exceeds(throughput) and not target.exceeds(throughput) { return fleet }
    proof rational.at_most_is_transitive(
      target.value(),
      totals.exact.orders_per_hour(fleet),
      throughput.value(),
    )
  }

  none
}
