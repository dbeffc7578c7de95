// Decides whether a target can be met, and by how many robots. Rates are in orders an hour.
import ./buzen { Fleet, Totals }
import ./fraction { Fraction }
import ./stations { Station, Stations }

pub data BeyondCapacity { busiest: Station }

// Fails if no fleet could meet the target, because a station would have too much work.
pub fn check_capacity(warehouse: Stations, target: Fraction) {
  busiest = busiest_station(warehouse)
  if target.exceeds(capacity(busiest)) { fail BeyondCapacity { busiest } }
}

// Returns the throughput at which the station is never idle.
pub fn capacity(station: Station) -> Fraction { buzen.seconds_per_hour.div(station.demand()) }

// Returns the first of the stations that have the most demand.
fn busiest_station(warehouse: Stations) -> Station {
  var busiest = warehouse[0]
  for station in warehouse {
    if station.demand().exceeds(busiest.demand()) { busiest = station }
  }

  busiest
}

// Returns none if even the largest fleet falls short.
pub fn smallest_fleet(totals: Totals, target: Fraction) -> Fleet? {
  // A binary search would rely on the computed throughput never falling, and rounding can break
  // that.
  for fleet in 1..=totals.largest_fleet() {
    if meets_target(totals.orders_per_hour(fleet), target) { return fleet }
  }

  none
}

// Both sides are rounded alike, so a throughput that reaches the target still does afterward.
fn meets_target(throughput: Fraction, target: Fraction) -> Bool {
  not buzen.without_noise(target).exceeds(buzen.without_noise(throughput))
}
