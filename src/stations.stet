// What a station is, and the service and the driving that it adds to an order.
import ./buzen { Benches, Load }
import ./fraction { Fraction }
import ./rational { Rational }

part proofs/driving

pub data Station {
  name: Text,
  service_seconds: Fraction,
  visits_per_order: Fraction,
  drive_seconds: Fraction = Fraction.whole(0),
  benches: Benches = 1,
}

// If no station took any time, throughput would have no limit.
pub type Stations = List<Station> where it.any(station => not station.demand().is_zero())

// Returns the seconds of service that the station gives to an average order.
pub fn Station.demand(self) -> Fraction {
  claim result.value() == @service_seconds.value().times(@visits_per_order.value())

  @service_seconds.mul(@visits_per_order)
}

pub fn Station.load(self) -> Load { Load { demand: @demand(), benches: @benches } }

// Whether an order spends any time driving to the station, which needn't be working.
pub fn Station.has_driving(self) -> Bool {
  claim result == (driving_to(self).numerator > 0)

  not @drive_seconds.is_zero() and not @visits_per_order.is_zero()
}

// The sum of each drive times its visits.
pub spec fn driving_of(stations: [Station]) -> Rational {
  claim (result.numerator > 0) == any station in stations { driving_to(station).numerator > 0 }

  last = stations.last() else return Rational.whole(0)
  driving_of(stations[..stations.size - 1]).plus(driving_to(last))
}

pub spec fn driving_to(station: Station) -> Rational {
  station.drive_seconds.value().times(station.visits_per_order.value())
}

// Returns the seconds that an average order spends driving. It adds halves, since a single pass
// would copy a long number once for every later station.
pub fn total_driving(stations: [Station]) -> Fraction {
  decreases stations.size
  claim result.value().is_same_as(driving_of(stations))

  if not stations.any(station => station.has_driving()) { return Fraction.whole(0) }
  if stations.size == 1 {
    return stations[0].drive_seconds.mul(stations[0].visits_per_order)
  }

  half = stations.size / 2
  (first, second) = (total_driving(stations[..half]), total_driving(stations[half..]))
  total = first.add(second)
  proof halves_add_up(stations, half, first.value(), second.value(), total.value())
  total
}
