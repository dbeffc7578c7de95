// Buzen's method, for a fleet of robots that circulate among stations with a few benches each.
//
// A station's *demand* is the seconds of service that it gives to an average order. A placement of
// robots has a *weight*, which is a product with a *factor* for each robot. That's its station's
// demand, divided by the benches in use once it has arrived there. The warehouse spends time in
// each placement in proportion to its weight. Throughput and waiting follow from G(n), the total
// weight of all placements of n robots.
//
// Robots never hold each other up while driving. So all of an order's driving is like one more
// station, which has a bench for every robot.
import ./fraction { Fraction }
import ./model { Model }
import ./rational { Rational }
import ./softfloat { Float }

part proofs/figures, proofs/totals

pub const seconds_per_hour = Fraction.whole(3600)

// The upper limit is a list's. Memory runs out long before it.
pub type Fleet = Int where 1 <= it < 1 << 48

pub type Benches = Int where 1 <= it <= 1000

// All that the method needs to know of a station.
pub data Load { demand: Fraction, benches: Benches }

// G(n), for each n from 0 to the largest fleet. `exact` is the warehouse that they were made from.
pub type Totals {
  by_fleet: List<Float>,
  drive: Float,     // the seconds that an average order spends driving
  service: Float,   // and being served, at all of the stations
  alone: Fraction,  // a lone robot's time for an order, which every row of the table needs
  station_count: Size,
  pub readonly exact: ProofOnly<Model>,
}
  claim @by_fleet.size > 1, are_totals_of(@by_fleet, @exact)
  claim every total in @by_fleet { total.value().numerator > 0 }
  claim @exact.has_work(), @exact.stations.size == @station_count
  claim @drive.value().is_within(1, @exact.seconds(@exact.drive))
  claim is_service_of(@service, @exact)
  claim @alone.value().is_within(2 * roundings(@exact, 1), @exact.order_seconds(1))

spec fn is_service_of(service: Float, exact: Model) -> Bool {
  service.value().is_within(exact.stations.size + 1, exact.seconds(exact.service()))
}

spec fn are_totals_of(by_fleet: [Float], exact: Model) -> Bool {
  every fleet in 0..by_fleet.size { is_total_of(by_fleet[fleet], exact, fleet) }
}

spec fn is_total_of(total: Float, exact: Model, fleet: Int) -> Bool {
  total.value().is_within(roundings(exact, fleet), exact.total(fleet))
}

// The most times that a weight is rounded on its way into a total. Each station takes a sum, and
// each robot takes a factor, a product and a sum. One that's driving takes a drive, a quotient and
// a product.
pub spec fn roundings(exact: Model, fleet: Int) -> Int { exact.stations.size + 3 * fleet }

spec fn model_of(loads: [Load], drive: Fraction) -> Model {
  Model.of(
    loads.map(load => model.Load { demand: load.demand.value(), benches: load.benches }),
    drive.value(),
  )
}

// `drive` is the seconds that an average order spends driving.
pub fn Totals.new(loads: [Load], drive: Fraction, largest_fleet: Fleet) -> Totals {
  require loads.any(load => not load.demand.is_zero())
  claim result.largest_fleet() == largest_fleet
  claim result.exact == model_of(loads, drive)

  rounded_drive = Float.nearest(drive)
  var by_fleet = driving_totals(rounded_drive, largest_fleet), service = softfloat.zero
  spec exact = model_of(loads, drive)
  proof {
    conversion_is_accurate(rounded_drive, drive.value(), exact.seconds(exact.drive))
    start_is_accurate(by_fleet, rounded_drive, exact.first(0))
  }

  for station, load in loads {
    // The totals are those of a warehouse that has only the stations so far.
    invariant are_totals_of(by_fleet, exact.first(station))
    invariant is_service_of(service, exact.first(station))

    spec added = exact.first(station + 1)
    spec service_before = service
    demand = Float.nearest(load.demand)
    service = service.add(demand)
    proof {
      prove added.first(station) == exact.first(station) and is_last_station(load, added)
      service_keeps_accuracy(service_before, demand, service, load, added)
    }

    add_load(edit by_fleet, load, demand, proof_only(added))
  }

  proof model_has_work(loads, drive)
  prove exact.first(loads.size) == exact
  proof no_total_is_zero(by_fleet, exact)
  alone = by_fleet[1].ratio(by_fleet[0])
  proof pace_is_accurate(by_fleet, exact, 1, alone.value())
  Totals {
    by_fleet,
    drive: rounded_drive,
    service,
    alone,
    station_count: loads.size,
    exact: proof_only(exact),
  }
}

// Whether `after` is drive / fleet * one_fewer, with both operations rounded to nearest.
spec fn is_driving_step(after: Float, drive: Float, fleet: Int, one_fewer: Float) -> Bool {
  opaque

  fleet > 0 and any factor: Float {
    softfloat.is_nearest_to(factor, drive.value().over(Rational.whole(fleet)))
      and softfloat.is_nearest_product(after, factor, one_fewer)
  }
}

// With no stations yet, a fleet's only placement has every robot driving.
fn driving_totals(drive: Float, largest_fleet: Fleet) -> List<Float> {
  claim result.size == largest_fleet + 1, result[0] == softfloat.one
  claim every fleet in 1..result.size {
    is_driving_step(result[fleet], drive, fleet, result[fleet - 1])
  }

  var by_fleet = List.filled(largest_fleet + 1, softfloat.one)
  for fleet in 1..by_fleet.size {
    by_fleet[fleet] = drive.div_whole(fleet).mul(by_fleet[fleet - 1])
  }

  by_fleet
}

// Adds the last of `exact`'s stations to the totals of the others.
fn add_load(edit by_fleet: [Float], load: Load, demand: Float, exact: ProofOnly<Model>) {
  require by_fleet.size > 1
  proved require is_last_station(load, exact), are_totals_before_last(by_fleet, exact)
  proved require softfloat.is_nearest_to(demand, load.demand.value())
  claim are_totals_of(by_fleet, exact)

  // No more benches can be in use than there are robots.
  benches = min(load.benches, by_fleet.size - 1)
  if benches == 1 {
    // With arrays, the loop for a single bench stays in registers.
    var by_ahead = [softfloat.zero]
    proof factor_is_accurate(demand, load, 0, exact)
    add_station(edit by_fleet, [demand], edit by_ahead, exact)
    return
  }

  var factors = List<Float>(), by_ahead = List.filled(benches, softfloat.zero)
  for ahead in 0..benches {
    // With `div_whole` here, the loop that's inlined below runs about 1% more instructions.
    factor = Float.nearest(load.demand.div(Fraction.whole(u64(ahead + 1))))
    factors.push(factor)
  }

  add_station(edit by_fleet, factors, edit by_ahead, exact)
}

// Whether `after` is before + factor * one_fewer, with both operations rounded to nearest.
spec fn is_step(after: Float, before: Float, factor: Float, one_fewer: Float) -> Bool {
  opaque

  any product: Float {
    softfloat.is_nearest_product(product, factor, one_fewer)
      and softfloat.is_nearest_sum(after, before, product)
  }
}

// `factors[k]` is for a robot that finds k others ahead of it at this station, and `by_ahead[k]` is
// what the new total would be if the whole fleet did. That's only kept for one fleet size at a
// time.
inline fn add_station(
  edit by_fleet: [Float],
  factors: [Float],
  edit by_ahead: [Float],
  exact: ProofOnly<Model>,
) {
  require by_ahead.size == factors.size > 0
  proved require are_totals_before_last(by_fleet, exact), are_factors_of(factors, exact)
  proved require factors.size == min(last_station(exact).benches, by_fleet.size - 1)
  proved require every total in by_ahead { total.is_zero() }
  claim are_totals_of(by_fleet, exact)
  claim never allocates

  for fleet, edit total in by_fleet {
    // The smaller fleets' totals have the new station.
    invariant every done in 0..fleet { is_total_of(by_fleet[done], exact, done) }

    // The prover can find this by itself, but it's what says which fleet `by_ahead` is for.
    invariant are_totals_behind(by_ahead, exact, fleet - 1, by_fleet.size - 1)

    spec before = by_ahead
    add_robot(edit by_ahead, factors, total)
    proof robot_keeps_accuracy(
      before,
      by_ahead,
      factors,
      total,
      exact,
      fleet,
      (old by_fleet).size - 1,
    )
    total = by_ahead[0]
  }
}

// A placement either leaves the new station alone, and those add up to `elsewhere`. Or it has a
// first robot there, and is otherwise a placement of one robot fewer, with one more ahead of them.
// Once the benches are full, one more ahead changes no factor.
inline fn add_robot(edit by_ahead: [Float], factors: [Float], elsewhere: Float) {
  require by_ahead.size == factors.size > 0

  claim every ahead in 0..factors.size {
    is_step(
      by_ahead[ahead],
      elsewhere,
      factors[ahead],
      (old by_ahead)[min(ahead + 1, factors.size - 1)],
    )
  }

  for ahead, factor in factors {
    one_fewer = by_ahead[min(ahead + 1, factors.size - 1)]
    by_ahead[ahead] = elsewhere.add(factor.mul(one_fewer))
  }
}

pub fn Totals.largest_fleet(self) -> Fleet { @by_fleet.size - 1 }

// Adds back the most that rounding can have taken away, so that a throughput of exactly 96 doesn't
// come out as 95.999…, and miss a target of 96.
pub fn Totals.orders_per_hour(self, fleet: Fleet) -> Fraction {
  require fleet <= @largest_fleet()
  claim @exact.orders_per_hour(fleet).is_at_most(result.value())
  claim result.value().is_within(4 * roundings(@exact, fleet), @exact.orders_per_hour(fleet))

  estimate = seconds_per_hour.div(@seconds_between_orders(fleet))
  factor = headroom(@rounding_count(fleet))
  proof headroom_covers_the_error(
    estimate.value(),
    roundings(@exact, fleet),
    @exact.orders_per_hour(fleet),
    factor.value(),
  )
  estimate.mul(factor)
}

// The most times that a weight was rounded on its way into this fleet's total. It's kept apart from
// `roundings`, which the claims use to check it.
fn Totals.rounding_count(self, fleet: Fleet) -> Int {
  claim result == roundings(@exact, fleet)

  @station_count + 3 * fleet
}

// A ratio of two totals loses at most one part in 2^63 for each rounding of one of them. Returns
// the factor that makes up for that.
fn headroom(rounding_count: Int) -> Fraction {
  require rounding_count >= 0

  parts: u64 = 0x8000_0000_0000_0000
  Fraction.whole(parts).div(Fraction.whole(parts - u64(rounding_count)))
}

// Returns how long an average order spends in lines, which is how much longer it takes than it
// would if its robot were alone.
pub fn Totals.wait_seconds(self, fleet: Fleet) -> Fraction {
  require fleet <= @largest_fleet()

  spec error = roundings(@exact, fleet)
  spec order_time = @exact.order_seconds(fleet)
  claim result.value().is_within_at_scale(8 * error, @exact.wait_seconds(fleet), order_time)

  claim if @exact.has_benches_for(fleet) { result.is_zero() }

  // `robots_in_line` needs the limit in this form.
  claim result.value()
    .plus(@exact.order_seconds(1))
    .is_within(if result.is_zero() { 8 * error } else { 4 * error }, order_time)

  // If nobody waits, the two times still differ by their rounding, in either direction. So a
  // difference that rounding could explain isn't a wait.
  in_fleet = @order_seconds(fleet)
  noise = headroom(2 * @rounding_count(fleet))
  longest_alone = @alone.mul(noise)
  proof headroom_covers_a_lone_robot(@exact, fleet, @alone.value(), in_fleet.value(), noise.value())
  if not in_fleet.exceeds(longest_alone) {
    proof lost_wait_is_small(@exact, fleet, longest_alone.value(), in_fleet.value())
    return Fraction.whole(0)
  }

  wait = in_fleet.checked_sub(@alone) else panic("the headroom is at least 1")
  proof wait_is_accurate(@exact, fleet, wait.value(), @alone.value(), in_fleet.value())
  wait
}

// Returns how many robots are waiting on average, by Little's law.
pub fn Totals.robots_in_line(self, fleet: Fleet) -> Fraction {
  require fleet <= @largest_fleet()
  spec error = roundings(@exact, fleet)
  claim result.value()
    .is_within_at_scale(16 * error, @exact.robots_in_line(fleet), Rational.whole(fleet))
  claim if @exact.has_benches_for(fleet) { result.is_zero() }

  // `whereabouts` needs the limit in this form.
  claim result.value().plus(out_of_line(@exact, fleet)).is_within(12 * error, Rational.whole(fleet))

  (wait, pace) = (@wait_seconds(fleet), @seconds_between_orders(fleet))
  proof line_is_accurate(@exact, fleet, wait.value(), pace.value())
  wait.div(pace)
}

// How many robots are doing each thing, on average.
pub data Whereabouts { driving: Fraction, being_served: Fraction, in_line: Fraction }

pub fn Totals.whereabouts(self, fleet: Fleet) -> Whereabouts {
  require fleet <= @largest_fleet()

  spec error = roundings(@exact, fleet)
  claim result.driving.value().is_within(3 * error, @exact.robots_driving(fleet))
  claim result.being_served.value().is_within(3 * error, @exact.robots_being_served(fleet))
  claim result.in_line == @robots_in_line(fleet)

  // Every robot is counted once.
  claim result.in_line.value()
    .plus(result.driving.value().plus(result.being_served.value()))
    .is_within(15 * error, Rational.whole(fleet))

  // These are Little's law again.
  pace = @seconds_between_orders(fleet)
  (drive, service) = (@drive.ratio(softfloat.one), @service.ratio(softfloat.one))
  robots = Whereabouts {
    driving: drive.div(pace),
    being_served: service.div(pace),
    in_line: @robots_in_line(fleet),
  }

  proof {
    model.robots_follow_the_pace(@exact, fleet)
    part_is_accurate(
      @exact,
      fleet,
      @drive,
      1,
      drive.value(),
      @exact.drive,
      pace.value(),
      @exact.robots_driving(fleet),
    )
    part_is_accurate(
      @exact,
      fleet,
      @service,
      @station_count + 1,
      service.value(),
      @exact.service(),
      pace.value(),
      @exact.robots_being_served(fleet),
    )
    parts_add_up(
      @exact,
      fleet,
      robots.driving.value(),
      robots.being_served.value(),
      robots.in_line.value(),
    )
  }

  robots
}

// Each robot carries one order, so this is Little's law too.
fn Totals.order_seconds(self, fleet: Fleet) -> Fraction {
  require fleet <= @largest_fleet()
  spec error = 2 * roundings(@exact, fleet)
  claim result.value().is_within(error, @exact.order_seconds(fleet))

  pace = @seconds_between_orders(fleet)
  proof {
    (exact_pace, robots) = (@exact.seconds_between_orders(fleet), Rational.whole(fleet))
    rational.error_of_product(pace.value(), error, exact_pace, robots, 0, robots)
  }

  pace.mul(Fraction.whole(u64(fleet)))
}

// A fleet of n finishes an order every G(n) / G(n - 1) seconds.
fn Totals.seconds_between_orders(self, fleet: Fleet) -> Fraction {
  require fleet <= @largest_fleet()
  claim result.value().is_within(2 * roundings(@exact, fleet), @exact.seconds_between_orders(fleet))
  claim result.value().numerator > 0

  pace = @by_fleet[fleet].ratio(@by_fleet[fleet - 1])
  proof pace_is_accurate(@by_fleet, @exact, fleet, pace.value())
  pace
}
