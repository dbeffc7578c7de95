import ./helpers { is_same, number, simple_totals }

type Demand = Int where 0 <= it <= 60
type Demands = List<Demand> where it.size <= 4
type WorkingDemand = Int where 1 <= it <= 60
type SmallFleet = Int where 1 <= it <= 6

fn quotient(numerator: Int, denominator: Int) -> Fraction {
  Fraction.whole(u64(numerator)).div(Fraction.whole(u64(denominator)))
}

// Lists every way to place the robots, as the number at each station.
fn placements(stations: Int, robots: Int) -> List<List<Int>> {
  if stations == 1 { return [[robots]] }
  var found = List<List<Int>>()
  for here in 0..=robots {
    for rest in placements(stations - 1, robots - here) { found.push(rest + [here]) }
  }

  found
}

// These totals fit in a significand, so the figures have to be exact.
test "the figures are those of every placement, counted one by one" (
  others: Demands,
  last: WorkingDemand,
  fleet: SmallFleet,
) {
  demands = others.map(demand => Int(demand)) + [last]
  var all_weight = 0, last_is_busy = 0, in_line = 0
  for placement in placements(demands.size, fleet) {
    var weight = 1
    for station, robots in placement { weight *= demands[station].pow(robots) }
    all_weight += weight
    if placement[others.size] > 0 { last_is_busy += weight }
    in_line += weight * placement.sum(robots => max(robots - 1, 0))
  }

  totals = simple_totals(demands.map(demand => quotient(demand, 1)), 6)
  expect is_same(totals.by_fleet[fleet].ratio(softfloat.one), quotient(all_weight, 1))
  expect is_same(totals.seconds_between_orders(fleet), quotient(all_weight * last, last_is_busy))
  expect is_same(totals.robots_in_line(fleet), quotient(in_line, all_weight))
  expect is_same(totals.wait_seconds(fleet), quotient(in_line * last, last_is_busy))
}

// With m equal stations and n robots, each station is busy n / (n + m - 1) of the time.
test "totals far outside a hardware float's range keep their accuracy" {
  demand = number(each("900.1", "0.007"))
  totals = simple_totals(List.filled(21, demand), 4980)
  expected = number("3600").div(demand).mul(number("0.996"))
  estimate = number("3600").div(totals.seconds_between_orders(4980))
  expect is_same(estimate.rounded(9), expected.rounded(9))
  expect is_same(totals.wait_seconds(4980).rounded(9), demand.mul(number("4979")))

  total = totals.by_fleet[4980].ratio(softfloat.one)
  expect (total.numerator.bit_length() - total.denominator.bit_length()).abs() > 30_000
}

test "a lone robot never waits, even if the demands were rounded" {
  totals = simple_totals([number("0.1"), number("0.7"), number("33.3")], 1)
  expect totals.wait_seconds(1).is_zero() and totals.robots_in_line(1).is_zero()
}

type FewBenches = Int where 1 <= it <= 8
type Loads = List<(Demand, FewBenches)> where it.size <= 3

fn load(demand: Str, benches: Benches) -> Load { Load { demand: number(demand), benches } }

fn is_close(figure: Fraction, numerator: i128, denominator: i128) -> Bool {
  exact = number("{numerator}").div(number("{denominator}"))
  gap = figure.checked_sub(exact) else exact.checked_sub(figure) else panic("one is the larger")
  not gap.exceeds(number("0.000000000001"))
}

test "with driving and benches, the figures are still those of every placement" (
  others: Loads,
  last: (WorkingDemand, FewBenches),
  drive: Demand,
  fleet: SmallFleet,
) {
  loads =
    others.map(((demand, benches)) => (Int(demand), Int(benches))) + [(Int(last.0), Int(last.1))]
  var all_weight = i128(0), busy_at_last = i128(0), in_line = i128(0)
  var driving = i128(0), being_served = i128(0)
  places = loads + [(Int(drive), Int(fleet))]  // Every robot can drive at once.
  for placement in placements(places.size, fleet) {
    var product = 1, divisor = 1, waiting = 0
    for place, robots in placement {
      (demand, benches) = places[place]
      product *= demand.pow(robots)
      for arrived in 1..=robots { divisor *= min(arrived, benches) }
      waiting += max(robots - benches, 0)
    }

    expect weight_scale % divisor == 0
    weight = i128(product * (weight_scale / divisor))
    all_weight += weight
    busy_at_last += weight * min(placement[others.size], last.1)
    in_line += weight * waiting
    driving += weight * placement[loads.size]
    for station, (_, benches) in loads { being_served += weight * min(placement[station], benches) }
  }

  totals =
    Totals(loads.map(((demand, benches)) => load("{demand}", benches)), quotient(drive, 1), fleet)
  expect is_close(totals.seconds_between_orders(fleet), all_weight * last.0, busy_at_last)
  expect is_close(totals.robots_in_line(fleet), in_line, all_weight)
  expect is_close(totals.wait_seconds(fleet), in_line * last.0, busy_at_last)

  robots = totals.whereabouts(fleet)
  expect is_close(robots.driving, driving, all_weight)
  expect is_close(robots.being_served, being_served, all_weight)
  expect is_close(robots.in_line, in_line, all_weight)
  expect is_close(robots.driving.add(robots.being_served).add(robots.in_line), fleet, 1)
}

// Every product of benches in use divides this, for up to 6 robots.
const weight_scale = 128 * 81 * 25

type Zeros = Int where 0 <= it <= 60

test "nobody waits if there's a bench for each robot, at any scale" (zeros: Zeros) {
  scale = "0".repeat(zeros)
  loads = [load("288{scale}.1", 40), load("0", 1), load("0.{scale}7", 1000), load("31{scale}", 41)]
  totals = Totals(loads, number(each("0", "0.1", "7{scale}{scale}")), 40)
  for fleet in 1..=40 {
    expect totals.wait_seconds(fleet).is_zero() and totals.robots_in_line(fleet).is_zero()
  }
}

// The first station's benches are all in use for less than a visit in 10^40.
test "a wait that's far smaller than the floats' error isn't negative" {
  totals = Totals([load("0.3", 30), load("33.3", 1000)], number(each("0", "240")), 60)
  for fleet in 31..=60 { expect totals.wait_seconds(fleet).is_zero() }
}

test "a drive that dwarfs the service isn't taken for waiting" (zeros: Zeros) {
  totals = Totals([load("30", 1), load("28.8", 2)], number("7{"0".repeat(zeros + 20)}.1"), 50)
  for fleet in 1..=50 { expect totals.wait_seconds(fleet).is_zero() }
}

// With a bench for each robot, every robot finishes an order in a lone robot's time.
test "the totals of a long or a short drive keep their accuracy" {
  scale = number(each("1{"0".repeat(400)}", "1", "0.{"0".repeat(400)}1"))
  pack = Load { demand: number("28.8").mul(scale), benches: 1000 }
  totals = Totals([pack], number("331.2").mul(scale), 1000)
  for fleet in 1..=1000 {
    expect is_same(totals.orders_per_hour(fleet).mul(scale).rounded(9), quotient(10 * fleet, 1))
  }
}
