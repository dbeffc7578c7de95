import ./helpers { is_same, number }

type Demand = Int where 0 <= it <= 60
type Demands = List<Demand> where it.size <= 4
type WorkingDemand = Int where 1 <= it <= 60
type SmallFleet = Int where 1 <= it <= 6

fn quotient(numerator: Int, denominator: Int) -> Fraction {
  Fraction.whole(u64(numerator)).div(Fraction.whole(u64(denominator)))
}

// Lists every way to place the robots, as the number at each station.
fn placements(stations: Int, robots: Int) -> List<List<Int>> {
  if stations == 1 { return [[robots]] }
  var found = List<List<Int>>()
  for here in 0..=robots {
    for rest in placements(stations - 1, robots - here) { found.push(rest + [here]) }
  }

  found
}

// These totals fit in a significand, so the figures have to be exact.
test "the figures are those of every placement, counted one by one" (
  others: Demands,
  last: WorkingDemand,
  fleet: SmallFleet,
) {
  demands = others.map(demand => Int(demand)) + [last]
  var all_weight = 0, last_is_busy = 0, in_line = 0
  for placement in placements(demands.size, fleet) {
    var weight = 1
    for station, robots in placement { weight *= demands[station].pow(robots) }
    all_weight += weight
    if placement[others.size] > 0 { last_is_busy += weight }
    in_line += weight * placement.sum(robots => max(robots - 1, 0))
  }

  totals = Totals(demands.map(demand => quotient(demand, 1)), 6)
  expect is_same(totals.by_fleet[fleet].ratio(softfloat.one), quotient(all_weight, 1))
  expect is_same(totals.seconds_between_orders(fleet), quotient(all_weight * last, last_is_busy))
  expect is_same(totals.robots_in_line(fleet), quotient(in_line, all_weight))
  expect is_same(totals.wait_seconds(fleet), quotient(in_line * last, last_is_busy))
}

// With m equal stations and n robots, each station is busy n / (n + m - 1) of the time.
test "totals far outside a hardware float's range keep their accuracy" {
  demand = number(each("900.1", "0.007"))
  totals = Totals(List.filled(21, demand), 4980)
  expected = number("3600").div(demand).mul(number("0.996"))
  estimate = number("3600").div(totals.seconds_between_orders(4980))
  expect is_same(estimate.rounded(9), expected.rounded(9))
  expect is_same(totals.wait_seconds(4980).rounded(9), demand.mul(number("4979")))

  total = totals.by_fleet[4980].ratio(softfloat.one)
  expect (total.numerator.bit_length() - total.denominator.bit_length()).abs() > 30_000
}

test "a lone robot never waits, even if the demands were rounded" {
  totals = Totals([number("0.1"), number("0.7"), number("33.3")], 1)
  expect totals.wait_seconds(1).is_zero() and totals.robots_in_line(1).is_zero()
}
