import ./helpers { is_same, number, simple_totals }

fn fleet_for(demands: [Str], target: Str) -> Fleet? {
  smallest_fleet(simple_totals(demands.map(demand => number(demand)), 100), number(target))
}

test "the smallest fleet that meets the target is chosen" {
  expect fleet_for(["20", "30"], "0.001") == 1
  expect fleet_for(["20", "30"], "72") == 1
  expect fleet_for(["20", "30"], "72.000000001") == 2
  expect fleet_for(["20", "30"], "94.736") == 2
  expect fleet_for(["20", "30"], "94.737") == 3
}

// With m equal stations, n robots reach n / (n + m - 1) of the capacity. No Float equals 28.8.
test "a target that's met exactly doesn't cost another robot" {
  for fleet in 1..=100 {
    totals = simple_totals(List.filled(101 - fleet, number("28.8")), 100)
    expected = if fleet == 100 { 1 } else { fleet }  // One robot keeps a lone station busy.
    expect smallest_fleet(totals, number("1.25").mul(number("{fleet}"))) == expected
  }
}

// Two equal stations reach n / (n + 1) of their capacity, so the last robots add very little.
test "a fleet that falls just short isn't chosen" {
  expect fleet_for(["20", "30"], "72.0000000004") == 2
  expect fleet_for(["10000000000000", "10000000000000"], "0.0000000003") == 5

  totals = simple_totals([number("3600"), number("3600")], 100_000)
  expect smallest_fleet(totals, number("0.99999")) == 99_999
}

test "one robot meets a lone station's capacity, however many digits that has" {
  (demand, capacity) =
    each(("9830.4", "0.3662109375"), ("0.00000009", "40000000000"), ("0.00000003", "120000000000"))
  expect fleet_for([demand], capacity) == 1
}

type Count = Int where 1 <= it <= 30
type Digits = Int where 1 <= it <= 1_000_000
type Zeros = Int where 0 <= it <= 40

test "a fleet meets its exact throughput and no more, at any scale" (
  other_stations: Count,
  fleet: Count,
  digits: Digits,
  zeros: Zeros,
) {
  demand = number("{digits}{"0".repeat(zeros)}").div(number("1{"0".repeat(20)}"))
  totals = simple_totals(List.filled(other_stations + 1, demand), fleet + 1)
  exact = number("{3600 * fleet}").div(number("{fleet + other_stations}")).div(demand)
  expect smallest_fleet(totals, exact) == fleet
  expect smallest_fleet(totals, exact.mul(number("1.0000000000000001"))) == fleet + 1
}

test "the largest fleet is tried, and none beyond it" {
  expect fleet_for(["30", "30"], "118.81") == 100
  expect fleet_for(["30", "30"], "118.82") is none
}

test "a target is met once the gap is within the floats' error" {
  expect fleet_for(["28.8"], "125") == 1

  // The gap is about (2/3)^n / 3 of the capacity, and first falls under (2 + 3n) / 2^63 at 92.
  expect fleet_for(["20", "30"], "119.{"9".repeat(30)}") == 92
}

fn station(name: Str, service_seconds: Str, visits_per_order: Str) -> Station {
  Station {
    name,
    service_seconds: number(service_seconds),
    visits_per_order: number(visits_per_order),
  }
}

fn blamed(warehouse: Stations, target: Str) -> Text? {
  check_capacity(warehouse, number(target)) catch refusal { return refusal.busiest.name }
  none
}

test "the busiest station is named, and not the slowest or the most visited" {
  warehouse: Stations = [
    station("closed", "900", "0"),
    station("slowest", "300", "0.02"),
    station("busiest", "50", "0.6"),
    station("most visited", "8", "3"),
  ]
  expect blamed(warehouse, each("121", "1000000")) == "busiest"
}

test "the first of equally busy stations is named" {
  expect blamed([station("a", "0.3", "1"), station("b", "0.1", "3")], "12001") == "a"
  expect blamed([station("b", "0.1", "3"), station("a", "0.3", "1")], "12001") == "b"
}

type Seconds = Int where 0 <= it <= 3

test "the first of the busiest is named, wherever it is in the list" (others: List<Seconds>) {
  demands = others.map(demand => Int(demand)) + [1]
  listed = List.filled_by(demands.size, at => station("{at}", "{demands[at]}", "1"))
  first = demands.find_where(demand => demands.all(other => other <= demand)) else panic("one is")
  expect blamed(listed, "3601") == "{first}"
}

test "a lone station's capacity is accepted, and the least bit more is refused" {
  warehouse: Stations = [station("scan", "0.1", "3")]
  expect blamed(warehouse, "12000") is none
  expect blamed(warehouse, "12000.000000000000000000000000000001") == "scan"
}

test "the busiest station has the lowest capacity, and not the most demand" {
  packing = Station { ..station("packing", "200", "1"), benches: 8 }
  picking = Station { ..station("picking", "20", "3"), benches: 2 }
  expect blamed([packing, picking, station("label", "30", "1")], "121") == "picking"
  expect blamed([packing, station("label", "30", "1"), picking], "121") == "label"
  expect blamed([packing, picking], "119.999") is none
}

test "a lone station's capacity takes a robot for each bench" (
  benches: buzen.Benches,
  zeros: Zeros,
) {
  scale = number("1{"0".repeat(zeros)}")
  lone = Station { ..station("pack", "28.8", "1"), visits_per_order: scale, benches }
  target = number("{125 * benches}").div(scale)
  check_capacity([lone], target)
  expect smallest_fleet(Totals([lone.load()], number("0"), benches + 1), target) == Int(benches)
}

test "a share is of the first station with the lowest capacity, and isn't rounded" {
  packing = Station { ..station("packing", "35", "1"), benches: 2 }
  warehouse: Stations = [station("closed", "900", "0"), packing, station("label", "17.5", "1")]
  share = goal(warehouse, :share(number("62.5")))
  expect share.share_of == packing
  expect is_same(share.orders_per_hour, number("900").div(number("7")))
}

test "a target in orders an hour is the goal as it stands" {
  expect goal([station("pack", "30", "1")], :orders(number("62.5")))
    == Goal { orders_per_hour: number("62.5"), share_of: none }
}

// With m equal stations, n robots reach n / (n + m - 1) of the capacity, whatever that is.
test "a share that's met exactly doesn't cost another robot" (digits: Digits) {
  for fleet in [1, 50, 75, 99] {
    warehouse: Stations = List.filled(101 - fleet, station("pack", "0.{digits}", "7"))
    totals = Totals(warehouse.map(listed => listed.load()), number("0"), 100)
    exact = goal(warehouse, :share(number("{fleet}")))
    above = goal(warehouse, :share(number("{fleet}.00000000000001")))
    expect smallest_fleet(totals, exact.orders_per_hour) == fleet
    expect smallest_fleet(totals, above.orders_per_hour) == fleet + 1
  }
}

test "a long target is judged by its last digit, and not by its lower bound" {
  totals = simple_totals([number("20"), number("30")], 3)
  (one, tiny) = (number("1.{"0".repeat(100)}"), number("0.{"0".repeat(99)}1"))
  met = totals.orders_per_hour(2).mul(one)
  expect smallest_fleet(totals, met) == 2
  expect smallest_fleet(totals, met.add(tiny)) == 3
}
