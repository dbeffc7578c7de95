# Robot fleet sizer

Finds how many warehouse robots are worth buying. List your stations and give a target, and it prints
the throughput and waiting for every fleet size, and recommends the smallest fleet that meets the
target.

    stet build -o tmp/fleet-sizer
    tmp/fleet-sizer examples/warehouse.csv --target 100 --max-fleet 8

```text
robots  orders/hour  wait/order (s)  robots in line
     1       43.902           0.000           0.000
     2       67.706          24.341           0.457
     3       82.195          49.394           1.127
     4       91.731          74.980           1.910
     5       98.363         100.994           2.759
     6      103.164         127.373           3.650
     7      106.744         154.077           4.568
     8      109.472         181.078           5.506

Recommended fleet: 6 robots, for 103.164 orders an hour.
```

`--target` is in orders an hour, and `--max-fleet` is 50 by default. The wait is the time that an
average order spends in all of its lines, without the service itself. The stations come from a CSV
file, or from standard input with `-`:

```text
station,service_seconds,visits_per_order
picking,8,3
packing east,50,0.6
packing west,55,0.4
charger,300,0.02
```

Here 6 orders in 10 spend 50 seconds at packing east, which makes it the busiest station, with a
capacity of 120 orders an hour. A higher target is refused. So is exactly 120, which a fleet can
approach but never reach. The capacity is only reached if just one station is working, with a service
time and visits above 0, and then one robot does it.

| Exit code | Meaning |
|-|-|
| 0 | A fleet is recommended. |
| 1 | No fleet up to `--max-fleet` meets the target. The table is still printed. |
| 2 | The options or the list of stations can't be used. |
| 3 | No fleet of any size could meet the target, and the message names the busiest station. |
| 101, 102 | Output was lost, or memory ran out. |

## How it works
Each robot carries one order at a time, and there's always another order. Each station serves one
robot at a time, with service times that vary exponentially around the listed average. **Driving
between stations takes no time,** so a real floor needs more robots to cover that.

Buzen's method (src/buzen.stet) totals the weights of all placements of the robots, one station at a
time. The example's total overflows a hardware float at about 200 robots, so the recurrence runs in
software floats with a 64-bit significand and a 64-bit exponent (src/softfloat.stet). The figures are
exact fractions of those totals. The throughput is raised by the most that the floats' rounding can
have taken from it, and is then compared with the target as it was typed. Figures are printed
rounded down to three places, and the two for waiting are first rounded to nine.

Besides the list of stations, a run takes 16 bytes for each fleet size. A million sizes took 15 MB
and 2 seconds with 4 stations, and 16 MB and 11 seconds with 1,000.

## What's proved
**Rounding**
- A decimal is read as its exact value, and no other text is taken for a number.
- A station's service time times its visits is worked out exactly, and becomes the nearest float.
- Every sum and product of floats is the nearest float to the exact result, and each step of the
  recurrence is one such product and one such sum. A tie always goes to the even significand.

**The figures** are those of counting every placement of the robots with no rounding
(src/model.stet), to within these limits, where e is (stations + 3 × robots) / 2^64:

| Figure | Is off by at most | With 1,000 stations and 100,000 robots |
|-|-|-|
| Orders an hour | 4e of itself, and it's never too low | 7 parts in 10^14 |
| Wait | 8e of an order's whole time, with its service | 2 parts in 10^13 |
| Robots in line | 16e of the fleet | 3 parts in 10^13 |

So a wait that's tiny beside the service time may have few digits right. The proof stops before the
figures are printed, and it takes as given that the warehouse spends time in each placement in
proportion to its weight.

**The verdict**
- The target that's judged is the exact value of what was typed for `--target`.
- Given the stations as they were read, a target is refused exactly when no fleet of any size could
  meet it with no rounding. The station that's blamed is on the list, and none is busier.
- A refused target counts as beyond capacity, and not at it, exactly when it would give some station
  more than an hour's work in an hour.
- The fleet that's chosen is the smallest whose computed throughput meets the target, and none is
  chosen only if none up to `--max-fleet` does.
- Rounding never costs a robot: if a fleet's exact throughput meets the target, that fleet or a
  smaller one is chosen. A smaller one can miss the target only by the 4e above.

**Memory.** The recurrence keeps one total for each fleet size, and adding a station to them
allocates nothing.

**No input makes the program panic,** apart from the checks below. In particular no total is zero,
and every number can be converted to a float. That doesn't cover running out of memory or stack, or
say that a run ends, and the other proofs are about calls that return. They all rely on the claims
of Stet's own libraries.

## What's checked at run time
Each of these stops the program, so none can lead to a wrong figure.
- A float's exponent has to fit in its word, and those of two neighboring totals have to be within
  2^56 of each other.
- A wait can't be negative. It's proved that only a list of over a billion stations could fail this.

## What's only tested
- Reading the options and the CSV, that main passes the stations and `--max-fleet` to the proved
  functions, and that it reports their answers.
- All that's printed, and the exit codes. The built program's table is compared with mean value
  analysis in 60-digit decimals, and with the formula for equal stations at 200,000 robots.
- That a throughput or a capacity is rounded down wherever it's printed.
- That the first of equally busy stations is the one named.
- The whole program's memory. test/memory.py measures it with many robots, many stations and both,
  and allows 16 bytes for each fleet size and 512 for each station, above a fixed amount.
- That one long number doesn't slow down the work on every station.

To run it all, use `stet prove --thorough` and `stet test --thorough --scripts`, which needs python3.
