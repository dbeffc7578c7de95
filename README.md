# Robot fleet sizer

This command finds how many warehouse robots are worth buying. Beyond some point, more robots only
lengthen the lines at the stations. You list your stations and give a target in orders an hour. It
prints the throughput and the waiting for every fleet size, and recommends the smallest fleet that
meets the target.

## Sizing a fleet
List the stations in a CSV file, with the seconds that each takes to serve a robot, and how often an
average order visits it. This is examples/warehouse.csv, where 6 orders in 10 spend 50 seconds at
packing east:

```text
station,service_seconds,visits_per_order
picking,8,3
packing east,50,0.6
packing west,55,0.4
charger,300,0.02
```

Build the program, and ask for 100 orders an hour from up to 8 robots:

    stet build -o tmp/fleet-sizer
    tmp/fleet-sizer examples/warehouse.csv --target 100 --max-fleet 8

```text
robots  orders/hour  wait/order (s)  robots in line
     1       43.902           0.000           0.000
     2       67.706          24.341           0.457
     3       82.195          49.394           1.127
     4       91.731          74.980           1.910
     5       98.363         100.994           2.759
     6      103.164         127.373           3.650
     7      106.744         154.077           4.568
     8      109.472         181.078           5.506

Recommended fleet: 6 robots, for 103.164 orders an hour.
```

The wait is the time that an average order spends in all of its lines, without the service itself.
`--max-fleet` is 50 by default. To read the list from standard input, give `-` for the file.

**A list without driving gives too few robots.** This one has no `drive_seconds` column, so its
robots get from one station to the next in no time. Add that column before you size a real floor.

## Driving and benches
A list may have either of two more columns, or both:
- `drive_seconds` is the average drive to the station, for each visit. It counts even at a station
  with no service time.
- `benches` is how many robots the station serves at once. The benches share one line.

This is examples/floor.csv, where a blank cell means no driving, or one bench:

```text
station,service_seconds,visits_per_order,drive_seconds,benches
storage,0,2,105,
packing,120,1,30,4
label,10,1,,
```

    tmp/fleet-sizer examples/floor.csv --target 100 --max-fleet 12

```text
robots  orders/hour  wait/order (s)  robots in line
     1        9.729           0.000           0.000
     2       19.445           0.270           0.001
     3       29.145           0.554           0.004
     4       38.829           0.854           0.009
     5       48.452           1.501           0.020
     6       57.927           2.882           0.046
     7       67.136           5.357           0.099
     8       75.938           9.253           0.195
     9       84.182          14.876           0.347
    10       91.714          22.522           0.573
    11       98.391          32.473           0.887
    12      104.102          44.975           1.300

Recommended fleet: 12 robots, for 104.102 orders an hour.
Robots on average: 6.940 driving, 3.759 being served, 1.300 in line.
```

The last line shows whether to shorten the drives or add benches. It follows a recommendation
whenever the header has either column, even if all of that column's cells are blank. The wait and
the robots in line never count driving, and both are 0.000 while every working station has a bench
for each robot.

## The target and the capacity
A station is *working* if its service time and its visits are both above 0. Its capacity is then
3600 × benches / (service time × visits) orders an hour, and the *busiest* station is the one with
the lowest. Driving has no capacity. In the two examples, the busiest stations are packing east and
packing, and each has a capacity of 120 orders an hour.

A target above the busiest station's capacity is refused, and that station is named. Both examples
also refuse exactly 120, which a fleet can approach but never reach. The capacity is only reached if
just one station is working and an order has no driving. Then it takes a robot for each bench.

To compare layouts, give `--target` a share, such as `90%` or `87.5%`. It stands for that many
hundredths of the busiest station's capacity.

    tmp/fleet-sizer examples/warehouse.csv --target 90% --max-fleet 8

This prints the first example's table, and then these lines:

```text
Target: 108.000 orders an hour. The busiest station, "packing east", has a capacity of 120.000 orders an hour.
Recommended fleet: 8 robots, for 109.472 orders an hour.
```

The first of them says what the share comes to, and ends the output if no fleet up to `--max-fleet`
reaches it. A share above 100 is refused, as any target beyond the capacity is. So is `100%`,
wherever a fleet can only approach the capacity.

## Rules for the list
The list is a CSV file in UTF-8. It has a header, and then a row for each station.

| Column | Is it needed? | What its cells hold |
|-|-|-|
| `station` | Yes | A name, which can't be blank or repeated. |
| `service_seconds` | Yes | A number, which may be 0. |
| `visits_per_order` | Yes | A number, which may be 0. |
| `drive_seconds` | No | A number. A blank cell means 0. |
| `benches` | No | A number that's whole, from 1 to 1000. A blank cell means 1. |

- **Numbers** are digits with an optional decimal point. They may be of any length, and have no sign
  or exponent.
- **Stations.** At least one has to be working, and every row is checked, even if its station isn't.
  Names that differ only in the case of A to Z are the same name, and the later one is refused.
- **Columns** may be in any order and any case, but two can't have the same name. A row that isn't
  blank needs a cell for each column, and no more.
- **Other columns** are ignored. A last line on standard error names them, so that a misspelled one
  shows, as in `fleet-sizer: ignored columns: "drive seconds", "Note"`. It changes neither the exit
  code nor standard output.
- **Blank rows and spaces** around a cell's text are ignored. That includes no-break spaces and the
  zero-width U+200B, U+2060 and U+FEFF. A quoted cell can't have spaces outside its quotes.
- **Ditto marks** are refused. A quoted cell, such as a note, may run over several lines, but not if
  its text, after any spaces, begins with a comma or a line break. That's how CSV reads a lone `"`
  that was meant as a ditto mark. The rule only looks at how the cell begins. So a real note that
  begins that way is refused too, and a stray quote mark with text after it, as in `"same`, still
  hides the rows up to a later cell that ends with one. The rule covers every cell, even in the
  header or a row that's otherwise blank. For it, a line break is LF or CR LF, and a CR alone counts
  as a space.

## Exit codes
| Exit code | Meaning |
|-|-|
| 0 | A fleet is recommended. |
| 1 | No fleet up to `--max-fleet` meets the target. The table is still printed. |
| 2 | The options or the list of stations can't be used. |
| 3 | No fleet of any size could meet the target, and the message names the busiest station. |
| 101 | Some output couldn't be written, whatever the verdict. That includes a closed pipe. |
| 102 | Memory ran out. |

## How it works
Each robot carries one order at a time, and there's always another order. Each bench serves one
robot at a time, with service times that vary exponentially around the listed average. Robots never
hold each other up while driving.

Buzen's method (src/buzen.stet) totals the weights of all placements of the robots, one station at a
time. The first example's total overflows a hardware float at about 200 robots, so the recurrence
runs in software floats with a 64-bit significand and a 64-bit exponent (src/softfloat.stet). The
figures are exact fractions of those totals. The throughput is raised by the most that the floats'
rounding can have taken from it, and is then compared with the unrounded target. The wait is
how much longer an order takes than a lone robot's would, and is 0 if rounding alone could explain
that. Figures are printed rounded down to three places, and all but a throughput or a capacity are
first rounded to nine.

Besides the list of stations, a run takes 16 bytes for each fleet size. A million sizes took 15 MB
and 2 seconds with 4 stations, and 16 MB and 11 seconds with 1,000. A station with several benches
takes a step for each of them, and 32 bytes for each while it's being added. A hundred stations of
ten benches each, with driving and 100,000 robots, took a second.

## What's proved
The proofs are about the steps from the stations, as they were read, to the figures and the verdict.
They also cover three rules for the list and the output.

**Rounding**
- A decimal is read as its exact value, and no other text is taken for a number.
- A station's service time times its visits is worked out exactly, and so is an order's driving.
  Converting a number gives the nearest float.
- Every sum and product of floats is the nearest float to the exact result, and so is a float's
  quotient by a whole number. Each step of the recurrence is one such product and one such sum, or
  for driving a quotient and a product. A tie always goes to the even significand.

**The figures** are those of counting every placement of the robots with no rounding
(src/model.stet), to within these limits, where e is (stations + 3 × robots) / 2^64. Driving and
benches don't add to it.

| Figure | Is off by at most | With 1,000 stations and 100,000 robots |
|-|-|-|
| Orders an hour | 4e of itself, and it's never too low | 7 parts in 10^14 |
| Wait | 8e of an order's whole time, with its driving and service | 2 parts in 10^13 |
| Robots in line | 16e of the fleet | 3 parts in 10^13 |
| Robots driving, and robots being served | 3e of itself | 5 parts in 10^14 |
| The sum of those three, against the fleet | 15e of the fleet | 3 parts in 10^13 |

So a wait that's tiny beside the driving and service may have few digits right, or come out as 0.
The wait and the robots in line are exactly 0 if every working station has a bench for each robot.

The model counts a robot as in line only if all of its station's benches are in use, and its three
averages add up to the fleet exactly. It takes as given that the warehouse spends time in each
placement in proportion to its weight.

**The verdict**
- A target is a number above 0, with one `%` after it for a share, and no other text is taken for
  one.
- The target that's judged is the exact value of what was typed for `--target`. For a share, it's
  exactly that many hundredths of the lowest capacity on the list.
- A target is refused exactly when no fleet of any size could meet it with no rounding. The station
  that's blamed is on the list, and none has a lower capacity.
- A refusal always tells a target above the capacity from one that's exactly at it.
- The fleet that's chosen is the smallest whose computed throughput meets the target, and none is
  chosen only if none up to `--max-fleet` does.
- Rounding never costs a robot: if a fleet's exact throughput meets the target, that fleet or a
  smaller one is chosen. A smaller one may fall short, by at most 4e of the target.
- No share below 100 is refused, and every one above 100 is. 100 itself is accepted exactly when
  just one station is working and an order has no driving.
- With the same stations and `--max-fleet`, if a share gets a fleet, then every smaller share gets
  one that's no larger.

**The list and the output**
- No two stations that were read have the same name, even ignoring the case of A to Z.
- If a list is accepted and ignored columns were found in it, the line on them is always issued,
  whatever the verdict.
- The command returns 101 exactly when a write of its answer has failed, and the answer is printed
  in no other way.

**Memory**
- The recurrence ends with one total for each fleet size.
- The loop that adds a station to those totals allocates nothing.

**No input makes the program panic,** apart from the two checks below. In particular no total is
zero, and every number can be converted to a float. That doesn't cover running out of memory or
stack, or say that a run ends, and the other proofs are about calls that return. They all rely on
the claims of Stet's own libraries.

## What's checked at run time
A float's exponent has to fit in its word, and those of two floats have to be within 2^56 of each
other for their ratio to be taken. Otherwise the program stops, so neither can lead to a wrong
figure.

## What's only tested
- **Reading the options and the list** is only tested, and so is finding the ignored columns.
  Generated lists try other columns, notes and ditto marks, spaces around cells, and names in
  different cases.
- **Passing values from one step to the next** is only tested. The tests check that the proved
  functions get the stations, their driving and `--max-fleet`, and that their answers are reported.
- **All that's printed** is only tested, and so are the exit codes other than 101. The built
  program's table is compared with mean value analysis in 60-digit decimals, and with the formula
  for equal stations at 200,000 robots. With driving and benches, it's compared with mean value
  analysis in exact fractions, for shares too. The tests also check that:
  - a throughput or a capacity is rounded down wherever it's printed;
  - the first of equally busy stations is the one named, and its name can't control the terminal;
  - the line on ignored columns has the right words, and comes last.
- **Noticing lost output.** The tests check that the system's refusal of a write is noticed, and
  that `--help` is written in the same way as an answer. test/lost_output.py cuts off a short answer
  at every byte and a long one at some, and closes the pipe.
- **The whole program's memory** is only measured, including the work on driving and the room for a
  station's benches. It grows with the largest fleet, and not with the fleet times the stations or
  the benches. test/memory.py tries many robots, many stations and many benches, and allows 16 bytes
  for each fleet size and 512 for each station, above a fixed amount.
- **Speed** is only measured. One long number doesn't slow down the work on every station, nor a
  share's search through the fleets, and a floor of a thousand benches with 100,000 robots takes
  seconds.

## Working on the program
src/main.stet reads the options and writes the output. It has listing.stet read the list,
sizing.stet reach the verdict from buzen.stet's totals, and report.stet put that into words. The
lemmas are in src/proofs/.

Each module's tests are beside it, and src/tests/ tests the whole command, with a file for each
subject. The scripts in test/ run the built program. To check everything, run
`stet prove --thorough` and then `stet test --thorough --scripts`, which needs python3.
