# Notes

## Open questions about the spec
- **Does driving take time?** The spec lists only stations, so it takes none here. A real floor will
  need more robots than are recommended. Listing an aisle as a station makes robots queue for it.
- **Can a station serve several robots at once?** Not here. Two benches are two stations, each with
  its own line and its share of the visits.
- **What about a target equal to the capacity?** It isn't beyond it, so it isn't refused. With two
  working stations or more, the exact throughput only approaches the capacity, but the computed one
  meets it once the gap is within the floats' error. Stations of 20 and 30 seconds get 92 robots for
  120 an hour, though 27 robots finish 119.999. If two stations tie for busiest, no practical fleet
  meets it, and the advice to try a larger `--max-fleet` doesn't help. The alternative is to refuse
  such a target.
- **May a fleet miss the target by less than the floats' error?** Here it may, so that a target
  that's met exactly never costs a robot. With two equal stations, that leaves a fleet a robot short
  from about 1.5 million robots on. The alternative is to allow nothing for rounding, and then one
  robot may be said to miss a lone station's capacity.

## Rules that must always hold
1. I'm told to buy the smallest fleet whose computed throughput meets my target: never one that
   falls short, and never a robot more.
2. A target beyond the busiest station's capacity is refused, and that station is named. No other
   target is called beyond capacity.
3. Every addition and multiplication rounds to the nearest representable value.
4. The throughput and waiting that I read are those of all possible placements of my robots,
   however enormous or tiny their total weight.
5. Memory grows with the largest fleet, and not with the fleet times the stations.

## Other rules
- The target is never rounded, and nor are the stations' numbers before they're multiplied. So 45
  seconds and 0.666666666666667 visits don't allow 120 orders an hour.
- A float holds about 19 digits, so any digits that a figure has beyond those mean nothing.
- Of equally busy stations, the first in the list is named.
- A number is digits with an optional decimal point, of any length, with no sign or exponent. The
  target has to be above 0.
- A service time or a number of visits may be 0, but some station needs both above 0.
- A station's name can't be blank or repeated.
- The CSV's columns may be in any order and any case. Other columns, blank rows and spaces around a
  cell's text are ignored, including no-break ones. A quoted cell can't have spaces outside its
  quotes.
- Two columns can't have the same name, and a row that isn't blank needs a cell for each column.
