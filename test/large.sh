#!/bin/sh
# Runs 200,000 robots through 1,001 equal stations, whose total weight has nearly 300,000 digits.
# With m equal stations, n robots reach n / (n + m - 1) of the capacity, which is 125 here.
set -eu

{
  echo station,service_seconds,visits_per_order
  seq 1001 | sed 's/$/,14.4,2/'
} > stations.csv

cat > expected <<END
200000      124.378     5759971.200      199003.980

Recommended fleet: 124,000 robots, for 124.000 orders an hour.
END

"$PROGRAM" stations.csv --target 124 --max-fleet 200000 > out
tail -n 3 out | diff expected -
[ "$(wc -l < out)" -eq 200003 ]
