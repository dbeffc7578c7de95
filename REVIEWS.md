# Reviews

## 2027-01-08, after shares were added (764b64e)
**No bug was found.** These were tried on the built program:
- About 9,000 random floors with driving, benches, zeros and ties, against exact fractions worked
  out another way. The targets, as rates and as shares, were mostly at or just beside a fleet's
  throughput or the capacity. Every line and exit code agreed, apart from README.md's limit of 4e.
- Twelve floors with up to 1000 benches a station and 1,200 robots, against 80-digit decimals.
- 600 targets in orders an hour, which were answered byte for byte as before the ticket. On the same
  floors a larger share never got a smaller fleet, even with a different `--max-fleet`.
- The ticket's 8 cases and the 16 examples, malformed targets and options, and shares at and either
  side of 100.
- A byte-order mark, CRLF, blank rows, a list given twice, names with quotes or control characters,
  a link, a pipe, the program's own output as its input, and a full disk.
- 2,000,001 robots (7 s), 200,000 stations (8 s), 300 stations of about 500 benches with 20,000
  robots (28 s), 16,000 columns, and a target of 100,000 digits.

### For the owner to decide
Each of these follows NOTES.md or README.md, but could mislead a planner. The worst is first.
1. **A misspelled optional column is ignored without a warning.** In examples/floor.csv, write
   `drive seconds` for `drive_seconds`. `--target 90%` then recommends 4 robots in place of 13, and
   exits with 0. With `bench` for `benches` too, it recommends 1. Should ignored columns be named?
2. **`100%` is refused on nearly every floor,** with exit code 3, as on examples/warehouse.csv. The
   ticket says that shares "run up to the whole of it", but no fleet gets there. This is the open
   question in NOTES.md.
3. **The table can show a rate that's refused.** On examples/warehouse.csv, row 167 shows 120.000,
   but `--target 120` is refused. With the stations `a,45,0.666666666666667` and `b,10,1`, and
   `--target 90% --max-fleet 2000`, row 1537 and the last row show 120.000, above the capacity of
   119.999 that's printed under them.
4. **A fleet can seem to meet a share that it misses.** With `a,70,1` and `b,70,1`, and
   `--target 50.0001% --max-fleet 1`, the target is given as 25.714, and then the run fails because
   "the largest finishes 25.714".
5. **Very near the capacity, the limit of 4e can be worth a few robots.** With `a,30,1` and
   `b,30,1`, and `--target 99.99995% --max-fleet 2000001`, it recommends 1,999,997, and the exact
   answer is 1,999,999. At 99.9999% it's exact.
