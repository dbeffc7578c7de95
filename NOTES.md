# Notes

## Open questions about the spec
None.

## Rules that must always hold
1. A target is refused for capacity exactly when no fleet of any size could meet it with no
   rounding, whatever `--max-fleet` is, and the first station with the lowest capacity is named. So
   a target at the capacity is refused if a second station has any work or an order has any driving,
   however little. A drive to a station with no visits isn't any.
2. For any other target, I'm told to buy the smallest fleet, up to `--max-fleet`, whose computed
   throughput meets the target as I typed it: never one that falls short, and never a robot more.
   A share stands for exactly that many hundredths of the busiest station's capacity.
3. Rounding never costs me a robot. In return, a fleet may miss a target below capacity by less than
   the floats' error, which is the limit of 4e in README.md.
4. Every addition and multiplication rounds to the nearest representable value.
5. The throughput and waiting that I read are those of all possible placements of my robots,
   however enormous or tiny their total weight.
6. Memory grows with the largest fleet, and not with the fleet times the stations or the benches.
7. Every robot is counted once, as driving, being served or in line, so the three add up to the
   fleet apart from rounding. None is in line while a bench at its station is free.
8. On the same floor, a larger share never gets a smaller fleet.
9. I never get a table or a refusal for capacity without being told of every named column that was
   ignored. That line follows any other message, even the one for lost output, since part of a table
   may have been read. It doesn't go with exit code 2.
10. If any of standard output can't be written, the exit code is 101, whatever the verdict, and the
    message on that replaces the one for exit code 1. A reader that stops early, as `| head` does,
    counts too, so it doesn't get the quiet 141 of most tools.

## Other rules
- A target's number is written as the list's numbers are, and a share's `%` follows it directly.
- The stations' numbers aren't rounded before they're multiplied. So 45 seconds and
  0.666666666666667 visits don't allow 120 orders an hour.
- Only the refusal of a target that's exactly at the capacity says that a fleet can approach it but
  never reach it.
- A printed figure doesn't decide the verdict. A row may show the same figure as the line that
  restates a share and still fall short, and a large fleet's row may show a capacity that's refused
  as a target.
- The three figures for where the robots are may add up to as much as 0.002 less than the fleet.
- A float holds about 19 digits, so any digits that a figure has beyond those mean nothing.
- The names of stations and of ignored columns are printed as typed, except that characters which
  could control the terminal are escaped.
