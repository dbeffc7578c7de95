# Notes

## Open questions about the spec
None.

## Rules that must always hold
1. A target is refused for capacity exactly when no fleet of any size could meet it with no
   rounding, whatever `--max-fleet` is, and the first station with the lowest capacity is named. So
   a target at the capacity is refused if a second station has any work or an order has any driving,
   however little. A drive to a station with no visits isn't any.
2. For any other target, I'm told to buy the smallest fleet, up to `--max-fleet`, whose computed
   throughput meets the target as I typed it: never one that falls short, and never a robot more.
   A share stands for exactly that many hundredths of the busiest station's capacity.
3. Rounding never costs me a robot. In return, a fleet may miss a target below capacity by less than
   the floats' error, which is the limit of 4e in README.md.
4. Every addition and multiplication rounds to the nearest representable value.
5. The throughput and waiting that I read are those of all possible placements of my robots,
   however enormous or tiny their total weight.
6. Memory grows with the largest fleet, and not with the fleet times the stations or the benches.
7. Every robot is counted once, as driving, being served or in line, so the three add up to the
   fleet apart from rounding. None is in line while a bench at its station is free.
8. On the same floor, a larger share never gets a smaller fleet.
9. I never get a table or a refusal for capacity without being told of every named column that was
   ignored. That line follows any other message, even the one for lost output, since part of a table
   may have been read. It doesn't go with exit code 2.
10. If any of standard output can't be written, the exit code is 101, whatever the verdict, and the
    message on that replaces the one for exit code 1. A reader that stops early, as `| head` does,
    counts too, so it doesn't get the quiet 141 of most tools.

## Other rules
- The target is never rounded, and nor are the stations' numbers before they're multiplied. So 45
  seconds and 0.666666666666667 visits don't allow 120 orders an hour.
- The line that restates a share is rounded down, but the fleet has to meet the unrounded target. So
  a row may show the same figure as that line and still fall short.
- Only the refusal of a target that's exactly at the capacity says that a fleet can approach it but
  never reach it.
- The line on where the robots are depends only on the header, so it's printed even if every cell in
  `drive_seconds` and `benches` is blank. Its figures are rounded down, so their sum may be up to
  0.002 short of the fleet.
- The table shows the computed throughput, so a large fleet's row may show a capacity that's refused
  as a target.
- A float holds about 19 digits, so any digits that a figure has beyond those mean nothing.
- A number is digits with an optional decimal point, of any length, with no sign or exponent. The
  target has to be above 0, and a share is such a number followed directly by one `%`.
- A service time or a number of visits may be 0, but some station needs both above 0.
- `benches` is written as any other number is, and has to be whole, from 1 to 1000. It and
  `drive_seconds` are checked on every row, even one whose station isn't working.
- A station's name can't be blank or repeated. Names that differ only in the case of A to Z are the
  same name, and the later one is refused. Names are printed as typed.
- The CSV's columns may be in any order and any case. Other columns, blank rows and spaces around a
  cell's text are ignored, including no-break ones and the zero-width U+200B, U+2060 and U+FEFF. A
  quoted cell can't have spaces outside its quotes.
- The names of ignored columns are escaped as a station's name is.
- The rule on lone quote marks covers every cell, even in the header or a row that's otherwise
  blank. A line break is LF or CR LF, and a CR alone counts as a space.
- Two columns can't have the same name, and a row that isn't blank needs a cell for each column.
