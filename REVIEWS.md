# Reviews
The bug below and items 1, 6, 7 and 9 have since been fixed. The owner decided that items 2, 3, 4, 5
and 8 stay as they are.

## 2027-01-08, after shares were added (764b64e)
**No bug was found.** These were tried on the built program:
- About 9,000 random floors with driving, benches, zeros and ties, against exact fractions worked
  out another way. The targets, as rates and as shares, were mostly at or just beside a fleet's
  throughput or the capacity. Every line and exit code agreed, apart from README.md's limit of 4e.
- Twelve floors with up to 1000 benches a station and 1,200 robots, against 80-digit decimals.
- 600 targets in orders an hour, which were answered byte for byte as before the ticket. On the same
  floors a larger share never got a smaller fleet, even with a different `--max-fleet`.
- The ticket's 8 cases and the 16 examples, malformed targets and options, and shares at and either
  side of 100.
- A byte-order mark, CRLF, blank rows, a list given twice, names with quotes or control characters,
  a link, a pipe, the program's own output as its input, and a full disk.
- 2,000,001 robots (7 s), 200,000 stations (8 s), 300 stations of about 500 benches with 20,000
  robots (28 s), 16,000 columns, and a target of 100,000 digits.

### For the owner to decide
Each of these follows NOTES.md or README.md, but could mislead a planner. The worst is first.
1. **A misspelled optional column is ignored without a warning.** In examples/floor.csv, write
   `drive seconds` for `drive_seconds`. `--target 90%` then recommends 4 robots in place of 13, and
   exits with 0. With `bench` for `benches` too, it recommends 1. Should ignored columns be named?
2. **`100%` is refused on nearly every floor,** with exit code 3, as on examples/warehouse.csv. The
   ticket says that shares "run up to the whole of it", but no fleet gets there. This is the open
   question in NOTES.md.
3. **The table can show a rate that's refused.** On examples/warehouse.csv, row 167 shows 120.000,
   but `--target 120` is refused. With the stations `a,45,0.666666666666667` and `b,10,1`, and
   `--target 90% --max-fleet 2000`, row 1537 and the last row show 120.000, above the capacity of
   119.999 that's printed under them.
4. **A fleet can seem to meet a share that it misses.** With `a,70,1` and `b,70,1`, and
   `--target 50.0001% --max-fleet 1`, the target is given as 25.714, and then the run fails because
   "the largest finishes 25.714".
5. **Very near the capacity, the limit of 4e can be worth a few robots.** With `a,30,1` and
   `b,30,1`, and `--target 99.99995% --max-fleet 2000001`, it recommends 1,999,997, and the exact
   answer is 1,999,999. At 99.9999% it's exact.

## 2027-01-08, a second look at the same code (e75a403)
**One small bug was found,** in reporting lost output. No figure or fleet was wrong for the list as
it was read.

### Bug: a lost `Target:` line isn't reported if no fleet reaches the share
Let the output run out of room after the table. In bash, this limits the file to 1,024 bytes:

    stet build
    (ulimit -f 1; tmp/main examples/floor.csv --target 99.9% --max-fleet 18 > tmp/out); echo $?

- **The right answer** is exit code 101, and a message that output was lost. README.md gives 101 for
  that, and the ticket says that the new line still ends the output. The program does exit with 101
  if the same line is cut at `--target 90%`, or if the table is cut, at `--max-fleet 19`.
- **The program** exits with 1, and says only "no fleet up to 18 meets the target…", just as it does
  when nothing is lost. The file ends in `Target: 119.880 orders an hour. The`. In a shorter run, a
  cut at any of the 107 bytes after the table did the same, so the line can also be missing, or end
  in the middle of a figure.

### What was tried
- Output cut off at every byte, with and without a recommendation. Closed, slow and non-blocking
  streams, input from a terminal or in pieces, a folder, and odd file names.
- About 3,800 floors with numbers from below 10^-400 to above 10^400, or beside powers of two such
  as 2^64, and shares of up to 700 places, against exact fractions. All were within README.md's
  limits, and the columns lined up.
- 3,000 lists, each written plainly and with shuffled columns, other cases, quotes, Unicode spaces,
  blank rows and a whole list inside a note. Each pair got the same output.
- Both example lists cut short at every byte. Stray quotes, lone CRs, UTF-16, semicolons, decimal
  commas, invisible characters, a name of a million bytes, and the line numbers in messages.
- Repeated options, and `--max-fleet` at its limit (exit code 102). 1,000 stations with a million
  robots (14 s), and 5,000 stations of 1000 benches with 1,000 robots (40 s).

### For the owner to decide
These add to the five above. Each gives an answer for a floor that the planner didn't mean, with
exit code 0 and no warning. Printing how many stations were read, and which columns, would show most
of them.

6. **Ditto marks in a note can swallow a station.** Two lone `"` cells make one quoted cell, which
   is valid CSV. So `packing east` is lost here, and `--target 130` gets 6 robots, though it's beyond
   that station's capacity of 120:

       station,service_seconds,visits_per_order,note
       picking,8,3,measured in May
       packing west,55,0.4,"
       packing east,50,0.6,"
       charger,300,0.02,

7. **A column that looks right can be ignored,** which makes item 1 harder to spot. In
   examples/floor.csv, put U+200B, U+2060 or U+FEFF after `drive_seconds`, as pasted text may have.
   `--target 90%` then gets 4 robots in place of 13. NOTES.md says that spaces around a cell are
   ignored, and doesn't say whether zero-width ones count. A name of just U+200B is accepted too.
8. **A list that's cut short within its last cell is accepted.** The first 97 bytes of
   examples/floor.csv end in `packing,120,1,30,`, which means one bench, so `--target 90%` gets 4
   robots. Only the missing line break shows it, and CSV allows that.
9. **A station can be listed twice in different case.** Add `Packing East,50,0.6` to
   examples/warehouse.csv, and `--target 100` gets 10 robots in place of 6. Columns ignore case, but
   names don't.
