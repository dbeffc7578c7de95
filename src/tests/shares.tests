// A target may be a share of the capacity, and a line under the table says what it comes to.
import server/scenarios { CommandResult, run_command }
import ../helpers { header }
import ../main {
  Amount, beyond_capacity, falls_short, first_rows, floor_header, never_reached, packing_floor,
  packing_floor_table, three_rows, warehouse, warehouse_table, with_tool,
}

with scenarios

type Hundredths = Int where 1 <= it <= 10_100
type Floor = List<(Amount, Amount, Amount)> where it.size <= 3

// Returns 31 if none of 30 fleets reaches the share, and 32 if it's refused.
fn fleet_for_share(share: Hundredths, input: Str) -> Int {
  run = run_command("- -t {share / 100}.{(share % 100).zero_pad(2)}% -n 30", input: input)
  if run.exit_code == 1 { return 31 }
  if run.exit_code == 3 { return 32 }
  (_, some(rest)) = run.stdout.cut_text("Recommended fleet: ") else panic("there is one")
  rest.cut(' ').0.to_int() else panic("it's a number")
}

test "a share is restated between the table and the recommendation" {
  with_tool(() => {
    stdout = first_rows(warehouse_table, 9) + """

      Target: 108.000 orders an hour. The busiest station, "packing east", has a capacity of 120.000 orders an hour.
      Recommended fleet: 8 robots, for 109.472 orders an hour.

      """
    expect run_command("- --target 90% --max-fleet 9", input: warehouse) == CommandResult { stdout }
  })
}

test "a share's figures are rounded down, and the line on the robots is still last" {
  with_tool(() => {
    input = "{floor_header}picking,20,2,40,3\npacking,35,1,25,2\nlabel,17.5,1,10,1\n"
    stdout = """
      robots  orders/hour  wait/order (s)  robots in line
           1       17.349           0.000           0.000
           2       34.453           1.475           0.014
           3       51.143           3.672           0.052
           4       67.229           6.691           0.124
           5       82.522          10.621           0.243
           6       96.846          15.533           0.417
           7      110.052          21.481           0.656
           8      122.034          28.498           0.966
           9      132.734          36.596           1.349

      Target: 128.571 orders an hour. The busiest station, "packing", has a capacity of 205.714 orders an hour.
      Recommended fleet: 9 robots, for 132.734 orders an hour.
      Robots on average: 4.240 driving, 3.410 being served, 1.349 in line.

      """
    expect run_command("- --target 62.5% --max-fleet 9", input: input) == CommandResult { stdout }
  })
}

test "a share is restated even if every fleet falls short" {
  with_tool(() => {
    stdout = first_rows(packing_floor_table, 5) + """

      Target: 114.000 orders an hour. The busiest station, "packing", has a capacity of 120.000 orders an hour.

      """
    expect run_command("- --target 95% --max-fleet 5", input: packing_floor)
      == falls_short(5, "48.452", stdout)
  })
}

test "a share's station is named as in a refusal, and can't control the terminal" {
  with_tool(() => {
    names = [
      ("Süd\u{1b}[2J", `Süd\x1b[2J`),
      ("two\r\nlines", `two\x0d\x0alines`),
      ("left\u{202e}right", `left\xe2\x80\xaeright`),
      ("a\"\"b\\c\td", "a\"b\\c\td"),
    ]
    for (cell, written) in names {
      input = "{header}\"{cell}\",30,1"
      named = "busiest station, \"{written}\", has a capacity of 120.000 orders an hour"
      expect run_command("- -t 101%", input: input) == beyond_capacity(written, "120.000")
      expect run_command("- -t 50%", input: input).stdout
        .contains("\n\nTarget: 60.000 orders an hour. The {named}.\nRecommended")
    }
  })
}

test "a share's line is escaped, under a table with a widened column" {
  with_tool(() => {
    input = "{header}scan\u{1b}[2J,0.00007,1\ngate,0.00002,1\n"
    stdout = """
      robots   orders/hour  wait/order (s)  robots in line
           1  40000000.000           0.000           0.000
           2  48358208.955           0.000           0.791
           3  50566037.735           0.000           1.735

      Target: 46285714.285 orders an hour. The busiest station, "scan\\x1b[2J", has a capacity of 51428571.428 orders an hour.
      Recommended fleet: 2 robots, for 48358208.955 orders an hour.

      """
    expect run_command("- --target=90% --max-fleet=3", input: input) == CommandResult { stdout }
  })
}

test "a share that's met exactly takes no more robots, and the first of a tie is named" {
  with_tool(() => {
    input = "{header}east,30,1\nwest,15,2\n"
    stdout = """
      robots  orders/hour  wait/order (s)  robots in line
           1       60.000           0.000           0.000
           2       80.000          30.000           0.666
           3       90.000          60.000           1.500
           4       96.000          90.000           2.400

      Target: 90.000 orders an hour. The busiest station, "east", has a capacity of 120.000 orders an hour.
      Recommended fleet: 3 robots, for 90.000 orders an hour.

      """
    expect run_command("- --target 75% --max-fleet 4", input: input) == CommandResult { stdout }
  })
}

// One robot finishes 72 orders an hour, which is 60% of the capacity.
test "a share is judged unrounded, though it's restated rounded down" {
  with_tool(() => {
    start = "{three_rows}\nTarget: 72.000 orders an hour. "
      + "The busiest station, \"pack\", has a capacity of 120.000 orders an hour.\n"
    expect run_command("in -t 60% -n 3").stdout
      == "{start}Recommended fleet: 1 robot, for 72.000 orders an hour.\n"
    expect run_command("in -t 60.0008% -n 3").stdout
      == "{start}Recommended fleet: 2 robots, for 94.736 orders an hour.\n"
  })
}

test "a larger share never gets a smaller fleet" (others: Floor, share: Hundredths) {
  var input = "{floor_header}pack,7,1,,3\n"
  for at, (seconds, drive, spare_benches) in others {
    input.add("s{at},{seconds},1,{drive},{spare_benches + 1}\n")
  }

  shares: List<Hundredths> = [1, 5000, 9000, 9999, 10_000, 10_001, share]
  with_tool(() => {
    expect shares.sorted().map(asked => fleet_for_share(asked, input)).is_sorted()
  })
}

test "the whole of a lone station's capacity is met, though no decimal equals it" {
  with_tool(() => {
    input = "{floor_header}closed,40,0,,\npacking,7,1,,3\n"
    stdout = """
      robots  orders/hour  wait/order (s)  robots in line
           1      514.285           0.000           0.000
           2     1028.571           0.000           0.000
           3     1542.857           0.000           0.000
           4     1542.857           2.333           1.000

      Target: 1542.857 orders an hour. The busiest station, "packing", has a capacity of 1542.857 orders an hour.
      Recommended fleet: 3 robots, for 1542.857 orders an hour.
      Robots on average: 0.000 driving, 3.000 being served, 0.000 in line.

      """
    expect run_command("- --target 100% --max-fleet 4", input: input) == CommandResult { stdout }
  })
}

test "100% is refused where a fleet can only approach the capacity" {
  with_tool(() => {
    for rows in ["packing,7,1,,3\nlabel,0.001,1,,\n", "packing,7,1,0.001,3\n"] {
      input = floor_header + rows
      expect run_command("- -t 100% -n 1000", input: input) == never_reached("packing", "1542.857")
      expect run_command("- -t 99.{"9".repeat(40)}% -n 1", input: input).exit_code == 1
    }
  })
}

test "a share above 100 is refused as beyond capacity" {
  with_tool(() => {
    for target in ["100.5%", "100.{"0".repeat(40)}1%", "1{"0".repeat(40)}%"] {
      expect run_command("- --target {target} --max-fleet 5", input: packing_floor)
        == beyond_capacity("packing", "120.000")
    }
  })
}
