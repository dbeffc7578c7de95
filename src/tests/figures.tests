// The table's figures are rounded down, and its columns fit them.
import server/scenarios { CommandResult, run_command }
import ../helpers { header }
import ../main { falls_short, warehouse, warehouse_table, with_tool }

with scenarios

test "a list in a file gets a row for each of 50 fleets" {
  with_tool(() => {
    scenarios.write_file("warehouse.csv", warehouse)
    stdout = warehouse_table + """

      Recommended fleet: 12 robots, for 115.608 orders an hour.

      """
    expect run_command("warehouse.csv -t 115") == CommandResult { stdout }
  })
}

test "stations with no work, or next to none, change no figure" {
  with_tool(() => {
    zeros = "0".repeat(400)
    input = "{header}closed,900,0\nblink,0.{zeros}1,1\n"
      + "pack,30{zeros},0.{zeros[1..]}1\npick,10,2\ngate,0,5"
    expect run_command("- -t 90 -n 3", input: input) == run_command("in -t 90 -n 3")
  })
}

// No Float equals 28.8.
test "a whole figure isn't printed as just under itself" {
  with_tool(() => {
    lines = run_command("- -t 125 -n 40", input: "{header}pack,28.8,1").stdout
    expect lines.lines()[1..=40].all(line => line.words().get(1) == "125.000")
    expect lines.lines()[1..=40].all(line => line.ends_with(".000"))
  })
}

// From 4 robots on, the throughput is within a thousandth of 120, and from 8 within a billionth.
test "a throughput just under 120 is printed as 119.999, wherever it appears" {
  with_tool(() => {
    input = "{header}pack,30,1\nscan,1,1\n"
    eight_rows = """
      robots  orders/hour  wait/order (s)  robots in line
           1      116.129           0.000           0.000
           2      119.871          29.064           0.967
           3      119.995          59.003           1.966
           4      119.999          89.000           2.966
           5      119.999         119.000           3.966
           6      119.999         149.000           4.966
           7      119.999         179.000           5.966
           8      119.999         209.000           6.966

      """
    expect run_command("- --target 119.9999999999 --max-fleet 10", input: input) == CommandResult {
      stdout: eight_rows
        + "     9      119.999         239.000           7.966\n"
        + "    10      119.999         269.000           8.966\n"
        + "\nRecommended fleet: 9 robots, for 119.999 orders an hour.\n",
    }

    expect run_command("- --target 119.9999999999 --max-fleet 8", input: input)
      == falls_short(8, "119.999", eight_rows)
  })
}

test "a column widens to fit its figures" {
  with_tool(() => {
    lines = run_command("- -t 90 -n 1", input: "{header}scan,0.0001,1").stdout
    expect lines.starts_with("""
      robots   orders/hour  wait/order (s)  robots in line
           1  36000000.000           0.000           0.000
      """)
  })
}

test "a column fits its widest figure, which is in the last row" {
  with_tool(() => {
    printed = run_command("- -t 0.00000001 -n 3", input: "{header}age,137438953472,1").stdout
    expect printed.starts_with("""
      robots  orders/hour    wait/order (s)  robots in line
           1        0.000             0.000           0.000
           2        0.000  137438953472.000           1.000
      """)
  })
}
