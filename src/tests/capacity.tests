// A target is refused when no fleet could meet it, and the busiest station is named.
import server/scenarios { CommandResult, run_command }
import ../helpers { header, header_with }
import ../main {
  Amount, Zeros, beyond_capacity, falls_short, floor_header, never_reached, warehouse, with_tool,
}

with scenarios

type Amounts = List<(Amount, Amount)> where it.size <= 4

test "a target beyond capacity is refused, with the station's name and no table" {
  with_tool(() => {
    expect run_command("in -t 120.001") == beyond_capacity("pack", "120.000")
    expect run_command("in -t 120.000000000000000000000001") == beyond_capacity("pack", "120.000")
  })
}

test "the first station with the lowest capacity is blamed, and never the driving" {
  with_tool(() => {
    input = "{floor_header}packing,200,1,400,8\npicking,20,3,,2\nlabel,30,1,,\n"
    expect run_command("- --target 121", input: input) == beyond_capacity("picking", "120.000")
  })
}

// A spreadsheet writes 2/3 like this, which leaves the capacity just under 120.
test "a refusal doesn't give the refused target as the capacity" {
  with_tool(() => {
    expect run_command("- -t 120", input: "{header}pack,45,0.666666666666667")
      == beyond_capacity("pack", "119.999")
  })
}

test "a station's name can't control the terminal" {
  with_tool(() => {
    refused = run_command("- -t 999", input: "{header}Süd\u{1b}[2J,30,1")
    expect refused.exit_code == 3 and refused.stderr.contains("Süd")
    expect not refused.stderr.contains("\u{1b}")
  })
}

test "a target at the capacity is refused if another station is working" {
  with_tool(() => {
    expect run_command("- --target 120 --max-fleet 1000", input: warehouse)
      == never_reached("packing east", "120.000")

    tied = "{header}gate,2,1\nleft,15,2\nright,100,0.3\n"
    expect run_command("- --target 120.000", input: tied) == never_reached("left", "120.000")

    barely_working = "{header}blink,0.000000000000000000000001,1\npack,28.8,1\n"
    expect run_command("- --target 125 --max-fleet 3", input: barely_working)
      == never_reached("pack", "125.000")

    // The capacity is still rounded down, though the target has more places.
    expect run_command("- -t 0.3662109375", input: "{header}age,9830.4,1\npack,30,1\n")
      == never_reached("age", "0.366")
  })
}

test "a lone station's capacity is refused if an order has any driving" {
  with_tool(() => {
    for rows in ["packing,90,1,0.001,3\n", "gate,0,1,0.{"0".repeat(400)}1,\npacking,90,1,,3\n"] {
      expect run_command("- --target 120 --max-fleet 1000", input: floor_header + rows)
        == never_reached("packing", "120.000")
    }
  })
}

test "one robot reaches the capacity of the only working station" {
  with_tool(() => {
    input = "{header}closed,900,0\npack,28.8,1\ngate,0,5\n"
    stdout = """
      robots  orders/hour  wait/order (s)  robots in line
           1      125.000           0.000           0.000
           2      125.000          28.800           1.000
           3      125.000          57.600           2.000

      Recommended fleet: 1 robot, for 125.000 orders an hour.

      """
    expect run_command("- --target 125 --max-fleet 3", input: input) == CommandResult { stdout }
  })
}

test "a lone station with no driving reaches its capacity with a robot for each bench" {
  with_tool(() => {
    input = """
      Benches,station,DRIVE_SECONDS,visits_per_order,service_seconds
      3.0,packing,0,1,90
      ,closed,60,0,20

      """
    stdout = """
      robots  orders/hour  wait/order (s)  robots in line
           1       40.000           0.000           0.000
           2       80.000           0.000           0.000
           3      120.000           0.000           0.000
           4      120.000          30.000           1.000

      Recommended fleet: 3 robots, for 120.000 orders an hour.
      Robots on average: 0.000 driving, 3.000 being served, 0.000 in line.

      """
    expect run_command("- --target 120 --max-fleet 4", input: input) == CommandResult { stdout }
  })
}

test "a lone station's capacity falls short as usual, with fewer robots than benches" {
  with_tool(() => {
    stdout = """
      robots  orders/hour  wait/order (s)  robots in line
           1       40.000           0.000           0.000
           2       80.000           0.000           0.000

      """
    input = header_with("benches") + "packing,90,1,3\n"
    expect run_command("- --target 120 --max-fleet 2", input: input)
      == falls_short(2, "80.000", stdout)
  })
}

// Every product of two Amounts is 0 or divides 3600, so a capacity can be typed exactly.
test "a target is refused exactly when no fleet could meet it" (
  earlier: Amounts,
  later: Amounts,
  zeros: Zeros,
) {
  rows = earlier + [(1, 2)] + later
  input = header + List.filled_by(rows.size, at => "s{at},{rows[at].0},{rows[at].1}\n").join("")
  demands = rows.map(((seconds, visits)) => seconds * visits)
  first = demands.find_where(demand => demands.all(other => other <= demand)) else panic("one is")
  capacity = 3600 / demands[first]
  with_tool(() => {
    at_capacity = run_command("- -t {capacity}.{"0".repeat(zeros)} -n 2", input: input)
    if rows.count(((seconds, visits)) => seconds > 0 and visits > 0) == 1 {
      expect at_capacity.exit_code == 0 and at_capacity.stdout.contains("fleet: 1 robot,")
    } else {
      expect at_capacity == never_reached("s{first}", "{capacity}.000")
    }

    above = run_command("- -t {capacity}.{"0".repeat(zeros)}1 -n 2", input: input)
    expect above == beyond_capacity("s{first}", "{capacity}.000")

    below = run_command("- -t {capacity - 1}.999{"9".repeat(zeros)} -n 2", input: input)
    expect below == run_command("- -t {capacity - 1} -n 2", input: input)
      and below.stdout.starts_with("robots")
  })
}
