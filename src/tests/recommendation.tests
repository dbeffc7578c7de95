// The smallest fleet that meets the target is recommended, if one up to --max-fleet does.
import server/scenarios { CommandResult, run_command }
import ../helpers { number }
import ../main { Zeros, falls_short, floor_header, three_rows, two_stations, with_tool }

with scenarios

test "every fleet has a row, and one is recommended" {
  with_tool(() => {
    expected = CommandResult {
      stdout: "{three_rows}\nRecommended fleet: 2 robots, for 94.736 orders an hour.\n",
    }

    expect run_command("in --target 90 --max-fleet 3") == expected
    expect run_command("- -t 90 -n 3", input: two_stations) == expected
  })
}

// From 62 robots on, the throughput is within half a billionth of 120.
test "the recommended fleet is the first whose row shows the target" {
  with_tool(() => {
    for target in ["72", "94.736", "94.737", "119.999", "119.{"9".repeat(30)}"] {
      lines = run_command("in -t {target} -n 100").stdout.lines().map(line => "{line}")
      rates = lines[1..=100].map(line => number(line.words().get(1) else panic("it has a rate")))
      first = rates.find_where(rate => not number(target).exceeds(rate)) else panic("it's met")
      expect lines[102].starts_with("Recommended fleet: {first + 1} robot")
    }
  })
}

test "a target that one robot misses by under a billionth takes two" {
  with_tool(() => {
    expect run_command("in --target 72.0000000004 --max-fleet 3") == CommandResult {
      stdout: "{three_rows}\nRecommended fleet: 2 robots, for 94.736 orders an hour.\n",
    }
  })
}

test "a target's last digit counts, however far along it is" (zeros: Zeros) {
  with_tool(() => {
    tiny = ".{"0".repeat(zeros)}1"
    expect run_command("in -t 0{tiny} -n 3") == run_command("in -t 1 -n 3")
    expect run_command("in -t 120{tiny}") == run_command("in -t 121")
    expect run_command("in -t 119.999{"9".repeat(zeros)} -n 3") == run_command("in -t 119 -n 3")
  })
}

test "a fleet with a bench for each robot meets its exact throughput" {
  with_tool(() => {
    input = "{floor_header}picking,35,2,45,3\npacking,110,1,90,1000\n"
    stdout = """
      robots  orders/hour  wait/order (s)  robots in line
           1       10.000           0.000           0.000
           2       20.000           0.000           0.000
           3       30.000           0.000           0.000
           4       39.980           0.171           0.001
           5       49.911           0.641           0.008

      Recommended fleet: 3 robots, for 30.000 orders an hour.
      Robots on average: 1.500 driving, 1.500 being served, 0.000 in line.

      """
    expect run_command("- --target 30 --max-fleet 5", input: input) == CommandResult { stdout }
  })
}

test "no fleet is recommended if they all fall short" {
  with_tool(() => {
    expect run_command("in -t 110 -n 3") == falls_short(3, "105.230", three_rows)
  })
}
