// Driving and benches change the figures, and add a line on where the robots are.
import server/scenarios { CommandResult, run_command }
import ../helpers { header }
import ../main {
  floor_header, packing_floor, packing_floor_table, warehouse, with_column, with_tool,
}

with scenarios

test "driving takes more robots, and the last line says where they are" {
  with_tool(() => {
    input = with_column(warehouse, ["drive_seconds", "60", "50", "60", "300"])
    stdout = """
      robots  orders/hour  wait/order (s)  robots in line
           1       11.180           0.000           0.000
           2       21.937           6.198           0.037
           3       32.225          13.141           0.117
           4       41.992          20.919           0.244
           5       51.190          29.629           0.421
           6       59.772          39.367           0.653
           7       67.700          50.228           0.944
           8       74.942          62.296           1.296
           9       81.479          75.644           1.712
          10       87.310          90.321           2.190
          11       92.446         106.353           2.731
          12       96.917         123.739           3.331
          13      100.765         142.446           3.987
          14      104.042         162.418           4.694

      Recommended fleet: 13 robots, for 100.765 orders an hour.
      Robots on average: 6.717 driving, 2.295 being served, 3.987 in line.

      """
    expect run_command("- --target 100 --max-fleet 14", input: input) == CommandResult { stdout }
  })
}

test "benches share one line, and a drive counts where there's no service" {
  with_tool(() => {
    input = packing_floor + "closed,900,0,500,2\n"
    stdout = packing_floor_table + """

      Recommended fleet: 14 robots, for 112.444 orders an hour.
      Robots on average: 7.496 driving, 4.060 being served, 2.443 in line.

      """
    expect run_command("- --target 110 --max-fleet 14", input: input) == CommandResult { stdout }
  })
}

test "a blank drive_seconds or benches column adds the last line, and nothing else" {
  with_tool(() => {
    line = "Robots on average: 0.000 driving, 1.315 being served, 0.684 in line.\n"
    for column in ["drive_seconds", " BENCHES "] {
      input = "{column},{header},pick,10,2\n,pack,30,1\n"
      expect run_command("- -t 90", input: input).stdout == run_command("in -t 90").stdout + line
      expect run_command("- -t 110 -n 3", input: input) == run_command("in -t 110 -n 3")
    }
  })
}

// No Float equals 28.8 or 115.2.
test "a whole number of robots isn't printed as just under itself" {
  with_tool(() => {
    for fifths in 1..=8 {
      printed =
        run_command("- -t {125 * fifths}", input: "{floor_header}pack,28.8,1,115.2,50").stdout
      expect printed.ends_with(
        "Recommended fleet: {5 * fifths} robots, for {125 * fifths}.000 orders an hour.\n"
          + "Robots on average: {4 * fifths}.000 driving, {fifths}.000 being served, 0.000 in line.\n"
      )
    }
  })
}
