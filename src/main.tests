// These tests run the real main on a simulated machine.
import server/scenarios { CommandResult, run_command }

const header = "station,service_seconds,visits_per_order\n"

// The demands are 20 and 30 seconds, so G is 1, 50, 1900, 65000, and the capacity is 120 an hour.
const two_stations = "station,service_seconds,visits_per_order\npick,10,2\npack,30,1\n"
const three_rows = """
  robots  orders/hour  wait/order (s)  robots in line
       1       72.000           0.000           0.000
       2       94.736          26.000           0.684
       3      105.230          52.631           1.538

  """

fn with_tool(scene: fn()) {
  scenarios.run(main, autostart: false, files: [("in", two_stations)], scene)
}

fn complaint(exit_code: u8, message: Str) -> CommandResult {
  CommandResult { exit_code, stderr: "fleet-sizer: {message}\n" }
}

test "every fleet has a row" with scenarios {
  with_tool(() => {
    expected = CommandResult { stdout: three_rows }
    expect run_command("in --max-fleet 3") == expected
    expect run_command("- -n 3", input: two_stations) == expected
  })
}

test "a column widens to fit its figures" with scenarios {
  with_tool(() => {
    lines = run_command("- -n 1", input: "{header}scan,0.0001,1").stdout
    expect lines.starts_with("""
      robots   orders/hour  wait/order (s)  robots in line
           1  36000000.000           0.000           0.000
      """)
  })
}

test "bad input exits with 2" with scenarios {
  with_tool(() => {
    expect run_command("x") == complaint(2, "\"x\": no such file or folder")
    expect run_command("-", input: "{header},1,1")
      == complaint(2, "line 2: the station has no name")
    expect run_command("in -n 0").exit_code == 2
  })
}
