// Runs the real main on a simulated machine. This file tests the options, and has the lists and
// messages that the tests in tests/ share. Each file there is about one rule.
import server/scenarios { CommandResult, run_command }
import ./helpers { header, header_with }

with scenarios

pub const floor_header = header_with("drive_seconds,benches")

// The demands are 20 and 30 seconds, so G is 1, 50, 1900, 65000, and the capacity is 120 an hour.
pub const two_stations = header + "pick,10,2\npack,30,1\n"

pub const three_rows = """
  robots  orders/hour  wait/order (s)  robots in line
       1       72.000           0.000           0.000
       2       94.736          26.000           0.684
       3      105.230          52.631           1.538

  """

// This is examples/warehouse.csv. Packing east is the busiest, with a capacity of 120 an hour.
pub const warehouse =
  header + "picking,8,3\npacking east,50,0.6\npacking west,55,0.4\ncharger,300,0.02\n"

pub const warehouse_table = """
  robots  orders/hour  wait/order (s)  robots in line
       1       43.902           0.000           0.000
       2       67.706          24.341           0.457
       3       82.195          49.394           1.127
       4       91.731          74.980           1.910
       5       98.363         100.994           2.759
       6      103.164         127.373           3.650
       7      106.744         154.077           4.568
       8      109.472         181.078           5.506
       9      111.587         208.356           6.458
      10      113.245         235.892           7.420
      11      114.559         263.670           8.390
      12      115.608         291.676           9.366
      13      116.448         319.893          10.347
      14      117.125         348.307          11.332
      15      117.672         376.901          12.319
      16      118.114         405.662          13.309
      17      118.472         434.575          14.301
      18      118.763         463.624          15.294
      19      118.998         492.796          16.289
      20      119.189         522.079          17.285
      21      119.344         551.460          18.281
      22      119.470         580.927          19.278
      23      119.571         610.470          20.276
      24      119.654         640.079          21.274
      25      119.721         669.747          22.273
      26      119.775         699.464          23.271
      27      119.818         729.225          24.270
      28      119.853         759.023          25.269
      29      119.882         788.853          26.269
      30      119.905         818.710          27.268
      31      119.923         848.590          28.268
      32      119.938         878.490          29.268
      33      119.950         908.406          30.267
      34      119.960         938.336          31.267
      35      119.968         968.278          32.267
      36      119.974         998.229          33.267
      37      119.979        1028.189          34.267
      38      119.983        1058.156          35.267
      39      119.986        1088.128          36.266
      40      119.989        1118.105          37.266
      41      119.991        1148.086          38.266
      42      119.993        1178.071          39.266
      43      119.994        1208.058          40.266
      44      119.995        1238.048          41.266
      45      119.996        1268.039          42.266
      46      119.997        1298.032          43.266
      47      119.997        1328.026          44.266
      48      119.998        1358.021          45.266
      49      119.998        1388.017          46.266
      50      119.998        1418.014          47.266

  """

// This is examples/floor.csv. Packing is the busiest, with a capacity of 120 an hour.
pub const packing_floor = floor_header + "storage,0,2,105,\npacking,120,1,30,4\nlabel,10,1,,\n"

pub const packing_floor_table = """
  robots  orders/hour  wait/order (s)  robots in line
       1        9.729           0.000           0.000
       2       19.445           0.270           0.001
       3       29.145           0.554           0.004
       4       38.829           0.854           0.009
       5       48.452           1.501           0.020
       6       57.927           2.882           0.046
       7       67.136           5.357           0.099
       8       75.938           9.253           0.195
       9       84.182          14.876           0.347
      10       91.714          22.522           0.573
      11       98.391          32.473           0.887
      12      104.102          44.975           1.300
      13      108.785          60.204           1.819
      14      112.444          78.220           2.443

  """

pub type Zeros = Int where 0 <= it <= 60
pub type Amount = Int where 0 <= it <= 3

// The file "in" holds `two_stations`.
pub fn with_tool(scene: fn()) {
  scenarios.run(main, autostart: false, files: [("in", two_stations)], scene)
}

// Adds a last column to a list. `cells` begins with the header's.
pub fn with_column(list: Str, cells: [Str]) -> Text {
  lines = list.lines()
  expect lines.size == cells.size
  List.filled_by(lines.size, at => "{lines[at]},{cells[at]}\n").join("")
}

// Returns a table's headings and the rows for its first few fleets.
pub fn first_rows(whole: Str, fleets: Int) -> Text { "{whole.lines()[0..=fleets].join("\n")}\n" }

pub fn complaint(exit_code: u8, message: Str) -> CommandResult {
  CommandResult { exit_code, stderr: "fleet-sizer: {message}\n" }
}

pub fn falls_short(largest_fleet: Int, throughput: Str, stdout: Str) -> CommandResult {
  message = "no fleet up to {largest_fleet} meets the target: "
    + "the largest finishes {throughput} orders an hour. Try a larger --max-fleet"
  CommandResult { ..complaint(1, message), stdout }
}

pub fn beyond_capacity(busiest: Str, capacity: Str) -> CommandResult {
  complaint(3, refusal(busiest, capacity))
}

pub fn never_reached(busiest: Str, capacity: Str) -> CommandResult {
  advice = "which a fleet can approach but never reach. Try a lower --target"
  complaint(3, "{refusal(busiest, capacity)}, {advice}")
}

fn refusal(busiest: Str, capacity: Str) -> Text {
  "no fleet can meet the target: the busiest station, \"{busiest}\", "
    + "has a capacity of {capacity} orders an hour"
}

// Adds the line on ignored columns to a run's messages.
pub fn ignoring(names: Str, run: CommandResult) -> CommandResult {
  CommandResult { ..run, stderr: "{run.stderr}fleet-sizer: ignored columns: {names}\n" }
}

test "50 fleets are tried by default" {
  with_tool(() => {
    expect run_command("in -t 90") == run_command("in -t 90 -n 50")
  })
}

test "--help describes the share" {
  with_tool(() => {
    expect run_command("--help").stdout.contains("a share of the busiest station's capacity")
  })
}

test "a target that's neither form exits with 2" {
  with_tool(() => {
    message = "--target has to be a number above 0, such as 90.5, or a share such as 90%"
    for target in ["0%", "%", "90 %", "90%%", "ninety", "0"] {
      expect run_command("in --target '{target}'") == complaint(2, "{message} (see --help)")
    }
  })
}

test "bad input exits with 2" {
  with_tool(() => {
    expect run_command("x -t 90") == complaint(2, "\"x\": no such file or folder")
    expect run_command("- -t 90", input: "{header},1,1")
      == complaint(2, "line 2: the station has no name")
    expect run_command("in -t 90 -n 0").exit_code == 2
    for target in ["0", "-5", "many"] {
      refused = run_command("in --target={target}")
      expect refused.exit_code == 2
        and refused.stderr.contains("--target has to be a number above 0")
    }
  })
}
