// These tests run the real main on a simulated machine.
import server/scenarios { CommandResult, run_command }
import ./helpers { header, header_with, number }

pub const floor_header = header_with("drive_seconds,benches")

// The demands are 20 and 30 seconds, so G is 1, 50, 1900, 65000, and the capacity is 120 an hour.
pub const two_stations = header + "pick,10,2\npack,30,1\n"

pub const three_rows = """
  robots  orders/hour  wait/order (s)  robots in line
       1       72.000           0.000           0.000
       2       94.736          26.000           0.684
       3      105.230          52.631           1.538

  """

// This is examples/warehouse.csv. Packing east is the busiest, with a capacity of 120 an hour.
pub const warehouse =
  header + "picking,8,3\npacking east,50,0.6\npacking west,55,0.4\ncharger,300,0.02\n"

pub const warehouse_table = """
  robots  orders/hour  wait/order (s)  robots in line
       1       43.902           0.000           0.000
       2       67.706          24.341           0.457
       3       82.195          49.394           1.127
       4       91.731          74.980           1.910
       5       98.363         100.994           2.759
       6      103.164         127.373           3.650
       7      106.744         154.077           4.568
       8      109.472         181.078           5.506
       9      111.587         208.356           6.458
      10      113.245         235.892           7.420
      11      114.559         263.670           8.390
      12      115.608         291.676           9.366
      13      116.448         319.893          10.347
      14      117.125         348.307          11.332
      15      117.672         376.901          12.319
      16      118.114         405.662          13.309
      17      118.472         434.575          14.301
      18      118.763         463.624          15.294
      19      118.998         492.796          16.289
      20      119.189         522.079          17.285
      21      119.344         551.460          18.281
      22      119.470         580.927          19.278
      23      119.571         610.470          20.276
      24      119.654         640.079          21.274
      25      119.721         669.747          22.273
      26      119.775         699.464          23.271
      27      119.818         729.225          24.270
      28      119.853         759.023          25.269
      29      119.882         788.853          26.269
      30      119.905         818.710          27.268
      31      119.923         848.590          28.268
      32      119.938         878.490          29.268
      33      119.950         908.406          30.267
      34      119.960         938.336          31.267
      35      119.968         968.278          32.267
      36      119.974         998.229          33.267
      37      119.979        1028.189          34.267
      38      119.983        1058.156          35.267
      39      119.986        1088.128          36.266
      40      119.989        1118.105          37.266
      41      119.991        1148.086          38.266
      42      119.993        1178.071          39.266
      43      119.994        1208.058          40.266
      44      119.995        1238.048          41.266
      45      119.996        1268.039          42.266
      46      119.997        1298.032          43.266
      47      119.997        1328.026          44.266
      48      119.998        1358.021          45.266
      49      119.998        1388.017          46.266
      50      119.998        1418.014          47.266

  """

// This is examples/floor.csv. Packing is the busiest, with a capacity of 120 an hour.
pub const packing_floor = floor_header + "storage,0,2,105,\npacking,120,1,30,4\nlabel,10,1,,\n"

pub const packing_floor_table = """
  robots  orders/hour  wait/order (s)  robots in line
       1        9.729           0.000           0.000
       2       19.445           0.270           0.001
       3       29.145           0.554           0.004
       4       38.829           0.854           0.009
       5       48.452           1.501           0.020
       6       57.927           2.882           0.046
       7       67.136           5.357           0.099
       8       75.938           9.253           0.195
       9       84.182          14.876           0.347
      10       91.714          22.522           0.573
      11       98.391          32.473           0.887
      12      104.102          44.975           1.300
      13      108.785          60.204           1.819
      14      112.444          78.220           2.443

  """

pub type Zeros = Int where 0 <= it <= 60
pub type Amount = Int where 0 <= it <= 3

// Columns that the program has no use for. `#` stands for a number, since names can't repeat.
table OtherColumn | cell: Str            | shown: Str {
  unnamed         | ""                   | ""
  only_spaces     | " \u{a0}"            | ""
  padded          | "\tLast Checked # "  | "Last Checked #"
  nearly_known    | "Benches#"           | "Benches#"
  quoted          | "\"\"\"Süd\"\", #\"" | "\"Süd\", #"
  with_controls   | "\"#\r\n\u{1b}[2J\"" | `#\x0d\x0a\x1b[2J`
}

type OtherColumns = List<(Amount, OtherColumn)> where it.size <= 6

// The file "in" holds `two_stations`.
pub fn with_tool(scene: fn()) {
  scenarios.run(main, autostart: false, files: [("in", two_stations)], scene)
}

// Adds a last column to a list. `cells` begins with the header's.
pub fn with_column(list: Str, cells: [Str]) -> Text {
  lines = list.lines()
  expect lines.size == cells.size
  List.filled_by(lines.size, at => "{lines[at]},{cells[at]}\n").join("")
}

// Returns a table's headings and the rows for its first few fleets.
pub fn first_rows(whole: Str, fleets: Int) -> Text { "{whole.lines()[0..=fleets].join("\n")}\n" }

fn complaint(exit_code: u8, message: Str) -> CommandResult {
  CommandResult { exit_code, stderr: "fleet-sizer: {message}\n" }
}

pub fn falls_short(largest_fleet: Int, throughput: Str, stdout: Str) -> CommandResult {
  message = "no fleet up to {largest_fleet} meets the target: "
    + "the largest finishes {throughput} orders an hour. Try a larger --max-fleet"
  CommandResult { ..complaint(1, message), stdout }
}

pub fn beyond_capacity(busiest: Str, capacity: Str) -> CommandResult {
  complaint(3, refusal(busiest, capacity))
}

pub fn never_reached(busiest: Str, capacity: Str) -> CommandResult {
  advice = "which a fleet can approach but never reach. Try a lower --target"
  complaint(3, "{refusal(busiest, capacity)}, {advice}")
}

fn refusal(busiest: Str, capacity: Str) -> Text {
  "no fleet can meet the target: the busiest station, \"{busiest}\", "
    + "has a capacity of {capacity} orders an hour"
}

// Adds the line on ignored columns to a run's messages.
fn ignoring(names: Str, run: CommandResult) -> CommandResult {
  CommandResult { ..run, stderr: "{run.stderr}fleet-sizer: ignored columns: {names}\n" }
}

test "50 fleets are tried by default" with scenarios {
  with_tool(() => {
    expect run_command("in -t 90") == run_command("in -t 90 -n 50")
  })
}

test "bad input exits with 2" with scenarios {
  with_tool(() => {
    expect run_command("x -t 90") == complaint(2, "\"x\": no such file or folder")
    expect run_command("- -t 90", input: "{header},1,1")
      == complaint(2, "line 2: the station has no name")
    expect run_command("in -t 90 -n 0").exit_code == 2
    for target in ["0", "-5", "many"] {
      refused = run_command("in --target={target}")
      expect refused.exit_code == 2
        and refused.stderr.contains("--target has to be a number above 0")
    }
  })
}

test "half a bench exits with 2" with scenarios {
  with_tool(() => {
    input = header_with("benches") + "picking,8,3,2\npacking,50,1,2.5\n"
    expect run_command("- --target 50", input: input)
      == complaint(2, "line 3: benches has to be a whole number from 1 to 1000")
  })
}

test "a target that's neither form exits with 2" with scenarios {
  with_tool(() => {
    message = "--target has to be a number above 0, such as 90.5, or a share such as 90%"
    for target in ["0%", "%", "90 %", "90%%", "ninety", "0"] {
      expect run_command("in --target '{target}'") == complaint(2, "{message} (see --help)")
    }
  })
}

test "--help describes the share" with scenarios {
  with_tool(() => {
    expect run_command("--help").stdout.contains("a share of the busiest station's capacity")
  })
}

test "a misspelled column is named, after a recommendation" with scenarios {
  with_tool(() => {
    misspelled = packing_floor.replace("drive_seconds", "drive seconds")
    input = with_column(misspelled, [" Note ", "", "new", ""])
    stdout = """
      robots  orders/hour  wait/order (s)  robots in line
           1       27.692           0.000           0.000
           2       55.058           0.769           0.011
           3       82.037           1.647           0.037
           4      108.552           2.654           0.080
           5      116.301          24.769           0.800

      Target: 108.000 orders an hour. The busiest station, "packing", has a capacity of 120.000 orders an hour.
      Recommended fleet: 4 robots, for 108.552 orders an hour.
      Robots on average: 0.000 driving, 3.919 being served, 0.080 in line.

      """
    expect run_command("- --target 90% --max-fleet 5", input: input)
      == ignoring(`"drive seconds", "Note"`, CommandResult { stdout })
  })
}

test "a misspelled column is named after a refusal, but one with no name isn't" with scenarios {
  with_tool(() => {
    input = """
      station,service_seconds,visits_per_order,,drive_seconds,bench,
      storage,0,2,,105,,
      packing,120,1,,30,4,
      label,10,1,,,,

      """
    expect run_command("- --target 100 --max-fleet 14", input: input)
      == ignoring(`"bench"`, beyond_capacity("packing", "30.000"))
  })
}

test "other columns are all named, last and in order, and change nothing else" (
  others: OtherColumns,
) with scenarios {
  known = [("Station", "pack"), (" service_seconds", "30"), ("VISITS_PER_ORDER", "1")]
  var names = List<Text>(), cells = List<Text>(), shown = List<Text>()
  for place in 0..=known.size {
    for at, (wanted_place, other) in others {
      if wanted_place != place { continue }
      names.push(other.cell.replace("#", "{at}"))
      cells.push("7")
      if not other.shown.is_empty() { shown.push("\"{other.shown.replace("#", "{at}")}\"") }
    }

    if known.get(place) is some((name, cell)) {
      names.push(name)
      cells.push(cell)
    }
  }

  input = "{names.join(",")},drive_seconds,benches\n{cells.join(",")},30,1\n"
  with_tool(() => {
    for (target, exit_code) in [("60", 0), ("50%", 0), ("119", 1), ("99%", 1), ("120", 3)] {
      plain = run_command("- -t {target} -n 2", input: "{floor_header}pack,30,1,30,1\n")
      expect plain.exit_code == exit_code and not plain.stderr.contains("ignored")
      expect run_command("- -t {target} -n 2", input: input)
        == if shown.is_empty() { plain } else { ignoring(shown.join(", "), plain) }
    }

    expect run_command("- -t 60", input: input + "short").stderr.lines().size == 1
  })
}

test "ditto marks don't swallow a station" with scenarios {
  with_tool(() => {
    last_column = """
      station,service_seconds,visits_per_order,note
      picking,8,3,measured in May
      packing west,55,0.4,"
      packing east,50,0.6,"
      charger,300,0.02,

      """
    expect run_command("- --target 130", input: last_column)
      == complaint(2, "line 3: a lone quote mark joins this line to the next")

    middle_column = """
      station,note,service_seconds,visits_per_order
      picking,measured in May,8,3
      charger,,300,0.02
      packing east," ,50,0.6
      packing west,",55,0.4

      """
    expect run_command("- --target 100", input: middle_column.replace("\n", "\r\n"))
      == complaint(2, "line 4: a lone quote mark joins this line to the next")
  })
}

test "a real note may have several lines, be a quote mark or begin with a comma" with scenarios {
  with_tool(() => {
    notes = ["note", "\"measured in May,\nand again in June\"", `""""`, `", roughly"`, ""]
    input = with_column(warehouse.replace("packing east", "Packing East"), notes)
    stdout = first_rows(warehouse_table, 5) + """

      Target: 108.000 orders an hour. The busiest station, "Packing East", has a capacity of 120.000 orders an hour.

      """
    expect run_command("- --target 90% --max-fleet 5", input: input)
      == ignoring(`"note"`, falls_short(5, "98.363", stdout))
  })
}

test "zero-width spaces don't hide a column, or make a name" with scenarios {
  with_tool(() => {
    input = header_with("drive_seconds\u{200b}, \u{2060}benches")
      + "storage,0,2,105\u{feff},\u{200b}\n\u{200b}\npacking\u{2060} ,120,1,30,4\nlabel,10,1,,\n"
    stdout = first_rows(packing_floor_table, 13) + """

      Target: 108.000 orders an hour. The busiest station, "packing", has a capacity of 120.000 orders an hour.
      Recommended fleet: 13 robots, for 108.785 orders an hour.
      Robots on average: 7.252 driving, 3.928 being served, 1.819 in line.

      """
    expect run_command("- --target 90% --max-fleet 13", input: input) == CommandResult { stdout }
    expect run_command("- --target 100", input: "{header}picking,8,3\n\u{200b},50,0.6\n")
      == complaint(2, "line 3: the station has no name")
  })
}

test "a station isn't counted twice in another case" with scenarios {
  with_tool(() => {
    input = warehouse + "Packing East,50,0.6\n"
    expect run_command("- --target 100", input: input)
      == complaint(2, "line 6: \"Packing East\" is listed twice")
  })
}

test "a row of only joiners is blank, though a joiner can be a name" with scenarios {
  with_tool(() => {
    input = "\u{feff},,\r\nVisits_per_order,BENCHES, Station ,service_seconds\r\n"
      + " .5 ,2.0,\"pack, east\",47\r\n\r\n\u{200c},\u{200d}\r\n1,,\u{200c},11\r\n,,,\r\n"
    stdout = """
      robots  orders/hour  wait/order (s)  robots in line
           1      104.347           0.000           0.000
           2      189.437           3.507           0.184
           3      225.724          13.345           0.836
           4      245.803          24.083           1.644

      Target: 168.510 orders an hour. The busiest station, "pack, east", has a capacity of 306.382 orders an hour.
      Recommended fleet: 2 robots, for 189.437 orders an hour.
      Robots on average: 0.000 driving, 1.815 being served, 0.184 in line.

      """
    expect run_command("- -t 55% -n 4", input: input) == CommandResult { stdout }
  })
}

test "the first missing column is named, and the ignored ones aren't" with scenarios {
  with_tool(() => {
    expect run_command("- -t 50", input: "visits,station,service seconds\n3,picking,8\n")
      == complaint(2, "the header has no column named service_seconds")
  })
}

test "even an ignored column can't be repeated" with scenarios {
  with_tool(() => {
    input = header_with("Note, note") + "picking,8,3,a,b\n"
    expect run_command("- -t 50", input: input)
      == complaint(2, "two columns have the same name, on line 1")
  })
}

test "a decimal comma makes a cell too many" with scenarios {
  with_tool(() => {
    expect run_command("- -t 50", input: "{header}picking,8,3\npacking,50,0,6\n")
      == complaint(2, "a row has a different number of cells than the header, on line 3")
  })
}

test "a bad drive is reported before bad benches, whatever the columns' order" with scenarios {
  with_tool(() => {
    input = "benches,drive_seconds,{header}2,30,picking,8,3\n0,far,closed,0,0\n"
    expect run_command("- -t 50", input: input)
      == complaint(2, "line 3: drive_seconds has to be a number such as 12 or 0.25")
  })
}

test "a list with driving and no work exits with 2" with scenarios {
  with_tool(() => {
    input = header_with("drive_seconds") + "storage,0,2,105\nclosed,900,0,\n"
    expect run_command("- -t 50", input: input)
      == complaint(2, "no station has both a service time and visits above 0")
  })
}
