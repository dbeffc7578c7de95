// The columns that aren't read are named, in a last line on standard error.
import server/scenarios { CommandResult, run_command }
import ../main {
  Amount, beyond_capacity, floor_header, ignoring, packing_floor, with_column, with_tool,
}

with scenarios

// Columns that the program has no use for. `#` stands for a number, since names can't repeat.
table OtherColumn | cell: Str            | shown: Str {
  unnamed         | ""                   | ""
  only_spaces     | " \u{a0}"            | ""
  padded          | "\tLast Checked # "  | "Last Checked #"
  nearly_known    | "Benches#"           | "Benches#"
  quoted          | "\"\"\"Süd\"\", #\"" | "\"Süd\", #"
  with_controls   | "\"#\r\n\u{1b}[2J\"" | `#\x0d\x0a\x1b[2J`
}

type OtherColumns = List<(Amount, OtherColumn)> where it.size <= 6

test "a misspelled column is named, after a recommendation" {
  with_tool(() => {
    misspelled = packing_floor.replace("drive_seconds", "drive seconds")
    input = with_column(misspelled, [" Note ", "", "new", ""])
    stdout = """
      robots  orders/hour  wait/order (s)  robots in line
           1       27.692           0.000           0.000
           2       55.058           0.769           0.011
           3       82.037           1.647           0.037
           4      108.552           2.654           0.080
           5      116.301          24.769           0.800

      Target: 108.000 orders an hour. The busiest station, "packing", has a capacity of 120.000 orders an hour.
      Recommended fleet: 4 robots, for 108.552 orders an hour.
      Robots on average: 0.000 driving, 3.919 being served, 0.080 in line.

      """
    expect run_command("- --target 90% --max-fleet 5", input: input)
      == ignoring(`"drive seconds", "Note"`, CommandResult { stdout })
  })
}

test "a misspelled column is named after a refusal, but one with no name isn't" {
  with_tool(() => {
    input = """
      station,service_seconds,visits_per_order,,drive_seconds,bench,
      storage,0,2,,105,,
      packing,120,1,,30,4,
      label,10,1,,,,

      """
    expect run_command("- --target 100 --max-fleet 14", input: input)
      == ignoring(`"bench"`, beyond_capacity("packing", "30.000"))
  })
}

test "other columns are all named, last and in order, and change nothing else" (
  others: OtherColumns,
) {
  known = [("Station", "pack"), (" service_seconds", "30"), ("VISITS_PER_ORDER", "1")]
  var names = List<Text>(), cells = List<Text>(), shown = List<Text>()
  for place in 0..=known.size {
    for at, (wanted_place, other) in others {
      if wanted_place != place { continue }
      names.push(other.cell.replace("#", "{at}"))
      cells.push("7")
      if not other.shown.is_empty() { shown.push("\"{other.shown.replace("#", "{at}")}\"") }
    }

    if known.get(place) is some((name, cell)) {
      names.push(name)
      cells.push(cell)
    }
  }

  input = "{names.join(",")},drive_seconds,benches\n{cells.join(",")},30,1\n"
  with_tool(() => {
    for (target, exit_code) in [("60", 0), ("50%", 0), ("119", 1), ("99%", 1), ("120", 3)] {
      plain = run_command("- -t {target} -n 2", input: "{floor_header}pack,30,1,30,1\n")
      expect plain.exit_code == exit_code and not plain.stderr.contains("ignored")
      expect run_command("- -t {target} -n 2", input: input)
        == if shown.is_empty() { plain } else { ignoring(shown.join(", "), plain) }
    }

    expect run_command("- -t 60", input: input + "short").stderr.lines().size == 1
  })
}
