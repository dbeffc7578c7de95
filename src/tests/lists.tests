// Which lists are read, and which exit with 2. listing.tests tries these rules on many more.
import server/scenarios { CommandResult, run_command }
import ../helpers { header, header_with }
import ../main {
  complaint, falls_short, first_rows, ignoring, packing_floor_table, warehouse, warehouse_table,
  with_column, with_tool,
}

with scenarios

test "the first missing column is named, and the ignored ones aren't" {
  with_tool(() => {
    expect run_command("- -t 50", input: "visits,station,service seconds\n3,picking,8\n")
      == complaint(2, "the header has no column named service_seconds")
  })
}

test "even an ignored column can't be repeated" {
  with_tool(() => {
    input = header_with("Note, note") + "picking,8,3,a,b\n"
    expect run_command("- -t 50", input: input)
      == complaint(2, "two columns have the same name, on line 1")
  })
}

test "a decimal comma makes a cell too many" {
  with_tool(() => {
    expect run_command("- -t 50", input: "{header}picking,8,3\npacking,50,0,6\n")
      == complaint(2, "a row has a different number of cells than the header, on line 3")
  })
}

test "half a bench exits with 2" {
  with_tool(() => {
    input = header_with("benches") + "picking,8,3,2\npacking,50,1,2.5\n"
    expect run_command("- --target 50", input: input)
      == complaint(2, "line 3: benches has to be a whole number from 1 to 1000")
  })
}

test "a bad drive is reported before bad benches, whatever the columns' order" {
  with_tool(() => {
    input = "benches,drive_seconds,{header}2,30,picking,8,3\n0,far,closed,0,0\n"
    expect run_command("- -t 50", input: input)
      == complaint(2, "line 3: drive_seconds has to be a number such as 12 or 0.25")
  })
}

test "a list with driving and no work exits with 2" {
  with_tool(() => {
    input = header_with("drive_seconds") + "storage,0,2,105\nclosed,900,0,\n"
    expect run_command("- -t 50", input: input)
      == complaint(2, "no station has both a service time and visits above 0")
  })
}

test "a station isn't counted twice in another case" {
  with_tool(() => {
    input = warehouse + "Packing East,50,0.6\n"
    expect run_command("- --target 100", input: input)
      == complaint(2, "line 6: \"Packing East\" is listed twice")
  })
}

test "zero-width spaces don't hide a column, or make a name" {
  with_tool(() => {
    input = header_with("drive_seconds\u{200b}, \u{2060}benches")
      + "storage,0,2,105\u{feff},\u{200b}\n\u{200b}\npacking\u{2060} ,120,1,30,4\nlabel,10,1,,\n"
    stdout = first_rows(packing_floor_table, 13) + """

      Target: 108.000 orders an hour. The busiest station, "packing", has a capacity of 120.000 orders an hour.
      Recommended fleet: 13 robots, for 108.785 orders an hour.
      Robots on average: 7.252 driving, 3.928 being served, 1.819 in line.

      """
    expect run_command("- --target 90% --max-fleet 13", input: input) == CommandResult { stdout }
    expect run_command("- --target 100", input: "{header}picking,8,3\n\u{200b},50,0.6\n")
      == complaint(2, "line 3: the station has no name")
  })
}

test "a row of only joiners is blank, though a joiner can be a name" {
  with_tool(() => {
    input = "\u{feff},,\r\nVisits_per_order,BENCHES, Station ,service_seconds\r\n"
      + " .5 ,2.0,\"pack, east\",47\r\n\r\n\u{200c},\u{200d}\r\n1,,\u{200c},11\r\n,,,\r\n"
    stdout = """
      robots  orders/hour  wait/order (s)  robots in line
           1      104.347           0.000           0.000
           2      189.437           3.507           0.184
           3      225.724          13.345           0.836
           4      245.803          24.083           1.644

      Target: 168.510 orders an hour. The busiest station, "pack, east", has a capacity of 306.382 orders an hour.
      Recommended fleet: 2 robots, for 189.437 orders an hour.
      Robots on average: 0.000 driving, 1.815 being served, 0.184 in line.

      """
    expect run_command("- -t 55% -n 4", input: input) == CommandResult { stdout }
  })
}

test "ditto marks don't swallow a station" {
  with_tool(() => {
    last_column = """
      station,service_seconds,visits_per_order,note
      picking,8,3,measured in May
      packing west,55,0.4,"
      packing east,50,0.6,"
      charger,300,0.02,

      """
    expect run_command("- --target 130", input: last_column)
      == complaint(2, "line 3: a lone quote mark joins this line to the next")

    middle_column = """
      station,note,service_seconds,visits_per_order
      picking,measured in May,8,3
      charger,,300,0.02
      packing east," ,50,0.6
      packing west,",55,0.4

      """
    expect run_command("- --target 100", input: middle_column.replace("\n", "\r\n"))
      == complaint(2, "line 4: a lone quote mark joins this line to the next")
  })
}

test "a real note may have several lines, be a quote mark or begin with a comma" {
  with_tool(() => {
    notes = ["note", "\"measured in May,\nand again in June\"", `""""`, `", roughly"`, ""]
    input = with_column(warehouse.replace("packing east", "Packing East"), notes)
    stdout = first_rows(warehouse_table, 5) + """

      Target: 108.000 orders an hour. The busiest station, "Packing East", has a capacity of 120.000 orders an hour.

      """
    expect run_command("- --target 90% --max-fleet 5", input: input)
      == ignoring(`"note"`, falls_short(5, "98.363", stdout))
  })
}
