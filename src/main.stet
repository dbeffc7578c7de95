// The command line, input, output and exit codes. No other module uses a port.
import cli
import io
import system
import ./buzen { Fleet, Totals }
import ./report
import ./stations

const program_name = "fleet-sizer"

const exit_bad_input: u8 = 2

// Finds how many warehouse robots are worth buying.
data Options {
  file: cli.FileOrDash,   // a CSV with the columns station, service_seconds and visits_per_order
  max_fleet: Fleet = 50,  // the largest fleet to try
}

Options is cli.Cli { file as "STATIONS", max_fleet as "-n --max-fleet ROBOTS" }

fn complain(exit_code: u8, message: Str) -> u8 {
  io.report(exit_code, system.unquoted_line("{program_name}: {message}"))
}

fn main() -> u8 {
  options = cli.read<Options>(program_name) catch e { return cli.report(e) }
  warehouse = stations.parse(io.reader_or_stdin(options.file.path()).read_all()) catch e {
    return complain(exit_bad_input, "{e}")
  }

  totals = Totals(warehouse.map(station => station.demand()), options.max_fleet)
  report.each_table_line(totals, line => Console.print(line))
  0
}
