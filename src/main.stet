// The command line, input, output and exit codes. No other module uses a port.
import cli
import io
import system
import ./buzen { Fleet, Totals }
import ./listing { Listing }
import ./report
import ./sizing
import ./softfloat
import ./target { Target }

const program_name = "fleet-sizer"

const exit_fleet_too_small: u8 = 1
const exit_bad_input: u8 = 2
const exit_out_of_reach: u8 = 3
const exit_output_lost: u8 = 101

const table_bytes_per_write = 65_536

// Finds how many warehouse robots are worth buying.
data Options {
  // a CSV with the columns station, service_seconds and visits_per_order, and optionally
  // drive_seconds and benches
  file: cli.FileOrDash,
  // the orders an hour that the fleet has to finish, or a share of the busiest station's capacity,
  // such as 90%
  target: Text,
  max_fleet: Fleet = 50,  // the largest fleet to try
}

Options is cli.Cli {
  file as "STATIONS", target as "-t --target ORDERS", max_fleet as "-n --max-fleet ROBOTS"
}

fn complain(exit_code: u8, message: Str) -> u8 {
  io.report(exit_code, system.unquoted_line("{program_name}: {message}"))
}

fn main() -> u8 {
  // Only an exponent that's out of range can cause a panic. The recursion is by halves, of a long
  // number in `big` and of the list of stations.
  claim never panics except [softfloat.add_exponents, softfloat.exponent_gap, "deep recursion"]

  // Lost output outranks every verdict. Any other way to print would leave it to the runtime, which
  // only reports it in place of exit code 0, and ends the program at once if a pipe is closed.
  claim never uses Stdout except [io.write_stdout, cli.read, cli.report]
  claim (result == 101) == (io.write_stdout failed _)

  // No way out, once the list has been read, skips the line on ignored columns.
  claim after Listing.parse(_) returned listing {
    listing.ignored_columns.is_empty()
      or complain(message: report.ignored_columns(listing.ignored_columns)) called
  }

  // Both verdicts are about the target as it was typed, with nothing rounded on the way.
  claim before sizing.goal(_, asked) {
    any cli.read<Options>(_, _, _, _, _) returned typed { Target.parse(typed.target) == asked }
  }

  claim before sizing.check_capacity(floor, judged) {
    any sizing.goal(measured, _) returned found {
      measured == floor and found.orders_per_hour == judged
    }
  }

  claim before sizing.smallest_fleet(_, judged) { sizing.check_capacity(target: judged) returned _ }

  options = cli.read<Options>(program_name, prints_help: false) catch e {
    if e.reason is not :help { return cli.report(e) }
    print_help(e.help) catch lost { return complain_of_loss(lost) }
    return 0
  }

  target = Target.parse(options.target) else return cli.report(
    cli.invalid(
      program_name,
      "--target has to be a number above 0, such as 90.5, or a share such as 90%",
    )
  )

  listing = Listing.parse(io.reader_or_stdin(options.file.path()).read_all()) catch e {
    return complain(exit_bad_input, "{e}")
  }

  exit_code = answer(listing, target, options.max_fleet) catch lost { complain_of_loss(lost) }

  // This comes last, so that it doesn't scroll away.
  if listing.ignored_columns.is_empty() { return exit_code }
  complain(exit_code, report.ignored_columns(listing.ignored_columns))
}

// Prints the table and the verdict, or the refusal, and returns the verdict's exit code.
fn answer(listing: Listing, target: Target, max_fleet: Fleet) -> u8 {
  goal = sizing.goal(listing.stations, target)
  sizing.check_capacity(listing.stations, goal.orders_per_hour) catch refusal {
    return complain(exit_out_of_reach, report.out_of_reach(refusal))
  }

  totals = sizing.totals_of(listing.stations, max_fleet)
  print_table(totals)

  recommended = sizing.smallest_fleet(totals, goal.orders_per_hour)
  print(:other, report.closing_lines(goal, totals, recommended, listing.has_floor_columns))
  if recommended is none { complain(exit_fleet_too_small, report.shortfall(totals)) } else { 0 }
}

fn print_table(totals: Totals) {
  var pending = ""
  report.each_table_line(totals, line => {
    pending.add("{line}\n")
    if pending.size >= table_bytes_per_write {
      print(:table_rows, pending)
      pending.clear()
    }
  })

  print(:table_rows, pending)
}

fn print_help(lines: [LogLine]) { print(:other, lines.map(line => "{line}\n").join("")) }

// A table that's cut short could pass for a whole one with fewer fleets, so its loss has a message
// of its own.
table Output | if_lost: Str {
  table_rows | "the table is incomplete"
  other      | "output was lost"
}

type LostOutput { output: Output, cause: io.Error }

// All of standard output is written here.
fn print(output: Output, text: Str) {
  if text.is_empty() { return }
  io.write_stdout(text) catch cause { fail LostOutput { output, cause } }
}

fn complain_of_loss(lost: LostOutput) -> u8 {
  complain(exit_output_lost, "{lost.output.if_lost}: {lost.cause}")
}
