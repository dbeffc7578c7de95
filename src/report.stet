// The words and figures that the planner reads.
import system
import ./buzen { Fleet, Totals }
import ./fraction { Fraction }
import ./sizing { Goal, OutOfReach }
import ./stations { Station }

const printed_places = 3
const headings: List<Text> = ["robots", "orders/hour", "wait/order (s)", "robots in line"]

// Passes on the table a line at a time, so that it's never all in memory.
pub fn each_table_line<E>(totals: Totals, emit: fn(Str) fails E) {
  // Every column grows with the fleet, so the last row is the widest.
  widest = row(totals, totals.largest_fleet())
  widths = List.filled_by(headings.size, column => max(headings[column].size, widest[column].size))

  emit(aligned(headings, widths))
  for fleet in 1..=totals.largest_fleet() { emit(aligned(row(totals, fleet), widths)) }
}

fn row(totals: Totals, fleet: Fleet) -> List<Text> {
  require fleet <= totals.largest_fleet()
  claim result.size == headings.size

  [
    "{fleet}",
    figure(totals.orders_per_hour(fleet)),
    figure(without_noise(totals.wait_seconds(fleet))),
    figure(without_noise(totals.robots_in_line(fleet))),
  ]
}

// Returns what follows the table, which is empty if there's neither a share nor a fleet to give.
// It's inline for the prover, which otherwise takes minutes longer over main's `never panics`.
pub inline fn closing_lines(
  goal: Goal,
  totals: Totals,
  recommended: Fleet?,
  has_floor_columns: Bool,
) -> Text {
  var lines = List<Text>()
  if goal.share_of is some(busiest) { lines.push(share(goal.orders_per_hour, busiest)) }
  if recommended is some(fleet) {
    lines.push(recommendation(totals, fleet))
    if has_floor_columns { lines.push(whereabouts(totals, fleet)) }
  }

  if lines.is_empty() { "" } else { "\n{lines.join("\n")}\n" }
}

// Says what a share of the capacity comes to. The station's name is escaped, as it is in a
// complaint, so that it can't control the terminal.
fn share(target: Fraction, busiest: Station) -> Text {
  line = "Target: {rate(target)}. The {bottleneck(busiest)}."
  "{system.unquoted_line(line)}"
}

fn recommendation(totals: Totals, fleet: Fleet) -> Text {
  "Recommended fleet: {fleet.with_noun("robot", "robots")}, for {rate(totals.orders_per_hour(fleet))}."
}

fn whereabouts(totals: Totals, fleet: Fleet) -> Text {
  robots = totals.whereabouts(fleet)
  "Robots on average: {figure(without_noise(robots.driving))} driving, "
    + "{figure(without_noise(robots.being_served))} being served, "
    + "{figure(without_noise(robots.in_line))} in line."
}

pub fn shortfall(totals: Totals) -> Text {
  largest = totals.largest_fleet()
  "no fleet up to {largest} meets the target: the largest finishes "
    + "{rate(totals.orders_per_hour(largest))}. Try a larger --max-fleet"
}

pub fn out_of_reach(refusal: OutOfReach) -> Text {
  reason = "no fleet can meet the target: the {bottleneck(refusal.busiest)}"
  if refusal.is_beyond_capacity { return reason }
  "{reason}, which a fleet can approach but never reach. Try a lower --target"
}

pub fn ignored_columns(names: [Text]) -> Text {
  quoted = names.map(name => "\"{name}\"")
  "ignored columns: {quoted.join(", ")}"
}

fn bottleneck(busiest: Station) -> Text {
  require not busiest.demand().is_zero()

  "busiest station, \"{busiest.name}\", has a capacity of {rate(sizing.capacity(busiest))}"
}

fn rate(orders_per_hour: Fraction) -> Text { "{figure(orders_per_hour)} orders an hour" }

// Rounds down, so that a fleet or a station never seems to meet a target that it misses.
fn figure(number: Fraction) -> Text { number.truncated_text(printed_places) }

// The floats' rounding could make an average of exactly 96 come out as 95.999…
fn without_noise(average: Fraction) -> Fraction { average.rounded(9) }

fn aligned(cells: [Text], widths: [Int]) -> Text {
  require cells.size == widths.size

  List.filled_by(cells.size, column => cells[column].pad_start(widths[column])).join("  ")
}
