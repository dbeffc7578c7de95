// Decides whether a target can be met, and by how many robots. Rates are in orders an hour.
import ./buzen { Fleet, Totals }
import ./fraction { Fraction }

// Returns none if even the largest fleet falls short.
pub fn smallest_fleet(totals: Totals, target: Fraction) -> Fleet? {
  // A binary search would rely on the computed throughput never falling, and rounding can break
  // that.
  for fleet in 1..=totals.largest_fleet() {
    if meets_target(totals.orders_per_hour(fleet), target) { return fleet }
  }

  none
}

// Both sides are rounded alike, so a throughput that reaches the target still does afterward.
fn meets_target(throughput: Fraction, target: Fraction) -> Bool {
  not buzen.without_noise(target).exceeds(buzen.without_noise(throughput))
}
