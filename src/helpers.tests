import ./buzen { Fleet, Load, Totals }
import ./fraction { Fraction }

pub const header = "station,service_seconds,visits_per_order\n"

// Returns the header with more columns after the three that every list has.
pub fn header_with(columns: Str) -> Text { "{header.trim_end()},{columns}\n" }

pub fn number(text: Str) -> Fraction { Fraction.parse(text) else panic("that's a number") }

pub fn is_same(a: Fraction, b: Fraction) -> Bool { not a.exceeds(b) and not b.exceeds(a) }

// Returns the totals for stations that have one bench each, with no driving.
pub fn simple_totals(demands: [Fraction], largest_fleet: Fleet) -> Totals {
  Totals(demands.map(demand => Load { demand, benches: 1 }), number("0"), largest_fleet)
}
