import ./buzen { Fleet, Load, Totals }
import ./fraction { Fraction }

pub fn number(text: Str) -> Fraction { Fraction.parse(text) else panic("that's a number") }

pub fn is_same(a: Fraction, b: Fraction) -> Bool { not a.exceeds(b) and not b.exceeds(a) }

// Returns the totals for stations that have one bench each, with no driving.
pub fn simple_totals(demands: [Fraction], largest_fleet: Fleet) -> Totals {
  Totals(demands.map(demand => Load { demand, benches: 1 }), number("0"), largest_fleet)
}
