// The target as the planner typed it.
import ./fraction { Fraction }

pub type Target =
  | orders(per_hour: Fraction)
  | share(percent: Fraction)  // of the busiest station's capacity

// Reads a number above 0, such as 90.5, or a share, such as 90%.
pub fn Target.parse(text: Str) -> Target? {
  claim if text.strip_suffix("%") is some(digits) {
    match result {
      some(:share(percent)) => Fraction.parse(digits) == percent and not percent.is_zero()
      some(:orders(_)) => false
      none => not is_above_zero(Fraction.parse(digits))
    }
  } else {
    match result {
      some(:orders(per_hour)) => Fraction.parse(text) == per_hour and not per_hour.is_zero()
      some(:share(_)) => false
      none => not is_above_zero(Fraction.parse(text))
    }
  }

  if text.strip_suffix("%") is some(digits) { return :share(try parse_above_zero(digits)) }
  :orders(try parse_above_zero(text))
}

spec fn is_above_zero(parsed: Fraction?) -> Bool {
  parsed is some(number) and number.numerator.value() > 0
}

fn parse_above_zero(text: Str) -> Fraction? {
  number = try Fraction.parse(text)
  if number.is_zero() { none } else { number }
}
