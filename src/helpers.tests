import ./fraction { Fraction }

pub fn number(text: Str) -> Fraction { Fraction.parse(text) else panic("that's a number") }

pub fn is_same(a: Fraction, b: Fraction) -> Bool { not a.exceeds(b) and not b.exceeds(a) }
