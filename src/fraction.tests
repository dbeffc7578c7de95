import ./helpers { is_same, number }

test "decimals are read exactly" {
  expect number("12").truncated_text(2) == "12.00"
  expect number(".5").truncated_text(2) == "0.50"
  expect number("007.").truncated_text(2) == "7.00"

  long = "123456789012345678901234567890.000000000000000000000000000001"
  expect number(long).truncated_text(30) == long
}

test "anything else isn't a number" {
  expect Fraction.parse(each("", ".", "-1", "+1", "1.-2", "1.2.3", "1e3", "1,5", " 1", "nan"))
    is none
}

test "arithmetic is exact" {
  expect is_same(number("0.1").mul(number("3")), number("0.30"))
  expect is_same(number("1").div(number("0.008")), number("125"))
  expect is_same(number("3").times_power_of_two(-2), number("0.75"))
  expect is_same(number("0.75").times_power_of_two(2), number("3"))
  expect number("0.3").checked_sub(number("0.25")) is some(rest) and is_same(rest, number("0.05"))
  expect number("0.25").checked_sub(number("0.3")) is none
  expect number("1.00000000000000000000000001").exceeds(number("1"))
}

test "rounding takes the nearest, and text drops the rest" {
  two_thirds = number("2").div(number("3"))
  expect two_thirds.truncated_text(3) == "0.666"
  expect two_thirds.rounded(3).truncated_text(4) == "0.6670"
  expect number("0.125").rounded(2).truncated_text(2) == "0.12"
  expect number("0.135").rounded(2).truncated_text(2) == "0.14"
  expect number("9.999").rounded(2).truncated_text(2) == "10.00"
}

test "a sum is exact, and has no more places than its terms" {
  (a, b) = each((number("0.125"), number("2.5")), (number("2.5"), number("0.125")))
  expect a.add(b) == number("2.625")
  expect is_same(number("1").div_whole(3).add(number("0.5")), number("5").div_whole(6))
}

test "a long fraction's lower bound is short, and just below it" {
  long = number("{each("0.000", "30.", "1000000000.")}{"3".repeat(1000)}")
  bound = long.short_lower_bound()
  expect bound.numerator.bit_length() < 200 and bound.denominator.bit_length() < 200
  expect long.exceeds(bound) and bound.exceeds(long.mul(number("0.{"9".repeat(37)}")))
}
