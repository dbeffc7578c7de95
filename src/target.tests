import ./helpers { number }

test "a number is orders an hour, and with a % it's a share" {
  digits = each("90", "87.5", ".5", "090.", "100", "250", "0.{"0".repeat(40)}1")
  expect Target.parse(digits) == Target.orders(number(digits))
  expect Target.parse("{digits}%") == Target.share(number(digits))
}

test "anything else isn't a target" {
  expect Target.parse(each("", "0", "0.0", "-5", "ninety", "9e1")) is none
  expect Target.parse(each("%", ".%", "0%", "0.00%", "-5%", "+5%", "9e1%", "ninety%")) is none
  expect Target.parse(each("90 %", " 90%", "90% ", "90%%", "%90", "9%0", "90％")) is none
}
