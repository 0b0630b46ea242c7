test "dividing the digits agrees with dividing the number" (number: u64, padding: u8) {
  digits = "0".repeat(padding) + "{number}"
  expect divide(digits, :thousand) == "{number / 1000}"
  expect divide(digits, :million) == "{number / 1_000_000}"
}

test "a number may be of any length" {
  expect divide("123456789012345678901234567890", :million) == "123456789012345678901234"
  expect divide(each("0", "999", "0000000999"), :thousand) == "0"
}
