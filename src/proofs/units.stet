// Why dropping a number's last digits divides it.
part of units

spec fn without_last(digits: [u8], count: Size) -> Int {
  value_of_digits(digits[..max(digits.size - count, 0)], 10)
}

proof fn last_digits_are_the_remainder(digits: [u8], ratio: Ratio) {
  require are_digits(digits)
  claim without_last(digits, ratio.zeros) == value_of_digits(digits, 10) / ratio.divisor

  prove every count in 0..6 {
    without_last(digits, count + 1) == without_last(digits, count) / 10
  }
}

proof fn leading_zeros_add_nothing(digits: [u8], count: Int) {
  require 0 <= count <= digits.size, every at in 0..count { digits[at] == '0' }
  claim value_of_digits(digits, 10) == value_of_digits(digits[count..], 10)

  if digits.size > 0 {
    leading_zeros_add_nothing(digits[..digits.size - 1], min(count, digits.size - 1))
  }
}
