// Turns a count of microseconds or milliseconds into a coarser unit. A logged number may be of any
// length, so this works on its digits.
part proofs/units

// How many of the finer unit make one of the coarser.
pub table Ratio | zeros: Size | divisor: Int {
  one           | 0           | 1
  thousand      | 3           | 1000
  million       | 6           | 1_000_000
}

pub spec fn are_digits(text: [u8]) -> Bool {
  every byte in text { byte.is_digit() }
}

// Rounds down, and gives no leading zeros.
pub fn divide(digits: [u8], ratio: Ratio) -> List<u8> {
  proved require are_digits(digits)
  claim result == decimal(value_of_digits(digits, 10) / ratio.divisor)

  kept = digits[..max(digits.size - ratio.zeros, 0)].trim_start_chars("0")
  proof last_digits_are_the_remainder(digits, ratio)
  spec whole = digits[..max(digits.size - ratio.zeros, 0)]
  proof leading_zeros_add_nothing(whole, whole.size - kept.size)
  proof one_decimal(kept)
  if kept.is_empty() { "0".bytes } else { kept }
}
