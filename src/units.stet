// Turns a count of microseconds or milliseconds into a coarser unit. A logged number may be of any
// length, so this works on its digits.

// How many of the finer unit make one of the coarser.
pub table Ratio | zeros: Size {
  one           | 0
  thousand      | 3
  million       | 6
}

// Rounds down, and gives no leading zeros.
pub fn divide(digits: [u8], ratio: Ratio) -> List<u8> {
  kept = digits[..max(digits.size - ratio.zeros, 0)].trim_start_chars("0")
  if kept.is_empty() { "0".bytes } else { kept }
}
