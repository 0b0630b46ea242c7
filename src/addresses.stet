// Apache doesn't escape an IPv6 address's colons, even where a colon and a port come after it.
import addr
import ./escapes { Stops, field_size, is_escaped }

pub const address_bytes = ascii_set("0123456789abcdefABCDEF:.")

pub spec fn is_ipv6(text: [u8]) -> Bool {
  text.has(':')
    and (every byte in text { address_bytes.has(byte) })
    and addr.parse_spec(text) is not none
}

pub fn is_valid_ipv6(text: [u8]) -> Bool {
  claim result == is_ipv6(text)

  text.has(':') and text.skip(0, address_bytes) == text.size and addr.parse(text) is not none
}

// True for an IPv6 address, or four dotted numbers from 0 to 255 with no leading zeros.
pub fn is_valid(text: [u8]) -> Bool {
  claim result == (addr.parse_spec(text) is not none)

  addr.parse(text) is not none
}

// True if `text` begins with a value of this size, and goes on with a colon and a port. The port
// has no digits if it's missing.
pub spec fn is_whole(text: [u8], size: Int, stops: Stops) -> Bool {
  if not (stops.has(':') and text.get(size) == ':') { return false }
  (is_escaped(text[..size], stops) or is_ipv6(text[..size])) and any end in size + 1..=text.size {
    (every at in size + 1..end { text[at].is_digit() })
      and (end == text.size or not address_bytes.has(text[end]))
  }
}

// Returns the size of the value that `text` begins with, in a field that a port follows.
pub fn value_size(text: [u8], stops: Stops) -> Size {
  claim result <= text.size

  // An address ends at the colon before its port, and so does any other value.
  claim every size in 0..=text.size {
    if is_whole(text, size, stops) { result == size }
  }

  if text[..text.skip(0, address_bytes)].find_last(':') is some(colon)
      and is_valid_ipv6(text[..colon]) {
    return colon
  }

  field_size(text, stops)
}
