// What some fields' values usually look like. A client can send anything, so a look never decides
// whether a line fits. It only helps to choose among the layouts that do.

pub type Look =
  | anything
  | address
  | client
  | server
  | url
  | request
  | method
  | protocol
  | path
  | agent

// `key` is a field's.
pub table look_of(key: Str) -> Look {
  "a" or "a c" or "A" or "i x-forwarded-for" or "i x-real-ip" => :address
  "h" or "h c"                              => :client
  "v" or "V" or "i host"                    => :server
  "i referer" or "i origin" or "o location" => :url
  "r"                                       => :request
  "m"                                       => :method
  "H"                                       => :protocol
  "U"                                       => :path
  "i user-agent"                            => :agent
  else                                      => :anything
}

const digits = ascii_set("0123456789")
const dotted_digits = ascii_set("0123456789.")
const ipv6_bytes = ascii_set("0123456789abcdefABCDEF:.")
const capitals = ascii_set_where(c => c is 'A'..='Z')

// Returns 1 if the value speaks for its being in such a field, -1 if it speaks against, or else 0.
pub fn Look.vote(self, value: [u8]) -> Int {
  if value.is_empty() or value == "-" { return 0 }

  match self {
    :anything => 0
    :address => for_or_against(is_address(value.cut(',').0))
    // A client may be logged by its name, and a server may be asked for by its address.
    :client => if is_address(value) { 1 } else if is_all(value, digits) { -1 } else { 0 }
    :server => if is_all(value, digits) { -1 } else { 0 }
    :url => for_or_against(value.starts_with("http://") or value.starts_with("https://"))
    :request => for_or_against(value.contains(" HTTP/"))
    :method => for_or_against(is_all(value, capitals))
    :protocol => for_or_against(value.starts_with("HTTP/"))
    :path => for_or_against(value[0] is '/' | '*')
    :agent => if value.starts_with("Mozilla/") { 1 } else if is_all(value, digits) { -1 } else { 0 }
  }
}

// For a list with raw spaces. A proxy may give any entry as "unknown", so one address is enough.
pub fn vote_on_list(list: [u8]) -> Int {
  if list.split(',').any(entry => is_address(entry.trim())) { 1 } else { 0 }
}

fn for_or_against(is_typical: Bool) -> Int {
  if is_typical { 1 } else { -1 }
}

fn is_all(value: [u8], set: AsciiSet) -> Bool { value.skip(0, set) == value.size }

fn is_address(value: [u8]) -> Bool {
  if is_all(value, dotted_digits) { return value.count(byte => byte == '.') == 3 }
  is_all(value, ipv6_bytes) and value.count(byte => byte == ':') >= 2
}
