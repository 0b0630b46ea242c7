// Splits a request into the four values that Apache logs for it, and joins them again. Nothing
// here is escaped.

// What a joined request's path has unencoded.
const plain_in_path =
  ascii_set_where(c => c.is_letter() or c.is_digit() or "/-._~!$&'()*+,;=:@".has(c))

pub type Part = method | path | query | protocol

data Words { method: [u8], target: [u8], protocol: [u8] }

// Returns none unless the request is proper.
fn words_of(request: [u8]) -> Words? {
  (method, some(rest)) = request.cut(' ') else return none
  (target, some(protocol)) = rest.cut(' ') else return none
  is_proper = (try method.first()).is_letter()
    and (target.starts_with("/") or target == "*")
    and protocol.starts_with("HTTP/")
    and not protocol.has(' ')
  if is_proper { Words { method, target, protocol } } else { none }
}

// Returns none unless the request is proper.
pub fn split(request: [u8], part: Part) -> List<u8>? {
  words = try words_of(request)
  query_start = words.target.find_or_end('?')
  match part {
    :method => words.method
    :path => words.target[..query_start].percent_decode_lenient()
    :query => words.target[query_start..]
    :protocol => words.protocol
  }
}

// Returns none unless the result is proper.
pub fn join(method: [u8], path: [u8], query: [u8], protocol: [u8]) -> List<u8>? {
  target = concat([path.percent_encode(plain_in_path), query])
  request = concat([method, " ", target, " ", protocol])
  if words_of(request) is none { none } else { request }
}
