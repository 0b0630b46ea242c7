// Splits a request into the four values that Apache logs for it. Nothing here is escaped.

pub type Part = method | path | query | protocol

data Words { method: [u8], target: [u8], protocol: [u8] }

// Returns none unless the request is proper.
fn words_of(request: [u8]) -> Words? {
  (method, some(rest)) = request.cut(' ') else return none
  (target, some(protocol)) = rest.cut(' ') else return none
  is_proper = (try method.first()).is_letter()
    and (target.starts_with("/") or target == "*")
    and protocol.starts_with("HTTP/")
    and not protocol.has(' ')
  if is_proper { Words { method, target, protocol } } else { none }
}

// Returns none unless the request is proper.
pub fn split(request: [u8], part: Part) -> List<u8>? {
  words = try words_of(request)
  query_start = words.target.find_or_end('?')
  match part {
    :method => words.method
    :path => words.target[..query_start].percent_decode_lenient()
    :query => words.target[query_start..]
    :protocol => words.protocol
  }
}
