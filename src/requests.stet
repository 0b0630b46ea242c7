// Splits a request into the four values that Apache logs for it, and joins them again. Nothing
// here is escaped.
part proofs/requests

// What a joined request's path has unencoded.
const plain_in_path =
  ascii_set_where(c => c.is_letter() or c.is_digit() or "/-._~!$&'()*+,;=:@".has(c))

pub type Part = method | path | query | protocol

pub spec fn is_proper(method: [u8], target: [u8], protocol: [u8]) -> Bool {
  not (method.has(' ') or target.has(' ') or protocol.has(' '))
    and method.get(0) is some('a'..='z' | 'A'..='Z')
    and (target.get(0) == '/' or target == "*".bytes)
    and protocol.starts_with("HTTP/")
}

// What Apache logs as this part of a request, if it's proper.
pub spec fn part_of(request: [u8], part: Part) -> [u8]? {
  claim if part is :query and result is some(query) { query.size == 0 or query[0] == '?' }

  first = try request.find(' ')
  second = first + 1 + (try request[first + 1..].find(' '))
  (method, target, protocol) = (request[..first], request[first + 1..second], request[second + 1..])
  if not is_proper(method, target, protocol) { return none }
  mark = target.find('?') else target.size
  match part {
    :method => method
    :path => target[..mark].percent_decoded_leniently(false)
    :query => target[mark..]
    :protocol => protocol
  }
}

pub spec fn joined(method: [u8], path: [u8], query: [u8], protocol: [u8]) -> [u8]? {
  target = path.percent_encoded(plain_in_path, false) + query
  if not is_proper(method, target, protocol) { return none }
  method + " ".bytes + target + " ".bytes + protocol
}

// A joined request splits back into the same four values.
pub proof fn joined_request_splits_back(method: [u8], path: [u8], query: [u8], protocol: [u8]) {
  require query.size == 0 or query[0] == '?'
  claim if joined(method, path, query, protocol) is some(request) {
    part_of(request, :method) == some(method)
      and part_of(request, :path) == some(path)
      and part_of(request, :query) == some(query)
      and part_of(request, :protocol) == some(protocol)
  }

  spec encoded = path.percent_encoded(plain_in_path, false)
  lenient_decoding_agrees(encoded)
  prove not encoded.has('?')
}

data Words { method: [u8], target: [u8], protocol: [u8] }

// Returns none unless the request is proper.
fn words_of(request: [u8]) -> Words? {
  claim if result is some(words) {
    is_proper(words.method, words.target, words.protocol)
      and request == words.method + " ".bytes + words.target + " ".bytes + words.protocol
  }

  claim (result is none) == (part_of(request, :method) is none)

  (method, some(rest)) = request.cut(' ') else return none
  (target, some(protocol)) = rest.cut(' ') else return none
  is_valid = (try method.first()).is_letter()
    and (target.starts_with("/") or target == "*")
    and protocol.starts_with("HTTP/")
    and not protocol.has(' ')
  if is_valid { Words { method, target, protocol } } else { none }
}

// Returns none unless the request is proper.
pub fn split(request: [u8], part: Part) -> List<u8>? {
  claim result == part_of(request, part)

  words = try words_of(request)
  query_start = words.target.find_or_end('?')
  match part {
    :method => words.method
    :path => words.target[..query_start].percent_decode_lenient()
    :query => words.target[query_start..]
    :protocol => words.protocol
  }
}

// Returns none unless the result is proper.
pub fn join(method: [u8], path: [u8], query: [u8], protocol: [u8]) -> List<u8>? {
  claim result == joined(method, path, query, protocol)

  target = concat([path.percent_encode(plain_in_path), query])
  request = concat([method, " ", target, " ", protocol])
  proof only_proper_words_split(method, target, protocol)
  if words_of(request) is none { none } else { request }
}
