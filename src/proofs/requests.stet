// Why a request is split where it was joined.
part of requests

// A space in any word would be a third one in the request.
proof fn only_proper_words_split(method: [u8], target: [u8], protocol: [u8]) {
  spec request = method + " ".bytes + target + " ".bytes + protocol
  claim if part_of(request, :method) is not none { is_proper(method, target, protocol) }
}

proof fn lenient_decoding_agrees(text: [u8]) {
  claim if text.percent_decoded(false) is some(plain) {
    text.percent_decoded_leniently(false) == plain
  }

  if text.size > 0 and text.percent_decoded(false) is not none {
    lenient_decoding_agrees(text[if text[0] == '%' { 3 } else { 1 }..])
  }
}
