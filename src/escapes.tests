const quoted = Stops { separator: '"' }
const bare = Stops { separator: ' ', at_blank: true }

fn written(value: [u8], stops: Stops) -> List<u8> {
  var out = List<u8>()
  add_escaped(edit out, value, stops)
  out
}

test "a field ends at its first stop that isn't escaped" {
  expect field_size(`a b" c`, quoted) == 3
  expect field_size(`a b" c`, bare) == 1
  expect field_size(`a\" 200 \"b" c`, quoted) == 11
  expect field_size(`a\ b c`, bare) == 4
  expect field_size(`/a?b c`, Stops { ..bare, at_query: true }) == 2
  expect field_size([0, 'a'], quoted) == 0
}

test "an escaped backslash doesn't protect the quote after it" {
  expect field_size(`a\\" "b"`, quoted) == 3
  expect field_size(`a\\\" "b"`, quoted) == 6
  expect field_size(`a\`, quoted) == 2
}

test "values are written as Apache writes them" {
  expect written("say \"hi\"\\\n", quoted) == `say \"hi\"\\\n`.bytes
  expect written("é", quoted) == `\xc3\xa9`.bytes
  expect written([0, 0x08, 0x0b, '\r', '\t', 0x1f, '~', 0x7f], quoted)
    == `\x00\b\v\r\t\x1f~\x7f`.bytes
  expect written("a b", bare) == `a\x20b`.bytes
  expect written("a|b c", Stops { separator: '|' }) == `a\x7cb c`.bytes
}

test "both Apache's and nginx's escapes are read" {
  expect unescape(`\"\x22\x5C\\\t\ `) == "\"\"\\\\\t ".bytes
  expect unescape(`CORP\user \xZZ \x4 \`) == `CORP\user \xZZ \x4 \`.bytes
}

test "a written value reads back the same, whatever follows" (
  value: List<u8>,
  stops: Stops,
  rest: List<u8>,
) {
  field = written(value, stops)
  expect field_size(concat([field, [stops.separator], rest]), stops) == field.size
  expect unescape(field) == value
}
