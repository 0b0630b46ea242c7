// Backslash escapes, as web servers write them, and where an escaped field ends.

const hex_digits: [u8] = "0123456789abcdef"
const hidden_comma: [u8] = `\x2c`

// Letters, digits and the backslash make up escapes, and a dash is a missing value, so none of them
// can mark the end of a field.
pub type Separator = u8 where not (it.is_letter() or it.is_digit() or it == '\\' or it == '-')

// The bytes that end a field unless they're escaped.
pub data Stops {
  separator: Separator,
  at_blank: Bool = false,  // Spaces and tabs end it too.
  at_query: Bool = false,  // So does a question mark.

  // A space after a comma wouldn't end it, so a comma that comes last is written in hex.
  hides_last_comma: Bool = false,
}

// Servers always escape quotes and control characters, so a raw one is never part of a field.
pub fn Stops.has(self, byte: u8) -> Bool {
  if byte == @separator { return true }
  match byte {
    ' ' | '\t' => @at_blank
    '?' => @at_query
    '"' | 0..=0x1f | 0x7f => true
    else => false
  }
}

// True if every stop in `field` has a backslash before it, and no backslash is left over to protect
// what follows the field.
pub spec fn is_escaped(field: [u8], stops: Stops) -> Bool {
  if field.size == 0 { return true }
  if field[0] == '\\' { return field.size >= 2 and is_escaped(field[2..], stops) }
  not stops.has(field[0]) and is_escaped(field[1..], stops)
}

pub proof fn fewer_stops(field: [u8], stops: Stops, fewer: Stops) {
  require every byte: u8 {
    if fewer.has(byte) { stops.has(byte) }
  }

  claim if is_escaped(field, stops) { is_escaped(field, fewer) }

  if field.size > 0 and is_escaped(field, stops) {
    fewer_stops(field[if field[0] == '\\' { 2 } else { 1 }..], stops, fewer)
  }
}

pub proof fn escaped_fields_join(first: [u8], second: [u8], stops: Stops) {
  require is_escaped(first, stops), is_escaped(second, stops)
  claim is_escaped(first + second, stops)

  if first.size > 0 {
    escaped_fields_join(first[if first[0] == '\\' { 2 } else { 1 }..], second, stops)
  }
}

pub spec fn is_one_line(text: [u8]) -> Bool {
  every byte in text { byte != '\n' and byte != '\r' }
}

// Returns the size of the field that `text` begins with. A backslash protects the byte after it.
pub fn field_size(text: [u8], stops: Stops) -> Size {
  claim result <= text.size

  // An escaped field ends just where its writer ended it, whatever it holds and whatever follows.
  claim every end in 0..=text.size {
    if is_escaped(text[..end], stops) and (end == text.size or stops.has(text[end])) {
      result == end
    }
  }

  var at = 0
  while at < text.size and not stops.has(text[at]) {
    invariant every end in 0..=text.size {
      if is_escaped(text[..end], stops) and (end == text.size or stops.has(text[end])) {
        at <= end and is_escaped(text[at..end], stops)
      }
    }

    at += if text[at] == '\\' and at + 1 < text.size { 2 } else { 1 }
  }

  at
}

spec fn escaped_byte(byte: u8, stops: Stops) -> [u8] {
  if escape_letter(byte) is some(letter) { return ['\\', letter] }
  if byte < 0x7f and not stops.has(byte) { return [byte] }
  ['\\', 'x', hex_digits[byte / 16], hex_digits[byte % 16]]
}

pub spec fn escaped(value: [u8], stops: Stops) -> [u8] {
  if stops.hides_last_comma and value.last() == ',' {
    return value[..value.size - 1].flat_map(byte => escaped_byte(byte, stops)) + hidden_comma
  }

  value.flat_map(byte => escaped_byte(byte, stops))
}

// Adds `value` to `out`, escaped as Apache does it, and with any other stop written in hex.
pub fn add_escaped(edit out: List<u8>, value: [u8], stops: Stops) {
  claim out == old out + escaped(value, stops)

  hides_comma = stops.hides_last_comma and value.last() == ','
  for byte in if hides_comma { value[..value.size - 1] } else { value } {
    if escape_letter(byte) is some(letter) {
      out.extend(['\\', letter])
    } else if byte >= 0x7f or stops.has(byte) {
      out.extend(['\\', 'x', hex_digits[byte / 16], hex_digits[byte % 16]])
    } else {
      out.push(byte)
    }
  }

  if hides_comma { out.extend(hidden_comma) }
}

// Whatever a value holds, what's written for it is one escaped field, on one line.
pub proof fn written_value_is_escaped(value: [u8], stops: Stops) {
  claim is_escaped(escaped(value, stops), stops)
  claim is_one_line(escaped(value, stops))

  if stops.hides_last_comma and value == ",".bytes {
    prove escaped(value, stops) == hidden_comma  // It's the one byte whose place matters.
  } else if value.size > 0 {
    written_value_is_escaped(value[1..], stops)
    spec head = escaped_byte(value[0], stops)
    spec tail = escaped(value[1..], stops)
    prove escaped(value, stops) == head + tail
  }
}

// A query that's escaped still begins with its question mark.
pub proof fn question_mark_is_kept(value: [u8], stops: Stops) {
  require value.get(0) == '?', not stops.has('?')
  claim escaped(value, stops).get(0) == '?'
}

pub spec fn unescaped(field: [u8]) -> [u8] {
  if field.size == 0 { return [] }
  (byte, size) = first_byte(field[..min(field.size, 4)])
  [byte] + unescaped(field[size..])
}

pub proof fn plain_field_is_its_value(field: [u8]) {
  require not field.has('\\')
  claim unescaped(field) == field

  if field.size > 0 { plain_field_is_its_value(field[1..]) }
}

// Escaping loses nothing.
pub proof fn written_value_reads_back(value: [u8], stops: Stops) {
  claim unescaped(escaped(value, stops)) == value

  if stops.hides_last_comma and value == ",".bytes {
    prove unescaped(hidden_comma) == ",".bytes
  } else if value.size > 0 {
    written_value_reads_back(value[1..], stops)
    spec head = escaped_byte(value[0], stops)
    spec tail = escaped(value[1..], stops)
    prove escaped(value, stops) == head + tail
    prove unescaped(head + tail) == [value[0]] + unescaped(tail)
  }
}

// Returns the value that an escaped field stands for. An unknown escape keeps its backslash.
pub fn unescape(field: [u8]) -> List<u8> {
  claim result == unescaped(field)

  var value = List<u8>(), at = 0
  while at < field.size {
    invariant 0 <= at <= field.size and value + unescaped(field[at..]) == unescaped(field)

    (byte, size) = first_byte(field[at..])
    value.push(byte)
    at += size
  }

  value
}

// Returns the first byte of the value, and how many bytes of the field it took.
fn first_byte(field: [u8]) -> (u8, Size) {
  require field.size > 0

  if field[0] != '\\' or field.size == 1 { return (field[0], 1) }
  if escaped_by(field[1]) is some(byte) { return (byte, 2) }
  if field[1] == 'x' and field.size >= 4 and hex_byte(field[2], field[3]) is some(byte) {
    return (byte, 4)
  }

  ('\\', 1)
}

fn hex_byte(high: u8, low: u8) -> u8? { u8((try high.to_digit(16)) * 16 + (try low.to_digit(16))) }

table escape_letter(byte: u8) -> u8? {
  '"'  => '"'
  '\\' => '\\'
  '\n' => 'n'
  '\r' => 'r'
  '\t' => 't'
  0x08 => 'b'
  0x0b => 'v'
  else => none
}

table escaped_by(letter: u8) -> u8? {
  '"'  => '"'
  '\\' => '\\'
  ' '  => ' '
  'n'  => '\n'
  'r'  => '\r'
  't'  => '\t'
  'b'  => 0x08
  'v'  => 0x0b
  else => none
}
