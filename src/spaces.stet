// Apache doesn't escape spaces. This reads them where they can be told from those between fields.
import ./escapes { Stops, escaped, field_size, is_escaped }

// Which raw spaces belong to a value that a space would otherwise end.
pub type Spacing =
  | unspaced
  | name  // those between its words, up to the first space that has a [ after it
  | list  // those that come straight after a comma
  | path  // those before a request's last, if it begins with a slash and HTTP/ follows that space

// What ends a request that's in quotes, and what ends one of its words.
pub const request_stops = Stops { separator: '\t' }
pub const word_stops = Stops { separator: ' ', at_blank: true }

// What ends a path that may have spaces.
pub fn with_spaces(stops: Stops) -> Stops { Stops { ..request_stops, at_query: stops.at_query } }

// One or more escaped words with single spaces between them. None is a lone dash, and only the
// first may begin with a [.
pub spec fn is_name(text: [u8], stops: Stops) -> Bool {
  if is_name_word(text, stops) { return true }
  any at in 0..text.size {
    is_name_word(text[..at], stops)
      and text[at] == ' '
      and text.get(at + 1) != '['
      and is_name(text[at + 1..], stops)
  }
}

spec fn is_name_word(text: [u8], stops: Stops) -> Bool {
  is_escaped(text, stops) and text.size > 0 and text != "-".bytes
}

// Escaped text that may have a space after any comma, and doesn't end in a comma.
pub spec fn is_list(text: [u8], stops: Stops) -> Bool {
  if is_escaped(text, stops) { return text.last() != ',' }
  any at in 1..text.size {
    is_escaped(text[..at], stops)
      and text[at - 1] == ','
      and text[at] == ' '
      and is_list(text[at + 1..], stops)
  }
}

// A slash, and then escaped text that may have spaces anywhere.
pub spec fn is_path(text: [u8], stops: Stops) -> Bool {
  text.get(0) == '/' and is_escaped(text, with_spaces(stops))
}

// True if `text` begins with escaped text, and then has this space, one more word and a quote.
pub spec fn is_last_space(text: [u8], space: Int) -> Bool {
  text.get(space) == ' '
    and is_escaped(text[..space], request_stops)
    and is_last_word(text[space + 1..])
}

pub spec fn is_last_word(text: [u8]) -> Bool {
  any quote in 0..text.size { text[quote] == '"' and is_escaped(text[..quote], word_stops) }
}

// True if `text` begins with a value of this size, and goes on with what should end it.
pub spec fn is_whole(text: [u8], size: Int, stops: Stops, spacing: Spacing) -> Bool {
  if not 0 <= size <= text.size { return false }
  value = text[..size]
  is_stopped = size == text.size or stops.has(text[size])
  match spacing {
    :unspaced => is_stopped and is_escaped(value, stops)
    :name => is_stopped
      and ((is_escaped(value, stops) or is_name(value, stops)) and text[size..].starts_with(" [")
        or is_escaped(value, stops) and begins_with_lone_dash(text[size..], stops))
    :list => is_stopped
      and stops.has(' ')
      and (is_list(value, stops) or size == text.size and is_escaped(value, stops))
    :path => is_stopped
      and stops.separator == ' '
      and stops.at_blank
      and any space in size..text.size {
        is_last_space(text, space)
          and (space == size or stops.at_query and text[size] == '?')
          and (is_escaped(value, stops)
            or is_path(value, stops) and text[space + 1..].starts_with("HTTP/"))
      }
  }
}

// True if `text` begins with a space and a missing field.
pub spec fn begins_with_lone_dash(text: [u8], stops: Stops) -> Bool {
  text.starts_with(" -") and (text.size == 2 or stops.has(text[2]))
}

// Whatever a list holds, what's written for it is one that's read to its end and no further.
pub proof fn written_list_is_a_list(value: [u8], stops: Stops) {
  require stops.hides_last_comma
  claim is_list(escaped(value, stops), stops)

  escapes.written_value_is_escaped(value, stops)
}

// `rest` is the line from the protocol on.
pub proof fn request_has_whole_path(path: [u8], query: [u8], rest: [u8], stops: Stops) {
  require stops.separator == ' ', stops.at_blank, is_last_word(rest)
  require is_escaped(path, stops) or is_path(path, stops) and rest.starts_with("HTTP/")
  require is_escaped(query, request_stops), query.size == 0 or stops.at_query and query[0] == '?'

  spec text = path + query + " ".bytes + rest
  claim is_whole(text, path.size, stops, :path)

  escapes.fewer_stops(path, stops, request_stops)
  escapes.escaped_fields_join(path, query, request_stops)
}

// Returns the size of the value that `text` begins with.
pub fn value_size(text: [u8], stops: Stops, spacing: Spacing) -> Size {
  claim result <= text.size

  // A value ends just where its writer ended it, however many words it has and whatever follows.
  claim every size in 0..=text.size {
    if is_whole(text, size, stops, spacing) { result == size }
  }

  match spacing {
    :unspaced => field_size(text, stops)
    :name => name_size(text, stops)
    :list => list_size(text, stops)
    :path => path_size(text, stops)
  }
}

// If the words don't make a name, the value is just the first of them.
fn name_size(text: [u8], stops: Stops) -> Size {
  first_size = field_size(text, stops)
  var start = 0, end = first_size
  while is_word(text[start..end]) and text.get(end) == ' ' {
    invariant 0 <= start <= end <= text.size and end == start + field_size(text[start..], stops)
    invariant every size in 0..=text.size {
      if is_whole(text, size, stops, :name) and text[size..].starts_with(" [") {
        start <= size and (is_name(text[start..size], stops) or start == 0 and end == size)
      }
    }

    invariant if begins_with_lone_dash(text[first_size..], stops) {
      start == 0 or text[start..end] == "-".bytes
    }

    prove if begins_with_lone_dash(text[end..], stops) { is_escaped(text[end + 1..][..1], stops) }
    if text.get(end + 1) == '[' { return end }
    start = end + 1
    end = start + field_size(text[start..], stops)
  }

  first_size
}

// A lone dash is a missing field, and so no part of a name.
fn is_word(text: [u8]) -> Bool { not text.is_empty() and text != "-" }

fn list_size(text: [u8], stops: Stops) -> Size {
  spec var start = 0
  var end = field_size(text, stops)
  while text[..end].ends_with(",") and text.get(end) == ' ' {
    invariant 0 <= start <= end <= text.size and end == start + field_size(text[start..], stops)
    invariant start == 0 or text[start - 1] == ' '
    invariant every size in 0..=text.size {
      if is_whole(text, size, stops, :list) {
        start <= size and is_list(text[start..size], stops)
          or start == 0 and end == size == text.size
      }
    }

    spec start = end + 1
    end += 1 + field_size(text[end + 1..], stops)
  }

  end
}

fn path_size(text: [u8], stops: Stops) -> Size {
  claim result <= text.size
  claim every size in 0..=text.size {
    if is_whole(text, size, stops, :path) { result == size }
  }

  prove every size in 0..=text.size {
    if stops.at_blank and is_escaped(text[..size], stops) {
      is_escaped(text[..size], with_spaces(stops))
    }
  } by {
    if stops.at_blank { escapes.fewer_stops(text[..size], stops, with_spaces(stops)) }
  }

  space = space_before_protocol(text) else return field_size(text, stops)
  field_size(text[..space], with_spaces(stops))
}

// `text` begins where a request's path would. Returns none unless that may have raw spaces.
pub fn space_before_protocol(text: [u8]) -> Size? {
  if not text.starts_with("/") { return none }
  space = try last_space(text)
  if text[space + 1..].starts_with("HTTP/") { space } else { none }
}

// Finds the last raw space before the end of a request.
fn last_space(text: [u8]) -> Size? {
  claim if result is some(space) { space < text.size }
  claim every space in 0..text.size {
    if is_last_space(text, space) { result == space }
  }

  var found: Size? = none, at = 0
  while at < text.size and not request_stops.has(text[at]) {
    invariant every space in 0..text.size {
      if is_last_space(text, space) {
        if at <= space {
          is_escaped(text[at..space], request_stops)
        } else {
          found == space and is_last_word(text[at..])
        }
      }
    }

    if text[at] == ' ' { found = at }
    at += if text[at] == '\\' and at + 1 < text.size { 2 } else { 1 }
  }

  found
}

// Counts the raw spaces that a value was read past.
pub fn count(value: [u8], stops: Stops) -> Int {
  var found = 0, at = field_size(value, stops)
  while at < value.size {
    found += 1
    at += 1 + field_size(value[at + 1..], stops)
  }

  found
}
