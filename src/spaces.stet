// Apache doesn't escape spaces. This reads them where they can be told from those between fields.
import ./escapes { Stops, field_size }

// Which raw spaces belong to a value that a space would otherwise end.
pub type Spacing =
  | unspaced
  | name  // those between its words, up to the first space that has a [ after it
  | list  // those that come straight after a comma

// Returns the size of the value that `text` begins with.
pub fn value_size(text: [u8], stops: Stops, spacing: Spacing) -> Size {
  claim result <= text.size

  match spacing {
    :unspaced => field_size(text, stops)
    :name => name_size(text, stops)
    :list => list_size(text, stops)
  }
}

// If the words don't make a name, the value is just the first of them.
fn name_size(text: [u8], stops: Stops) -> Size {
  first_size = field_size(text, stops)
  var start = 0, end = first_size
  while is_word(text[start..end]) and text.get(end) == ' ' {
    if text.get(end + 1) == '[' { return end }
    start = end + 1
    end = start + field_size(text[start..], stops)
  }

  first_size
}

// A lone dash is a missing field, and so no part of a name.
fn is_word(text: [u8]) -> Bool { not text.is_empty() and text != "-" }

fn list_size(text: [u8], stops: Stops) -> Size {
  var end = field_size(text, stops)
  while text[..end].ends_with(",") and text.get(end) == ' ' {
    end += 1 + field_size(text[end + 1..], stops)
  }

  end
}

// Counts the raw spaces that a value was read past.
pub fn count(value: [u8], stops: Stops) -> Int {
  var found = 0, at = field_size(value, stops)
  while at < value.size {
    found += 1
    at += 1 + field_size(value[at + 1..], stops)
  }

  found
}
