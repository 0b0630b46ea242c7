// Works out a field that a layout lacks from the values that it did log.
import ./addresses
import ./escapes
import ./fields { Field }
import ./layouts { Layout }

// How to work out one field. Each `at` is a source's place in the old layout.
pub type Rule =
  | client(at: Size)   // %h from %a
  | address(at: Size)  // %a from %h

// How many values were worked out, and how many that had a rule came out missing.
pub data Tally { worked_out: Int = 0, missing: Int = 0 }

pub fn Tally.add(edit self, other: Tally) {
  @worked_out += other.worked_out
  @missing += other.missing
}

// Returns none if the layout can't give this field, or logs it itself.
pub fn rule_for(layout: Layout, field: Field) -> Rule? {
  if layout.find(field) is not none { return none }

  match field.key {
    "h" => :client(try place(layout, "a"))
    "a" => :address(try place(layout, "h"))
    else => none
  }
}

fn place(layout: Layout, key: Str) -> Size? {
  layout.slots.find_where(slot => slot.field.key == key)
}

// `values` are what the old layout read. The result isn't escaped, and is none if it's missing.
pub fn Rule.apply(self, values: [[u8]]) -> List<u8>? {
  match self {
    :client(at) => text_of(values[at])
    :address(at) => {
      host = try text_of(values[at])
      if addresses.is_valid(host) { host } else { none }
    }
  }
}

fn text_of(value: [u8]) -> List<u8>? {
  text = escapes.unescape(value)
  if text == "-" { none } else { text }
}
