// Finds the names that may have taken a part of an earlier field. A raw space in an unquoted text
// moves each field after it along by one, and a name of several words takes up what's left over.
import ./escapes { Stops, field_size }
import ./layouts { Layout, Slot }

// Counts the doubtful names among a line's values.
pub fn count(layout: Layout, values: [[u8]]) -> Int {
  var found = 0
  for index, slot in layout.slots {
    if slot.field.is_user()
        and has_raw_space(slot, values[index])
        and may_shift(layout.slots[..index]) {
      found += 1
    }
  }

  found
}

// A space isn't raw if it's in quotes and wouldn't end its field.
fn has_raw_space(slot: Slot, value: [u8]) -> Bool {
  (slot.stops.at_blank or not slot.is_quoted)
    and field_size(value, Stops { separator: ' ' }) < value.size
}

// `earlier` has the fields before a name. A shift would bring the dash of a %l into the name, and a
// name of several words can't have one.
fn may_shift(earlier: [Slot]) -> Bool {
  earlier.last()?.field.family() != :ident and earlier.any(slot => is_open_text(slot))
}

fn is_open_text(slot: Slot) -> Bool {
  slot.field.shape is :text
    and not slot.field.is_user()
    and slot.stops.at_blank
    and not slot.is_quoted
}
