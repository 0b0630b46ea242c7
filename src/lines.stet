// What a line in a layout is. The reader's and the writer's claims are both stated in these terms,
// and none of this is built.
import ./addresses { is_ipv6 }
import ./escapes { is_escaped }
import ./fields { Shape }
import ./layouts { Layout, Quoting, Slot }
import ./spaces { is_list, is_name, is_path }
import ./stamps { Stamp }

// A value as it stands in a line.
pub spec fn logged(slot: Slot, value: [u8], quoting: Quoting) -> [u8] {
  if value.size == 0 and slot.quotes_empty_value(quoting) { `""`.bytes } else { value }
}

// The line that has these values, as far as they go.
pub spec fn line_of(layout: Layout, values: [[u8]], quoting: Quoting) -> [u8] {
  if values.size == 0 or values.size > layout.slots.size { return layout.lead.bytes }
  last = values.size - 1
  slot = layout.slots[last]
  line_of(layout, values[..last], quoting) + logged(slot, values[last], quoting) + slot.after.bytes
}

pub spec fn has_shape(value: [u8], shape: Shape) -> Bool {
  value == "-".bytes or match shape {
    :word | :text => true
    :query => value.size == 0 or value[0] == '?'
    :number => value.size > 0 and every byte in value { byte.is_digit() }
    :status => value.size == 3 and every byte in value { byte.is_digit() }
    :time(format) => any stamp: Stamp { value == format.spelled(stamp) }
  }
}

pub spec fn have_shapes(layout: Layout, values: [[u8]]) -> Bool {
  values.size == layout.slots.size
    and every index in 0..values.size { has_shape(values[index], layout.slots[index].field.shape) }
}

// True if a server could have logged these values: each has its field's shape, and each text is
// escaped, apart from the raw spaces of a name, a list or a path, and the colons of an address.
pub spec fn are_well_logged(layout: Layout, values: [[u8]]) -> Bool {
  have_shapes(layout, values) and every index in 0..values.size {
    is_well_escaped(layout.slots[index], values[index], values[index + 1..])
  }
}

// `later` has the values that follow this one.
pub spec fn is_well_escaped(slot: Slot, value: [u8], later: [[u8]]) -> Bool {
  if slot.field.shape is not :word | :text | :query { return true }
  if slot.is_attached and value == "-".bytes { return false }  // It would be a part of the path.
  if slot.is_before_port and is_ipv6(value) { return true }
  is_one_piece = is_escaped(value, slot.stops)
  match slot.spacing {
    :unspaced => is_one_piece
    // Its [ may be a time's own, which a missing time doesn't have.
    :name => is_one_piece
      or (is_name(value, slot.stops) and (slot.after != " " or later.get(0) != "-".bytes))
    :list => is_list(value, slot.stops) or (is_one_piece and not slot.stops.hides_last_comma)
    :path => is_one_piece
      or (is_path(value, slot.stops)
        and later.get(if slot.stops.at_query { 1 } else { 0 }) is some(protocol)
        and protocol.starts_with("HTTP/"))
  }
}
