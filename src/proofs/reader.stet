// Why each value of a well-logged line is read to its end and no further.
part of reader

// True if `text` begins with this value, and goes on with what should end it.
spec fn begins_with(slot: Slot, text: [u8], value: [u8], quoting: Quoting) -> Bool {
  if not (text.starts_with(logged(slot, value, quoting)) and has_shape(value, slot.field.shape)) {
    return false
  }

  next = text.get(value.size)
  match slot.field.shape {
    :word | :text | :query => (value.size == 0 and slot.quotes_empty_value(quoting))
      or (is_whole(slot, text, value.size) and value.first() != '"')
    :number | :status => next is not some('0'..='9')
    :time(format) =>
      next is not some(byte) or not (byte.is_digit() or format.may_begin_with_dash_and(byte))
  }
}

spec fn is_whole(slot: Slot, text: [u8], size: Int) -> Bool {
  if slot.is_before_port { return addresses.is_whole(text, size, slot.stops) }
  spaces.is_whole(text, size, slot.stops, slot.spacing)
}

// The line from this field on.
spec fn rest_of(layout: Layout, values: [[u8]], index: Int, quoting: Quoting) -> [u8] {
  decreases values.size - index

  if not 0 <= index < min(values.size, layout.slots.size) { return [] }
  slot = layout.slots[index]
  logged(slot, values[index], quoting)
    + slot.after.bytes
    + rest_of(layout, values, index + 1, quoting)
}

proof fn line_splits(layout: Layout, values: [[u8]], index: Int, quoting: Quoting) {
  require 0 <= index <= values.size, values.size == layout.slots.size
  claim line_of(layout, values, quoting)
    == line_of(layout, values[..index], quoting) + rest_of(layout, values, index, quoting)
  decreases values.size - index

  if index < values.size { line_splits(layout, values, index + 1, quoting) }
}

proof fn value_is_delimited(layout: Layout, values: [[u8]], index: Int, quoting: Quoting) {
  require are_well_logged(layout, values), 0 <= index < values.size
  claim begins_with(
    layout.slots[index],
    rest_of(layout, values, index, quoting),
    values[index],
    quoting,
  )

  spec slot = layout.slots[index]
  spec value = values[index]
  if slot.field.shape is :word | :text | :query
      and (value.size > 0 or not slot.quotes_empty_value(quoting)) {
    if slot.spacing is :name { name_is_followed(layout, values, index, quoting) }
    if slot.spacing is :path { path_is_whole(layout, values, index, quoting) }
    if slot.is_before_port { address_is_whole(layout, values, index, quoting) }
  }
}

proof fn address_is_whole(layout: Layout, values: [[u8]], index: Int, quoting: Quoting) {
  require are_well_logged(layout, values), 0 <= index < values.size

  spec slot = layout.slots[index]
  spec value = values[index]

  require slot.is_before_port, logged(slot, value, quoting) == value

  spec text = rest_of(layout, values, index, quoting)
  claim addresses.is_whole(text, value.size, slot.stops)

  spec port = values[index + 1]
  spec port_slot = layout.slots[index + 1]
  spec later = port_slot.after.bytes + rest_of(layout, values, index + 2, quoting)
  prove text == value + ":".bytes + port + later
}

proof fn path_is_whole(layout: Layout, values: [[u8]], index: Int, quoting: Quoting) {
  require are_well_logged(layout, values), 0 <= index < values.size

  spec slot = layout.slots[index]
  spec path = values[index]

  require slot.field.shape is :word | :text | :query, slot.spacing is :path
  require not slot.is_before_port, logged(slot, path, quoting) == path

  spec text = rest_of(layout, values, index, quoting)
  claim spaces.is_whole(text, path.size, slot.stops, :path)

  prove layouts.has_clear_protocol(layout.slots, index)
  spec next = if slot.stops.at_query { index + 2 } else { index + 1 }
  spec query = if slot.stops.at_query { values[index + 1] } else { [] }
  spec rest = rest_of(layout, values, next, quoting)
  if slot.stops.at_query { query_is_escaped(layout, values, index + 1) }
  protocol_is_last_word(layout, values, next, quoting)
  spaces.request_has_whole_path(path, query, rest, slot.stops)
}

proof fn query_is_escaped(layout: Layout, values: [[u8]], index: Int) {
  require are_well_logged(layout, values), 0 <= index < values.size

  spec slot = layout.slots[index]
  spec query = values[index]

  require slot.is_attached, slot.spacing is :unspaced, slot.stops.at_blank

  claim escapes.is_escaped(query, spaces.request_stops), query.size == 0 or query[0] == '?'
  claim slot.field.shape is :query and slot.can_be_empty

  escapes.fewer_stops(query, slot.stops, spaces.request_stops)
}

proof fn protocol_is_last_word(layout: Layout, values: [[u8]], index: Int, quoting: Quoting) {
  require are_well_logged(layout, values), 0 <= index < values.size

  spec slot = layout.slots[index]
  spec protocol = values[index]

  require slot.field.shape is :word, slot.spacing is :unspaced, not slot.is_before_port
  require slot.stops.at_blank, slot.after.starts_with("\"")

  spec text = rest_of(layout, values, index, quoting)
  claim spaces.is_last_word(text), text.starts_with(protocol)

  escapes.fewer_stops(protocol, slot.stops, spaces.word_stops)
}

proof fn name_is_followed(layout: Layout, values: [[u8]], index: Int, quoting: Quoting) {
  require are_well_logged(layout, values), 0 <= index < values.size

  spec slot = layout.slots[index]

  require slot.field.shape is :word | :text | :query, slot.spacing is :name

  spec following = slot.after.bytes + rest_of(layout, values, index + 1, quoting)
  claim following.starts_with(" [")
    or (slot.after == " "
      and values.get(index + 1) == "-".bytes
      and spaces.begins_with_lone_dash(following, slot.stops))

  if not slot.after.starts_with(" [") and layout.slots[index + 1].field.shape is :time(format) {
    prove every stamp: Stamp { format.spelled(stamp).get(0) == '[' } by {
      format.spelling_is_clear(stamp)
    }
  }
}

proof fn dash_is_no_time(slot: Slot, text: [u8], quoting: Quoting) {
  claim if slot.field.shape is :time(format) and begins_with(slot, text, "-", quoting) {
    every stamp: Stamp { not text.starts_with(format.spelled(stamp)) }
  }

  if slot.field.shape is :time(format) and begins_with(slot, text, "-", quoting) {
    prove every stamp: Stamp { not text.starts_with(format.spelled(stamp)) } by {
      format.spelling_is_clear(stamp)
    }
  }
}

proof fn line_begins_with_lead(layout: Layout, quoting: Quoting) {
  claim every values: [[u8]] {
    if are_well_logged(layout, values) { line_of(layout, values, quoting).starts_with(layout.lead) }
  } by {
    line_splits(layout, values, 0, quoting)
  }
}

proof fn next_value_is_delimited(
  layout: Layout,
  line: [u8],
  index: Int,
  at: Int,
  quoting: Quoting,
) {
  require 0 <= index < layout.slots.size

  spec slot = layout.slots[index]
  claim every values: [[u8]] {
    if are_well_logged(layout, values)
        and line == line_of(layout, values, quoting)
        and at == line_of(layout, values[..index], quoting).size {
      at + logged(slot, values[index], quoting).size <= line.size
        and begins_with(slot, line[at..], values[index], quoting)
        and line[at + logged(slot, values[index], quoting).size..].starts_with(slot.after)
    }
  } by {
    line_splits(layout, values, index, quoting)
    value_is_delimited(layout, values, index, quoting)
  }
}

// A line that can't have quotes for an empty user is the same however it's quoted.
proof fn quoting_changes_nothing(layout: Layout, values: [[u8]], quoting: Quoting) {
  spec line = line_of(layout, values, quoting)
  claim line == line_of(layout, values, :neither)
    or (line.contains(`""`.bytes)
      and any slot in layout.slots { slot.can_be_empty and slot.quotes_empty_value(:both) })

  if 0 < values.size <= layout.slots.size {
    quoting_changes_nothing(layout, values[..values.size - 1], quoting)
  }
}

proof fn line_shows_its_quoting(layout: Layout, line: [u8]) {
  claim every quoting: Quoting {
    every values: [[u8]] {
      if line == line_of(layout, values, quoting) and line != line_of(layout, values, :neither) {
        line.contains(`""`.bytes)
          and any slot in layout.slots { slot.can_be_empty and slot.quotes_empty_value(:both) }
      }
    }
  } by {
    quoting_changes_nothing(layout, values, quoting)
  }
}
