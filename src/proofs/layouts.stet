// Why each slot of a compiled layout ends clearly.
part of layouts

// What the proof needs to know of the slot that was made for a field.
spec fn Pieces.describes(self, index: Int, slot: Slot) -> Bool {
  if not 0 <= index < @fields.size { return false }
  slot.field == @fields[index]
    and slot.after == @literals[index + 1]
    and slot.is_attached == @is_attached(index)
    and slot.is_before_port == @is_before_port(index)
    and @is_separator(index, slot.stops.separator)
    and slot.stops.at_query == @is_attached(index + 1)
    and (slot.stops.separator != ' ' or slot.stops.at_blank)
    and (slot.field.shape is not :query or slot.can_be_empty)
    and (slot.field.shape is not :word or slot.stops.at_blank)
    and (slot.field.shape is :text or slot.spacing is :unspaced)
    and match slot.spacing {
      :unspaced => true
      :name => @is_before_bracket(index)
      :path => @is_path_before_protocol(index)
      :list => slot.stops.at_blank
        and (slot.stops.hides_last_comma or (index == @fields.size - 1 and slot.after.is_empty()))
    }
}

spec fn Pieces.is_separator(self, index: Int, separator: u8) -> Bool {
  if not 0 <= index < @fields.size { return false }
  last = if @is_attached(index + 1) { index + 1 } else { index }
  next = @literals[last + 1].get(0) else return last == @fields.size - 1 and separator != '?'
  match @fields[last].shape {
    :word | :text => separator == next
    :query => separator == next and next != '?'
    :number | :status => not next.is_digit()
    :time(format) => not next.is_digit() and not format.may_begin_with_dash_and(next)
  }
}

proof fn Pieces.protocol_is_clear(self, slots: [Slot], index: Int) {
  require slots.size == @fields.size, 0 <= index < slots.size
  require every at in 0..slots.size { @describes(at, slots[at]) }
  claim if slots[index].spacing is :path { has_clear_protocol(slots, index) }
}
