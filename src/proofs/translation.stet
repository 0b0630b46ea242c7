// Why a rewritten line is one that a server could have logged in the target layout.
part of translation

proof fn rewritten_line_is_well_logged(
  source: Layout,
  values: [[u8]],
  target: Layout,
  options: Options,
) {
  require have_shapes(source, values), every value in values { value.size <= 1 << 48 }

  spec new_values = rewritten(source, values, target, options)
  claim are_well_logged(target, new_values), is_one_line(line_of(target, new_values, :neither))

  prove every index in 0..target.slots.size {
    is_writable(target.slots[index], new_values[index])
  } by {
    rewritten_value_is_writable(
      source,
      values,
      target.slots[index],
      target.slots.get(index + 1),
      options,
    )
  }

  line_is_one_line(target, new_values)
}

spec fn is_writable(slot: Slot, value: [u8]) -> Bool {
  has_shape(value, slot.field.shape)
    and is_one_line(value)
    and is_well_escaped(slot, value, ["-".bytes])  // It needs nothing of the values after it.
}

proof fn rewritten_value_is_writable(
  source: Layout,
  values: [[u8]],
  slot: Slot,
  next: Slot?,
  options: Options,
) {
  require have_shapes(source, values),
    every value in values { value.size <= 1 << 48 },
    slot.ends_clearly(next)
  claim is_writable(slot, rewritten_value(source, values, slot, options))

  if old_place(source, slot) is some(at) and values[at] != "-".bytes {
    spec old_slot = source.slots[at]
    match slot.field.shape {
      :word | :text | :query => text_is_writable(unescaped(values[at]), slot, next)
      :number | :status => {}
      :time(_) => time_is_writable(old_slot, values[at], slot, options.zone)
    }
  } else if rule_of(source, slot, options) is some(rule) {
    // A value that's worked out has the shape of a logged one, so the same reasons apply.
    derivation.value_has_its_shape(rule, source, values, slot.field)
    if slot.field.shape is :word | :text | :query and rule.value(values) is some(value) {
      text_is_writable(value, slot, next)  // It's escaped as a logged text is.
    } else if slot.field.shape is :time(format) and rule.time(values) is some(stamp) {
      format.spelling_is_clear(in_zone(stamp, options.zone))
    }
  }
}

proof fn text_is_writable(plain: [u8], slot: Slot, next: Slot?) {
  require slot.ends_clearly(next), slot.field.shape is :word | :text | :query
  require slot.field.shape is not :query or plain.size == 0 or plain[0] == '?'
  claim is_writable(slot, spelled(plain, slot))

  escapes.written_value_is_escaped(plain, slot.stops)
  if slot.field.shape is :query and plain.size > 0 {
    escapes.question_mark_is_kept(plain, slot.stops)
  }
}

proof fn time_is_writable(old_slot: Slot, value: [u8], slot: Slot, zone: Zone?) {
  require has_shape(value, old_slot.field.shape), value != "-".bytes, value.size <= 1 << 48
  require old_slot.field.shape is :time(_), slot.field.shape is :time(_)
  claim is_writable(slot, converted(old_slot, value, slot, zone))

  if old_slot.field.shape is :time(old_format) and slot.field.shape is :time(format) {
    if old_format.time_in(value) is some(stamp) { format.spelling_is_clear(in_zone(stamp, zone)) }
  }
}

proof fn line_is_one_line(layout: Layout, values: [[u8]]) {
  require every value in values { is_one_line(value) }
  claim is_one_line(line_of(layout, values, :neither))

  if values.size > 0 { line_is_one_line(layout, values[..values.size - 1]) }
}

proof fn values_are_shorter_than_line(layout: Layout, values: [[u8]]) {
  require values.size <= layout.slots.size
  claim every value in values { value.size <= line_of(layout, values, :neither).size }

  if values.size > 0 {
    values_are_shorter_than_line(layout, values[..values.size - 1])
  }
}

proof fn spelled_text_reads_back(text: [u8], slot: Slot) {
  claim unescaped(spelled(text, slot)) == text

  escapes.written_value_reads_back(text, slot.stops)
  if is_ipv6(text) { escapes.plain_field_is_its_value(text) }
}
