// Rewrites a line's values from one layout into another.
import ./escapes
import ./layouts { Layout, Slot }

const missing: [u8] = "-"

// `sources` says where each of the target's fields is in the old layout, if it's there at all.
pub type Translation { source: Layout, target: Layout, sources: List<Int?> }
  claim @sources.size == @target.slots.size
  claim every index in 0..@sources.size {
    @sources[index]
      == @source.slots.find_where(slot => slot.field.key == @target.slots[index].field.key)
  }

pub fn Translation.new(source: Layout, target: Layout) -> Translation {
  claim identical(result.source, source) and identical(result.target, target)

  Translation { source, target, sources: target.slots.map(slot => source.find(slot.field)) }
}

// Adds the line to `out`, without a line ending. `values` are what the old layout read.
pub fn Translation.write(self, values: [[u8]], edit out: List<u8>) {
  require values.size == @source.slots.size
  claim out.starts_with(old out)

  out.extend(@target.lead)
  for index, slot in @target.slots {
    @write_field(index, values, edit out)
    out.extend(slot.after)
  }
}

fn Translation.write_field(self, index: Size, values: [[u8]], edit out: List<u8>) {
  require index < @target.slots.size, values.size == @source.slots.size
  spec wanted = @target.slots[index]
  claim out.starts_with(old out)

  // A field that the old layout lacked is written as missing.
  claim if @source.slots.all(old_slot => old_slot.field.key != wanted.field.key) {
    out == if wanted.is_attached { old out } else { old out + "-".bytes }
  }

  // One that it had gets that field's value, and no other's.
  claim if @source.slots.find_where(old_slot => old_slot.field.key == wanted.field.key)
      is some(at) {
    spec value = values[at]
    if value != "-".bytes and value.size > 0 {
      match wanted.field.shape {
        :word | :text | :query =>
          out == old out + escapes.escaped(escapes.unescaped(value), wanted.stops)
        :number | :status => out == old out + value
        :time(_) => true
      }
    }
  }

  slot = @target.slots[index]
  if @sources[index] is some(old_index) and values[old_index] != missing {
    write_value(@source.slots[old_index], values[old_index], slot, edit out)
  } else if not slot.is_attached {  // An attached dash would become a part of the path.
    out.extend(missing)
  }
}

fn write_value(old_slot: Slot, value: [u8], slot: Slot, edit out: List<u8>) {
  match slot.field.shape {
    :word | :text | :query => write_text(value, slot, edit out)
    :number | :status => out.extend(value)
    :time(format) => {
      :time(old_format) = old_slot.field.shape else panic("a time's key is only given to times")
      (stamp, _) = old_format.read(value) else panic("the old layout has read this time")
      format.write(stamp, edit out)
    }
  }
}

// The value is escaped afresh, since what ends it here may not be what ended it there.
fn write_text(value: [u8], slot: Slot, edit out: List<u8>) {
  if value.is_empty() and not slot.can_be_empty {
    out.extend(`""`)
  } else if value.has('\\') {
    escapes.add_escaped(edit out, escapes.unescape(value), slot.stops)
  } else {
    proof escapes.plain_field_is_its_value(value)
    escapes.add_escaped(edit out, value, slot.stops)
  }
}
