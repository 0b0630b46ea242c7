// Rewrites a line's values from one layout into another.
part proofs/translation

import ./addresses { is_ipv6 }
import ./counts { Counts }
import ./derivation { Rule, Value }
import ./escapes { escaped, is_one_line, unescaped }
import ./fields { Field }
import ./instants { in_zone }
import ./layouts { Layout, Slot }
import ./lines { are_well_logged, has_shape, have_shapes, is_well_escaped, line_of, logged }
import ./options { Options }
import ./reader
import ./spaces
import ./stamps { Format, Stamp, Zone }

const missing: [u8] = "-"

// `sources` says where each of the target's fields is in the old layout, if it's there at all, and
// `rules` says how to work out those that aren't.
pub type Translation {
  pub readonly source: Layout,
  pub readonly target: Layout,
  pub readonly options: Options,
  sources: List<Size?>,
  rules: List<Rule?>,
}
  claim @sources.size == @target.slots.size
  claim every index in 0..@sources.size {
    @sources[index] == old_place(@source, @target.slots[index])
  }
  claim @rules.size == @target.slots.size
  claim every index in 0..@rules.size {
    @rules[index] == rule_of(@source, @target.slots[index], @options)
  }

pub fn Translation.new(
  source: Layout,
  target: Layout,
  options: Options = Options {},
) -> Translation {
  claim identical(result.source, source) and identical(result.target, target)
  claim result.options == options

  Translation {
    source,
    target,
    options,
    sources: target.slots.map(slot => source.find(slot.field.key)),
    rules: target.slots.map(slot => if options.derives {
      derivation.rule_for(source, slot.field)
    } else {
      none
    }),
  }
}

// Returns the target's fields that the old layout lacks: those that are worked out, and then those
// that are written as missing.
pub fn Translation.lacked_fields(self) -> (List<Field>, List<Field>) {
  var with_rule = List<Field>(), without_rule = List<Field>()
  for index, slot in @target.slots {
    if @rules[index] is not none {
      with_rule.push(slot.field)
    } else if @sources[index] is none {
      without_rule.push(slot.field)
    }
  }

  (with_rule, without_rule)
}

// Where the old layout has this slot's field. It checks `Layout.find`, and so mustn't call it.
spec fn old_place(source: Layout, slot: Slot) -> Int? {
  source.slots.find_where(old_slot => old_slot.field.key == slot.field.key)
}

// The values that a line has once it's in the target layout.
pub spec fn rewritten(source: Layout, values: [[u8]], target: Layout, options: Options) -> [[u8]] {
  target.slots.map(slot => rewritten_value(source, values, slot, options))
}

pub spec fn rewritten_value(source: Layout, values: [[u8]], slot: Slot, options: Options) -> [u8] {
  if old_place(source, slot) is some(at) and values.get(at) is some(value) and value != "-".bytes {
    converted(source.slots[at], value, slot, options.zone)
  } else if worked_out(source, values, slot, options) is some(value) {
    if slot.field.shape is :word | :text | :query { spelled(value, slot) } else { value }
  } else if slot.is_attached {
    []
  } else {
    "-".bytes
  }
}

pub spec fn rule_of(source: Layout, slot: Slot, options: Options) -> Rule? {
  if options.derives { derivation.rule_for(source, slot.field) } else { none }
}

pub spec fn worked_out(source: Layout, values: [[u8]], slot: Slot, options: Options) -> [u8]? {
  rule = try rule_of(source, slot, options)
  :time(format) = slot.field.shape else return rule.value(values)
  format.spelled(in_zone(try rule.time(values), options.zone))
}

pub spec fn converted(old_slot: Slot, value: [u8], slot: Slot, zone: Zone?) -> [u8] {
  match slot.field.shape {
    :word | :text | :query => spelled(unescaped(value), slot)
    :number | :status => value
    :time(format) => {
      :time(old_format) = old_slot.field.shape else return []
      stamp = old_format.time_in(value) else return []
      format.spelled(in_zone(stamp, zone))
    }
  }
}

// A text is escaped, unless it's an IPv6 address before a port.
pub spec fn spelled(text: [u8], slot: Slot) -> [u8] {
  if slot.is_before_port and is_ipv6(text) { text } else { escaped(text, slot.stops) }
}

// The time that a line has for this slot before it's moved, whether it's logged or worked out.
spec fn time_for(source: Layout, values: [[u8]], slot: Slot, options: Options) -> Stamp? {
  if slot.field.shape is not :time(_) { return none }
  at = old_place(source, slot) else return (try rule_of(source, slot, options)).time(values)
  :time(format) = source.slots[at].field.shape else return none
  value = try values.get(at)
  if value == "-".bytes { none } else { format.time_in(value) }
}

// True if there's a time, and it's written outside the zone that was asked for.
spec fn is_left_behind(time: Stamp?, zone: Zone?) -> Bool {
  time is some(stamp) and zone is some(wanted) and in_zone(stamp, zone).zone != wanted
}

// A field that both layouts have keeps its value, wherever it moves to and however it's spelled.
// That's so with or without --derive. A time is only changed by moving it to the zone.
pub proof fn field_keeps_its_value(
  source: Layout,
  values: [[u8]],
  target: Layout,
  options: Options,
  from: Size,
  to: Size,
) {
  require have_shapes(source, values), from < source.slots.size, to < target.slots.size

  spec old_field = source.slots[from].field
  spec new_field = target.slots[to].field
  spec value = values[from]
  spec new_value = rewritten(source, values, target, options)[to]

  require old_field.key == new_field.key

  claim if value == "-".bytes {
    new_value == if target.slots[to].is_attached { [] } else { value }
  } else {
    match new_field.shape {
      :word | :text | :query => unescaped(new_value) == unescaped(value)
      :number | :status => new_value == value
      :time(format) => old_field.shape is :time(old_format) and every stamp: Stamp {
        if value == old_format.spelled(stamp) {
          new_value == format.spelled(in_zone(old_format.kept(stamp), options.zone))
        }
      }
    }
  }

  spelled_text_reads_back(unescaped(value), target.slots[to])
}

// --zone changes no field that isn't a time, and a missing time stays missing.
pub proof fn zone_changes_only_times(source: Layout, values: [[u8]], slot: Slot, options: Options) {
  require have_shapes(source, values), every value in values { value.size <= 1 << 48 }

  spec plain = rewritten_value(source, values, slot, Options { ..options, zone: none })
  claim if slot.field.shape is not :time(_) or plain == "-".bytes {
    rewritten_value(source, values, slot, options) == plain
  }

  if slot.field.shape is :time(format) {
    prove every stamp: Stamp { format.spelled(stamp).size >= 2 } by {
      format.spelling_is_clear(stamp)  // So only a missing time is a dash.
    }
  }
}

// A value that's worked out reaches its own field unchanged.
pub proof fn worked_out_value_is_kept(
  source: Layout,
  values: [[u8]],
  target: Layout,
  options: Options,
  to: Size,
) {
  require to < target.slots.size

  spec slot = target.slots[to]
  spec new_value = rewritten(source, values, target, options)[to]
  claim if worked_out(source, values, slot, options) is some(value) {
    value
      == if slot.field.shape is :word | :text | :query { unescaped(new_value) } else { new_value }
  }

  if worked_out(source, values, slot, options) is some(value) {
    spelled_text_reads_back(value, slot)
  }
}

// Adds the line to `out`, without a line ending, and returns its counts. `values` are what the old
// layout read.
pub fn Translation.write(self, values: [[u8]], edit out: List<u8>) -> Counts {
  require values.size == @source.slots.size
  proved require have_shapes(@source, values)
  spec new_values = rewritten(@source, values, @target, @options)
  claim out == old out + line_of(@target, new_values, :neither)

  // What's written is one line, and it reads back with the same values.
  claim is_one_line(out[old out.size..])
  claim reader.read_line(@target, out[old out.size..]) is :fits(found) and found == new_values

  // Every time that's left behind is counted, and no other.
  claim result.left_behind == @target.slots.count(
    slot => is_left_behind(time_for(@source, values, slot, @options), @options.zone)
  )

  proof rewritten_line_is_well_logged(@source, values, @target, @options)
  var counts = Counts { translated: 1 }
  out.extend(@target.lead)
  for index, slot in @target.slots {
    invariant out == old out + line_of(@target, new_values[..index], :neither)
    invariant counts.left_behind == @target.slots[..index].count(
      done => is_left_behind(time_for(@source, values, done, @options), @options.zone)
    )

    @write_field(index, values, edit out, edit counts)
    out.extend(slot.after)
  }

  proof values_are_shorter_than_line(@target, new_values)
  counts
}

fn Translation.write_field(
  self,
  index: Size,
  values: [[u8]],
  edit out: List<u8>,
  edit counts: Counts,
) {
  require index < @target.slots.size, values.size == @source.slots.size
  proved require have_shapes(@source, values)
  spec wanted = @target.slots[index]
  claim out
    == old out + logged(wanted, rewritten_value(@source, values, wanted, @options), :neither)

  // A field that the old layout lacked is written as missing, unless it's worked out.
  claim if @source.slots.all(old_slot => old_slot.field.key != wanted.field.key)
      and (not @options.derives or worked_out(@source, values, wanted, @options) is none) {
    out == if wanted.is_attached { old out } else { old out + "-".bytes }
  }

  spec is_behind = is_left_behind(time_for(@source, values, wanted, @options), @options.zone)
  claim counts.left_behind == old counts.left_behind + if is_behind { 1 } else { 0 }

  slot = @target.slots[index]
  zone = @options.zone
  if @sources[index] is some(old_index) and values[old_index] != missing {
    write_value(@source.slots[old_index], values[old_index], slot, zone, edit out, edit counts)
  } else if @rules[index] is some(rule) {
    write_worked_out(rule.apply(values), slot, zone, edit out, edit counts)
  } else {
    write_missing(slot, edit out)
  }
}

fn write_worked_out(
  found: Value?,
  slot: Slot,
  zone: Zone?,
  edit out: List<u8>,
  edit counts: Counts,
) {
  value = found else {
    counts.not_worked_out += 1
    return write_missing(slot, edit out)
  }

  counts.worked_out += 1
  match (value, slot.field.shape) {
    (:bytes(text), :word | :text | :query) => write_plain_text(text, slot, edit out)
    (:bytes(number), :number | :status) => out.extend(number)
    (:time(stamp), :time(format)) => write_time(stamp, format, zone, edit out, edit counts)
    else => panic("a rule suits its field")
  }
}

fn write_missing(slot: Slot, edit out: List<u8>) {
  // An attached dash would become a part of the path.
  if not slot.is_attached { out.extend(missing) }
}

fn write_value(
  old_slot: Slot,
  value: [u8],
  slot: Slot,
  zone: Zone?,
  edit out: List<u8>,
  edit counts: Counts,
) {
  proved require has_shape(value, old_slot.field.shape), old_slot.field.key == slot.field.key
  claim out == old out + logged(slot, converted(old_slot, value, slot, zone), :neither)

  spec is_behind =
    old_slot.field.shape is :time(format) and is_left_behind(format.time_in(value), zone)
  claim counts.left_behind == old counts.left_behind + if is_behind { 1 } else { 0 }

  match slot.field.shape {
    :word | :text | :query => unescape_and_write_text(value, slot, edit out)
    :number | :status => out.extend(value)
    :time(format) => {
      :time(old_format) = old_slot.field.shape else panic("a time's key is only given to times")
      (stamp, _) = old_format.read(value) else panic("the old layout has read this time")
      write_time(stamp, format, zone, edit out, edit counts)
    }
  }
}

fn write_time(stamp: Stamp, format: Format, zone: Zone?, edit out: List<u8>, edit counts: Counts) {
  written = in_zone(stamp, zone)
  if written.zone != stamp.zone { counts.moved += 1 }
  if zone is some(wanted) and written.zone != wanted { counts.left_behind += 1 }
  format.write(written, edit out)
}

// The value is escaped afresh, since what ends it here may not be what ended it there.
fn unescape_and_write_text(value: [u8], slot: Slot, edit out: List<u8>) {
  claim out == old out + logged(slot, spelled(unescaped(value), slot), :neither)

  if value.has('\\') {
    write_plain_text(escapes.unescape(value), slot, edit out)
  } else {
    proof escapes.plain_field_is_its_value(value)
    write_plain_text(value, slot, edit out)
  }
}

// `text` has no escapes, so a backslash in it stands for itself.
fn write_plain_text(text: [u8], slot: Slot, edit out: List<u8>) {
  claim out == old out + logged(slot, spelled(text, slot), :neither)

  if text.is_empty() and not slot.can_be_empty {
    out.extend(`""`)
  } else if slot.is_before_port and addresses.is_valid_ipv6(text) {
    out.extend(text)
  } else {
    escapes.add_escaped(edit out, text, slot.stops)
  }
}
