// Reads one line against one layout, from left to right.
part proofs/reader

import ./addresses
import ./escapes
import ./layouts { Layout, Quoting, Slot }
import ./lines { are_well_logged, has_shape, have_shapes, is_well_escaped, line_of, logged }
import ./spaces
import ./stamps { Stamp }

// What a line should have had at the place where it stopped fitting. Each number is a slot's.
pub type Expected = lead | field(Size) | after(Size) | end

// A line that fits has a value for each slot, still escaped as it was logged.
pub type Reading = fits(List<[u8]>) | stuck(at: Size, expected: Expected)

const digits = ascii_set("0123456789")

// An empty user may be two quotes or nothing. Where more quotes follow it, only the whole line
// shows which, so each way is tried. The way that this program writes comes first, so that it reads
// back.
pub fn read_line(layout: Layout, line: [u8]) -> Reading {
  from line

  // A line that fits is its layout's literal text and these values, and nothing else.
  claim if result is :fits(values) {
    have_shapes(layout, values)
      and any quoting: Quoting { line == line_of(layout, values, quoting) }
  }

  // No field is ever shifted: a well-logged line gives back just the values that were logged.
  claim every wanted: [[u8]] {
    if are_well_logged(layout, wanted) and line == line_of(layout, wanted, :neither) {
      result is :fits(values) and values == wanted
    }
  }

  // So does one with quotes for an empty user, unless it's also a line that's quoted another way.
  claim every quoting: Quoting {
    every wanted: [[u8]] {
      if are_well_logged(layout, wanted) and line == line_of(layout, wanted, quoting) {
        result is :fits(values)
          and (values == wanted
            or any other: Quoting { other != quoting and line == line_of(layout, values, other) })
      }
    }
  }

  proof line_shows_its_quoting(layout, line)
  var reading = read_quoted(layout, line, :neither)
  if reading is :fits(_) or not may_have_quoted_user(layout, line) { return reading }
  for quoting in [Quoting.both, :last_user, :original_user] {
    reading = further(reading, read_quoted(layout, line, quoting))
    if reading is :fits(_) { break }
  }

  reading
}

fn may_have_quoted_user(layout: Layout, line: [u8]) -> Bool {
  layout.slots.any(slot => slot.can_be_empty and slot.quotes_empty_value(:both))
    and line.contains(`""`)
}

// Returns the reading that got further, or else the first.
fn further(take first: Reading, take second: Reading) -> Reading {
  :stuck(first_at, _) = first else return first
  if second is :stuck(at, _) and at <= first_at { first } else { second }
}

fn read_quoted(layout: Layout, line: [u8], quoting: Quoting) -> Reading {
  from line

  claim if result is :fits(values) {
    have_shapes(layout, values) and line == line_of(layout, values, quoting)
  }

  claim every wanted: [[u8]] {
    if are_well_logged(layout, wanted) and line == line_of(layout, wanted, quoting) {
      result is :fits(values) and values == wanted
    }
  }

  proof line_begins_with_lead(layout, quoting)
  if not line.starts_with(layout.lead) { return :stuck(0, :lead) }

  var values = List<[u8]>(), at = layout.lead.size
  values.reserve(layout.slots.size)
  for index, slot in layout.slots {
    invariant values.size == index
      and 0 <= at <= line.size
      and line[..at] == line_of(layout, values, quoting)

    invariant every wanted: [[u8]] {
      if are_well_logged(layout, wanted) and line == line_of(layout, wanted, quoting) {
        values == wanted[..index]
      }
    }

    proof next_value_is_delimited(layout, line, index, at, quoting)
    (value, size) = read_value(slot, line[at..], quoting) else return :stuck(at, :field(index))
    values.push(value)
    at += size
    if not line[at..].starts_with(slot.after) { return :stuck(at, :after(index)) }
    at += slot.after.size
  }

  if at == line.size { :fits(values) } else { :stuck(at, :end) }
}

// Returns the value that `text` begins with, and how many bytes it takes.
fn read_value(slot: Slot, text: [u8], quoting: Quoting) -> ([u8], Size)? {
  from text
  proved require slot.can_be_empty or slot.field.shape is not :query
  claim if result is some((value, size)) {
    size <= text.size
      and text[..size] == logged(slot, value, quoting)
      and has_shape(value, slot.field.shape)
  }

  claim every wanted: [u8] {
    if begins_with(slot, text, wanted, quoting) { result is some((value, _)) and value == wanted }
  }

  proof dash_is_no_time(slot, text, quoting)
  size = match slot.field.shape {
    :word | :text | :query => return read_text(slot, text, quoting)
    :number => text.skip(0, digits)
    :status => if text.skip(0, digits) == 3 { 3 } else { 0 }
    :time(format) => format.read(text).map(found => found.1) else 0
  }

  if size > 0 { return (text[..size], size) }
  if text.starts_with("-") { (text[..1], 1) } else { none }  // Any field may be missing.
}

fn read_text(slot: Slot, text: [u8], quoting: Quoting) -> ([u8], Size)? {
  from text

  quotes_empty_value = slot.quotes_empty_value(quoting)
  if quotes_empty_value and text.starts_with(`""`) { return (text[..0], 2) }

  size = if slot.is_before_port {
    addresses.value_size(text, slot.stops)
  } else {
    spaces.value_size(text, slot.stops, slot.spacing)
  }

  value = text[..size]
  fits = if slot.field.shape is :query {
    value.is_empty() or value[0] == '?' or value == "-"
  } else {
    not (quotes_empty_value and value.is_empty())
  }

  if fits { (value, value.size) } else { none }
}

// Returns the first time among a line's values.
pub fn time_of(layout: Layout, values: [[u8]]) -> Stamp? {
  for index, slot in layout.slots {
    if slot.field.shape is :time(format) { return (try format.read(values[index])).0 }
  }

  none
}

// Says in a user's words what a line lacked.
pub fn describe(layout: Layout, expected: Expected) -> Text {
  match expected {
    :lead => quote(layout.lead)
    :field(index) => layout.slots[index].field.spelling.replace("\t", `\t`)
    :after(index) => quote(layout.slots[index].after)
    :end => "the end of the line"
  }
}

fn quote(literal: Str) -> Text { "'{literal.replace("\t", `\t`)}'" }
