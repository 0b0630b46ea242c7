// Tries a line against every declared layout.
import ./escapes { is_one_line }
import ./fields { Shape }
import ./layouts { Layout, Quoting, Slot }
import ./lines { are_well_logged, line_of }
import ./looks
import ./reader { Reading }
import ./scores { Fit }
import ./spaces

const byte_order_mark: [u8] = [0xef, 0xbb, 0xbf]

// `line` is as it stands in the log, less its line feed.
pub fn read_all(declared: [Layout], line: [u8]) -> List<Reading> {
  from line
  claim result.size == declared.size

  // Nothing is dropped from a line that fits, but a byte-order mark and a carriage return.
  claim every index in 0..declared.size {
    if result[index] is :fits(values) {
      any quoting: Quoting {
        spec content = line_of(declared[index], values, quoting)
        line == content
          or line == content + ['\r']
          or line == byte_order_mark + content
          or line == byte_order_mark + content + ['\r']
      }
    }
  }

  // Every layout is tried, so a line that was well logged in any of them isn't rejected.
  claim every index in 0..declared.size {
    every quoting: Quoting {
      every wanted: [[u8]] {
        spec content = line_of(declared[index], wanted, quoting)
        if are_well_logged(declared[index], wanted)
            and is_one_line(content)
            and not line.starts_with(byte_order_mark)
            and (line == content or line == content + ['\r']) {
          result[index] is :fits(values) and (quoting is not :neither or values == wanted)
        }
      }
    }
  }

  unmarked = line.strip_prefix(byte_order_mark) else line
  content = unmarked.strip_suffix("\r") else unmarked
  declared.map(layout => reader.read_line(layout, content))
}

// Says how the line fits each layout, compared with the layout that it fits best.
pub fn weigh(declared: [Layout], readings: [Reading]) -> List<Fit> {
  require readings.size == declared.size
  claim result.size == readings.size
  claim every index in 0..readings.size {
    (result[index] is :no) == (readings[index] is not :fits(_))
  }

  if readings.count(reading => reading is :fits(_)) <= 1 {
    return readings.map(reading => if reading is :fits(_) { Fit.usual } else { Fit.no })
  }

  merits = List.filled_by(declared.size, index => merit_of(declared[index], readings[index]))
  best = merits.filter_map(merit => merit).max() else panic("several layouts fit")
  merits.map(merit => compare(merit, best))
}

// `votes` is how much the values look like their fields', and `strictness` is how much the layout
// demanded of the line.
data Merit { votes: Int, strictness: Int }

Merit is Ordered

fn merit_of(layout: Layout, reading: Reading) -> Merit? {
  :fits(values) = reading else return none
  var merit = Merit { votes: 0, strictness: layout.lead.size }
  for index, slot in layout.slots {
    value = values[index]
    raw_spaces = if slot.spacing is :unspaced { 0 } else { spaces.count(value, slot.stops) }
    merit.votes += vote(slot, value, has_raw_spaces: raw_spaces > 0)

    // A layout that ends the field at a raw space has it as literal text, and is no stricter.
    merit.strictness += slot.after.size + raw_spaces
    if value != "-" { merit.strictness += strictness(slot.field.shape) }
  }

  merit
}

// A list mustn't look more typical cut at its spaces than it does whole.
fn vote(slot: Slot, value: [u8], has_raw_spaces: Bool) -> Int {
  if slot.spacing is :list and has_raw_spaces { return looks.vote_on_list(value) }
  is_cut_list =
    slot.look is :address | :forwarded and value.ends_with(",") and slot.after.starts_with(" ")
  if is_cut_list { -1 } else { slot.look.vote(value) }
}

table strictness(shape: Shape) -> Int {
  :word or :text or :query => 0
  :number                  => 1
  :status or :time(_)      => 2
}

fn compare(merit: Merit?, best: Merit) -> Fit {
  found = merit else return :no
  if found == best { :usual } else if found.votes == best.votes { :loose } else { :odd }
}

// Explains a line that fits no layout by the one that read the most of it.
pub fn explain_reject(declared: [Layout], readings: [Reading]) -> Text {
  var explanation = "", furthest = -1
  for index, reading in readings {
    if reading is :stuck(at, expected) and at > furthest {
      layout = declared[index]
      explanation = "{layout.name} expects {reader.describe(layout, expected)} at byte {at + 1}"
      furthest = at
    }
  }

  explanation
}
