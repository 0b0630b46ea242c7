// Tries a line against every declared layout.
import ./layouts { Layout }
import ./reader { Reading }
import ./scores { Fit }

const byte_order_mark: [u8] = [0xef, 0xbb, 0xbf]

// `line` is as it stands in the log, less its line feed.
pub fn read_all(declared: [Layout], line: [u8]) -> List<Reading> {
  from line

  unmarked = line.strip_prefix(byte_order_mark) else line
  content = unmarked.strip_suffix("\r") else unmarked
  declared.map(layout => reader.read_line(layout, content))
}

// Says how the line fits each layout, compared with the layout that it fits best.
pub fn weigh(declared: [Layout], readings: [Reading]) -> List<Fit> {
  if readings.count(reading => reading is :fits(_)) <= 1 {
    return readings.map(reading => if reading is :fits(_) { Fit.usual } else { Fit.no })
  }

  all_votes = List.filled_by(declared.size, index => votes(declared[index], readings[index]))
  most = all_votes.filter_map(count => count).max()
  all_votes.map(count => if count is none {
    Fit.no
  } else if count == most {
    Fit.usual
  } else {
    Fit.odd
  })
}

fn votes(layout: Layout, reading: Reading) -> Int? {
  :fits(values) = reading else return none
  var total = 0
  for index, slot in layout.slots { total += slot.look.vote(values[index]) }
  total
}

// Explains a line that fits no layout by the one that read the most of it.
pub fn explain_reject(declared: [Layout], readings: [Reading]) -> Text {
  var explanation = "", furthest = -1
  for index, reading in readings {
    if reading is :stuck(at, expected) and at > furthest {
      layout = declared[index]
      explanation = "{layout.name} expects {reader.describe(layout, expected)} at byte {at + 1}"
      furthest = at
    }
  }

  explanation
}
