// Tries a line against every declared layout.
import ./layouts { Layout }
import ./reader { Reading }
import ./scores { Fit }

const byte_order_mark: [u8] = [0xef, 0xbb, 0xbf]

// `line` is as it stands in the log, less its line feed.
pub fn read_all(declared: [Layout], line: [u8]) -> List<Reading> {
  from line

  unmarked = line.strip_prefix(byte_order_mark) else line
  content = unmarked.strip_suffix("\r") else unmarked
  declared.map(layout => reader.read_line(layout, content))
}

pub fn weigh(readings: [Reading]) -> List<Fit> {
  readings.map(reading => if reading is :fits(_) { Fit.usual } else { Fit.no })
}

// Explains a line that fits no layout by the one that read the most of it.
pub fn explain_reject(declared: [Layout], readings: [Reading]) -> Text {
  var explanation = "", furthest = -1
  for index, reading in readings {
    if reading is :stuck(at, expected) and at > furthest {
      layout = declared[index]
      explanation = "{layout.name} expects {reader.describe(layout, expected)} at byte {at + 1}"
      furthest = at
    }
  }

  explanation
}
