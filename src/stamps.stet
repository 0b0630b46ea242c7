// Timestamps, read and written in a layout's strftime format.
part proofs/stamps

import time
import ./escapes { is_one_line }

type Second = Int where 0 <= it <= 60  // It may be a leap second.

pub type Zone = [u8; 5] where it[0] is '+' | '-' and it[1..].all(byte => byte.is_digit())

// A time as a clock in its zone shows it.
pub data Stamp {
  date: time.Date,
  hour: time.Hour,
  minute: time.MinuteOrSecond,
  second: Second,
  zone: Zone,
}

// RFC 5322's way to say that a local time's zone isn't known.
pub const unknown_zone: Zone = ['-', '0', '0', '0', '0']

const month_names: [u8] = "JanFebMarAprMayJunJulAugSepOctNovDec"

type Part = year | month | month_name | day | hour | minute | second | zone | literal(u8)

// A format that has a whole date and a time of day, and perhaps a zone.
pub type Format { parts: List<Part> }
  claim has_each_part_once(@parts)
  claim every part in @parts { part is not :literal('\n' | '\r') }

spec fn has_each_part_once(parts: [Part]) -> Bool {
  parts.count(part => part is :year) == 1
    and parts.count(part => part is :month | :month_name) == 1
    and parts.count(part => part is :day) == 1
    and parts.count(part => part is :hour) == 1
    and parts.count(part => part is :minute) == 1
    and parts.count(part => part is :second) == 1
    and parts.count(part => part is :zone) <= 1
}

pub const common_log_format = Format.parse("%d/%b/%Y:%T %z") else panic("the format is valid")
pub const bracketed_format = Format.parse("[%d/%b/%Y:%T %z]") else panic("the format is valid")
const readable_format = Format.parse("%F %T %z") else panic("the format is valid")

fn conversion(letter: u8) -> List<Part>? {
  match letter {
    'Y' => [:year]
    'm' => [:month]
    'b' => [:month_name]
    'd' => [:day]
    'H' => [:hour]
    'M' => [:minute]
    'S' => [:second]
    'z' => [:zone]
    'F' => [:year, :literal('-'), :month, :literal('-'), :day]
    'T' => [:hour, :literal(':'), :minute, :literal(':'), :second]
    else => none
  }
}

// Returns none for an unknown conversion or a line break, and if a part of the time is left out or
// is there twice.
pub fn Format.parse(text: [u8]) -> Format? {
  var parts = List<Part>(), at = 0
  while at < text.size {
    if text[at] == '%' {
      parts.append(try conversion(try text.get(at + 1)))
      at += 2
    } else if text[at] is '\n' | '\r' {
      return none
    } else {
      parts.push(:literal(text[at]))
      at += 1
    }
  }

  needed: List<Part> = [:year, :day, :hour, :minute, :second]
  is_whole = needed.all(wanted => parts.count(part => part == wanted) == 1)
    and parts.count(part => part is :month | :month_name) == 1
    and parts.count(part => part is :zone) <= 1
  if is_whole { Format { parts } } else { none }
}

pub fn Format.has_zone(self) -> Bool { @parts.has(:zone) }

pub fn Format.starts_with(self, byte: u8) -> Bool { @parts.first() == :literal(byte) }

// True if a missing time, which is a dash, could pass for the start of a real one when `next`
// follows it. `next` isn't a digit.
pub fn Format.may_begin_with_dash_and(self, next: u8) -> Bool {
  @starts_with('-') and match @parts[1] {
    :literal(byte) => next == byte
    :month_name => next is 'A'..='Z'
    :zone => next is '+' | '-'
    :year | :month | :day | :hour | :minute | :second => false
  }
}

table width(part: Part) -> Size {
  :literal(_)                                   => 1
  :month or :day or :hour or :minute or :second => 2
  :month_name                                   => 3
  :year                                         => 4
  :zone                                         => 5
}

spec fn spelled_two_digits(number: Int) -> [u8] {
  [u8('0' + number / 10 % 10), u8('0' + number % 10)]
}

spec fn spelled_part(part: Part, stamp: Stamp) -> [u8] {
  claim result.size == width(part)

  match part {
    :year => spelled_two_digits(stamp.date.year / 100) + spelled_two_digits(stamp.date.year % 100)
    :month => spelled_two_digits(stamp.date.month)
    :month_name => month_names[stamp.date.month * 3 - 3..stamp.date.month * 3]
    :day => spelled_two_digits(stamp.date.day)
    :hour => spelled_two_digits(stamp.hour)
    :minute => spelled_two_digits(stamp.minute)
    :second => spelled_two_digits(stamp.second)
    :zone => stamp.zone[..]
    :literal(byte) => [byte]
  }
}

spec fn spelled_parts(parts: [Part], stamp: Stamp) -> [u8] {
  parts.flat_map(part => spelled_part(part, stamp))
}

// A time as it's written in this format.
pub spec fn Format.spelled(self, stamp: Stamp) -> [u8] { spelled_parts(@parts, stamp) }

// What this format keeps of a time, which is all of it unless it has no zone.
pub spec fn Format.kept(self, stamp: Stamp) -> Stamp {
  if @parts.has(:zone) { stamp } else { Stamp { ..stamp, zone: unknown_zone } }
}

// The time that `text` begins with.
pub spec fn Format.time_in(self, text: [u8]) -> Stamp? {
  if text.size > 1 << 48 { return none }  // No line is that long.
  @read(text).map(found => found.0)
}

// A time is on one line, and can be told from the dash of a missing one.
pub proof fn Format.spelling_is_clear(self, stamp: Stamp) {
  spec text = @spelled(stamp)
  claim text.size >= 2 and is_one_line(text)
  claim if @starts_with('[') { text[0] == '[' }
  claim if text[0] == '-' { text[1].is_digit() or @may_begin_with_dash_and(text[1]) }

  prove @parts.size >= 2
  prove @parts == [@parts[0], @parts[1]] + @parts[2..]
  prove text
    == spelled_part(@parts[0], stamp)
      + spelled_part(@parts[1], stamp)
      + spelled_parts(@parts[2..], stamp)
  parts_are_on_one_line(@parts, stamp)
}

// Returns the time that `text` begins with, and how many bytes it takes.
pub fn Format.read(self, text: [u8]) -> (Stamp, Size)? {
  claim never panics

  // A written time reads back, whatever follows it.
  claim every stamp: Stamp {
    if text.starts_with(@spelled(stamp)) {
      result is some((found, size)) and found == @kept(stamp) and size == @spelled(stamp).size
    }
  }

  // Nothing else is read as a time.
  claim if result is some((stamp, size)) { size <= text.size and text[..size] == @spelled(stamp) }

  var dial = Dial {}, at = 0
  for index, part in @parts {
    spec done = @parts[..index]

    invariant at == done.sum(seen => width(seen)) and 0 <= at <= text.size
    invariant done.has(:zone) or dial.zone == unknown_zone
    invariant every stamp: Stamp {
      dial.shows_all(done, stamp) == (text[..at] == spelled_parts(done, stamp))
    }

    proof part_has_its_place(@parts, index, text)
    spec before = dial
    piece = try text.slice(at, at + width(part))
    dial = try dial.with_part(part, piece)
    proof one_more_part(@parts, index, before, dial, text)
    at += piece.size
  }

  prove every stamp: Stamp {
    if text.starts_with(@spelled(stamp)) { dial.shows_all(@parts, stamp) }
  } by {
    size_is_fixed(@parts, stamp)
  }

  proof whole_dial(@parts, dial)
  date = try time.Date.of(dial.year, dial.month, dial.day)
  (Stamp { date, hour: dial.hour, minute: dial.minute, second: dial.second, zone: dial.zone }, at)
}

// The parts of a time that have been read so far.
data Dial {
  year: Int = 0,
  month: Int = 0,
  day: Int = 0,
  hour: time.Hour = 0,
  minute: time.MinuteOrSecond = 0,
  second: Second = 0,
  zone: Zone = unknown_zone,
}

// Returns none if `piece` can't be this part of a time.
fn Dial.with_part(self, part: Part, piece: [u8]) -> Dial? {
  require piece.size == width(part)
  claim if result is some(dial) { dial.differs_only_in(part, self) }
  claim every stamp: Stamp {
    (result is some(dial) and dial.shows(part, stamp)) == (piece == spelled_part(part, stamp))
  }

  match part {
    :year => Dial {
      ..self,
      year: (try read_two_digits(piece[..2])) * 100 + (try read_two_digits(piece[2..])),
    }
    :month => Dial { ..self, month: try read_two_digits(piece) }
    :month_name => Dial { ..self, month: try month_number(piece) }
    :day => Dial { ..self, day: try read_two_digits(piece) }
    :hour => Dial { ..self, hour: try time.Hour.of(try read_two_digits(piece)) }
    :minute => Dial { ..self, minute: try time.MinuteOrSecond.of(try read_two_digits(piece)) }
    :second => Dial { ..self, second: try Second.of(try read_two_digits(piece)) }
    :zone => Dial { ..self, zone: try read_zone(piece) }
    :literal(byte) => if piece[0] == byte { self } else { none }
  }
}

fn read_two_digits(text: [u8]) -> Int? {
  require text.size == 2
  claim if result is some(number) { 0 <= number <= 99 }
  claim every number in 0..=99 { (result == number) == (text == spelled_two_digits(number)) }

  Int(try text[0].to_digit(10)) * 10 + (try text[1].to_digit(10))
}

fn month_number(name: [u8]) -> Int? {
  claim every month in 1..=12 { (result == month) == (name == month_name(month)) }

  proof month_names_differ()
  for month in 1..=12 {
    if month_name(month) == name { return month }
  }

  none
}

fn month_name(month: time.Month) -> [u8] { month_names[month * 3 - 3..month * 3] }

fn read_zone(text: [u8]) -> Zone? {
  [sign, a, b, c, d] = text else return none
  if sign is '+' | '-' and text[1..].all(byte => byte.is_digit()) {
    [sign, a, b, c, d]
  } else {
    none
  }
}

// Reads a zone that times can be moved to. That's stricter than what a log may have.
pub fn parse_zone(text: [u8]) -> Zone? {
  zone = try read_zone(text)
  hours = try read_two_digits(text[1..3])
  minutes = try read_two_digits(text[3..])
  if hours <= 23 and minutes <= 59 and zone != unknown_zone { zone } else { none }
}

pub fn Format.write(self, stamp: Stamp, edit out: List<u8>) {
  claim out == old out + @spelled(stamp)

  for part in @parts {
    match part {
      :year => {
        add_two_digits(edit out, stamp.date.year / 100)
        add_two_digits(edit out, stamp.date.year % 100)
      }
      :month => add_two_digits(edit out, stamp.date.month)
      :month_name => out.extend(month_name(stamp.date.month))
      :day => add_two_digits(edit out, stamp.date.day)
      :hour => add_two_digits(edit out, stamp.hour)
      :minute => add_two_digits(edit out, stamp.minute)
      :second => add_two_digits(edit out, stamp.second)
      :zone => out.extend(stamp.zone)
      :literal(byte) => out.push(byte)
    }
  }
}

// The form in which the history shows a time.
pub fn readable(stamp: Stamp) -> Text {
  var out = List<u8>()
  readable_format.write(stamp, edit out)
  out.utf8_lossy()
}

fn add_two_digits(edit out: List<u8>, number: Int) {
  require 0 <= number <= 99

  out.extend([u8(number / 10) + '0', u8(number % 10) + '0'])
}
