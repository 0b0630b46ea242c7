// Timestamps, read and written in a layout's strftime format.
import time

type Second = Int where 0 <= it <= 60  // It may be a leap second.

// A time as the server's clock showed it. It's never moved to another zone.
pub data Stamp {
  date: time.Date,
  hour: time.Hour,
  minute: time.MinuteOrSecond,
  second: Second,
  zone: [u8; 5],
}

// RFC 5322's way to say that a local time's zone isn't known.
const unknown_zone: [u8; 5] = ['-', '0', '0', '0', '0']

const month_names: [u8] = "JanFebMarAprMayJunJulAugSepOctNovDec"

type Part = year | month | month_name | day | hour | minute | second | zone | literal(u8)

// A format that has a whole date and a time of day, and perhaps a zone.
pub type Format { parts: List<Part> }

pub const common_log_format = Format.parse("%d/%b/%Y:%T %z") else panic("the format is valid")
const readable_format = Format.parse("%F %T %z") else panic("the format is valid")

fn conversion(letter: u8) -> List<Part>? {
  match letter {
    'Y' => [:year]
    'm' => [:month]
    'b' => [:month_name]
    'd' => [:day]
    'H' => [:hour]
    'M' => [:minute]
    'S' => [:second]
    'z' => [:zone]
    'F' => [:year, :literal('-'), :month, :literal('-'), :day]
    'T' => [:hour, :literal(':'), :minute, :literal(':'), :second]
    else => none
  }
}

// Returns none for an unknown conversion, and if a part of the time is left out or is there twice.
pub fn Format.parse(text: [u8]) -> Format? {
  var parts = List<Part>(), at = 0
  while at < text.size {
    if text[at] == '%' {
      parts.append(try conversion(try text.get(at + 1)))
      at += 2
    } else {
      parts.push(:literal(text[at]))
      at += 1
    }
  }

  needed: List<Part> = [:year, :day, :hour, :minute, :second]
  is_whole = needed.all(wanted => parts.count(part => part == wanted) == 1)
    and parts.count(part => part is :month | :month_name) == 1
    and parts.count(part => part is :zone) <= 1
  if is_whole { Format { parts } } else { none }
}

pub fn Format.starts_with(self, byte: u8) -> Bool { @parts.first() == :literal(byte) }

// True if a missing time, which is a dash, could pass for the start of a real one when `next`
// follows it. `next` isn't a digit.
pub fn Format.may_begin_with_dash_and(self, next: u8) -> Bool {
  @starts_with('-') and match @parts[1] {
    :literal(byte) => next == byte
    :month_name => next is 'A'..='Z'
    :zone => next is '+' | '-'
    :year | :month | :day | :hour | :minute | :second => false
  }
}

table width(part: Part) -> Size {
  :literal(_)                                   => 1
  :month or :day or :hour or :minute or :second => 2
  :month_name                                   => 3
  :year                                         => 4
  :zone                                         => 5
}

// Returns the time that `text` begins with, and how many bytes it takes.
pub fn Format.read(self, text: [u8]) -> (Stamp, Size)? {
  var year = 0, month = 0, day = 0, hour = 0, minute = 0, second = 0, zone = unknown_zone, at = 0
  for part in @parts {
    piece = try text.slice(at, at + width(part))
    at += piece.size
    match part {
      :year => year = try piece.parse_digits(10)
      :month => month = try piece.parse_digits(10)
      :month_name => month = try month_number(piece)
      :day => day = try piece.parse_digits(10)
      :hour => hour = try piece.parse_digits_max(10, 23)
      :minute => minute = try piece.parse_digits_max(10, 59)
      :second => second = try piece.parse_digits_max(10, 60)
      :zone => zone = try read_zone(piece)
      :literal(byte) => if piece[0] != byte { return none }
    }
  }

  (Stamp { date: try time.Date.of(year, month, day), hour, minute, second, zone }, at)
}

fn month_number(name: [u8]) -> Int? {
  for month in 1..=12 {
    if month_name(month) == name { return month }
  }

  none
}

fn month_name(month: time.Month) -> [u8] { month_names[month * 3 - 3..month * 3] }

fn read_zone(text: [u8]) -> [u8; 5]? {
  [sign, a, b, c, d] = text else return none
  if sign is '+' | '-' and text[1..].all(byte => byte.is_digit()) {
    [sign, a, b, c, d]
  } else {
    none
  }
}

pub fn Format.write(self, stamp: Stamp, edit out: List<u8>) {
  for part in @parts {
    match part {
      :year => {
        add_two_digits(edit out, stamp.date.year / 100)
        add_two_digits(edit out, stamp.date.year % 100)
      }
      :month => add_two_digits(edit out, stamp.date.month)
      :month_name => out.extend(month_name(stamp.date.month))
      :day => add_two_digits(edit out, stamp.date.day)
      :hour => add_two_digits(edit out, stamp.hour)
      :minute => add_two_digits(edit out, stamp.minute)
      :second => add_two_digits(edit out, stamp.second)
      :zone => out.extend(stamp.zone)
      :literal(byte) => out.push(byte)
    }
  }
}

// The form in which the history shows a time.
pub fn readable(stamp: Stamp) -> Text {
  var out = List<u8>()
  readable_format.write(stamp, edit out)
  out.utf8_lossy()
}

fn add_two_digits(edit out: List<u8>, number: Int) {
  require 0 <= number <= 99

  out.extend([u8(number / 10) + '0', u8(number % 10) + '0'])
}
