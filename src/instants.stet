// Converts between a time on a clock and the seconds since 1970.
import time
import ./stamps { Stamp, Zone }

const utc: Zone = ['+', '0', '0', '0', '0']
const seconds_per_day = 86_400
const end_of_9999 = 253_402_300_799

// Returns the time in UTC, or none if that's after the year 9999.
pub fn stamp_at(digits: [u8]) -> Stamp? {
  seconds = try digits.parse_digits(10)
  if seconds > end_of_9999 { return none }
  Stamp {
    date: time.Date.from_day_number(seconds / seconds_per_day),
    hour: seconds % seconds_per_day / 3600,
    minute: seconds % 3600 / 60,
    second: seconds % 60,
    zone: utc,
  }
}

// Returns none if the zone is unknown, or the instant is before 1970.
pub fn seconds_at(stamp: Stamp) -> Int? {
  if stamp.zone == stamps.unknown_zone { return none }
  minutes = stamp.hour * 60 + stamp.minute - minutes_ahead(stamp.zone)
  seconds = stamp.date.day_number() * seconds_per_day + minutes * 60 + stamp.second
  if seconds < 0 { none } else { seconds }
}

fn minutes_ahead(zone: Zone) -> Int {
  minutes = two_digits(zone[1], zone[2]) * 60 + two_digits(zone[3], zone[4])
  if zone[0] == '-' { -minutes } else { minutes }
}

fn two_digits(tens: u8, ones: u8) -> Int { Int(tens - '0') * 10 + Int(ones - '0') }
