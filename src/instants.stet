// Converts between a time on a clock and the seconds since 1970, and from one zone to another.
import time
import ./stamps { Stamp, Zone }
import ./units { are_digits }

const utc: Zone = ['+', '0', '0', '0', '0']
const minutes_per_day = 1440
const seconds_per_day = 86_400
const end_of_9999 = 253_402_300_799

// The seconds from the start of 1970 in UTC to this time.
pub spec fn instant(stamp: Stamp) -> Int {
  ahead = (digit_of(stamp.zone[1]) * 10 + digit_of(stamp.zone[2])) * 3600
    + (digit_of(stamp.zone[3]) * 10 + digit_of(stamp.zone[4])) * 60
  clock = ((time.epoch_day(stamp.date) * 24 + stamp.hour) * 60 + stamp.minute) * 60 + stamp.second
  if stamp.zone[0] == '+' { clock - ahead } else { clock + ahead }
}

pub spec fn in_utc(seconds: Int) -> Stamp? {
  // It's the same instant, and there's one for every second from 1970 to the end of 9999.
  claim if result is some(stamp) {
    instant(stamp) == seconds and stamp.zone[..] == "+0000".bytes
  }

  claim every date: time.Date {
    if 0 <= seconds < (time.epoch_day(date) + 1) * 86_400 { result is not none }
  } by {
    time.epoch_day_round_trip(date)
  }

  if not 0 <= seconds <= end_of_9999 { return none }
  proof time.date_round_trip_from_day(seconds / 86_400)
  Stamp {
    date: time.date_of_epoch_day(seconds / 86_400),
    hour: seconds / 3600 % 24,
    minute: seconds / 60 % 60,
    second: seconds % 60,
    zone: utc,
  }
}

pub spec fn since_1970(stamp: Stamp) -> Int? {
  if stamp.zone[..] == "-0000".bytes or instant(stamp) < 0 { none } else { instant(stamp) }
}

// Returns the time in UTC, or none if that's after the year 9999.
pub fn stamp_at(digits: [u8]) -> Stamp? {
  proved require digits.size > 0, are_digits(digits)
  claim result == in_utc(value_of_digits(digits, 10))

  seconds = try digits.parse_digits(10)
  if seconds > end_of_9999 { return none }
  Stamp {
    date: time.Date.from_day_number(seconds / seconds_per_day),
    hour: seconds % seconds_per_day / 3600,
    minute: seconds % 3600 / 60,
    second: seconds % 60,
    zone: utc,
  }
}

// Returns none if the zone is unknown, or the instant is before 1970.
pub fn seconds_at(stamp: Stamp) -> Int? {
  claim result == since_1970(stamp)

  if stamp.zone == stamps.unknown_zone { return none }
  minutes = stamp.hour * 60 + stamp.minute - minutes_ahead(stamp.zone)
  seconds = stamp.date.day_number() * seconds_per_day + minutes * 60 + stamp.second
  if seconds < 0 { none } else { seconds }
}

// Returns the same instant on the clock of `zone`. The time stays as it is if there's no `zone`, if
// its own is unknown, or if it would leave the years that can be written.
pub fn in_zone(stamp: Stamp, zone: Zone?) -> Stamp {
  // No time is made earlier or later, and none is given a zone that was never logged.
  claim instant(result) == instant(stamp), result.second == stamp.second
  claim if zone is none or stamp.zone[..] == "-0000".bytes { result == stamp }
  claim result == stamp or zone == some(result.zone)

  // Any other is moved, if that zone's clock can show it.
  claim every other: Stamp {
    if stamp.zone[..] != "-0000".bytes
        and zone == some(other.zone)
        and instant(other) == instant(stamp)
        and other.second == stamp.second {
      result == other
    }
  }

  wanted = zone else return stamp
  if stamp.zone == stamps.unknown_zone { return stamp }

  minutes = stamp.hour * 60 + stamp.minute - minutes_ahead(stamp.zone) + minutes_ahead(wanted)
  date = stamp.date.plus_days(minutes.floor_div(minutes_per_day)) else return stamp
  clock = minutes.floor_mod(minutes_per_day)
  Stamp { date, hour: clock / 60, minute: clock % 60, second: stamp.second, zone: wanted }
}

fn minutes_ahead(zone: Zone) -> Int {
  minutes = two_digit_value(zone[1], zone[2]) * 60 + two_digit_value(zone[3], zone[4])
  if zone[0] == '-' { -minutes } else { minutes }
}

fn two_digit_value(tens: u8, ones: u8) -> Int { Int(tens - '0') * 10 + Int(ones - '0') }
