fn seconds_in(text: Str) -> Int? {
  (stamp, _) = stamps.common_log_format.read(text) else panic("the time should exist")
  seconds_at(stamp)
}

test "seconds give a time in UTC, up to the end of the year 9999" {
  (digits, wanted) = each(
    ("0", "1970-01-01 00:00:00 +0000"),
    ("000000000000000000000000951782400", "2000-02-29 00:00:00 +0000"),
    ("4107542400", "2100-03-01 00:00:00 +0000"),
    ("253402300799", "9999-12-31 23:59:59 +0000"),
  )
  expect stamps.readable(try stamp_at(digits)) == wanted
  expect stamp_at(each("253402300800", "9223372036854775808", "18446744073709551616")) is none
}

test "a time's zone is taken off it" {
  expect seconds_in("10/Oct/2020:13:55:36 -0700") == 1602363336
  expect seconds_in("29/Feb/2000:05:30:00 +0530") == 951782400
  expect seconds_in("01/Jan/1970:01:30:00 +0090") == 0
  expect seconds_in("31/Dec/9999:23:59:59 -0001") == 253402300859
}

test "a second of 60 is the next minute's first" {
  expect seconds_in("31/Dec/2016:23:59:60 +0000") == 1483228800
  expect seconds_in("31/Dec/1969:23:59:60 +0000") == 0
}

test "an unknown zone or an instant before 1970 gives no seconds" {
  expect seconds_in("10/Oct/2020:13:55:36 -0000") is none
  expect seconds_in(each("01/Jan/1970:00:59:59 +0100", "01/Jan/0000:00:00:00 +9999")) is none
  expect seconds_in("31/Dec/1969:23:00:00 -0100") == 0
}

type Instant = Int where 0 <= it <= 253_402_300_799
type Hours = Int where 0 <= it <= 23

test "both ways agree with std's reading of RFC 3339" (
  seconds: Instant,
  is_behind: Bool,
  hours: Hours,
  minutes: time.MinuteOrSecond,
) {
  clock = stamps.readable(try stamp_at("{seconds}")).first_bytes(19).replace(" ", "T")
  expect time.parse("{clock}Z")?.seconds() == seconds

  zoned = "{clock}{if is_behind { "-" } else { "+" }}{hours.zero_pad(2)}:{minutes.zero_pad(2)}"
  moment = time.parse(zoned) else return  // It's after the year 9999 in UTC.
  (stamp, _) = try (try stamps.Format.parse("%FT%T%z")).read(zoned[..22] + zoned[23..])
  is_known = not zoned.ends_with("-00:00") and moment.seconds() >= 0
  expect seconds_at(stamp) == if is_known { moment.seconds() } else { none }
}

fn stamp_of(text: Str) -> Stamp {
  format = stamps.Format.parse("%F %T %z") else panic("the format is valid")
  (format.read(text) else panic("the time should exist")).0
}

fn moved(text: Str, to: Str) -> Text {
  zone = stamps.parse_zone(to) else panic("the zone should be valid")
  stamps.readable(in_zone(stamp_of(text), zone))
}

test "the date, the hour and the minute move, and the seconds stay" {
  (logged, wanted) = each(
    ("2020-10-10 18:55:36 -0700", "2020-10-11 01:55:36 +0000"),
    ("2020-03-01 00:59:59 +0100", "2020-02-29 23:59:59 +0000"),
    ("2100-03-01 00:00:00 +1400", "2100-02-27 10:01:00 -2359"),
    ("1970-01-01 00:00:00 +0000", "1969-12-31 00:01:00 -2359"),
    ("2016-12-31 23:59:60 +0000", "2017-01-01 05:44:60 +0545"),
    ("2020-10-10 13:55:36 +0090", "2020-10-10 13:55:36 +0130"),
    ("2020-10-10 00:00:00 +9999", "2020-10-04 19:22:00 -2359"),
    ("9999-12-31 22:59:60 +0000", "9999-12-31 23:59:60 +0100"),
    ("0000-01-01 01:00:00 +0000", "0000-01-01 00:00:00 -0100"),
  )
  expect moved(logged, to: wanted.last_bytes(5)) == wanted
}

test "a time stays as it is if its zone is unknown, or it would leave the years 0000 to 9999" {
  (logged, zone) = each(
    ("2020-10-10 13:55:36 -0000", "+0000"),
    ("2020-10-10 13:55:36 -0000", "-0700"),
    ("9999-12-31 23:00:00 +0000", "+0100"),
    ("0000-01-01 00:59:60 +0000", "-0100"),
  )
  expect moved(logged, to: zone) == logged
}

// Up to a day either way.
type Offset = Int where -1439 <= it <= 1439

// It's more than a day from either end of the years 0000 to 9999.
type InnerInstant = Int where -62_167_132_800 <= it <= 253_402_214_399

// What std says that a clock shows, if it's `ahead` minutes ahead of UTC.
fn shown(seconds: InnerInstant, ahead: Offset) -> Text {
  clock = time.format(Moment.from_seconds(seconds + ahead * 60)).first_bytes(19).replace("T", " ")
  sign = if ahead < 0 { "-" } else { "+" }
  "{clock} {sign}{(ahead.abs() / 60).zero_pad(2)}{(ahead.abs() % 60).zero_pad(2)}"
}

test "a moved time is what that zone's clock shows at the same instant" (
  seconds: InnerInstant,
  logged_in: Offset,
  moved_to: Offset,
) {
  wanted = shown(seconds, moved_to)
  expect moved(shown(seconds, logged_in), to: wanted.last_bytes(5)) == wanted
}
