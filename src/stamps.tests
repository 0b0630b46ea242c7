import time

fn convert(text: Str, from: Str, to: Str) -> Text? {
  (stamp, _) = try (try Format.parse(from)).read(text)
  var out = List<u8>()
  (try Format.parse(to)).write(stamp, edit out)
  out.into_text()
}

test "a time is converted from one format to another, on the same clock" {
  expect convert("10/Oct/2000:13:55:36 -0700", "%d/%b/%Y:%T %z", "%FT%T%z")
    == "2000-10-10T13:55:36-0700"
  expect convert("2016-12-31 23:59:60 +0000", "%F %T %z", "%d/%b/%Y:%H:%M:%S")
    == "31/Dec/2016:23:59:60"
}

test "each month has its English name" {
  for index, name in "Jan Feb Mar Apr May Jun Jul Aug Sep Oct Nov Dec".words().list() {
    expect convert("01/{name}/2001:00:00:00", "%d/%b/%Y:%T", "%F %T")
      == "2001-{(index + 1).zero_pad(2)}-01 00:00:00"
  }
}

test "a month may be a number" {
  expect convert("03/02/2001 04:05:06", "%d/%m/%Y %T", "%m %d %Y %S %M %H") == "02 03 2001 06 05 04"
}

test "a zone that wasn't logged isn't made up" {
  expect convert("2024-02-29 00:00:01", "%F %T", "%F %T %z") == "2024-02-29 00:00:01 -0000"
}

test "a time that doesn't exist isn't read" {
  text = each(
    "29/Feb/2023:13:55:36 -0700",
    "10/Okt/2000:13:55:36 -0700",
    "10/Oct/2000:24:55:36 -0700",
    "10/Oct/2000:13:60:36 -0700",
    "10/Oct/2000:13:55:61 -0700",
    "10/Oct/2000:13:55:36 00700",
    "10/Oct/2000:13:55:36 -07:0",
    "10/Oct/2000 13:55:36 -0700",
    "10/Oct/2000:13:55:36 -070",
  )
  expect common_log_format.read(text) is none
}

test "a format needs each part of the time once" {
  expect Format.parse(
    each("", "%F", "%T %z", "%F %T %b", "%F %T %z%z", "%F %T %j", "%F %T%", "%F\n%T")
  ) is none
}

test "a written time reads back the same" (day: time.DayNumber, clock: time.TimeOfDay) {
  stamp = Stamp {
    date: time.Date.from_day_number(day),
    hour: clock.hour,
    minute: clock.minute,
    second: clock.second,
    zone: ['+', '0', '5', '3', '0'],
  }

  var out = List<u8>()
  common_log_format.write(stamp, edit out)
  expect common_log_format.read(out) == (stamp, 26)
}

test "a zone to move to is a sign, hours up to 23 and minutes up to 59" {
  text = each("+0000", "-0001", "-0700", "+0545", "+2359", "-2359")
  expect (try parse_zone(text))[..] == text.bytes
}

test "nothing else is a zone to move to" {
  out_of_range = ["-0000", "+2400", "-2400", "+0060", "+0160", "+9999"]
  misspelled = [
    "", "Z", "UTC", "0700", "00700", "+07", "+700", "+07:00", "+07000", "+0100 ", "+-100",
  ]
  for text in out_of_range[..] + misspelled { expect parse_zone(text) is none }
}
