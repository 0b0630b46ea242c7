// Moving every time to one zone, with --zone, and the history's note of a zone that's left out.
import zone as zones
import server/scenarios { read_file, run_command }
import ../counts { Counts }
import ../declarations
import ../instants
import ../layouts { Layout }
import ../main { exited, history_text, results_in, run_with, with_tool }
import ../options { Options }
import ../passes { Run, rewrite }
import ../samples { common_format, logged_time, timed_format }
import ../stamps
import ./columns { Column, draw_log, rewrite_in_full }

test "--zone moves each logged time, and counts those that were in another zone" with scenarios {
  with_tool(() => {
    lines = `
      192.0.2.1 - - [10/Oct/2020:18:55:36 -0700] "GET / HTTP/1.1" 200 512
      192.0.2.2 - ann [31/Dec/2020:16:00:00 -0800] "GET /a HTTP/1.1" 304 -
      a torn line
      192.0.2.3 - - [02/Jan/2021:09:00:00 +0000] "GET /b HTTP/1.1" 200 7
      192.0.2.4 - - [01/Mar/2021:00:59:59 +0100] "GET /c HTTP/1.1" 404 9

      `
    expect run_with("--zone +0000", [common_format], lines)
      == exited(1, "4 lines translated, 1 rejected, 0 changes of layout, 3 times moved")
    expect read_file("out/uniform.log") == `
      192.0.2.1 - - [11/Oct/2020:01:55:36 +0000] "GET / HTTP/1.1" 200 512
      192.0.2.2 - ann [01/Jan/2021:00:00:00 +0000] "GET /a HTTP/1.1" 304 -
      192.0.2.3 - - [02/Jan/2021:09:00:00 +0000] "GET /b HTTP/1.1" 200 7
      192.0.2.4 - - [28/Feb/2021:23:59:59 +0000] "GET /c HTTP/1.1" 404 9

      `
  })
}

test "--zone moves a time that's worked out, and a missing one stays missing" with scenarios {
  with_tool(() => {
    formats = [`LogFormat "%{sec}t %a %m %U%q %H" split`, `LogFormat "%h %t \"%r\"" whole`]
    lines = `
      1602378000 192.0.2.1 GET /a?b HTTP/1.1
      951886800 192.0.2.2 GET / HTTP/1.1
      - 192.0.2.3 GET / HTTP/1.1
      192.0.2.4 [11/Oct/2020:09:00:00 -0700] "GET / HTTP/1.1"

      `
    expect run_with("--derive --zone -0700", formats, lines) == exited(
      0,
      "4 lines translated, 0 rejected, 1 change of layout, 8 values worked out, 1 could not be, 2 times moved",
    )
    expect read_file("out/uniform.log") == `
      192.0.2.1 [10/Oct/2020:18:00:00 -0700] "GET /a?b HTTP/1.1"
      192.0.2.2 [29/Feb/2000:22:00:00 -0700] "GET / HTTP/1.1"
      192.0.2.3 [-] "GET / HTTP/1.1"
      192.0.2.4 [11/Oct/2020:09:00:00 -0700] "GET / HTTP/1.1"

      `
  })
}

test "--zone moves an end time, and leaves a leap second and a number as they are" with scenarios {
  with_tool(() => {
    formats = [`LogFormat "%t %{end:%FT%T%z}t %{msec}t" both`]
    lines = `
      [31/Dec/2016:23:59:60 +0000] 2016-12-31T20:30:01-0330 1483228800000
      [-] 2020-10-10T13:55:36+0545 -

      `
    expect run_with("--zone +0545", formats, lines)
      == exited(0, "2 lines translated, 0 rejected, 0 changes of layout, 2 times moved")
    expect read_file("out/uniform.log") == `
      [01/Jan/2017:05:44:60 +0545] 2017-01-01T05:45:01+0545 1483228800000
      [-] 2020-10-10T13:55:36+0545 -

      `
  })
}

const time_first_format = `LogFormat "%t %h" timed`

test "--zone moves the clock though the output has no zone" with scenarios {
  with_tool(() => {
    lines = "{logged_time} 192.0.2.1\n"
    options = `--to '%{%FT%TZ}t %{sec}t %h' --zone +0000 --derive`
    expect run_with(options, [time_first_format], lines) == exited(
      0,
      "1 line translated, 0 rejected, 0 changes of layout, 1 value worked out, 1 time moved",
    )
    expect read_file("out/uniform.log") == `
      2020-10-10T20:55:36Z 1602363336 192.0.2.1

      `
  })
}

test "--zone may move a time by two days, or to before 1970" with scenarios {
  with_tool(() => {
    lines = `
      [01/Mar/2100:00:00:00 +1400] a
      [01/Jan/1970:00:00:00 +0000] b

      `
    expect run_with("--zone -2359", [time_first_format], lines)
      == exited(0, "2 lines translated, 0 rejected, 0 changes of layout, 2 times moved")
    expect read_file("out/uniform.log") == `
      [27/Feb/2100:10:01:00 -2359] a
      [31/Dec/1969:00:01:00 -2359] b

      `
  })
}

test "--zone doesn't count a time that the output lacks" with scenarios {
  with_tool(() => {
    lines = "{logged_time} 192.0.2.1\n"
    expect run_with(`--to '%h %{sec}t' --zone +0100`, [time_first_format], lines)
      == exited(0, "1 line translated, 0 rejected, 0 changes of layout, 0 times moved")
    expect read_file("out/uniform.log") == `
      192.0.2.1 -

      `
  })
}

test "nothing is written if the zone isn't one" with scenarios {
  with_tool(() => {
    zone = each("+0160", "-0000", "+2400", "0700", "-07:00", "UTC", "''")
    expect run_command("layouts log out --zone {zone}")
      == exited(2, "--zone: expected +HHMM or -HHMM, up to 2359, and not -0000")
    expect results_in("out") == [none, none, none]
  })
}

test "--zone doesn't move a time whose zone wasn't logged" with scenarios {
  with_tool(() => {
    formats = [`LogFormat "%{%FT%TZ}t" local`, `LogFormat "%t" timed`]
    lines = "2020-10-10T13:55:36Z\n[10/Oct/2020:13:55:36 -0000]\n[10/Oct/2020:13:55:36 +0000]\n"
    expect run_with("--zone +0100", formats, lines) == exited(
      0,
      "3 lines translated, 0 rejected, 1 change of layout, 1 time moved, 2 could not be moved",
    )
    expect read_file("out/uniform.log") == `
      [10/Oct/2020:13:55:36 -0000]
      [10/Oct/2020:13:55:36 -0000]
      [10/Oct/2020:14:55:36 +0100]

      `
  })
}

test "--zone loses no time at the end of the year 9999, and works out no more" with scenarios {
  with_tool(() => {
    formats = [`LogFormat "%t %{end:sec}t" late`]
    lines = "[31/Dec/9999:23:59:59 -0100] 253402300799\n[-] 253402300800\n"
    (zone, times, moved) = each(
      (
        "+0100",
        "[31/Dec/9999:23:59:59 -0100] [31/Dec/9999:23:59:59 +0000]",
        "0 times moved, 2 could not be moved",
      ),
      ("-0200", "[31/Dec/9999:22:59:59 -0200] [31/Dec/9999:21:59:59 -0200]", "2 times moved"),
    )
    expect run_with(`--to '%t %{end:}t' --derive --zone ` + zone, formats, lines) == exited(
      0,
      "2 lines translated, 0 rejected, 0 changes of layout, 1 value worked out, 1 could not be, "
        + moved,
    )
    expect read_file("out/uniform.log") == "{times}\n[-] [-]\n"
  })
}

test "--zone counts the times that it left behind" with scenarios {
  with_tool(() => {
    formats = [timed_format, `LogFormat "%h %{%FT%TZ}t" bare`]
    lines = `
      a [10/Oct/2020:18:55:36 -0700]
      b [11/Oct/2020:01:55:36 +0000]
      c [-]
      d [11/Oct/2020:01:55:36 -0000]
      e [01/Jan/0000:00:00:00 +0000]
      f 2020-10-11T01:55:36Z

      `
    expect run_with(`--to '%h %{%F %T}t' --zone -0700`, formats, lines) == exited(
      0,
      "6 lines translated, 0 rejected, 1 change of layout, 1 time moved, 3 could not be moved",
    )
    expect read_file("out/uniform.log") == `
      a 2020-10-10 18:55:36
      b 2020-10-10 18:55:36
      c -
      d 2020-10-11 01:55:36
      e 0000-01-01 00:00:00
      f 2020-10-11 01:55:36

      `
  })
}

table Place | zone: Str | minutes_ahead: Int {
  london    | "+0000"   | 0
  paris     | "+0100"   | 60
  azores    | "-0100"   | -60
  kathmandu | "+0545"   | 345
  furthest  | "-2359"   | -1439
}

fn Place.options(self, derives: Bool) -> Options {
  zone = stamps.parse_zone(@zone) else panic("each place's zone is valid")
  Options { derives, zone }
}

// The same instant as `value`, as the library writes it for that place.
fn shown_in(place: Place, value: Str, format: Str) -> Text {
  if value is "-" | "[-]" { return value }
  parsed = stamps.Format.parse(format) else panic("the format is valid")
  (stamp, _) = parsed.read(value) else panic("the time should be in its format")
  seconds = instants.seconds_at(stamp) else panic("no drawn time is before 1970")
  clock = Moment.from_seconds(seconds + place.minutes_ahead * 60)
  zones.format(format.replace("%z", place.zone), clock)
}

test "--zone moves and counts every time, and changes nothing else" (
  seed: u64,
  derives: Bool,
  place: Place,
) {
  (sources, lines) = draw_log(seed)
  plain = rewrite_in_full(sources, lines, Options { derives })
  zoned = rewrite_in_full(sources, lines, place.options(derives))

  var wanted = "", moved = 0
  for line in plain.uniform.lines() {
    for index, value in line[1..].split('|').list() {
      written = match Column.all[index] {
        :time => shown_in(place, value, "[%d/%b/%Y:%T %z]")
        :end_time => shown_in(place, value, "%T %F%z")
        else => value
      }

      wanted.add("|{written}")
      if written != value { moved += 1 }
    }

    wanted.add("\n")
  }

  expect zoned.uniform == wanted
  expect zoned.rejects == plain.rejects
  expect zoned.totals == Counts { ..plain.totals, moved }
  expect zoned.history == plain.history.replace(plain.summary, zoned.summary)
}

// The first logs no zone, and its end time has to be worked out.
const clocks = declarations.parse(`
  LogFormat "%{%F %T}t|%{end:sec}t" local
  LogFormat "%{%F %T %z}t;%{end:%F %T %z}t" zoned
  `) catch _ {
  panic("the layouts are valid")
}

table Timed   | line: Str {
  no_zone     | "2020-10-10 13:55:36|1602363336"
  unknown     | "2020-10-10 13:55:36 -0000;2020-10-10 13:55:37 -0000"
  known       | "2020-10-10 13:55:36 +0000;2020-10-10 13:55:37 +0545"
  first_hour  | "0000-01-01 00:59:59 +0000;0000-01-01 01:00:00 +0000"
  last_hour   | "9999-12-31 23:00:00 +0000;9999-12-31 22:59:59 +0000"
  last_second | "-|253402300799"
  too_late    | "-|253402300800"
  missing     | "-;-"
  torn        | "2020-10-10 13:55:36 -0000"
}

fn rewrite_clocks(log: [Timed], target: Str, options: Options) -> Run {
  rewrite(clocks, log.map(clock => clock.line), layouts.compile("new", target), options)
}

test "every time in the output that isn't in the zone is counted, and no other" (
  log: List<Timed>,
  derives: Bool,
  place: Place,
) {
  target = each(`%{%FT%T%z}t %{end:%FT%T%z}t`, `%{end:%FT%T%z}t`, "%h")
  options = place.options(derives)
  run = rewrite_clocks(log, target, options)
  count = run.uniform.words().list().count(time => time != "-" and not time.ends_with(place.zone))
  expect run.summary.ends_with(" moved, {count.with_commas()} could not be moved") == (count > 0)
  expect run.summary.count("moved") == 1 + min(count, 1)

  // The count is the same where the output doesn't show the zones, and there's none without --zone.
  expect rewrite_clocks(log, target.replace("%z", ""), options).summary == run.summary
  expect not rewrite_clocks(log, target, Options { derives }).summary.contains("moved")
}

test "the history says when a zone is left out of the output" with scenarios {
  with_tool(() => {
    formats = [`LogFormat "%h %{%F %T}t" local`, timed_format]
    lines = "192.0.2.1 2020-10-09 08:00:00\n192.0.2.1 {logged_time}\n"
    expect run_with(`--to '%h %{%FT%TZ}t'`, formats, lines)
      == exited(0, "2 lines translated, 0 rejected, 1 change of layout")
    expect read_file("out/uniform.log")
      == "192.0.2.1 2020-10-09T08:00:00Z\n192.0.2.1 2020-10-10T13:55:36Z\n"
    expect history_text() == `
      line 1: local
        time: 2020-10-09 08:00:00 -0000 to 2020-10-09 08:00:00 -0000
        lines translated: 1

      line 2: timed
        changed from: local
        time: 2020-10-10 13:55:36 -0700 to 2020-10-10 13:55:36 -0700
        lines translated: 1
        zone left out of the output

      2 lines translated, 0 rejected, 1 change of layout

      `
  })
}

// The zone is the only part of these lines that has a plus sign.
table TimeForm | format: Str | logged: Str {
  plain        | ""          | "[10/Oct/2020:13:55:36 +0530]"
  zoned        | "%FT%T%z"   | "2020-10-10T13:55:36+0530"
  local        | "%F %T"     | "2020-10-10 13:55:36"
  literal_z    | "%FT%Tz"    | "2020-10-10T13:55:36z"
  seconds      | "sec"       | "1602318336"
}

// A layout's start time and its end time, either of which it may lack.
fn any_times() -> List<TimeForm?> {
  List.filled_by(2, _ => TimeForm.all.get(each(0..=TimeForm.all.size)))
}

fn timed_layout(times: [TimeForm?]) -> Layout {
  var source = "%h"
  for index, prefix in ["begin:", "end:"] {
    if times[index] is some(form) { source.add("|%\{{prefix}{form.format}}t") }
  }

  layouts.compile("x", source)
}

test "no time loses its zone unless the entry's last line says so, once" {
  (old_times, new_times) = (any_times(), any_times())
  line = "a" + old_times.filter_map(form => form).map(form => "|{form.logged}").join("")
  derives = each(false, true)
  run = rewrite([timed_layout(old_times)], [line], timed_layout(new_times), Options { derives })
  expect run.totals.translated == 1

  written = run.uniform.split('|').list()
  loses_zone = [0, 1].any(index => {
    (some(old_form), some(_)) = (old_times[index], new_times[index]) else return false
    time = written[new_times[..=index].count(form => form is not none)]
    has_zone = old_form.logged.has('+') or old_form == :seconds  // Those count from 1970 in UTC.
    has_zone and time.has(':') and not time.has('+')
  })

  expect run.history.contains("\n  zone left out of the output\n\n") == loses_zone
  expect run.history.count("zone") == if loses_zone { 1 } else { 0 }
}
