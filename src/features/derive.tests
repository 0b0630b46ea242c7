// Working out missing fields, with --derive.
import random
import server/scenarios { CommandResult, read_file }
import ../counts { Counts }
import ../main { exited, history_text, run_with, translate, with_tool }
import ../options { Options }
import ../passes { Run }
import ../samples { combined_format, request_format }
import ./columns { Column, draw_columns, draw_log, line_with, rewrite_in_full }

fn derive(formats: [Str], lines: Str, to: Str) -> CommandResult {
  run_with("--to '{to}' --derive", formats, lines)
}

test "--derive works out a field that the line's layout lacks" with scenarios {
  with_tool(() => {
    expect derive([`LogFormat "%h" client`], "192.0.2.1\na.example\n::1\n", to: "%a %h") == exited(
      0,
      "3 lines translated, 0 rejected, 0 changes of layout, 2 values worked out, 1 could not be",
    )
    expect read_file("out/uniform.log") == "192.0.2.1 192.0.2.1\n- a.example\n::1 ::1\n"
  })
}

test "the history says what each stretch worked out, and how many values it couldn't"
    with scenarios {
  with_tool(() => {
    formats = [`LogFormat "%h %>s" client`, `LogFormat "%a|%b" address`, `LogFormat "%b" size`]
    _ = derive(formats, "a.example 200\n".repeat(1000) + "::1 200\n::1|5\n5\n", to: "%b %h %a")
    expect history_text() == `
      lines 1-1001: client
        lines translated: 1,001
        worked out: %a
        could not be worked out: 1,000
        written as missing: %b
        left out of the output: %>s

      line 1002: address
        changed from: client
        fields added: %a %b
        fields removed: %h %>s
        lines translated: 1
        worked out: %h

      line 1003: size
        changed from: address
        fields removed: %a
        lines translated: 1
        written as missing: %h %a

      1,003 lines translated, 0 rejected, 2 changes of layout, 2 values worked out, 1,000 could not be

      `
  })
}

const counted_and_combined = [`LogFormat "%{sec}t\t%a\t%m\t%U\t%q\t%H\t%>s" split`, combined_format]

// Each bar stands for a tab.
const counted_log = `
  1602363336|192.0.2.1|GET|/a/b.html|?id=7|HTTP/1.1|200
  1602363337|2001:db8::7|GET|/my file 100%?\"\xc3\xa9.pdf|?q=\"a%20b\"|HTTP/2.0|404
  1602363338|::1|OPTIONS|*||HTTP/1.0|200
  1602363339|192.0.2.2|-|-||-|408
  1602363340|-|GET|/|-|HTTP/1.1|200
  a torn line
  192.0.2.3 - ann [11/Oct/2020:09:00:00 -0700] "GET / HTTP/1.1" 200 512 "-" "curl/8.1"

  `.replace("|", "\t")

test "a stretch with no client, time or request gets them with --derive" with scenarios {
  with_tool(() => {
    expect derive(counted_and_combined, counted_log, to: "combined") == exited(
      1,
      "6 lines translated, 1 rejected, 1 change of layout, 12 values worked out, 3 could not be",
    )
    expect read_file("out/uniform.log") == `
      192.0.2.1 - - [10/Oct/2020:20:55:36 +0000] "GET /a/b.html?id=7 HTTP/1.1" 200 - "-" "-"
      2001:db8::7 - - [10/Oct/2020:20:55:37 +0000] "GET /my%20file%20100%25%3F%22%C3%A9.pdf?q=\"a%20b\" HTTP/2.0" 404 - "-" "-"
      ::1 - - [10/Oct/2020:20:55:38 +0000] "OPTIONS * HTTP/1.0" 200 - "-" "-"
      192.0.2.2 - - [10/Oct/2020:20:55:39 +0000] "-" 408 - "-" "-"
      - - - [10/Oct/2020:20:55:40 +0000] "-" 200 - "-" "-"
      192.0.2.3 - ann [11/Oct/2020:09:00:00 -0700] "GET / HTTP/1.1" 200 512 "-" "curl/8.1"

      `
    expect history_text().starts_with(`
      lines 1-5: split
        lines translated: 5
        worked out: %h %t %r
        could not be worked out: 3
        written as missing: %l %u %b %{Referer}i %{User-Agent}i
        left out of the output: %{sec}t %a %m %U %q %H

      line 7: combined
      `)
  })
}

test "nothing is worked out without --derive" with scenarios {
  with_tool(() => {
    expect translate(counted_and_combined, counted_log)
      == exited(1, "6 lines translated, 1 rejected, 1 change of layout")
    expect (try read_file("out/uniform.log")).starts_with(`- - - [-] "-" 200 - "-" "-"`)
    expect not history_text().contains("worked out")
  })
}

test "only a proper request is split, and only an address is one" with scenarios {
  with_tool(() => {
    lines = `
      192.0.2.1 "GET /a?x=%20&y=? HTTP/1.1"
      2001:db8::7 "GET /my%20file%3f%22%0A%2541%4?z HTTP/1.1"
      a.example "OPTIONS * HTTP/1.0"
      192.0.2.256 "GET /a b HTTP/1.1"
      192.0.02.1 "\x16\x03\x01"
      192.0.2.4 "CONNECT a.example:443 HTTP/1.1"
      192.0.2.5 "-"

      `
    expect derive([request_format], lines, to: `%a \"%m %U%q %H\"`) == exited(
      0,
      "7 lines translated, 0 rejected, 0 changes of layout, 16 values worked out, 19 could not be",
    )
    expect read_file("out/uniform.log") == `
      192.0.2.1 "GET /a?x=%20&y=? HTTP/1.1"
      2001:db8::7 "GET /my\x20file\x3f\"\n%41%4?z HTTP/1.1"
      - "OPTIONS * HTTP/1.0"
      - "- - -"
      - "- - -"
      192.0.2.4 "- - -"
      192.0.2.5 "- - -"

      `
  })
}

test "nothing is worked out from a coarser unit, or from a part of what it needs" with scenarios {
  with_tool(() => {
    formats = [`LogFormat "%m %U %H %T %{sec}t %O %{end:%F %T}t" coarse`]
    lines = `
      GET /a HTTP/1.1 2 1602363336 792 2020-10-10 13:55:38

      `
    expect derive(formats, lines, to: `\"%r\" %D %{ms}T %{msec}t %b %{end:sec}t %T`)
      == exited(0, "1 line translated, 0 rejected, 0 changes of layout, 0 values worked out")
    expect read_file("out/uniform.log") == `
      "-" - - - - - 2

      `
  })
}

test "a clock gives seconds, and a duration of any length gives coarser ones" with scenarios {
  with_tool(() => {
    formats = [`LogFormat "%t %D" clock`]
    lines = `
      [10/Oct/2020:13:55:36 -0700] 1999999
      [29/Feb/2000:05:30:00 +0530] 999
      [31/Dec/2016:23:59:60 +0000] 0001000000
      [31/Dec/1969:23:00:00 -0100] 123456789012345678901234567890
      [01/Jan/1970:00:59:59 +0100] -
      [10/Oct/2020:13:55:36 -0000] 0

      `
    expect derive(formats, lines, to: `%{sec}t %{ms}T %T`) == exited(
      0,
      "6 lines translated, 0 rejected, 0 changes of layout, 14 values worked out, 4 could not be",
    )
    expect read_file("out/uniform.log") == `
      1602363336 1999 1
      951782400 0 0
      1483228800 1000 1
      0 123456789012345678901234567 123456789012345678901234
      - - -
      - 0 0

      `
  })
}

test "a field that was logged is kept, though another disagrees with it" with scenarios {
  with_tool(() => {
    formats = [`LogFormat "%h %a \"%r\" %m %U %H" both`]
    lines = `
      - 192.0.2.1 "GET /a HTTP/1.1" - /b HTTP/1.1

      `
    expect derive(formats, lines, to: `%h \"%r\" %m %U%q`)
      == exited(0, "1 line translated, 0 rejected, 0 changes of layout, 1 value worked out")
    expect read_file("out/uniform.log") == `
      - "GET /a HTTP/1.1" - /b

      `
  })
}

test "the finest count since 1970 gives the time" with scenarios {
  with_tool(() => {
    formats = [`LogFormat "%{sec}t %{usec}t %{end:msec}t" epoch`]
    lines = `
      5 1602363336999999 1602363337001
      0 0 999
      5 253402300799999999 253402300800000
      5 - 4107542400000

      `
    expect derive(formats, lines, to: `%t %{msec}t %{end:%FT%TZ}t`) == exited(
      0,
      "4 lines translated, 0 rejected, 0 changes of layout, 9 values worked out, 3 could not be",
    )
    expect read_file("out/uniform.log") == `
      [10/Oct/2020:20:55:36 +0000] 1602363336999 2020-10-10T20:55:37Z
      [01/Jan/1970:00:00:00 +0000] 0 1970-01-01T00:00:00Z
      [31/Dec/9999:23:59:59 +0000] 253402300799999 -
      [-] - 2100-03-01T00:00:00Z

      `
  })
}

test "a request that's read in parts is joined again" with scenarios {
  with_tool(() => {
    formats = [`LogFormat "%h \"%m %U%q %H\" %>s" request`, `LogFormat "%h \"%r\" %>s" whole`]
    lines = "192.0.2.1 \"GET /a?b HTTP/1.1\" 200\n".repeat(3)
    expect derive(formats, lines, to: `whole`) == exited(
      0,
      "3 lines translated, 0 rejected, 0 changes of layout, 1 uncertain stretch, 3 values worked out",
    )
    expect read_file("out/uniform.log") == lines
  })
}

// README.md's rules for --derive, with each field's best source first.
const gifts: List<(Column, List<Column>, Text)> = [
  (:method, [:request], "GET"),
  (:path, [:request], "/a b"),
  (:query, [:request], "?c"),
  (:protocol, [:request], "HTTP/1.0"),
  (:request, [:method, :path, :query, :protocol], "PUT /d%20e?f HTTP/2"),
  (:client, [:address], "::1"),
  (:address, [:client], "192.0.2.1"),
  (:millis, [:micros], "1999"),
  (:seconds, [:micros], "1"),
  (:seconds, [:millis], "2"),
  (:msec, [:usec], "11999"),
  (:sec, [:usec], "11"),
  (:sec, [:msec], "12"),
  (:sec, [:time], "14"),
  (:time, [:usec], "[01/Jan/1970:00:00:11 +0000]"),
  (:time, [:msec], "[01/Jan/1970:00:00:12 +0000]"),
  (:time, [:sec], "[01/Jan/1970:00:00:13 +0000]"),
  (:end_msec, [:end_usec], "21999"),
  (:end_sec, [:end_usec], "21"),
  (:end_sec, [:end_msec], "22"),
  (:end_sec, [:end_time], "24"),
  (:end_time, [:end_usec], "00:00:21 1970-01-01+0000"),
  (:end_time, [:end_msec], "00:00:22 1970-01-01+0000"),
  (:end_time, [:end_sec], "00:00:23 1970-01-01+0000"),
]

test "any layout gives just what --derive's rules do, and each value is counted once" (seed: u64) {
  var rng = random.new(seed), wanted = List<Text>(), counts = Counts { translated: 2 }, listed = ""
  columns = draw_columns(edit rng, most: Column.all.size)
  dashes = draw_columns(edit rng, most: 6)
  for column in Column.all {
    if columns.has(column) {
      wanted.push(line_with([column], dashes))
    } else if gifts.first_where(gift => gift.0 == column and gift.1.all(need => columns.has(need)))
        is some((_, needs, value)) {
      listed.add(" {column.spelling}")
      is_missing = needs.any(need => dashes.has(need))
      if is_missing { counts.not_worked_out += 2 } else { counts.worked_out += 2 }
      wanted.push(if is_missing { column.dash() } else { "|{value}" })
    } else {
      wanted.push(column.dash())
    }
  }

  line = line_with(columns, dashes)
  run = rewrite_in_full([columns], [line, line], Options { derives: true })
  expect run.uniform == "{wanted.join("")}\n".repeat(2)
  expect run.totals == counts
  expect run.history.contains("\n  worked out:{listed}\n") == not listed.is_empty()
}

// Leaves out the lines that --derive adds or changes.
fn layouts_in(history: Str) -> List<Str> {
  history.lines().filter(
    line => not ["worked out", "written as missing", " translated, "].any(
      words => line.contains(words)
    )
  )
}

fn values_in(run: Run) -> List<[u8]> { run.uniform.bytes.split_where(byte => byte is '|' | '\n') }

test "--derive changes no logged value, no reject and no choice of layout" (seed: u64) {
  (sources, lines) = draw_log(seed)
  plain = rewrite_in_full(sources, lines, Options {})
  derived = rewrite_in_full(sources, lines, Options { derives: true })
  expect derived.rejects == plain.rejects
  expect layouts_in(derived.history) == layouts_in(plain.history)
  expect Counts { ..derived.totals, worked_out: 0, not_worked_out: 0 } == plain.totals

  (before, after) = (values_in(plain), values_in(derived))
  expect after.size == before.size
  var changed = 0
  for index, value in before {
    if after[index] == value { continue }
    expect value == "-" or value == "[-]"
    changed += 1
  }

  expect derived.totals.worked_out == changed
}
