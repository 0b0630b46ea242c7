// The warnings about a change that may never have happened, and a stretch that another layout fits.
import server/scenarios { read_file }
import ../declarations
import ../main { exited, history_text, run_with, translate, with_tool }
import ../passes { rewrite }
import ../samples { after_client, log_of, logged_time, no_port_format, port_format, timed_format }

fn changes_in_history() -> List<Text> {
  history_text().split_text("\n\n").filter_map(entry => {
    lines = entry.lines()
    if lines.get(1)?.starts_with("  changed from:") == true { lines[..3].join("\n") } else { none }
  })
}

test "a change that no line forces is marked" with scenarios {
  with_tool(() => {
    formats = [
      `LogFormat "%h %t \"%{X-Forwarded-For}i\"" proxy`,
      `LogFormat "%h %t \"%{Host}i\"" host`,
    ]
    start = "192.0.2.1 {logged_time}"
    by_name = "{start} \"a.example\"\n".repeat(6)
    expect translate(formats, by_name + "{start} \"203.0.113.9\"\n".repeat(5) + by_name) == exited(
      0,
      "17 lines translated, 0 rejected, 2 changes of layout, 2 unforced, 3 uncertain stretches",
    )
    expect changes_in_history() == [
      "lines 7-11: proxy\n  changed from: host\n  unforced: lines 7-11 would also fit host",
      "lines 12-17: host\n  changed from: proxy\n  unforced: lines 7-11 would also fit host",
    ]
  })
}

test "a change that a line on each side forces isn't marked" with scenarios {
  with_tool(() => {
    lines = "192.0.2.1 {logged_time}\n"
      + log_of(["192.0.2.1"], after_client)
      + log_of(["192.0.2.1:51234"], after_client).repeat(4)
    expect translate([timed_format, no_port_format, port_format], lines) == exited(
      0,
      "6 lines translated, 0 rejected, 2 changes of layout, 1 unforced, 1 uncertain stretch",
    )
    expect changes_in_history() == [
      "line 2: plain\n  changed from: timed\n  fields added: %u %>s",
      "lines 3-6: port\n  changed from: plain\n  unforced: lines 3-6 would also fit plain",
    ]
  })
}

test "a whole log that also fits another layout is uncertain" with scenarios {
  with_tool(() => {
    formats = [`LogFormat "%h %t \"%m %U%q %H\"" split`, `LogFormat "%h %t \"%r\"" whole`]
    lines = """
      192.0.2.1 {logged_time} "GET /a%20b HTTP/1.1"
      192.0.2.2 {logged_time} "GET /?q HTTP/1.1"

      """
    expect translate(formats, lines)
      == exited(0, "2 lines translated, 0 rejected, 0 changes of layout, 1 uncertain stretch")
    expect read_file("out/uniform.log")
      == log_of(["192.0.2.1", "192.0.2.2"], " {logged_time} \"-\"")
  })
}

test "the history names each layout that an uncertain stretch also fits" with scenarios {
  with_tool(() => {
    formats = [
      `LogFormat "%{CF-Connecting-IP}i %t" cdn`,
      timed_format,
      `LogFormat "%{X-Real-IP}i %t" real`,
      `LogFormat "%h %t %>s" status`,
      `LogFormat "%{CF-Connecting-IP}i %t %>s" cdn_status`,
    ]
    lines = """
      203.0.113.9 {logged_time}
      a torn line
      203.0.113.8 {logged_time}
      203.0.113.7 {logged_time} 200

      """
    expect run_with("--to status", formats, lines) == exited(
      1,
      "3 lines translated, 1 rejected, 1 change of layout, 2 uncertain stretches, 1 guess",
    )
    expect read_file("out/uniform.log") == """
      203.0.113.9 {logged_time} -
      203.0.113.8 {logged_time} -
      203.0.113.7 {logged_time} 200

      """
    expect history_text().starts_with(`
      lines 1-3: timed
        time: 2020-10-10 13:55:36 -0700 to 2020-10-10 13:55:36 -0700
        lines translated: 2
        lines that also fit another layout: 2
        uncertain: every line also fits cdn real
        written as missing: %>s
      `)
  })
}

test "a stretch isn't uncertain if no one other layout fits all its lines" with scenarios {
  with_tool(() => {
    formats = [
      `LogFormat "%h %D" timed`,
      `LogFormat "%h k=%{k}C" keyed`,
      `LogFormat "%h %{id}C" any`,
    ]
    expect translate(formats, "a 7\nb k=1\n")
      == exited(0, "2 lines translated, 0 rejected, 0 changes of layout")
    expect read_file("out/uniform.log") == "a 7\nb k=1\n"
  })
}

const overlapping = declarations.parse(`
  LogFormat "%{X-Forwarded-For}i %u" proxy
  LogFormat "%{Host}i %u" host
  LogFormat "%{Host}i %b" size
  LogFormat "%h %u %b" long
  `) catch _ {
  panic("the layouts are valid")
}

table Request    | line: Str       | fits: Str {
  by_name        | "a.example ann" | "proxy host"
  by_address     | "192.0.2.9 ann" | "proxy host"
  numbered       | "a.example 7"   | "proxy host size"
  list           | "a, b ann"      | "proxy"
  numbered_list  | "a, b 7"        | "proxy long"
  comma          | "a, ann"        | "host"
  numbered_comma | "a, 7"          | "host size"
  three_fields   | "a ann 7"       | "long"
  torn           | "a"             | ""
}

type Repeats = Int where 1 <= it <= 6
type Runs = List<(Request, Repeats)> where it.size <= 8

// An entry of a history, with the numbers of its translated lines.
data Listed { range: Text, layout: Text, numbers: List<Int> }

fn listed(heading: Str, log: [Request]) -> Listed {
  (range, some(layout)) = heading.cut_text(": ") else panic("a heading has a range and a name")
  ends = range.split_in(ascii_set(" -")).filter_map(word => word.to_int())
  numbers = List
    .filled_by(log.size, index => index + 1)
    .filter(number => ends[0] <= number <= ends[ends.size - 1] and log[number - 1] != :torn)
  Listed { range, layout, numbers }
}

// The mark that README.md calls for after the change from `earlier` to `later`.
fn wanted_mark(earlier: Listed, later: Listed, log: [Request]) -> Text? {
  (side, other) = try [(later, earlier), (earlier, later)]
    .filter(
      ((side, other)) => side.numbers.all(number => log[number - 1].fits.contains(other.layout))
    )
    .min_by(((side, _)) => side.numbers.size)
  "  unforced: {side.range} would also fit {other.layout}"
}

fn history_and_summary(log: [Request]) -> (Text, Text) {
  run = rewrite(overlapping, log.map(request => request.line), overlapping[0])
  (run.history, run.summary)
}

test "every unforced change is marked and counted, and no other" (runs: Runs) {
  log = runs.flat_map(((request, repeats)) => List.filled(repeats, request))
  (history, summary) = history_and_summary(log)

  var wanted = List<Text>(), stretches = List<Listed>(), count = 0
  for line in history.lines() {
    if line.starts_with("line") { stretches.push(listed(line, log)) }
    if not line.starts_with("  unforced") { wanted.push(line) }
    if line.starts_with("  changed from:")
        and wanted_mark(stretches[stretches.size - 2], stretches[stretches.size - 1], log)
          is some(mark) {
      wanted.push(mark)
      count += 1
    }
  }

  expect history == wanted.join("\n") + "\n"
  expect summary.contains(" of layout, {count} unforced") == (count > 0)
  expect summary.count("unforced") == min(count, 1)
}

test "every uncertain stretch is marked and counted, and no other" (runs: Runs) {
  log = runs.flat_map(((request, repeats)) => List.filled(repeats, request))
  (history, summary) = history_and_summary(log)

  var wanted = List<Text>(), others = List<Text>(), count = 0
  for line in history.lines() {
    if line.starts_with("line") {
      stretch = listed(line, log)
      others = overlapping
        .map(layout => layout.name)
        .filter(
          name => name != stretch.layout
            and stretch.numbers.all(number => log[number - 1].fits.contains(name))
        )
      if not others.is_empty() { count += 1 }
    }

    if not line.starts_with("  uncertain") { wanted.push(line) }
    if line.starts_with("  lines that also fit another layout") and not others.is_empty() {
      wanted.push("  uncertain: every line also fits {others.join(" ")}")
    }
  }

  expect history == wanted.join("\n") + "\n"
  expect summary.contains(", {count} uncertain stretch") == (count > 0)
  expect summary.count("uncertain") == min(count, 1)
}
