// These tests run the real main on a simulated machine, and are about its arguments and its files.
// Those about what it does with a log's lines are in features/, and use the helpers here.
import sim
import server/scenarios {
  CommandResult, check_all_or_nothing, check_concurrent, read_file, run_command, write_file,
}
import ./samples { logged_time }

const layouts_file = `
  LogFormat "%h %t %>s" short
  LogFormat "%h %t \"%r\" %>s" long
  `

const log = `
  a [01/Jan/2001:00:00:01 +0100] 200
  oops
  b [02/Feb/2002:00:00:02 +0100] "GET /\" 500" 404
  `

pub fn with_tool(scene: fn()) {
  scenarios.run(main, autostart: false, files: [("layouts", layouts_file), ("log", log)], scene)
}

pub fn run_with(options: Str, formats: [Str], lines: Str) -> CommandResult {
  write_file("layouts", formats.join("\n"))
  write_file("log", lines)
  run_command("layouts log out {options}")
}

pub fn translate(formats: [Str], lines: Str) -> CommandResult { run_with("", formats, lines) }

// A run that ended with this summary, or this complaint.
pub fn exited(exit_code: u8, message: Str) -> CommandResult {
  CommandResult { exit_code, stderr: "relayout: {message}\n" }
}

pub fn results_in(folder: Str) -> List<Text?> {
  ["uniform.log", "rejects.log", "history.txt"].map(name => read_file("{folder}/{name}"))
}

pub fn history_text() -> Text {
  read_file("out/history.txt") else panic("the folder should be whole")
}

test "a log is rewritten in the last layout, and its rejects are set aside" with scenarios {
  with_tool(() => {
    expect run_command("layouts log out")
      == exited(1, "2 lines translated, 1 rejected, 1 change of layout")
    expect read_file("out/uniform.log") == `
      a [01/Jan/2001:00:00:01 +0100] "-" 200
      b [02/Feb/2002:00:00:02 +0100] "GET /\" 500" 404

      `
    expect read_file("out/rejects.log") == "2\tshort expects ' [' at byte 5\toops\n"
    expect read_file("log") == log
  })
}

const readme: [u8] = embed "../README.md"
const demo_layouts: [u8] = embed "../demo/layouts.conf"
const demo_log: [u8] = embed "../demo/access.log"

// True if README.md has these lines as a block of their own.
fn is_in_readme(lines: [Str]) -> Bool {
  readme.contains("\n\n" + lines.map(line => "    {line}\n").join("") + "\n")
}

test "README.md's example runs as it's shown" with scenarios {
  with_tool(() => {
    write_file("layouts", demo_layouts)
    write_file("log", demo_log)
    expect is_in_readme(run_command("layouts log out").stderr.lines())

    uniform = read_file("out/uniform.log") else panic("the folder should be whole")
    expect is_in_readme([demo_log.utf8_lossy().lines()[5], uniform.lines()[4]])
    expect is_in_readme(history_text().split_text("\n\n").list()[1].lines())
  })
}

test "the history says where the layout changed, and how" with scenarios {
  with_tool(() => {
    write_file(
      "log",
      log + "\nc [-] \"\" 200\nd [03/Mar/2003:00:00:03 +0200] \"\" 200\ne [-] 200\n",
    )
    _ = run_command("layouts log out --to '%h %r'")
    expect history_text() == `
      line 1: short
        time: 2001-01-01 00:00:01 +0100 to 2001-01-01 00:00:01 +0100
        lines translated: 1
        written as missing: %r
        left out of the output: %t %>s

      lines 3-5: long
        changed from: short
        fields added: %r
        time: 2002-02-02 00:00:02 +0100 to 2003-03-03 00:00:03 +0200
        lines translated: 3
        left out of the output: %t %>s

      line 6: short
        changed from: long
        fields removed: %r
        lines translated: 1
        written as missing: %r
        left out of the output: %t %>s

      5 lines translated, 1 rejected, 2 changes of layout

      `
  })
}

test "--to chooses another layout" with scenarios {
  with_tool(() => {
    expect run_command(`layouts log out --to '%{%F %T}t|%r'`).exit_code == 1
    expect read_file("out/uniform.log")
      == "2001-01-01 00:00:01|-\n2002-02-02 00:00:02|GET /\\\" 500\n"
  })
}

test "one run may have every option and every warning" with scenarios {
  with_tool(() => {
    formats = [
      `LogFormat "%h %{a}C %u %t" first`,
      `LogFormat "%h %{b}C %u %t" twin`,
      `LogFormat "%h:%p %{a}C %u %t" port`,
    ]
    lines = `
      192.0.2.1 x Jo Li [10/Oct/2020:18:55:36 -0700]
      a.example x ann [10/Oct/2020:18:55:36 -0700]
      a torn line
      192.0.2.2:80 x - [10/Oct/2020:18:55:36 -0000]
      192.0.2.3:80 x - [11/Oct/2020:02:00:00 +0000]
      192.0.2.4:80 x - [11/Oct/2020:02:00:00 +0000]
      192.0.2.5:80 x - [11/Oct/2020:02:00:00 +0000]

      `
    expect run_with(`--to '%a "%u" %t' --derive --zone +0000`, formats, lines) == exited(
      1,
      "6 lines translated, 1 rejected, 1 change of layout, 1 unforced, 2 uncertain stretches, "
        + "1 guess, 1 doubtful name, 5 values worked out, 1 could not be, 2 times moved, "
        + "1 could not be moved",
    )
    expect read_file("out/uniform.log") == `
      192.0.2.1 "Jo Li" [11/Oct/2020:01:55:36 +0000]
      - "ann" [11/Oct/2020:01:55:36 +0000]
      192.0.2.2 "-" [10/Oct/2020:18:55:36 -0000]
      192.0.2.3 "-" [11/Oct/2020:02:00:00 +0000]
      192.0.2.4 "-" [11/Oct/2020:02:00:00 +0000]
      192.0.2.5 "-" [11/Oct/2020:02:00:00 +0000]

      `
  })
}

test "a dash reads the log from standard input" with scenarios {
  with_tool(() => {
    expect run_command("layouts - piped", input: log) == run_command("layouts log named")
    for name in ["uniform.log", "rejects.log", "history.txt"] {
      expect read_file("piped/{name}") == (try read_file("named/{name}"))
    }
  })
}

test "a piped log with odd bytes is translated, and a second run leaves the result alone"
    with scenarios {
  with_tool(() => {
    write_file(
      "layouts",
      `
        # Both eras

        LogFormat "%h %l %u %t \"%r\" %>s %b" common
        LogFormat "%h %l %u %t \"%r\" %>s %b \"%{Referer}i\"" referer

        `,
    )
    first = "192.0.2.1 - - {logged_time} " + `"GET /a\" 500 1 \"b HTTP/1.1" 404 7`
    torn = "192.0.2.9 - - {logged_time} " + `"GET /"x HTTP/1.1" 200 7`
    start = "192.0.2.2 - - {logged_time} "
    input =
      "\u{feff}{first}\r\n\r\n{torn}\r\n{start}" + `"GET /\x22c\\" 200 - "https://a.example/é"`
    expect run_command("layouts - out", input)
      == exited(1, "2 lines translated, 2 rejected, 1 change of layout")
    expect read_file("out/uniform.log")
      == "{first} \"-\"\n{start}" + `"GET /\"c\\" 200 - "https://a.example/\xc3\xa9"` + "\n"

    results = results_in("out")
    expect run_command("layouts - out") == exited(2, "out: it already exists")
    expect results_in("out") == results
  })
}

table Piece | text: Str {
  digit     | "7"
  letter    | "x"
  line_feed | "\n"
  line_end  | "\r\n"
  stray     | "\r"
  mark      | "\u{feff}"
}

test "every line of the file lands in one place, whatever ends it" (pieces: List<Piece>)
    with scenarios {
  text = pieces.map(piece => piece.text).join("")
  var lines = text.split('\n').list(), uniform = "", rejects = List<Text>()
  if lines.last() == "" { _ = lines.pop() }
  for index, line in lines {
    content = line.trim_prefix("\u{feff}").trim_suffix("\r")
    if not content.is_empty() and content.bytes.all(byte => byte == '7') {
      uniform.add("{content}\n")
    } else {
      rejects.push("{index + 1} {line}")
    }
  }

  with_tool(() => {
    expect translate([`LogFormat "%b" size`], text).exit_code
      == if rejects.is_empty() { 0 } else { 1 }
    expect read_file("out/uniform.log") == uniform
    saved = read_file("out/rejects.log") else panic("the folder should be whole")
    rows = saved.split('\n').list()
    expect rows.map(row => "{row.cut('\t').0} {row.cut_last('\t').1 else ""}") == rejects + [" "]
  })
}

test "an empty log is translated with no rejects" with scenarios {
  with_tool(() => {
    write_file("empty", "")
    expect run_command("layouts empty out")
      == exited(0, "0 lines translated, 0 rejected, 0 changes of layout")
    expect read_file("out/uniform.log") == "" and read_file("out/rejects.log") == ""
  })
}

test "nothing is written after a mistake" with scenarios {
  with_tool(() => {
    expect run_command("x log out") == exited(2, "x: no such file or folder")
    expect run_command("layouts x out") == exited(2, "x: no such file or folder")
    expect run_command("log layouts out")
      == exited(2, `log: line 1: expected LogFormat "LAYOUT" NAME`)
    expect run_command("layouts log out --to x") == exited(2, "--to: no layout is named x")
    expect run_command("layouts log").exit_code == 2
    expect read_file("out/uniform.log") is none
  })
}

test "nothing is written if a layout has a field twice" with scenarios {
  with_tool(() => {
    expect translate([`LogFormat "%h %b" size`, `LogFormat "%h %b %B" twice`], "a 7\n")
      == exited(2, "layouts: line 2: %B repeats a field that the layout already has")
    expect results_in("out") == [none, none, none]
  })
}

test "nothing that exists is replaced" with scenarios {
  with_tool(() => {
    expect run_command("layouts log log") == exited(2, "log: it already exists")
    expect read_file("log") == log

    _ = run_command("layouts log out")
    first = read_file("out/uniform.log")
    expect run_command("layouts log out --to short") == exited(2, "out: it already exists")
    expect read_file("out/uniform.log") == first
  })
}

test "whatever fails, the folder is whole or isn't there" with scenarios {
  with_tool(() => {
    write_file("log", each(log, log.replace("oops\n", "")))
    check_all_or_nothing("layouts log out")
  })
}

test "two runs into one folder don't mix their results" with scenarios {
  with_tool(() => {
    check_concurrent("layouts log out", "layouts log out --to short", busy: ["busy"])
  })
}

test "a log that changes as it's read gives no result, and never a mixed one" with scenarios {
  with_tool(() => {
    changed_log = each(
      log + "\nc [-] 200\n",       // It grows by a line that the first reading can't place.
      log + "\nc [-] \"\" 200\n",  // It grows in its last layout.
      log.replace("200", "500"),   // It keeps its size.
      "",                          // It's rotated.
    )
    write_file("changed", changed_log)
    _ = run_command("layouts log before")
    _ = run_command("layouts changed after")

    // Each run has the log changed under it one file operation later, until a run ends first.
    var outcomes = List<Text>(), operation = 0
    loop {
      operation += 1
      write_file("log", log)
      (run, change) = sim.pause_at_file_operation(
        operation,
        1m,
        () => run_command("layouts log out{operation}"),
        _ => write_file("log", changed_log),
      )
      if change is none { break }

      results = results_in("out{operation}")
      outcomes.push(
        if results == results_in("after") {
          "the new log's"
        } else if results == results_in("before") {
          "the old log's"
        } else {
          // std's reader is the first to notice a file that shrinks under it, and calls that busy.
          expect run == exited(2, "log: it has changed since it was read")
            or (changed_log.is_empty() and run == exited(2, "log: it's busy"))
          expect results == [none, none, none]
          "none"
        }
      )
    }

    outcomes.dedup()
    expect outcomes == ["the new log's", "none", "the old log's"]
  })
}
