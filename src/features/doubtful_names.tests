// The warning about a name that may have taken a part of an earlier field.
import server/scenarios { read_file }
import ../escapes
import ../layouts
import ../main { exited, history_text, run_with, with_tool }
import ../passes { Run, rewrite }
import ./raw_spaces { Word }
import ../samples { logged_time }

test "a name that may have taken a part of an earlier field is doubtful" with scenarios {
  with_tool(() => {
    formats = [
      `LogFormat "%{X-Forwarded-For}i %h %u %t %>s" balanced`,
      `LogFormat "%h %{Cookie}i %u %t" cookie`,
    ]
    lines = """
      198.51.100.1, 198.51.100.2 192.0.2.1 ann {logged_time} 200
      x 198.51.100.6 192.0.2.1 ann {logged_time} 401
      198.51.100.1 192.0.2.1 John\\x20Smith {logged_time} 200
      198.51.100.1 192.0.2.1 John Smith {logged_time} 200
      192.0.2.1 a=b; sid=7 ann {logged_time}

      """
    expect run_with(`--to '%h "%u"'`, formats, lines)
      == exited(0, "5 lines translated, 0 rejected, 1 change of layout, 3 doubtful names")
    expect read_file("out/uniform.log") == `
      192.0.2.1 "ann"
      198.51.100.6 "192.0.2.1 ann"
      192.0.2.1 "John Smith"
      192.0.2.1 "John Smith"
      192.0.2.1 "sid=7 ann"

      `
    history = history_text()
    expect history.contains("\n  lines translated: 4\n  doubtful names: 2, first on line 2\n")
    expect history.contains("\n  lines translated: 1\n  doubtful names: 1, first on line 5\n")
  })
}

test "a name isn't doubtful after %l, or if the texts before it are quoted" with scenarios {
  with_tool(() => {
    formats = [
      `LogFormat "%{X-Forwarded-For}i %h %l %u %t %>s" balanced`,
      `LogFormat "%h \"%{Cookie}i\" %u %t" cookie`,
    ]
    lines = """
      198.51.100.1 192.0.2.1 - John Smith {logged_time} 200
      192.0.2.1 "a=b; sid=7" John Smith {logged_time}

      """
    expect run_with(`--to '%h "%u"'`, formats, lines)
      == exited(0, "2 lines translated, 0 rejected, 1 change of layout")
    expect read_file("out/uniform.log") == "192.0.2.1 \"John Smith\"\n".repeat(2)
  })
}

test "a name may be doubtful before a bar, but not in quotes or for an earlier user"
    with scenarios {
  with_tool(() => {
    formats = [
      `LogFormat "a %{id}C \"%u\" %t" quoted`,
      `LogFormat "b %{id}C %u|%t" barred`,
      `LogFormat "c %<u %u %t" users`,
      `LogFormat "d %U %f|%b" file`,
    ]
    lines = """
      a x "Jo Li" {logged_time}
      b x Jo Li|{logged_time}
      c al Jo Li {logged_time}
      d /a b /www/c|7

      """
    expect run_with(`--to '"%u" "%<u" "%U" "%f"'`, formats, lines)
      == exited(0, "4 lines translated, 0 rejected, 3 changes of layout, 1 doubtful name")
    expect history_text().contains("\n  doubtful names: 1, first on line 2\n")
    expect read_file("out/uniform.log") == `
      "Jo Li" "-" "-" "-"
      "Jo Li" "-" "-" "-"
      "Jo Li" "al" "-" "-"
      "-" "-" "/a" "b /www/c"

      `
  })
}

test "a stretch's doubtful names come after its other layouts, and a line may have two"
    with scenarios {
  with_tool(() => {
    formats = [`LogFormat "%{a}C %<u [%b] %u %t" first`, `LogFormat "%{b}C %<u [%b] %u %t" second`]
    lines = "x al [7] bo [-]\nx Jo Li [7] Ann Lee [-]\n"
    expect run_with("--to '%b %h' --derive", formats, lines) == exited(
      0,
      "2 lines translated, 0 rejected, 0 changes of layout, 1 uncertain stretch, 1 guess, "
        + "2 doubtful names, 0 values worked out",
    )
    expect history_text().starts_with(`
      lines 1-2: first
        lines translated: 2
        lines that also fit another layout: 2
        uncertain: every line also fits second
        doubtful names: 2, first on line 2
        written as missing: %h
      `)
  })
}

// A field that may come before a name. `is_text` is as README.md has it.
table Earlier | spelling: Str         | logged: Str | is_text: Bool {
  list        | `%{X-Forwarded-For}i` | "::2"       | true
  header      | `%{Server}o`          | "a"         | true
  cookie      | `%{id}C`              | "b"         | true
  note        | `%{step}n`            | "c"         | true
  variable    | `%{HOME}e`            | "d"         | true
  path        | "%U"                  | "/e"        | true
  file        | "%f"                  | "/f"        | true
  request     | "%r"                  | "g"         | true
  host        | "%h"                  | "::1"       | false
  method      | "%m"                  | "GET"       | false
  ident       | "%l"                  | "-"         | false
  query       | "%q"                  | "?h"        | false
  size        | "%b"                  | "7"         | false
  first_user  | "%<u"                 | "al"        | false
}

// The literal text around a field.
table Frame | before: Str | after: Str {
  spaced    | ""          | " "
  quoted    | `"`         | `" `
  barred    | ""          | "|"
}

table Name | logged: Str     | has_raw_space: Bool {
  missing  | "-"             | false
  one_word | "ann"           | false
  raw      | "Mary Ann Lee"  | true
  in_hex   | `John\x20Smith` | false
  slashed  | `John\ Smith`   | false
  torn     | `John "Smith`   | false
}

type Framed = List<(Earlier, Frame)> where it.size <= 4

// Each field is kept the first time that it's drawn.
fn without_repeats(drawn: Framed) -> List<(Earlier, Frame)> {
  var kept = List<(Earlier, Frame)>()
  for (field, frame) in drawn {
    if kept.all(other => other.0 != field) { kept.push((field, frame)) }
  }

  kept
}

fn Frame.around(self, text: Str) -> Text { "{@before}{text}{@after}" }

// Rewrites the lines with a bar before each field, so that a shift shows.
fn rewrite_with_bars(source: Str, lines: [Text]) -> Run {
  layout = layouts.compile("old", source)
  target = layouts.compile("new", layout.slots.map(slot => "|{slot.field.spelling}").join(""))
  rewrite([layout], lines, target)
}

test "every doubtful name is counted, and no other" (drawn: Framed, names: List<Name>) {
  (earlier, frame) = (without_repeats(drawn), each(Frame.all))
  source = earlier.map(((field, its)) => its.around(field.spelling)).join("") + frame.around("%u")
  start = earlier.map(((field, its)) => its.around(field.logged)).join("")
  lines = names.map(name => start + frame.around(name.logged) + "[-]")
  run = rewrite_with_bars(source + "%t", lines)

  is_exposed = frame != :quoted
    and earlier.last()?.0 != :ident
    and earlier.any(((field, its)) => field.is_text and its == :spaced)
  count = if is_exposed { names.count(name => name.has_raw_space) } else { 0 }
  marks = run.history.lines().filter(line => line.starts_with("  doubtful"))
  if count > 0 and names.find(:raw) is some(first) {
    expect marks == ["  doubtful names: {count}, first on line {first + 1}"]
    expect run.summary.ends_with(", {count} doubtful name" + if count > 1 { "s" } else { "" })
  } else {
    expect marks == [] and not run.summary.contains("doubtful")
  }
}

// This asks nothing of the rule. It only knows what was logged.
test "no space that a visitor sends shifts a field without a warning" (
  drawn: Framed,
  sent: List<Word>,
  name: Name,
) {
  earlier = without_repeats(drawn)
  victim = each(0..=earlier.size)
  var source = "", line = "", wanted = ""
  for index, (field, frame) in earlier {
    var value: Text = field.logged
    if index == victim and field.is_text { value.add(sent.map(word => " {word.logged}").join("")) }

    // README.md gives these two limits.
    if value.ends_with(",") and field == :list { return }
    takes_spaces = (frame == :barred and (field.is_text or field == :first_user))
      or (frame == :spaced and field == :list and sent.has(:comma))
    if takes_spaces and index > victim and earlier[victim].1 == :spaced { return }

    source.add(frame.around(field.spelling))
    line.add(frame.around(value))
    wanted.add("|{value}")
  }

  run = rewrite_with_bars(source + "%u %t", ["{line}{name.logged} [-]"])
  expect escapes.unescape(run.uniform) == escapes.unescape("{wanted}|{name.logged}|[-]\n")
    or run.summary.contains("1 rejected")
    or run.summary.contains("1 doubtful name")
}

test "a later text that may have spaces takes the extra words, and isn't a doubtful name" {
  (source, line, written) = each(
    ("%U %f|%u %t", "/e Ann /f|ann [-]", "|/e|Ann /f|ann|[-]\n"),
    (`%f %{X-Forwarded-For}i %u %t`, "/f Smith, ::2 ann [-]", "|/f|Smith, ::2|ann|[-]\n"),
  )
  run = rewrite_with_bars(source, [line])
  expect run.uniform == written
  expect run.summary == "1 line translated, 0 rejected, 0 changes of layout"
}
