// Reads the layouts file, whose lines are LogFormat directives as they stood in the server's
// configuration.
import ./layouts { BadLayout, Layout }

pub type Declared = List<Layout> where it.size > 0

pub fn parse(text: Str) -> Declared {
  var declared = List<Layout>()
  for index, untrimmed in text.lines() {
    line = untrimmed.trim()
    if line.is_empty() or line.starts_with("#") { continue }

    layout = parse_directive(line) catch e { fail on_line(index + 1, e.message) }
    if declared.any(other => other.name == layout.name) {
      fail on_line(index + 1, "there's already a layout named {layout.name}")
    }

    declared.push(layout)
  }

  if declared.is_empty() { fail BadLayout { message: "no layout is declared" } }
  declared
}

fn on_line(number: Int, problem: Str) -> BadLayout {
  BadLayout { message: "line {number}: {problem}" }
}

fn parse_directive(line: Str) -> Layout {
  (name, source) = split_directive(line)
    else fail BadLayout { message: `expected LogFormat "LAYOUT" NAME` }
  if name.has('%') {
    fail BadLayout { message: "a layout's name can't have a % in it" }
  }

  layouts.compile(name, source)
}

fn split_directive(line: Str) -> (Str, Str)? {
  (directive, quoted) = line.cut('"')
  if not directive.trim().equals_no_case_ascii("LogFormat") { return none }

  rest = try quoted
  end = try closing_quote(rest)
  [name] = rest[end + 1..].words().list() else return none
  (name, rest[..end])
}

// Finds the first quote that a backslash doesn't protect. Any other byte may be a part of a layout.
fn closing_quote(text: [u8]) -> Size? {
  var at = 0
  while at < text.size {
    if text[at] == '"' { return at }
    at += if text[at] == '\\' { 2 } else { 1 }
  }

  none
}

// `wanted` is a declared layout's name, or else a layout string, which is only used for writing.
pub fn choose_target(declared: Declared, wanted: Str?) -> Layout {
  name = wanted else return declared[declared.size - 1]
  if name.has('%') { return layouts.compile(name, name) }
  declared.first_where(layout => layout.name == name)
    else fail BadLayout { message: "no layout is named {name}" }
}
