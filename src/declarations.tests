import ./layouts { BadLayout }
import ./reader

const two_layouts = `
  # Until 2003
  LogFormat "%h \"%r\"" old

    logformat  "%h\t%b"   new

  `

test "directives are read as they stand in the server's configuration" {
  declared = parse(two_layouts)
  expect declared.map(layout => layout.name) == ["old", "new"]
  expect declared.map(layout => layout.slots[0].after) == [" \"", "\t"]
}

test "a mistake is reported with its line" {
  bad_line = each(`%h`, `LogFormat "%h"`, `LogFormat "%h a`, `LogFormat "%h" a b`, `Log "%h" a`)
  expect parse("\n{bad_line}") fails BadLayout {
    message: `line 2: expected LogFormat "LAYOUT" NAME`,
  }

  expect parse(`LogFormat "%Z" a`) fails BadLayout {
    message: "line 1: %Z isn't a known placeholder",
  }

  expect parse(two_layouts + `LogFormat "%b" old`) fails BadLayout {
    message: "line 5: there's already a layout named old",
  }

  expect parse(`LogFormat "%h" %h`) fails BadLayout { .. }
  expect parse("# nothing") fails BadLayout { message: "no layout is declared" }
}

test "the target is the last layout, a named one or a string of its own" {
  declared = parse(two_layouts)
  expect choose_target(declared, none).name == "new"
  expect choose_target(declared, "old").name == "old"
  expect choose_target(declared, `"%r" %h %b`).slots.size == 3
  expect choose_target(declared, "newer") fails BadLayout { message: "no layout is named newer" }
}

table Piece | text: Str {
  quote     | `"`
  backslash | `\`
  space     | " "
  comma     | ","
}

fn text_of(pieces: [Piece]) -> Text { pieces.map(piece => piece.text).join("") }

test "a directive's quoting is undone wherever in the layout it is" (
  in_literal: List<Piece>,
  in_time: List<Piece>,
  in_name: List<Piece>,
) {
  (literal, between, name) = (text_of(in_literal), text_of(in_time), "a{text_of(in_name)}")
  source = "{literal}%\{%F{between}%T}t %\{{name}}n"
  quoted = source.replace(`\`, `\\`).replace(`"`, `\"`)
  declared = parse("LogFormat \"{quoted}\" x")
  expect reader.read_line(declared[0], "{literal}2020-10-10{between}13:55:36 b") is :fits(_)
  expect declared[0].slots[1].field.key == "n {name}"
}

test "LAYOUTS and --to accept the same characters anywhere in a layout, with the same meaning" {
  template = each("#%h", "%h#%u", "%b#", `%h\#`, `%h \"#\\`, `%{%F#%T}t`, `%{a#}n`, `%{a\#}n`)
  char = Char(u8(each(0..=0xff)))
  if char is '"' | '\\' { return }  // These are the directive's own quoting.

  source = template.replace("#", "{char}")
  directive = "LogFormat \"{source}\" x"
  wanted = choose_target(parse(two_layouts), source) catch _ {
    expect parse(directive) fails BadLayout { .. }
    return
  }

  found = parse(directive)[0]
  expect (found.lead, found.slots) == (wanted.lead, wanted.slots)
}
