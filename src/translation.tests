import ./escapes
import ./layouts
import ./reader
import ./samples { combined, combined_line, common, common_line }

fn translated(source: Str, target: Str, line: [u8], derives: Bool = false) -> Text {
  old_layout = layouts.compile("old", source)
  :fits(values) = reader.read_line(old_layout, line) else panic("the line should fit")
  var out = List<u8>()
  translation = Translation(old_layout, layouts.compile("new", target), Options { derives })
  _ = translation.write(values, edit out)
  out.utf8_lossy()
}

test "a field that the old layout lacked is written as missing" {
  expect translated(common, combined, common_line) == common_line + ` "-" "-"`
  expect translated("%h", `%t %>s %b %q %h`, "h") == "[-] - - - h"
}

test "any field with a condition is read and written as a bare dash when it's missing" {
  letters = "a A b B D f h H I k l L m O p P q r R s S t T u U v V X ^FB"
  named = `{a}C {a}e {a}i {a}n {a}o {}t {begin:}t {end:}t {%FT%T}t {sec}t`
  field = "%" + each("200", "!200", "400,501", "<!304") + each("{letters} {named}".words().list())
  expect translated("|{field}|", "({field})", "|-|") == "(-)"
  expect translated(`%{other}n`, "({field})", "a") == "(-)"
}

test "a missing query isn't attached to the path" {
  expect translated("%U", "%U%q", "/a") == "/a"
  expect translated("%U %q", "%U%q", "/a -") == "/a"
}

test "fields are matched by what they are, and not by their place" {
  expect translated(`%B %s "%{referer}i" %h`, `%h|%>s|%b|%{Referer}i`, `5 200 "r" h`) == "h|200|5|r"
  expect translated(combined, common, combined_line) == common_line
  expect translated(combined, combined, combined_line) == combined_line
}

test "a field keeps its value when a < only says what it meant anyway" {
  line = `"GET /a HTTP/1.1" /a 1500000 1`
  expect translated(`"%<r" %<U %<D %<T`, `"%r" %U %D %T`, line) == line
}

test "the time is written in the target's format" {
  expect translated(`%{%F %T}t`, "%t", "2001-02-03 04:05:06") == "[03/Feb/2001:04:05:06 -0000]"
}

test "a value is escaped for its new place" {
  expect translated(`"%u" %b`, `%u %b`, `"a \x22b\x22" 1`) == `a\x20\"b\" 1`
  expect translated(`%u %b`, `"%u" %b`, `a\x20b 1`) == `"a b" 1`
  expect translated(`"%u" %b`, `%u|%b`, `"a|b" 1`) == `a\x7cb|1`
  expect translated(`"%u" %b`, `%u %b`, `"" 1`) == `"" 1`
  expect translated(`%U%q %b`, `%U %q %b`, `/a 1`) == `/a  1`
  expect translated(`"%U" %q`, `%U%q`, `"/a?b" ?c`) == `/a\x3fb?c`
}

test "a list's last comma is escaped where it would take the space after it" {
  list = `%{X-Forwarded-For}i`
  expect translated("\"{list}\" %b", "{list} %b", `"a, b,," 1`) == `a,\x20b,\x2c 1`
  expect translated("\"{list}\" %b", "{list}%q %b", `"a," 1`) == `a\x2c 1`
  expect translated("\"{list}\" %b", "%b {list}", `"a," 1`) == "1 a,"
  expect translated("{list} %b", "\"{list}\" %b", `a, b\x2c 1`) == `"a, b," 1`
}

test "a colon is only written plain in an IPv6 address before a port" {
  expect translated("%h %p", "%h:%p", each("::1 80", `\x3a:1 80`)) == "::1:80"
  expect translated("%h", "%h:%p", "::1") == "::1:-"
  expect translated("%h %p", "%h:%p", "1:2 80") == `1\x3a2:80`
  expect translated("%h %p", "%h:%p", "::1%lo 80") == `\x3a\x3a1%lo:80`
  expect translated("%h %p", "%h:%p.", "::1 80") == `\x3a\x3a1:80.`
}

test "a value that's worked out is written like any other" {
  expect translated("%a", "%h:%p", "::1", derives: true) == "::1:-"
  expect translated("%a", "%h|%a", "a|b", derives: true) == `a\x7cb|a\x7cb`
  expect translated("%a", `%h "%a"`, `""`, derives: true) == `"" ""`
}

test "a decoded path can't shift the fields after it" {
  line = `"GET /a%20%22%3f%0A%5C?b HTTP/2"`
  expect translated(`"%r"`, `"%m %U%q %H"`, line, derives: true)
    == `"GET /a\x20\"\x3f\n\\?b HTTP/2"`
  expect translated(`"%r"`, "%U%q|%m", `"-"`, derives: true) == "-|-"
}

table Target | source: Str {
  spaces     | `%u %r %>s %{Referer}i`
  tabs       | `%{Referer}i\t%u\t%>s\t%r`
  bars       | `%r|%>s|%{Referer}i|%u`
  brackets   | `[%u] r=%r, "%{Referer}i" %>s`
  one_string | `"%u %r;%{Referer}i" %>s`
}

// Mostly bytes that could shift a field.
fn awkward(picks: [u8]) -> List<u8> {
  tricky = "\" \\\t|],;-x2?\n".bytes
  picks.map(pick => if pick < 200 { tricky[Int(pick) % tricky.size] } else { pick })
}

// Escapes as nginx does, which the translator never does itself.
fn in_hex(value: [u8]) -> Text {
  value
    .map(byte => if 0x20 <= byte < 0x7f and byte is not '"' | '\\' {
      "{Char(byte)}"
    } else {
      "\\x{Int(byte).hex(2)}"
    })
    .join("")
}

test "every value survives in any target, whatever it holds" (
  target: Target,
  user: List<u8>,
  request: List<u8>,
  referer: List<u8>,
) {
  source = `"%u" "%r" "%{Referer}i" %>s`
  wanted = [awkward(user), awkward(request), awkward(referer), copy "200".bytes]
  line = "\"{in_hex(wanted[0])}\" \"{in_hex(wanted[1])}\" \"{in_hex(wanted[2])}\" 200"

  layout = layouts.compile("new", target.source)
  written = translated(source, target.source, line)
  expect not written.has('\n')
  :fits(values) = reader.read_line(layout, written) else panic("the output should fit its layout")
  for index, slot in layouts.compile("old", source).slots {
    expect escapes.unescape(values[try layout.find(slot.field.key)]) == wanted[index]
  }
}

table Placeholder | spelling: Str {
  user            | "%u"
  list            | `%{X-Forwarded-For}i`
  host            | "%h"
  query           | "%q"
  time            | "%t"
  own_time        | `%{[%F %T]}t`
}

table Literal | text: Str {
  space       | " "
  bracket     | " ["
  comma       | ", "
  bar         | "|"
  quote       | `"`
  two_quotes  | `""`
  tab         | "\t"
  nothing     | ""
}

table Piece | text: Str {
  letter    | "a"
  comma     | ","
  space     | " "
  dash      | "-"
  bracket   | "["
  backslash | `\`
}

test "whatever is written reads back with the same values, in any layout" (
  parts: List<(Placeholder, Literal)>,
  user: List<Piece>,
  list: List<Piece>,
) {
  source = `"%u" "%{X-Forwarded-For}i" "%h" "%q" %t`
  texts = [user, list].map(pieces => in_hex(pieces.map(piece => piece.text).join("")))
  ending = each(`"?a" [-]`, `"" [10/Oct/2020:13:55:36 -0000]`)
  line = "\"{texts[0]}\" \"{texts[1]}\" \"h,\" {ending}"

  // The layout takes each part that it can.
  var target = ""
  for (placeholder, literal) in parts {
    longer = target + placeholder.spelling + literal.text
    _ = layouts.compile("new", longer) catch _ { continue }
    target = longer
  }

  if target.is_empty() { return }
  fields = layouts.compile("new", target).slots.map(slot => slot.field.spelling).join("|")
  expect translated(target, fields, translated(source, target, line))
    == translated(source, fields, line)
}
