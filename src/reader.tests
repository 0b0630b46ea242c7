import random
import ./layouts
import ./samples { combined, combined_line, common, common_line }
import ./slow_reader

// Returns each value in angle brackets, or else where the line stopped fitting.
fn outcome(source: Str, line: Str) -> Text {
  layout = layouts.compile("x", source)
  match read_line(layout, line) {
    :fits(values) => values.map(value => "<{value.utf8_lossy()}>").join("")
    :stuck(at, expected) => "{describe(layout, expected)} at {at}"
  }
}

test "a line is split into its layout's fields" {
  expect outcome(common, common_line)
    == "<10.0.0.1><-><ann><10/Oct/2000:13:55:36 -0700><GET /a HTTP/1.0><200><2326>"
  expect outcome(`%h\t%{User-Agent}i\t%Dus`, "h\ta b\t17us") == "<h><a b><17>"
}

test "quotes and spaces in an escaped field don't shift the fields after it" {
  expect outcome(`"%r" %>s "%u"`, `"GET /\" 500 \"x\\" 200 "a b"`)
    == `<GET /\" 500 \"x\\><200><a b>`
  expect outcome(`%u %>s`, `a\x20b\ 500 200`) == `<a\x20b\ 500><200>`
}

test "a quote or a space that wasn't escaped stops the line from fitting" {
  expect outcome(`"%r" %>s`, `"GET /"x" 200`) == `'" ' at 6`
  expect outcome(`%u %>s`, `a b 200`) == "%>s at 2"
}

test "a user's name runs to the first space that has a bracket after it" {
  expect outcome(each("%u %t", "%>u %t", "%u [%b]"), "Mary Ann Lee [-]") == "<Mary Ann Lee><->"
  expect outcome(`%u %{[%F %T]}t`, "a b [2020-10-10 13:55:36]") == "<a b><[2020-10-10 13:55:36]>"
  expect outcome(`%u %{[%F %T]}t\t%b`, "a b [2020-10-10 13:55:36]\t1")
    == "<a b><[2020-10-10 13:55:36]><1>"
  expect outcome("%u [%l] [%h]", "a b [c] [d]") == "<a b><c><d>"
  expect outcome("%u %t", `[a b\ [c -- [-]`) == `<[a b\ [c --><->`
  expect outcome("%u %t", "a b [c [-]") == "%t at 5"
  expect outcome("%u %t", `"" [-]`) == "<><->"
}

test "words that don't make a name stop the line from fitting" {
  start = each("- b", "a -", "a - b", "a  b", "a b ", "a\tb", `a "b"`)
  expect outcome("%u %t", "{start} [-]") == "' [' at 1"
  expect outcome(`"%u [%b]"`, `" a [1]"`) == "' [' at 1"
  expect outcome("%l %t", "a b [-]") == "' [' at 1"
  expect outcome("%u %b [%l]", "a b 1 [c]") == "%b at 2"
}

test "a missing time isn't taken for a part of the name before it" {
  expect outcome(`%u %{[%F %T]}t [%l]`, "a - [b]") == "<a><-><b>"
  expect outcome(`%u %{[%F %T]}t|%b [%l]`, "a -|1 [b]") == "<a><-><1><b>"
}

test "a list goes on past a space that's straight after a comma, and no other" {
  source = each(`%{X-Forwarded-For}i %b`, `%<{x-forwarded-for}i %b`)
  expect outcome(source, "a, b,c, , d 1") == "<a, b,c, , d><1>"
  expect outcome(source, "a,  1") == "<a, ><1>"
  expect outcome(source, `a\x2c 1`) == `<a\x2c><1>`
  expect outcome(source, "a, 1") == "' ' at 4"
  expect outcome(source, "a ,b 1") == "%b at 2"
  expect outcome(source, "a,\tb 1") == "' ' at 2"
  expect outcome(`%b %{X-Forwarded-For}i`, "1 a, b") == "<1><a, b>"
  expect outcome(`%{X-Forwarded-For}i, %b`, "a, 1") == "<a><1>"
  expect outcome(`%{X-Real-IP}i %b`, "a, 1") == "<a,><1>"
}

test "a path runs to the last space before the quote, or to its query" {
  path = each("%U", "%<U", "%>U")
  expect outcome("{path} %H\" %b", `/a  b HTTP/1 ?c  HTTP/2" 1`) == "</a  b HTTP/1 ?c ><HTTP/2><1>"
  expect outcome("{path}%q %H\" %b", `/a \" b ?c HTTP/2" 1`) == `</a \" b ><?c><HTTP/2><1>`
  expect outcome(`%U %H" "%r"`, `/a -" "/b HTTP/2"`) == "</a><-></b HTTP/2>"
}

test "any other space ends a path" {
  expect outcome(`%U %H"`, each(`/a b c"`, `/a b -"`, `aa b HTTP/2"`, `/a b HTTP/2 "`))
    == `'"' at 4`
  expect outcome(`%U %H"`, "/a\tb HTTP/2\"") == "' ' at 2"
  expect outcome("%U %H", "/a b HTTP/2") == "the end of the line at 4"
  expect outcome(each(`%f %H"`, `%U %l"`), `/a b HTTP/2"`) == `'"' at 4`
}

test "an IPv6 address runs to the colon before its port, in any form of either" {
  source =
    each("%h", "%a", "%A", "%<h", "%>a", `%{c}a`, `%!200{c}h`) + ":" + each("%p", `%<{local}p`)
  address = each("::", "1::", "FE80::1:2", "::ffff:192.0.2.3", "1:2:3:4:5:6:7:8")
  port = each("80", "-")
  expect outcome(source, "{address}:{port}") == "<{address}><{port}>"
}

test "any other value ends at its first colon" {
  value = each("1::2::3", "1::3:4:5:6:7:8:9:a", "1::12345", "1::1.2.3", "1::1%eth0")
  expect outcome("%h:%p", "{value}:80") == "%p at 2"
}

test "so does an address that isn't in an address's field, or before a port that stands clear" {
  expect outcome("%h:%b", "1::2:80") == "%b at 2"
  expect outcome(each("%v:%p", "%h:%p:%b", "%h:%p.%b", "%h:%pus"), "1::2:80") == "%p at 2"
}

test "a layout doesn't fit the lines of a longer or a shorter one" {
  expect outcome(common, combined_line) == "the end of the line at 70"
  expect outcome(combined, common_line) == `' "' at 70`
  expect outcome("%h %u", "h ann 200") == "the end of the line at 5"
}

test "a word has no blank, whatever ends it" {
  expect outcome("%h|%u", each("a b|c", "a\tb|c")) == "'|' at 1"
  expect outcome("%u|%h", "a b|c") == "<a b><c>"
}

test "the last field doesn't take in the extra fields of a longer layout" {
  separator = each("\t", " ", "|", ";", ",")
  expect outcome("%h{separator}%u", "a{separator}b{separator}1") == "the end of the line at 3"
}

test "a number, a status and a time have to look like one, or be missing" {
  expect outcome("%>s %b %t", "- - [-]") == "<-><-><->"
  expect outcome("%>s %b", each("20 1", "2000 1", "ok 1")) == "%>s at 0"
  expect outcome("%b", "x") == "%b at 0"
  expect outcome("%t", "[31/Feb/2000:13:55:36 -0700]") == "%t at 1"
  expect outcome("at %t", "[-]") == "'at [' at 0"
}

test "an empty value needs quotes where a space ends it" {
  expect outcome(`%u "%r" %b`, `"" "" 1`) == "<><><1>"
  expect outcome(`%u %b`, ` 1`) == "%u at 0"
  expect outcome(`%u|%b`, `|1`) == "<><1>"
}

test "only a user has quotes for an empty value where it needs none" {
  expect outcome(`%u|%<u|%b`, each(`""||1`, `|""|1`, `""|""|1`)) == "<><><1>"
  expect outcome(`%u|%r|%b`, `""|""|1`) == "'|' at 3"
}

test "an empty query needs no quotes" {
  expect outcome("%U %q %b", "/a  1") == "</a><><1>"
  expect outcome("%U %q %b", `/a "" 1`) == "' ' at 3"
}

test "a query may be attached to its path" {
  expect outcome(`"%m %U%q %H"`, `"GET /a?b=?c HTTP/2"`) == "<GET></a><?b=?c><HTTP/2>"
  expect outcome(`"%m %U%q %H"`, `"GET /a HTTP/2"`) == "<GET></a><><HTTP/2>"
  expect outcome("%U %q", "/a b") == "%q at 3"
}

test "a damaged line doesn't make the reader panic" (position: u8, new_byte: u8?) {
  var line = copy combined_line.bytes
  at = Int(position) % line.size
  if new_byte is some(byte) { line[at] = byte } else { line.truncate(at) }
  reading = read_line(layouts.compile("x", combined), line)
  if new_byte is none { expect reading is :stuck(_, _) }
}

// Returns how many of the lines fitted.
fn check_against_slow_reader(seed: u64, layout_count: Int) -> Int {
  var rng = random.new(seed), fit_count = 0
  for _ in 0..layout_count {
    plan = slow_reader.draw_allowed_plan(edit rng)
    layout = layouts.compile("x", plan.source())
    for _ in 0..10 {
      line = plan.draw_line(edit rng)
      var found = List<List<List<u8>>>()
      if read_line(layout, line) is :fits(values) { found.push(values.map(value => copy value)) }
      expect (plan.source(), line, found) == (plan.source(), line, plan.readings(line))
      fit_count += found.size
    }
  }

  fit_count
}

test "a line fits just when some way to cut it does, and there's only one" (seed: u64) {
  _ = check_against_slow_reader(seed, layout_count: 10)
}

test "the drawn lines have plenty that fit, and plenty that don't" {
  expect 10_000 < check_against_slow_reader(1, layout_count: 3000) < 20_000
}

// Apache logs any other empty value as nothing.
test "an empty user's quotes shift no field, whatever stands around it" {
  joint = each("\t", "|", `"`, `""`, `" "`)
  fields = ["%u", "%r", "%<u", "%f"]
  values = [each("", "a"), each("", "b"), each("", "c"), each("", "d")]
  var source = each("", `"`)
  var line = copy source
  for index, field in fields {
    source.add(field + joint)
    line.add(
      (if values[index].is_empty() and field.ends_with("u") { `""` } else { values[index] }) + joint
    )
  }

  expect outcome(source, line) == values.map(value => "<{value}>").join("")
}
