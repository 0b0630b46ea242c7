import ./layouts
import ./reader

// What a line in `source` gives for one field, before it's escaped.
fn outcome(source: Str, line: Str, spelling: Str) -> Text {
  layout = layouts.compile("old", source)
  :fits(values) = reader.read_line(layout, line) else panic("the line should fit")
  field = fields.parse(spelling)
  rule = rule_for(layout, field) else return "no rule"
  value = rule.apply(values) else return "missing"
  match value {
    :bytes(bytes) => bytes.utf8_lossy()
    :time(stamp) => {
      :time(format) = field.shape else panic("only a time's field should be given one")
      var written = List<u8>()
      format.write(stamp, edit written)
      written.utf8_lossy()
    }
  }
}

test "a logged field is never replaced, even if it's missing" {
  expect outcome("%h %a", "- 192.0.2.1", each("%h", "%a")) == "no rule"
}

test "an address gives the client, whatever it holds" {
  expect outcome("%a", "192.0.2.1", "%h") == "192.0.2.1"
  expect outcome("%a", `a\x20b`, "%h") == "a b"
  expect outcome("%a", each("-", `\x2d`), "%h") == "missing"
}

test "a client that's an address gives it, as it was spelled" {
  address = each("0.0.0.0", "255.255.255.255", "::", "2001:DB8:0::7", "::ffff:192.0.2.1")
  expect outcome("%h", address, "%a") == address
  expect outcome("%h", `\x3a\x3a1`, "%a") == "::1"
}

test "any other client gives no address" {
  bad_ipv4 = ["192.0.2.256", "192.0.02.1", "192.0.2", "192.0.2.1.", "+1.0.2.1", "192.0.2.1:80"]
  bad_ipv6 = ["1:2:3", "1::2::3", "[::1]", "fe80::1%eth0"]
  for client in bad_ipv4[..] + bad_ipv6 + ["a.example", "-", `""`] {
    expect outcome("%h", client, "%a") == "missing"
  }
}

test "a peer or a server isn't the client" {
  expect outcome(each(`%{c}a`, "%A", `%{X-Forwarded-For}i`), "::1", "%h") == "no rule"
  expect outcome("%h", "::1", each(`%{c}a`, `%{c}h`, "%A")) == "no rule"
}

// A quantity's placeholders, from the finest unit to the coarsest.
const ladders: List<List<Text>> = [
  ["%D", `%{ms}T`, "%T"],
  [`%<{us}T`, `%>{ms}T`, `%{s}T`],
  [`%{usec}t`, `%{begin:msec}t`, `%{sec}t`],
  [`%{end:usec}t`, `%{end:msec}t`, `%{end:sec}t`],
]

fn any_ladder() -> List<Text> { ladders[each(0..ladders.size)] }

test "a finer unit gives a coarser one, rounded down" {
  units = any_ladder()
  expect outcome(units[0], "01999999", units[1]) == "1999"
  expect outcome(units[0], "01999999", units[2]) == "1"
  expect outcome(units[1], "01999999", units[2]) == "1999"
}

test "a coarser unit never gives a finer one" {
  units = any_ladder()
  expect outcome("{units[1]} {units[2]}", "1000 1", units[0]) == "no rule"
  expect outcome(units[2], "1", units[1]) == "no rule"
}

test "only the finest source is used, even if it's missing" {
  units = any_ladder()
  expect outcome("{units[1]} {units[0]}", "5000 7000000", units[2]) == "7"
  expect outcome("{units[1]} {units[0]}", "5000 -", units[2]) == "missing"
}

test "a number gives nothing of another kind" {
  expect outcome(`%{usec}t`, "1", each(`%{end:sec}t`, "%T", `%{msec_frac}t`)) == "no rule"
  expect outcome(`%{end:usec}t %D`, "1 1", `%{sec}t`) == "no rule"
  expect outcome(`%{sec}t %{msec_frac}t`, "1 001", `%{msec}t`) == "no rule"
  expect outcome("%O", "792", "%b") == "no rule"
}

test "any count since 1970 gives a time, in any format" {
  (prefix, other) = each(("begin:", "end:"), ("end:", "begin:"))
  (unit, digits) =
    each(("sec", "1602363336"), ("msec", "1602363336999"), ("usec", "1602363336999999"))
  source = "%\{{prefix}{unit}}t"
  expect outcome(source, digits, "%\{{prefix}}t") == "10/Oct/2020:20:55:36 +0000"
  expect outcome(source, digits, "%\{{prefix}%FT%TZ}t") == "2020-10-10T20:55:36Z"
  expect outcome(source, each("-", digits + "000"), "%\{{prefix}}t") == "missing"
  expect outcome(source, digits, "%\{{other}}t") == "no rule"
}

test "a time with a zone gives whole seconds, and nothing finer" {
  time = "[10/Oct/2020:13:55:36 -0700]"
  expect outcome("%t", time, `%{sec}t`) == "1602363336"
  expect outcome(`%{end:%F %T%z}t`, "2020-10-10 13:55:36-0700", `%{end:sec}t`) == "1602363336"
  expect outcome("%t", "[-]", `%{sec}t`) == "missing"
  expect outcome("%t", time, each(`%{msec}t`, `%{usec}t`, `%{end:sec}t`)) == "no rule"
  expect outcome(`%{%F %T}t`, "2020-10-10 13:55:36", `%{sec}t`) == "no rule"
}

test "a time comes from the finest source, and seconds from a number before a time" {
  expect outcome(`%{sec}t %{msec}t`, "5 7000", `%{%F %T}t`) == "1970-01-01 00:00:07"
  expect outcome(`%{sec}t %{usec}t`, "5 -", "%t") == "missing"
  expect outcome(`%t %{msec}t`, "[10/Oct/2020:13:55:36 -0700] 7000", `%{sec}t`) == "7"
  expect outcome(`%t %{msec}t`, "[10/Oct/2020:13:55:36 -0700] -", `%{sec}t`) == "missing"
}

test "a request is unescaped before it's split" {
  (field, wanted) =
    each(("%m", "GET"), ("%U", `/"A`), ("%<U", `/"A`), ("%q", `?\`), ("%H", "HTTP/2"))
  expect outcome("%r", `GET\x20/\"\x2541\x3f\\\x20HTTP/2`, field) == wanted
  expect outcome(`"%r"`, each(`"-"`, `"GET /a\x20b HTTP/2"`), field) == "missing"
}

test "a request says nothing of where it was redirected" {
  expect outcome(`"%r"`, `"GET / HTTP/2"`, each("%>U", "%<q", "%f")) == "no rule"
}

test "a request is joined from its four parts, in any order, once they're unescaped" {
  expect outcome("%H|%q|%U|%m", `HTTP/2|?\"%20|/a b\xc3|G\x45T`, "%r")
    == `GET /a%20b%C3?"%20 HTTP/2`
  expect outcome("%m %U%q %H", "GET / HTTP/2", "%r") == "GET / HTTP/2"
}

test "a request needs all four parts" {
  at = each(0..4)
  var placeholders: List<Text> = ["%m", "%U", "%q", "%H"]
  var parts: List<Text> = ["GET", "/", "?a", "HTTP/2"]
  parts[at] = "-"
  expect outcome(placeholders.join(" "), parts.join(" "), "%r") == "missing"
  placeholders[at] = "%u"
  expect outcome(placeholders.join(" "), parts.join(" "), "%r") == "no rule"
}
