import ./layouts
import ./reader

// What a line in `source` gives for one field, before it's escaped.
fn outcome(source: Str, line: Str, spelling: Str) -> Text {
  layout = layouts.compile("old", source)
  :fits(values) = reader.read_line(layout, line) else panic("the line should fit")
  rule = rule_for(layout, fields.parse(spelling)) else return "no rule"
  rule.apply(values).map(value => value.utf8_lossy()) else "missing"
}

test "a logged field is never replaced, even if it's missing" {
  expect outcome("%h %a", "- 192.0.2.1", each("%h", "%a")) == "no rule"
}

test "an address gives the client, whatever it holds" {
  expect outcome("%a", "192.0.2.1", "%h") == "192.0.2.1"
  expect outcome("%a", `a\x20b`, "%h") == "a b"
  expect outcome("%a", each("-", `\x2d`), "%h") == "missing"
}

test "a client that's an address gives it, as it was spelled" {
  address = each("0.0.0.0", "255.255.255.255", "::", "2001:DB8:0::7", "::ffff:192.0.2.1")
  expect outcome("%h", address, "%a") == address
  expect outcome("%h", `\x3a\x3a1`, "%a") == "::1"
}

test "any other client gives no address" {
  bad_ipv4 = ["192.0.2.256", "192.0.02.1", "192.0.2", "192.0.2.1.", "+1.0.2.1", "192.0.2.1:80"]
  bad_ipv6 = ["1:2:3", "1::2::3", "[::1]", "fe80::1%eth0"]
  for client in bad_ipv4[..] + bad_ipv6 + ["a.example", "-", `""`] {
    expect outcome("%h", client, "%a") == "missing"
  }
}

test "a peer or a server isn't the client" {
  expect outcome(each(`%{c}a`, "%A", `%{X-Forwarded-For}i`), "::1", "%h") == "no rule"
  expect outcome("%h", "::1", each(`%{c}a`, `%{c}h`, "%A")) == "no rule"
}
