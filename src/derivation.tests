import ./layouts
import ./reader

// What a line in `source` gives for one field, before it's escaped.
fn outcome(source: Str, line: Str, spelling: Str) -> Text {
  layout = layouts.compile("old", source)
  :fits(values) = reader.read_line(layout, line) else panic("the line should fit")
  rule = rule_for(layout, fields.parse(spelling)) else return "no rule"
  rule.apply(values).map(value => value.utf8_lossy()) else "missing"
}

test "a logged field is never replaced, even if it's missing" {
  expect outcome("%h %a", "- 192.0.2.1", each("%h", "%a")) == "no rule"
}

test "an address gives the client, whatever it holds" {
  expect outcome("%a", "192.0.2.1", "%h") == "192.0.2.1"
  expect outcome("%a", `a\x20b`, "%h") == "a b"
  expect outcome("%a", each("-", `\x2d`), "%h") == "missing"
}

test "a client that's an address gives it, as it was spelled" {
  address = each("0.0.0.0", "255.255.255.255", "::", "2001:DB8:0::7", "::ffff:192.0.2.1")
  expect outcome("%h", address, "%a") == address
  expect outcome("%h", `\x3a\x3a1`, "%a") == "::1"
}

test "any other client gives no address" {
  bad_ipv4 = ["192.0.2.256", "192.0.02.1", "192.0.2", "192.0.2.1.", "+1.0.2.1", "192.0.2.1:80"]
  bad_ipv6 = ["1:2:3", "1::2::3", "[::1]", "fe80::1%eth0"]
  for client in bad_ipv4[..] + bad_ipv6 + ["a.example", "-", `""`] {
    expect outcome("%h", client, "%a") == "missing"
  }
}

test "a peer or a server isn't the client" {
  expect outcome(each(`%{c}a`, "%A", `%{X-Forwarded-For}i`), "::1", "%h") == "no rule"
  expect outcome("%h", "::1", each(`%{c}a`, `%{c}h`, "%A")) == "no rule"
}

// A quantity's placeholders, from the finest unit to the coarsest.
const ladders: List<List<Text>> = [
  ["%D", `%{ms}T`, "%T"],
  [`%<{us}T`, `%>{ms}T`, `%{s}T`],
  [`%{usec}t`, `%{begin:msec}t`, `%{sec}t`],
  [`%{end:usec}t`, `%{end:msec}t`, `%{end:sec}t`],
]

fn any_ladder() -> List<Text> { ladders[each(0..ladders.size)] }

test "a finer unit gives a coarser one, rounded down" {
  units = any_ladder()
  expect outcome(units[0], "01999999", units[1]) == "1999"
  expect outcome(units[0], "01999999", units[2]) == "1"
  expect outcome(units[1], "01999999", units[2]) == "1999"
}

test "a coarser unit never gives a finer one" {
  units = any_ladder()
  expect outcome("{units[1]} {units[2]}", "1000 1", units[0]) == "no rule"
  expect outcome(units[2], "1", units[1]) == "no rule"
}

test "only the finest source is used, even if it's missing" {
  units = any_ladder()
  expect outcome("{units[1]} {units[0]}", "5000 7000000", units[2]) == "7"
  expect outcome("{units[1]} {units[0]}", "5000 -", units[2]) == "missing"
}

test "a number gives nothing of another kind" {
  expect outcome(`%{usec}t`, "1", each(`%{end:sec}t`, "%T", `%{msec_frac}t`)) == "no rule"
  expect outcome(`%{end:usec}t %D`, "1 1", `%{sec}t`) == "no rule"
  expect outcome(`%{sec}t %{msec_frac}t`, "1 001", `%{msec}t`) == "no rule"
  expect outcome("%O", "792", "%b") == "no rule"
}
