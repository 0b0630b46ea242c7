// Names, lists and paths whose spaces Apache didn't escape.
import server/scenarios { read_file }
import ../counts { Counts }
import ../layouts
import ../main { exited, history_text, translate, with_tool }
import ../passes { rewrite }
import ../samples {
  balanced_format, common_format, log_of, logged_time, proxy_format, vhost_format,
}

test "a space in a user's name doesn't shift the fields" with scenarios {
  with_tool(() => {
    lines = log_of(["192.0.2.1 - ann", "192.0.2.2 - John Smith", "192.0.2.3 - -"])
    expect translate([balanced_format, common_format], lines)
      == exited(0, "3 lines translated, 0 rejected, 0 changes of layout")
    expect read_file("out/uniform.log")
      == log_of(["192.0.2.1 - ann", `192.0.2.2 - John\x20Smith`, "192.0.2.3 - -"])
  })
}

test "a name has no lone dash or double space, so it can't swallow a field" with scenarios {
  with_tool(() => {
    lines = log_of([
      "www.example.org 192.0.2.1 - ann",
      "www.example.org 192.0.2.1 - -",
      "192.0.2.1 - John  Smith",
      "192.0.2.1 - John Smith",
    ])
    expect translate([common_format], lines)
      == exited(1, "1 line translated, 3 rejected, 0 changes of layout")
    expect read_file("out/uniform.log") == log_of([`192.0.2.1 - John\x20Smith`])
  })
}

test "a long run of names with spaces isn't a change of layout" with scenarios {
  with_tool(() => {
    formats = [
      `LogFormat "%{X-Forwarded-For}i %h %l %u %t" balanced`,
      `LogFormat "%h %l %u %t" plain`,
    ]
    time = " {logged_time}"
    first = log_of(["192.0.2.1 - ann"], time)
    expect translate(formats, first + log_of(["192.0.2.2 - Jo Li"], time).repeat(60))
      == exited(0, "61 lines translated, 0 rejected, 0 changes of layout")
    expect read_file("out/uniform.log") == first + log_of([`192.0.2.2 - Jo\x20Li`], time).repeat(60)
  })
}

test "a raw space in any other field is still a reject" with scenarios {
  with_tool(() => {
    lines = "192.0.2.1 curl/8.1 200\n192.0.2.2 Mozilla/5.0 (KHTML, like Gecko) 200\n"
    expect translate([`LogFormat "%h %{User-Agent}i %>s" agent`], lines)
      == exited(1, "1 line translated, 1 rejected, 0 changes of layout")
    expect read_file("out/uniform.log") == "192.0.2.1 curl/8.1 200\n"
  })
}

test "a space in a list of addresses doesn't shift the fields" with scenarios {
  with_tool(() => {
    lines = log_of(["192.0.2.1 - -", "192.0.2.2, 10.0.0.1 - -", "192.0.2.3 - ann"])
    expect translate([vhost_format, proxy_format], lines)
      == exited(0, "3 lines translated, 0 rejected, 0 changes of layout")
    expect read_file("out/uniform.log")
      == log_of(["192.0.2.1 - -", `192.0.2.2,\x2010.0.0.1 - -`, "192.0.2.3 - ann"])
  })
}

test "a line may have spaces in both its list and its name" with scenarios {
  with_tool(() => {
    lines = log_of(["192.0.2.2, 2001:db8::1, unknown 10.0.0.1 - Mary Ann Lee"])
    expect translate([balanced_format], lines)
      == exited(0, "1 line translated, 0 rejected, 0 changes of layout")
    expect read_file("out/uniform.log")
      == log_of([`192.0.2.2,\x202001:db8::1,\x20unknown 10.0.0.1 - Mary\x20Ann\x20Lee`])
  })
}

test "a real change of layout is found among lines with spaces" with scenarios {
  with_tool(() => {
    lines = log_of([
      "192.0.2.1 - ann",
      "192.0.2.2 - John Smith",
      "192.0.2.3 - -",
      "192.0.2.4 10.0.0.1 - -",
      "192.0.2.5, 192.0.2.6 10.0.0.1 - John Smith",
    ])
    expect translate([common_format, balanced_format], lines)
      == exited(0, "5 lines translated, 0 rejected, 1 change of layout")
    expect history_text().contains("\nlines 4-5: balanced\n")
    expect read_file("out/uniform.log") == log_of([
      "- 192.0.2.1 - ann",
      `- 192.0.2.2 - John\x20Smith`,
      "- 192.0.2.3 - -",
      "192.0.2.4 10.0.0.1 - -",
      `192.0.2.5,\x20192.0.2.6 10.0.0.1 - John\x20Smith`,
    ])
  })
}

test "a name isn't shifted because a proxy gave a port, or no address" with scenarios {
  with_tool(() => {
    client = each("unknown", "192.0.2.2:4711")
    other = log_of(["192.0.2.1 - -"])
    lines = other + log_of(["{client} - John Smith"]).repeat(5) + other
    expect translate([vhost_format, proxy_format], lines)
      == exited(0, "7 lines translated, 0 rejected, 0 changes of layout")
    expect read_file("out/uniform.log")
      == other + log_of(["{client} - John\\x20Smith"]).repeat(5) + other
  })
}

const timed_split_format = `LogFormat "%h %t \"%m %U%q %H\" %>s" split`
const timed_whole_format = `LogFormat "%h %t \"%r\" %>s" whole`

fn request_line(request: Str, status: Int = 200) -> Text {
  "192.0.2.1 {logged_time} \"{request}\" {status}\n"
}

test "a path may have raw spaces, if it begins with a slash and a protocol follows" with scenarios {
  with_tool(() => {
    requests = [
      "GET /my file.pdf HTTP/1.1",
      "GET /a  b c?x=1 HTTP/1.1",
      "GET /a?x=1 2 HTTP/1.1",
      "GET a b HTTP/1.1",
      "GET /a b c",
    ]
    expect translate([timed_split_format], requests.map(request => request_line(request)).join(""))
      == exited(1, "2 lines translated, 3 rejected, 0 changes of layout")
    expect read_file("out/uniform.log")
      == request_line(`GET /my\x20file.pdf HTTP/1.1`)
        + request_line(`GET /a\x20\x20b\x20c?x=1 HTTP/1.1`)
  })
}

test "a request with a space in its path is settled by its neighbors" with scenarios {
  with_tool(() => {
    timeout = request_line("-", 408)
    lines = timeout + request_line("GET /my file.pdf HTTP/1.1", 206).repeat(6) + timeout
    expect translate([timed_split_format, timed_whole_format], lines)
      == exited(0, "8 lines translated, 0 rejected, 0 changes of layout")
    expect read_file("out/uniform.log") == lines
  })
}

// A site that only ever logged in `used`. Its lines fit `rival` too, if a value is cut at a space.
table Site | used: Str                             | rival: Str {
  common   | `%h %l %u %t %>s`                     | `%{X-Forwarded-For}i %h %l %u %t %>s`
  no_vhost | `%h %l %u %t %>s`                     | `%v %{Host}i %h %l %u %t %>s`
  original | `%h %<u [%{%F %T}t] %>s`              | `%h %l %<u [%{%F %T}t] %>s`
  own_time | `%h %u %{[%F %T]}t %>s`               | `%h %l %u %{[%F %T]}t %>s`
  proxy    | `%{X-Forwarded-For}i %l %u %t %>s`    | `%v %h %l %u %t %>s`
  no_peer  | `%{X-Forwarded-For}i %l %u %t %>s`    | `%a %h %l %u %t %>s`
  balanced | `%{X-Forwarded-For}i %h %l %u %t %>s` | `%h %l %u %t %>s`
  appended | `%h %u %t %>s %{X-Forwarded-For}i`    | `%h %u %t %>s %{X-Real-IP}i %a`
}

pub table Word | logged: Str {
  plain        | "Ann"
  dashed       | "-Lee-"
  comma        | "Smith,"
  bracket      | "a[1]"
  quote        | `O\"Neil`
  backslash    | `CORP\\`
}

table Hop | logged: Str {
  ipv4    | "192.0.2.7"
  ipv6    | "2001:db8::1"
  unknown | "unknown"
}

type Words = List<Word> where 1 <= it.size <= 4
type Hops = List<Hop> where 2 <= it.size <= 3

// A run of lines from one visitor, which may be long enough to pay for a change of layout.
data Visit { name: Words?, list: Hops?, is_long: Bool }

type Visits = List<Visit> where it.size <= 3

// Logs a request as Apache does, which escapes no spaces.
fn logged(source: Str, visit: Visit) -> Text {
  values: List<(Text, Text)> = [
    ("%h", "192.0.2.1"),
    ("%l", "-"),
    (
      `%{X-Forwarded-For}i`,
      visit.list.map(hops => hops.map(hop => hop.logged).join(", ")) else "192.0.2.9",
    ),
    ("%u", visit.name.map(words => words.map(word => word.logged).join(" ")) else "-"),
    ("%t", logged_time),
    (`%{%F %T}t`, "2020-10-10 13:55:36"),
    (`%{[%F %T]}t`, "[2020-10-10 13:55:36]"),
    ("%>s", "200"),
  ]

  var line = source.replace("%<u", "%u")
  for (placeholder, value) in values { line = line.replace(placeholder, value) }
  line
}

test "every value that a site logged reaches its own field, with no change of layout" (
  site: Site,
  is_rival_first: Bool,
  visits: Visits,
) {
  var site_layouts = [site.used, site.rival].map(source => layouts.compile(source, source))
  if is_rival_first { site_layouts.reverse() }
  target = ["%h", `%{X-Forwarded-For}i`, "%l", "%u", "%<u", "%>s"]
    .filter(field => site.used.contains(field))
    .join("|")

  var lines = List<Text>(), wanted = ""
  for visit in [Visit { name: none, list: none, is_long: false }] + visits {
    for _ in 0..(if visit.is_long { 120 } else { 1 }) {
      lines.push(logged(site.used, visit))
      wanted.add(logged(target, visit) + "\n")
    }
  }

  run = rewrite(site_layouts, lines, layouts.compile("target", target))
  expect run.uniform == wanted
  expect run.totals == Counts { translated: lines.size }
}
