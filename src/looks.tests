import ./evidence
import ./fields
import ./layouts
import ./scores { Fit }

// What the standards allow in a field, or well-known software puts there, in every combination.

fn any_address() -> Text {
  each("192.0.2.1", "2001:db8::1", "::ffff:192.0.2.1", "fe80::1%eth0")
}

fn any_host() -> Text {
  each("a.example", "192.0.2.1", "[2001:db8::1]") + each("", ":8080")
}

fn any_hop() -> Text {
  each("192.0.2.1", "[2001:db8::1]", "unknown") + each("", ":4711")
}

fn any_url() -> Text {
  each("http", "https", "HTTP", "ftp", "android-app", "web+a.b2") + "://" + any_host()
}

fn any_method() -> Text { each("GET", "PROPFIND", "VERSION-CONTROL", "RPC_IN_DATA") }

fn any_target() -> Text {
  each("/", "/a/b.c", "*", "http://a.example/", "a.example:443")
}

fn vote_of(placeholder: Str, value: Str) -> Int { look_of(fields.parse(placeholder)).vote(value) }

test "no address speaks against its own field" {
  field = each("%a", "%A", "%h", `%{X-Forwarded-For}i`, `%{X-Real-IP}i`)
  expect vote_of(field, any_address()) >= 0
}

test "a value needn't be a valid address to speak for an address's field" {
  value = each("fe80::1%eth0", "192.0.02.1", "192.0.2.256", "1:2:3")
  expect vote_of("%a", value) == 1 and not addresses.is_valid(value)
}

test "nothing that a proxy forwards speaks against its own field" {
  list = any_hop() + each("", ",10.0.0.1", ", unknown")
  expect vote_of(each(`%{X-Forwarded-For}i`, `%{X-Real-IP}i`), list) >= 0
}

test "no server's name speaks against its own field" {
  expect vote_of(each("%v", "%V", `%{Host}i`), any_host()) >= 0
}

test "no URL speaks against its own field" {
  expect vote_of(each(`%{Referer}i`, `%{Origin}i`, `%{Location}o`), any_url()) >= 0
}

test "nothing that stands for a URL speaks against its own field" {
  expect vote_of(each(`%{Referer}i`, `%{Location}o`), each("/", "/a?b", "//a.example/")) >= 0
  expect vote_of(`%{Referer}i`, "about:blank") >= 0 and vote_of(`%{Origin}i`, "null") >= 0
}

test "no request speaks against its own field, and nor does a part of it" {
  method = any_method()
  target = any_target()
  protocol = each("HTTP/1.1", "HTTP/2")
  expect vote_of("%r", "{method} {target} {protocol}") >= 0
  expect vote_of("%m", method) >= 0 and vote_of("%U", target) >= 0 and vote_of("%H", protocol) >= 0
}

fn fits(sources: [Str], line: Str) -> List<Fit> {
  declared = sources.map(source => layouts.compile(source, source))
  evidence.weigh(declared, evidence.read_all(declared, line))
}

test "no request looks more at home cut into its parts than it does whole" {
  method = each(any_method(), "get", "-")
  target = each(any_target(), "junk", "-", "/a b", "/  HTTP/ ", `/a\ b c`)
    + each("", "?", "?a=b:80", "?a b")
  protocol = each("HTTP/1.1", `HTTP/1\ 1`, "SIP/2.0", "-")
  line = "\"{method} {target} {protocol}\""
  expect fits([`"%r"`, each(`"%m %U %H"`, `"%m %U%q %H"`)], line)[0] is :usual | :loose
}

test "a query speaks for any layout that logs it, against one that doesn't" {
  line = "\"{any_method()} {each("/", "/a/b.c", "/a b")}?{each("", "a=b")} HTTP/1.1\""
  expect fits([each(`"%r"`, `"%m %U%q %H"`), `"%m %U %H"`], line) == [:usual, :odd]
}
