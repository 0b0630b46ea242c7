fn parts_of(request: [u8]) -> Text {
  Part.all.map(part => split(request, part).map(value => value.utf8_lossy()) else "-").join("|")
}

test "a query runs from the first question mark, unchanged, or is empty" {
  expect parts_of("GET /a?x=%20&y=? HTTP/1.1") == "GET|/a|?x=%20&y=?|HTTP/1.1"
  expect parts_of("GET /? HTTP/1.1") == "GET|/|?|HTTP/1.1"
  expect parts_of("OPTIONS * HTTP/1.0") == "OPTIONS|*||HTTP/1.0"
}

test "a path is decoded once, and any other percent sign stays" {
  expect parts_of("GET /my%20file%3f%2F%2541+%4%zz%%41%?z HTTP/2")
    == "GET|/my file?/%41+%4%zz%A%|?z|HTTP/2"
  expect (try split("GET /%00%fF HTTP/2", :path)) == ['/', 0, 0xff]
}

test "only a space separates the parts" {
  expect parts_of("g\t1 /a\tb HTTP/") == "g\t1|/a\tb||HTTP/"
}

test "a request that isn't proper gives nothing" {
  expect parts_of(
    each(
      "",
      "GET /",
      "GET /a b HTTP/1.1",
      "GET  / HTTP/1.1",
      " / HTTP/1.1",
      "GET  HTTP/1.1",
      "GET / HTTP/1.1 ",
      "GET / http/1.1",
      "GET / HTTP",
      "1GET / HTTP/1.1",
      "é / HTTP/1.1",
      "GET *?a HTTP/1.1",
      "GET %2F HTTP/1.1",
      "GET http://a.example/ HTTP/1.1",
      "CONNECT a.example:443 HTTP/1.1",
    )
  ) == "-|-|-|-"
}

test "a joined path has each byte encoded, apart from the plain ones" {
  byte = u8(each(0..256))
  plain = "ABCDEFGHIJKLMNOPQRSTUVWXYZabcdefghijklmnopqrstuvwxyz0123456789/-._~!$&'()*+,;=:@"
  wanted = if plain.bytes.has(byte) { "{Char(byte)}" } else { "%{Int(byte).hex(2).upper_ascii()}" }
  expect (try join("GET", ['/', byte], "?%zz\"", "HTTP/2")) == "GET /{wanted}?%zz\" HTTP/2"
}

test "parts that make no proper request aren't joined" {
  expect join(each("", "1", "G T", "GET /a"), "/", "", "HTTP/2") is none
  expect join("GET", each("", "a", "*", "http://a.example/"), "?b", "HTTP/2") is none
  expect join("GET", "/", "?a b", "HTTP/2") is none
  expect join("GET", "/", "", each("", "INCLUDED", "HTTP/2 a")) is none
  expect (try join("OPTIONS", "*", "", "HTTP/2")) == "OPTIONS * HTTP/2"
}

test "a joined request splits back into the same four values" (tail: List<u8>, query: List<u8>?) {
  path = concat(["/%41", tail])
  whole_query: List<u8> = query.map(text => concat(["?", text.replace(" ", "+")])) else []
  request = try join("GET", path, whole_query, "HTTP/2")
  for (part, wanted) in [
    (Part.method, "GET".bytes),
    (Part.path, path),
    (Part.query, whole_query),
    (:protocol, "HTTP/2"),
  ] {
    expect (try split(request, part)) == wanted
  }
}
