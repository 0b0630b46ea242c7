fn parts_of(request: [u8]) -> Text {
  Part.all.map(part => split(request, part).map(value => value.utf8_lossy()) else "-").join("|")
}

test "a query runs from the first question mark, unchanged, or is empty" {
  expect parts_of("GET /a?x=%20&y=? HTTP/1.1") == "GET|/a|?x=%20&y=?|HTTP/1.1"
  expect parts_of("GET /? HTTP/1.1") == "GET|/|?|HTTP/1.1"
  expect parts_of("OPTIONS * HTTP/1.0") == "OPTIONS|*||HTTP/1.0"
}

test "a path is decoded once, and any other percent sign stays" {
  expect parts_of("GET /my%20file%3f%2F%2541+%4%zz%%41%?z HTTP/2")
    == "GET|/my file?/%41+%4%zz%A%|?z|HTTP/2"
  expect (try split("GET /%00%fF HTTP/2", :path)) == ['/', 0, 0xff]
}

test "only a space separates the parts" {
  expect parts_of("g\t1 /a\tb HTTP/") == "g\t1|/a\tb||HTTP/"
}

test "a request that isn't proper gives nothing" {
  expect parts_of(
    each(
      "",
      "GET /",
      "GET /a b HTTP/1.1",
      "GET  / HTTP/1.1",
      " / HTTP/1.1",
      "GET  HTTP/1.1",
      "GET / HTTP/1.1 ",
      "GET / http/1.1",
      "GET / HTTP",
      "1GET / HTTP/1.1",
      "é / HTTP/1.1",
      "GET *?a HTTP/1.1",
      "GET %2F HTTP/1.1",
      "GET http://a.example/ HTTP/1.1",
      "CONNECT a.example:443 HTTP/1.1",
    )
  ) == "-|-|-|-"
}
