import ./layouts
import ./scores { Fit }

fn fits(first: Str, second: Str, line: Str) -> List<Fit> {
  declared = [layouts.compile("first", first), layouts.compile("second", second)]
  weigh(declared, read_all(declared, line))
}

const referer_first = `"%{Referer}i" "%{User-Agent}i"`
const agent_first = `"%{User-Agent}i" "%{Referer}i"`

test "two fields that swapped places are told apart by their looks" {
  expect fits(referer_first, agent_first, `"https://a.example/" "curl/8"`) == [:usual, :odd]
  expect fits(referer_first, agent_first, `"Mozilla/5.0" "-"`) == [:odd, :usual]
  expect fits("%v %h", "%h %v", each("a.example 10.0.0.1", "a.example ::1")) == [:usual, :odd]
  expect fits("%m %U %H", "%H %m %U", "GET / HTTP/2") == [:usual, :odd]
}

test "a typical value speaks for its field against one that could hold anything" {
  expect fits(`"%{Referer}i"`, `"%{Trace}i"`, `"http://a.example/"`) == [:usual, :odd]
  expect fits(`"%{Referer}i"`, `"%{Trace}i"`, `"3f2a"`) == [:odd, :usual]
  expect fits(`"%r"`, `"%{Trace}i"`, `"GET / HTTP/1.1"`) == [:usual, :odd]
  expect fits(`"%{X-Forwarded-For}i"`, `"%{Trace}i"`, `"10.0.0.1, 10.0.0.2"`) == [:usual, :odd]
}

test "each field that has a look knows a value of its own" {
  (field, typical) = each(
    ("%a", "::1"),
    (`%{c}a`, "::1"),
    ("%A", "::1"),
    (`%{X-Real-IP}i`, "::1"),
    (`%{c}h`, "::1"),
    (`%{Origin}i`, "https://a.example"),
    (`%{Location}o`, "http://a.example/"),
    ("%U", "/"),
    ("%U", "*"),
    ("%>U", "/"),
    (`%{User-Agent}i`, "Mozilla/5.0"),
  )
  expect fits(field, `%{Trace}i`, typical) == [:usual, :odd]
}

test "a number is an odd name for a server or a browser" {
  expect fits(each("%v", "%V", `%{Host}i`, `%{User-Agent}i`, "%h"), "%D", "1234") == [:odd, :usual]
}

test "a missing or empty value speaks for nothing" {
  expect fits(referer_first, agent_first, `"-" ""`) == [:usual, :usual]
}

test "strange values don't count against the only layout that fits" {
  expect fits(referer_first, "%h", `"junk" "1"`) == [:usual, :no]
}

test "a layout that demands less of a line fits it loosely" {
  expect fits(`%{Trace}i`, "%D", "1234") == [:loose, :usual]
  expect fits(`%{Trace}i`, `id=%{Id}n`, "id=a") == [:loose, :usual]
  expect fits("%b", "%>s", "200") == [:loose, :usual]
  expect fits("%b %D", "%>s %l", "200 1") == [:usual, :usual]
  expect fits(`%{Trace}i`, "%D", "-") == [:usual, :usual]
}

test "a raw space in a name counts as literal text does, and an escaped one doesn't" {
  expect fits("%u %t", "%l %u %t", each("a b [-]", `a\ b c [-]`)) == [:usual, :usual]
  expect fits("%u %t", "%v %l %u %t", "a b c [-]") == [:usual, :usual]
  expect fits(`"%u" %t`, `"%l %u" %t`, `"a b" [-]`) == [:loose, :usual]
}

test "a raw space in a path counts as literal text does" {
  expect fits(`"%U %H"`, `"%U %l %H"`, `"/a b HTTP/2"`) == [:usual, :usual]
  expect fits(`"%m %U%q %H"`, `"%r"`, `"GET /a b HTTP/2"`) == [:usual, :loose]
}

test "a list is no less at home whole than it is cut at its spaces" {
  line = each("10.0.0.1, 10.0.0.2", "unknown, 10.0.0.2", "unknown, unknown")
  expect fits(`%{X-Forwarded-For}i`, "%v %h", line) == [:usual, :usual]
  expect fits(`%{X-Forwarded-For}i`, "%a %h", line) == [:usual, :odd]
}

test "a list with no raw space is judged by its first entry" {
  expect fits(`%{X-Forwarded-For}i`, `%{Trace}i`, each("3f2a", "3f2a,10.0.0.2", "3f2a:80"))
    == [:odd, :usual]
  expect fits(`%{X-Forwarded-For}i`, `%{Trace}i`, "unknown,10.0.0.2") == [:usual, :usual]
}

test "a server that's named by its address and port isn't taken for a proxy's client" {
  expect fits("%v:%p", `%{X-Forwarded-For}i`, "127.0.1.1:80") == [:usual, :loose]
}

test "an address that ends in a comma only looks wrong before a space" {
  expect fits(`%a|%b`, `%{Trace}i|%b`, "10.0.0.1,|1") == [:usual, :odd]
  expect fits(`%a %b`, `%{Trace}i %b`, "10.0.0.1, 1") == [:odd, :usual]
}
