fn is_same(first: Str, second: Str) -> Bool { parse(first).key == parse(second).key }

test "a placeholder takes its modifiers and argument, and no more" {
  expect parse("%>s %b").spelling == "%>s"
  expect parse(`%!200,304{Referer}i"`).spelling == `%!200,304{Referer}i`
  expect parse(`%{Expires}^to.`).spelling == `%{Expires}^to`
  expect parse("%Dus") == Field {
    key: "D",
    role: :micros_taken,
    spelling: "%D",
    shape: :number,
    has_literal_brackets: false,
  }
}

fn all_have_shape(spellings: Str, shape: Shape) -> Bool {
  spellings.words().list().all(spelling => parse(spelling).shape == shape)
}

test "each of Apache's placeholders has its shape" {
  expect all_have_shape(`%a %{c}a %A %h %H %l %L %m %R %v %V %X %{hextid}P`, :word)
  expect all_have_shape(
    `%f %r %u %U %{a}c %{a}C %{a}e %{a}i %{a}n %{a}o %{a}x %{a}^ti %{a}^to`,
    :text,
  )
  expect all_have_shape(`%b %B %D %I %k %O %p %P %{tid}P %S %T %^FB`, :number)
  expect all_have_shape(`%{sec}t %{msec}t %{usec}t %{msec_frac}t %{end:usec_frac}t`, :number)
}

test "different spellings of a field are one field" {
  expect is_same("%s", "%>s") and is_same("%b", "%B") and is_same("%D", `%{us}T`)
  expect is_same(`%{User-Agent}i`, `%400{user-agent}i`)
  expect is_same("%T", `%{s}T`) and is_same("%p", `%{canonical}p`) and is_same("%P", `%{pid}P`)
  expect is_same(`%<{Host}i`, `%{Host}<i`)
  for code in ["o", "^ti", "^to"] { expect is_same("%\{Date}{code}", "%\{date}{code}") }
  expect is_same("%t", `%{%F %T}t`) and is_same("%t", `%{begin:%F %T}t`)
}

test "fields that mean different things are kept apart" {
  expect not is_same("%<s", "%>s") and not is_same("%D", "%T") and not is_same("%T", `%{ms}T`)
  expect not is_same(`%{Date}i`, `%{Date}o`) and not is_same(`%{id}C`, `%{ID}C`)
  expect not is_same(each(`%<{Host}i`, `%{Host}<i`), `%{Host}i`)
  expect not is_same("%t", `%{end:%F %T}t`) and not is_same("%t", `%{sec}t`)
}

// What Apache logs for one request that it redirected internally. A plain %s is left out, since
// NOTES.md makes it one field with %>s.
table Redirected | code: Str | plain: Str      | original: Str   | last: Str {
  request        | "r"       | "GET /a HTTP/2" | "GET /a HTTP/2" | "GET /a HTTP/2"
  path           | "U"       | "/a"            | "/a"            | "/b"
  micros         | "D"       | "2000000"       | "2000000"       | "2000000"
  seconds        | "T"       | "2"             | "2"             | "2"
  millis         | `{ms}T`   | "2000"          | "2000"          | "2000"
  query          | "q"       | "?c"            | ""              | "?c"
  file           | "f"       | "/www/b"        | "/www/a"        | "/www/b"
  user           | "u"       | "-"             | "ann"           | "-"
  note           | `{step}n` | "2"             | "1"             | "2"
}

fn Redirected.any_spelling(self) -> (Text, Text) {
  each(("%{@code}", "{@plain}"), ("%<{@code}", "{@original}"), ("%>{@code}", "{@last}"))
}

test "with or without < and >, spellings are one field just when they log the same" {
  field = each(Redirected.all)
  (first, first_value) = field.any_spelling()
  (second, second_value) = field.any_spelling()
  expect is_same(first, second) == (first_value == second_value)
}

test "a backslash and a t between braces aren't a tab" {
  expect parse(each(`%{a\tb}n`, `%{a\\tb}n`)).key == `n a\tb`
}

test "only a plain time has literal brackets" {
  expect parse("%t").has_literal_brackets
  expect not parse(each(`%{%F %T}t`, `%{sec}t`, "%h")).has_literal_brackets
  expect not parse(each("%!200t", `%{%d/%b/%Y:%T %z}t`)).has_literal_brackets
}

// A placeholder for each role, in the order of the table.
const spellings_of_roles = `
  %h %{c}h %a %{c}a %A %v %V %>u %<u %<r %m %<U %>U %q %H %{us}T %{ms}T %{s}T
  %{%F,%T}t %{sec}t %{begin:msec}t %{usec}t %{end:}t %{end:sec}t %{end:msec}t %{end:usec}t
  %{X-Forwarded-For}i %<{X-Forwarded-For}i %{X-Real-IP}i %{Host}i %{Referer}i %{Origin}i
  %{User-Agent}i %{Location}o
  `

test "each role is that of some placeholder, and another form of it has none" {
  expect spellings_of_roles.words().filter_map(spelling => parse(spelling).role) == Role.all
  expect parse(each("%<h", "%<q", `%{a}u`, `%{Referer}o`, `%{msec_frac}t`)).role is none
}

test "a family has its placeholders in any form" {
  (code, family) = each(
    ("h", Family.address),
    ("a", Family.address),
    ("A", Family.address),
    ("p", Family.port),
    ("l", Family.ident),
    ("U", Family.path),
    ("H", Family.protocol),
  )
  expect parse(each("%", "%<", "%>", "%!200", `%{c}`) + code).family() == family
  expect parse("%\{{code}}i").family() is none
}

test "a bad placeholder is named" {
  expect parse("%Z %h") fails BadPlaceholder { message: "%Z isn't a known placeholder" }
  expect parse(`%{Host`) fails BadPlaceholder { message: `%{Host has no closing brace` }
  expect parse(each("%", "%i", "%é", "%^", `%{%Y}t`)) fails BadPlaceholder { .. }
}
