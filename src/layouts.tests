import random
import ./slow_reader

fn separators(source: Str) -> List<u8> {
  compile("x", source).slots.map(slot => u8(slot.stops.separator))
}

fn problem(source: Str) -> Text {
  _ = compile("x", source) catch e { return e.message }
  ""
}

test "a layout is literal text and fields in turn" {
  layout = compile("x", `100%% %h %t \"%r\"\t%Dus`)
  expect layout.lead == "100% "
  expect layout.slots.map(slot => "{slot.field.spelling}<{slot.after}>")
    == ["%h< [>", "%t<] \">", "%r<\"\t>", "%D<us>"]
}

test "a default time with a condition is read as if its brackets were in its format" {
  (argument, prefix) = each(("", ""), (`{}`, ""), (`{begin:}`, ""), (`{end:}`, "end:"))
  condition = each("200", "!200,304", ">!404")
  [found] = compile("x", "%{condition}{argument}t").slots else panic("it has one field")
  wanted = fields.parse("%\{{prefix}[%d/%b/%Y:%H:%M:%S %z]}t")
  expect (found.field.key, found.field.shape, found.after) == (wanted.key, wanted.shape, "")
}

test "a default time with no status in its modifiers has literal brackets" {
  layout = compile("x", each("%t", "%>t", "%!t", `%{end:}t`))
  expect (layout.lead, layout.slots[0].after) == ("[", "]")
}

test "a text field ends at the first byte of what follows it" {
  expect separators(`%v:%h "%r" [%u]`) == ": \"]".bytes
}

test "the last field ends at the kind of separator that came before it" {
  expect separators(`%h ua=%{User-Agent}i`) == "  ".bytes
  expect separators(`%h\t%{User-Agent}i`) == "\t\t".bytes
  expect separators(`%h|%U%q`) == "|||".bytes
  expect separators(`%r`) == " ".bytes
}

test "a path ends at the query that's attached to it" {
  [method, path, query, _] = compile("x", `"%m %U%q %H"`).slots else panic("it has four fields")
  expect path.stops == Stops { separator: ' ', at_blank: true, at_query: true }
  expect query.is_attached and not path.is_attached and not method.stops.at_query
}

test "a layout that couldn't be read reliably is refused" {
  expect problem(each("%h%u", "%hx", "%h-%u", `%h\\`))
    == "nothing shows where %h ends, so it needs a separator after it"
  expect problem(each("%b0", "%b%q", "%q?")).starts_with("nothing shows where")
  expect problem("%s %>s") == "%>s repeats a field that the layout already has"
  expect problem(each("", "100%%")) == "the layout has no placeholder"
  expect problem(`%h\n`) == `a backslash has to begin \", \\ or \t`
  expect problem("%h\n") == "a layout has to be on one line"
  expect problem("%h %Z") == "%Z isn't a known placeholder"
}

test "a layout is refused if a missing time and what follows it could pass for a time" {
  source =
    each(`%{- %F %T}t %{end:%F %T}t`, `%{-%b %d %Y %T}tOct`, `%{-%z %F %T}t+%b`, `%{-%z %F %T}t-`)
  expect problem(source).starts_with("nothing shows where")
  expect problem(each(`%{-%F %T}t %b`, `%{- %F %T}t|%b`, `%b %{- %F %T}t`, `%{%z %F %T}t-%b`)) == ""
}

test "a layout can't have a byte-order mark, which would be dropped from its lines" {
  expect problem(each("\u{feff}%h", "%q\u{feff}")) == "a layout can't have a byte-order mark in it"
}

test "no layout string makes the compiler panic" (picks: List<u8>) {
  tokens = [`%`, `{`, `}`, `\`, `"`, "h", "t", "q", "U", "i", "^", "<", " ", "é", "%F %T", "1"]
  _ = problem(picks.map(pick => tokens[Int(pick) % tokens.size]).join(""))
}

test "a layout is refused just when the notes say so" (seed: u64) {
  var rng = random.new(seed)
  for _ in 0..20 {
    plan = slow_reader.draw_plan(edit rng)
    expect (plan.source(), problem(plan.source()) == "") == (plan.source(), plan.is_allowed())
  }
}
