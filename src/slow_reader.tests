// A slow model of reading, written from README.md and NOTES.md. It shares no code with the program.
// Where the reader goes once from left to right, this tries every way to cut a line into fields.
import random { Rng }

type Kind = word | text | query | number | status | time

// Every sample of a time is the same moment.
pub table Placeholder | spelling: Str         | key: Str   | kind: Kind | sample: Str {
  host                | "%h"                  | "host"     | :word      | "::1"
  peer                | `%<{c}a`              | "peer"     | :word      | "::ffff:192.0.2.7"
  port                | `%{remote}p`          | "port"     | :number    | "80"
  user                | "%u"                  | "user"     | :text      | "Jo Li"
  original_user       | "%<u"                 | "<user"    | :text      | "Al"
  list                | `%{X-Forwarded-For}i` | "list"     | :text      | "::1, ::2"
  path                | "%U"                  | "path"     | :text      | "/a b"
  query               | "%q"                  | "query"    | :query     | "?b"
  protocol            | "%H"                  | "protocol" | :word      | "HTTP/2"
  size                | "%b"                  | "size"     | :number    | "17"
  status              | "%>s"                 | "status"   | :status    | "200"
  time                | "%t"                  | "time"     | :time      | "10/Oct/2020:13:55:36 -0000"
  own_time            | `%{[%F %T]}t`         | "time"     | :time      | "[2020-10-10 13:55:36]"
  error_time          | "%!200t"              | "time"     | :time      | "[10/Oct/2020:13:55:36 -0000]"
}

pub data Part { placeholder: Placeholder, after: Text }

// A layout, as its author wrote it.
pub data Plan { lead: Text, parts: List<Part> }

pub fn Plan.source(self) -> Text {
  @lead + @parts.map(part => part.placeholder.spelling + part.after).join("")
}

// The literal text before a field, or after the last one. A plain time brings its own brackets.
fn Plan.literal(self, index: Int) -> Text {
  is_plain_time = [index - 1, index].map(at => @parts.get(at)?.placeholder == :time)
  (if is_plain_time[0] { "]" } else { "" })
    + (if index == 0 { @lead } else { @parts[index - 1].after })
    + (if is_plain_time[1] { "[" } else { "" })
}

pub fn Plan.has_attached_query(self, index: Int) -> Bool {
  @parts[index].placeholder.kind is :word | :text
    and @literal(index + 1) == ""
    and @parts.get(index + 1)?.placeholder == :query
}

// A layout is refused if it has a field twice, or if nothing shows where a field ends.
pub fn Plan.is_allowed(self) -> Bool {
  for index, part in @parts {
    if @parts.count(other => other.placeholder.key == part.placeholder.key) > 1 { return false }
    next = @literal(index + 1).get(0) else {
      if index == @parts.size - 1 or @has_attached_query(index) { continue }
      return false
    }

    kind = part.placeholder.kind
    if next.is_digit() or (kind is :query and next == '?') { return false }
    if kind is :word | :text | :query and (next.is_letter() or next == '-') { return false }
  }

  true
}

fn Plan.separator(self, index: Int) -> u8 {
  if @has_attached_query(index) { return @separator(index + 1) }
  if @literal(index + 1).get(0) is some(byte) { return byte }
  before = @literal(if index > 0 and @has_attached_query(index - 1) { index - 1 } else { index })
  "\t |;,".bytes.first_where(byte => before.bytes.has(byte)) else ' '
}

fn Plan.ends_field(self, index: Int, byte: u8) -> Bool {
  if byte == '"' or byte == @separator(index) { return true }
  if byte == '?' { return @has_attached_query(index) }
  if byte == ' ' or byte == '\t' {
    return @parts[index].placeholder.kind is :word or @separator(index) == ' '
  }

  byte < 0x20 or byte == 0x7f
}

// The places in `text` of the bytes that a backslash doesn't protect. If a backslash comes last,
// the place past the end is left out.
fn unprotected(text: [u8]) -> List<Int> {
  List.filled_by(text.size + 1, at => at).filter(at => {
    (at - ((text[..at].find_last_where(byte => byte != '\\') else -1) + 1)) % 2 == 0
  })
}

fn Plan.is_user(self, index: Int) -> Bool { @parts[index].placeholder is :user | :original_user }

fn Plan.may_have_name(self, index: Int) -> Bool {
  if not @is_user(index) { return false }
  if @literal(index + 1).starts_with(" [") { return true }
  @literal(index + 1) == " "
    and @parts.get(index + 1)?.placeholder is some(:own_time | :error_time)
    and (@literal(index + 2).get(0) else ' ') is ' ' | '\t'
}

// `spaces` are the places of its raw spaces.
fn is_name(value: [u8], spaces: [Int]) -> Bool {
  var start = 0
  for end in spaces + [Int(value.size)] {
    word = value[start..end]
    if word == "" or word == "-" or (start > 0 and word[0] == '[') { return false }
    start = end + 1
  }

  true
}

pub fn Plan.may_have_colons(self, index: Int) -> Bool {
  if @parts[index].placeholder is not :host | :peer or @literal(index + 1) != ":" { return false }
  if @parts.get(index + 1)?.placeholder != :port { return false }
  next = @literal(index + 2).get(0) else return true
  not (next == ':' or next == '.' or next.is_letter())
}

fn is_ipv4(text: [u8]) -> Bool {
  numbers = text.split('.').list()
  numbers.size == 4
    and numbers.all(digits => digits.parse_digits(10) is some(n) and n < 256 and digits == "{n}")
}

// Counts the 16-bit groups that have single colons between them.
fn group_count(text: [u8], may_end_in_ipv4: Bool) -> Int? {
  if text.is_empty() { return 0 }
  groups = text.split(':').list()
  for index, group in groups {
    if may_end_in_ipv4 and index == groups.size - 1 and is_ipv4(group) { return groups.size + 1 }
    if group.size > 4 or group.parse_digits(16) is none { return none }
  }

  groups.size
}

// As RFC 4291 has it.
pub fn is_ipv6(text: [u8]) -> Bool {
  (before, some(after)) = text.cut_bytes("::") else return group_count(text, true) == 8
  group_count(before, false) is some(a) and group_count(after, true) is some(b) and a + b < 8
}

fn address_at_start(text: [u8]) -> [u8]? {
  end = text.find_where(byte => not "0123456789abcdefABCDEF:.".bytes.has(byte)) else text.size
  address = text[..try text[..end].find_last(':')]
  if is_ipv6(address) { address } else { none }
}

fn Plan.may_have_spaced_path(self, index: Int) -> Bool {
  last = if @has_attached_query(index) { index + 1 } else { index }
  @parts[index].placeholder == :path
    and @literal(last + 1) == " "
    and @parts.get(last + 1)?.placeholder == :protocol
    and @literal(last + 2).starts_with(`"`)
}

// `text` is the line from the path on, and `end` is where the path would end.
fn ends_spaced_path(text: [u8], end: Int) -> Bool {
  places = unprotected(text).filter(at => at < text.size)
  quote = places.first_where(at => text[at] == '"') else return false
  space = places.last_where(at => at < quote and text[at] == ' ') else return false
  text.starts_with("/")
    and text[space + 1..].starts_with("HTTP/")
    and (end == space or (end < space and text[end] == '?'))
}

fn Plan.is_text(self, index: Int, value: [u8], rest: [u8]) -> Bool {
  text = value + rest
  if @may_have_colons(index) and address_at_start(text) is some(address) { return value == address }

  places = unprotected(value)
  if rest.size > 0 and not (places.has(value.size) and @ends_field(index, rest[0])) { return false }

  enders = places.filter(at => at < value.size and @ends_field(index, value[at]))
  if enders.any(at => value[at] != ' ') { return false }
  if @may_have_spaced_path(index) and ends_spaced_path(text, value.size) { return true }
  if @parts[index].placeholder == :list and @ends_field(index, ' ') {
    return enders.all(at => value[..at].ends_with(","))
      and not (value.ends_with(",") and rest.starts_with(" "))
  }

  enders.is_empty() or (@may_have_name(index) and is_name(value, enders) and rest.starts_with(" ["))
}

// Outside quotes, an empty value that a space would end is logged as two quotes.
fn Plan.quotes_empty_value(self, index: Int) -> Bool {
  quotes = List.filled_by(index + 1, at => @literal(at).count("\"")).sum()
  @parts[index].placeholder.kind is :word | :text and @ends_field(index, ' ') and quotes % 2 == 0
}

// Returns the value, if a field can be logged as this when `rest` follows it.
fn Plan.value(self, index: Int, logged: [u8], rest: [u8]) -> List<u8>? {
  if @quotes_empty_value(index) and logged == `""` { return [] }
  if @quotes_empty_value(index) and logged == "" { return none }

  placeholder = @parts[index].placeholder
  is_number = logged.size > 0 and logged.all(byte => byte.is_digit())
  is_valid = match placeholder.kind {
    :word | :text => @is_text(index, logged, rest)
    :query => @is_text(index, logged, rest) and (logged == "-" or (logged.first() else '?') == '?')
    :number => logged == "-" or is_number
    :status => logged == "-" or (is_number and logged.size == 3)
    :time => logged == "-" or logged == placeholder.sample
  }

  if is_valid { copy logged } else { none }
}

// Returns the values of every way in which the line fits. What the program writes has to read back,
// so a user's "" only counts where the line doesn't fit without it.
pub fn Plan.readings(self, line: [u8]) -> List<List<List<u8>>> {
  as_written = @cuts(line, 0, reads_quoted_user: false)
  if as_written.is_empty() { @cuts(line, 0, reads_quoted_user: true) } else { as_written }
}

fn Plan.cuts(self, line: [u8], index: Int, reads_quoted_user: Bool) -> List<List<List<u8>>> {
  text = line.strip_prefix(@literal(index)) else return []
  if index == @parts.size {
    return if text.is_empty() { [[]] } else { [] }
  }

  var found = List<List<List<u8>>>()
  for end in 0..=text.size {
    if not text[end..].starts_with(@literal(index + 1)) { continue }
    value: List<u8> = if reads_quoted_user and @is_user(index) and text[..end] == `""` {
      []
    } else {
      @value(index, text[..end], text[end..]) else continue
    }

    for later in @cuts(text[end..], index + 1, reads_quoted_user) {
      found.push_unique([value] + later)
    }
  }

  found
}

const literals: List<Text> = [
  " ",
  " ",
  " ",
  "",
  "",
  " [",
  "] ",
  `"`,
  `""`,
  ` "`,
  `" `,
  "\t",
  "|",
  ";",
  ",",
  ", ",
  ": ",
  ":",
  ".",
  "?",
  "-",
  "us",
  "0",
]

// What could shift a field, or be taken for one.
const pieces: List<Text> = [
  " ",
  " ",
  "a",
  "7",
  "-",
  "-",
  ",",
  ", ",
  "[",
  " [",
  "]",
  `"`,
  `""`,
  `\`,
  `\"`,
  `\\`,
  `\x20`,
  "\t",
  "|",
  ";",
  ":",
  ".",
  "1:2:3:4:5:6:F",
  " HTTP/",
  "?",
  "\u{1f}",
  "\u{7f}",
  "é",
]

fn pick(edit rng: Rng, choices: [Text]) -> Text { choices[rng.below(choices.size)] }

// Fields whose neighbors change how they're read, and which chance would seldom put together.
const phrases: List<List<Part>> = [
  [Part { placeholder: :host, after: ":" }, Part { placeholder: :port, after: "" }],
  [Part { placeholder: :peer, after: ":" }, Part { placeholder: :port, after: "" }],
  [Part { placeholder: :path, after: " " }, Part { placeholder: :protocol, after: `"` }],
  [
    Part { placeholder: :path, after: "" },
    Part { placeholder: :query, after: " " },
    Part { placeholder: :protocol, after: `"` },
  ],
]

pub fn draw_plan(edit rng: Rng) -> Plan {
  var plan = Plan { lead: if rng.below(3) == 0 { pick(edit rng, literals) } else { "" }, parts: [] }
  size = 1 + rng.below(4)
  for index in 0..size {
    ends_line = index == size - 1 and rng.below(2) == 0
    if rng.below(6) == 0 {
      plan.parts.extend(phrases[rng.below(phrases.size)])
    } else {
      placeholder = Placeholder.all[rng.below(Placeholder.all.size)]
      plan.parts.push(Part { placeholder, after: "" })
    }

    if not ends_line {
      plan.parts[plan.parts.size - 1].after.add(pick(edit rng, literals))
    }
  }

  plan
}

pub fn draw_allowed_plan(edit rng: Rng) -> Plan {
  loop {
    plan = draw_plan(edit rng)
    if plan.is_allowed() { return plan }
  }
}

fn draw_pieces(edit rng: Rng) -> Text {
  var text = ""
  for _ in 0..rng.below(4) { text.add(pick(edit rng, pieces)) }
  text
}

// A line that's in this layout, or nearly so.
pub fn Plan.draw_line(self, edit rng: Rng) -> Text {
  var line = ""
  for index in 0..=@parts.size {
    line.add(if rng.below(20) == 0 { draw_pieces(edit rng) } else { @literal(index) })
    part = @parts.get(index) else break

    // A path mostly goes without its space where that would stop the line from fitting.
    is_cut = part.placeholder == :path and not @may_have_spaced_path(index) and rng.below(4) > 0
    sample = if is_cut { "/a" } else { part.placeholder.sample }
    line.add(match rng.below(8) {
      0 => draw_pieces(edit rng)
      1 => draw_pieces(edit rng) + sample
      2 => sample + draw_pieces(edit rng)
      3 => "-"
      4 if part.placeholder.kind is :word | :text => pick(edit rng, ["", `""`])
      else => sample
    })
  }

  line
}
