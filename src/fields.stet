// What each of Apache's placeholders stands for.
import ./stamps

// What a value has to be, for a line to fit.
pub type Shape =
  | word    // escaped text with no blank in it
  | text    // any escaped text
  | query   // nothing, or escaped text that begins with a question mark
  | number  // digits
  | status  // three digits
  | time(stamps.Format)

// Placeholders with the same `key` are the same field, however they're spelled. A key has, in
// order:
// - a < or a >, if the placeholder has the one that changes what's logged
// - the placeholder's code, such as h or ^ti, or else that of the same field's usual spelling
// - a space and its argument, unless that's the default. A header's name is in lower case. A time
//   has `end` if it's an end time and its unit if it's a number, and never its format.
//
// So %<{X-Forwarded-For}i is "<i x-forwarded-for", and %{end:sec}t is "t end sec". Other modules
// only compare one key with another. To know which field they have, they ask for its role or its
// family.
pub type Field {
  pub readonly key: Text,
  pub readonly role: Role?,
  pub readonly spelling: Text,
  pub readonly shape: Shape,
  // It has square brackets around it even when it's missing, so they aren't a part of its value.
  pub readonly has_literal_brackets: Bool,
}
  // So a field has the same kind of value in every layout.
  claim @shape.kind() == kind_of_key(@key)
  claim if @role is some(role) { role.key == @key }

// The fields that some rule names. Each is exactly one field, so %>U isn't the `path` that %U is.
pub table Role           | key: Str {
  client                 | "h"
  peer                   | "h c"
  client_address         | "a"
  peer_address           | "a c"
  local_address          | "A"
  server_name            | "v"
  requested_name         | "V"
  last_user              | "u"
  original_user          | "<u"
  request                | "r"
  method                 | "m"
  path                   | "U"
  last_path              | ">U"
  query                  | "q"
  protocol               | "H"
  micros_taken           | "D"
  millis_taken           | "T ms"
  seconds_taken          | "T"
  begin_time             | "t"
  begin_sec              | "t sec"
  begin_msec             | "t msec"
  begin_usec             | "t usec"
  end_time               | "t end"
  end_sec                | "t end sec"
  end_msec               | "t end msec"
  end_usec               | "t end usec"
  forwarded_for          | "i x-forwarded-for"
  original_forwarded_for | "<i x-forwarded-for"
  real_ip                | "i x-real-ip"
  host_header            | "i host"
  referer                | "i referer"
  origin                 | "i origin"
  user_agent             | "i user-agent"
  location               | "o location"
}

fn Field.new(key: Str, spelling: Str, shape: Shape, has_literal_brackets: Bool = false) -> Field {
  proved require shape.kind() == kind_of_key(key)

  role: Role? = Role.all.first_where(role => role.key == key)
  Field { key, role, spelling, shape, has_literal_brackets }
}

pub fn Field.is_user(self) -> Bool { @role is some(:last_user | :original_user) }

pub fn Field.is_forwarded_list(self) -> Bool {
  @role is some(:forwarded_for | :original_forwarded_for)
}

// The fields that some rule names in any form, whatever their modifiers and their argument.
pub type Family = address | port | ident | path | protocol

pub fn Field.family(self) -> Family? {
  match @key.trim_start_chars(ascii_set("<>")).cut(' ').0 {
    "h" | "a" | "A" => :address
    "p" => :port
    "l" => :ident
    "U" => :path
    "H" => :protocol
    else => none
  }
}

pub type Kind = text | query | number | status | time

pub spec fn Shape.kind(self) -> Kind {
  match self {
    :word | :text => :text
    :query => :query
    :number => :number
    :status => :status
    :time(_) => :time
  }
}

pub spec fn kind_of_key(key: [u8]) -> Kind {
  name = if key.get(0) == '<' { key[1..] } else { key }
  match name.get(0) else ' ' {
    'q' => :query
    's' => :status
    't' => if name == "t".bytes or name == "t end".bytes { :time } else { :number }
    'P' => if name == "P hextid".bytes { :text } else { :number }
    '^' => if name.get(1) == 'F' { :number } else { :text }
    'b' | 'D' | 'I' | 'k' | 'O' | 'p' | 'S' | 'T' => :number
    else => :text
  }
}

pub data BadPlaceholder { message: Text }

const modifiers = ascii_set("!,<>0123456789")

// Reads the placeholder that `text` begins with. The field's `spelling` is the part that it took.
pub fn parse(text: Str) -> Field {
  require text.starts_with("%")

  after_modifiers = text.bytes.skip(1, modifiers)
  var rest = text[after_modifiers..], argument = ""
  if rest.strip_prefix("\{") is some(inside) {
    (name, some(after)) = inside.cut('}') else fail bad(text, "has no closing brace")
    argument = unquote(name)
    rest = after.trim_start_chars(ascii_set("<>"))
  }

  code = rest.first_bytes(if rest.starts_with("^") { 3 } else { 1 })
  spelling = text[..text.size - rest.size + code.size]
  if code == "t" {
    has_condition = text.bytes[..after_modifiers].any(byte => byte.is_digit())
    return time_field(spelling, argument, has_condition)
  }

  shape = shape_of(code, argument) else fail bad(spelling, "isn't a known placeholder")
  mark = telling_mark(code)
  is_marked = spelling.cut('{').0.contains(mark) or spelling.ends_with("{mark}{code}")
  Field((if is_marked { mark } else { "" }) + key_of(code, argument), spelling, shape)
}

// After an internal redirect, < asks for the original request and > for the last. This is the one
// that changes what's logged, if either does.
table telling_mark(code: Str) -> Str {
  "r" or "D" or "T" => ""
  "U"               => ">"
  else              => "<"
}

// Between braces, Apache reads \" and \\ as it does anywhere in a directive, but leaves \t alone.
fn unquote(argument: Str) -> Text {
  argument.split_text(`\\`).map(piece => piece.replace(`\"`, `"`)).join(`\`)
}

fn bad(spelling: Str, problem: Str) -> BadPlaceholder {
  BadPlaceholder { message: "{spelling} {problem}" }
}

fn shape_of(code: Str, argument: Str) -> Shape? {
  match code {
    "a" | "A" | "h" | "H" | "l" | "L" | "m" | "R" | "v" | "V" | "X" => :word
    "P" => if argument == "hextid" { :word } else { :number }
    "f" | "r" | "u" | "U" => :text
    "c" | "C" | "e" | "i" | "n" | "o" | "x" | "^ti" | "^to" if not argument.is_empty() => :text
    "q" => :query
    "b" | "B" | "D" | "I" | "k" | "O" | "p" | "S" | "T" | "^FB" => :number
    "s" => :status
    else => none
  }
}

fn key_of(code: Str, argument: Str) -> Text {
  match (code, argument) {
    ("B", _) => "b"
    ("T", "us") => "D"
    ("T", "s") | ("p", "canonical") | ("P", "pid") | (_, "") => code
    ("i" | "o" | "^ti" | "^to", _) => "{code} {argument.lower_ascii()}"  // Headers ignore case.
    else => "{code} {argument}"
  }
}

fn time_field(spelling: Str, argument: Str, has_condition: Bool) -> Field {
  key = if argument.starts_with("end:") { "t end" } else { "t" }
  format = argument.strip_prefix("end:") else argument.trim_prefix("begin:")
  match format {
    // If the condition isn't met, Apache logs a dash in place of the time and its brackets. So here
    // they're a part of the format, and not literal text.
    "" if has_condition => Field(key, spelling, :time(stamps.bracketed_format))
    "" => Field(key, spelling, :time(stamps.common_log_format), has_literal_brackets: true)
    "sec" | "msec" | "usec" | "msec_frac" | "usec_frac" =>
      Field("{key} {format}", spelling, :number)
    else => {
      parsed = stamps.Format.parse(format) else fail bad(
        spelling,
        "needs one date and one time of day, made of %Y %m %b %d %F %H %M %S %T and %z",
      )
      Field(key, spelling, :time(parsed))
    }
  }
}
