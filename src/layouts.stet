// Compiles a layout string into its literal text and its fields, and works out what ends each one.
part proofs/layouts

import ./addresses { address_bytes }
import ./escapes { Separator, Stops, is_one_line }
import ./fields { Field, Role }
import ./looks { Look }
import ./spaces { Spacing }

// A field in its place in a layout.
pub data Slot {
  field: Field,
  look: Look,
  stops: Stops,          // What ends it, if it's text.
  spacing: Spacing,      // The spaces that don't end it after all.
  is_quoted: Bool,       // The literal text before it has an odd number of quotes.
  can_be_empty: Bool,    // If not, an empty value is always two quotes.
  is_attached: Bool,     // It's a query that comes straight after a path, as in %U%q.
  is_before_port: Bool,  // It may be an IPv6 address with raw colons, as in %h:%p.
  after: Text,           // The literal text that follows it.
}

// Which of %u and %<u a line has as two quotes when they're empty, even where they could be
// nothing. Apache does that for both, and this program for neither.
pub type Quoting = neither | both | last_user | original_user

// True if an empty value stands here as two quotes.
pub fn Slot.quotes_empty_value(self, quoting: Quoting) -> Bool {
  not @can_be_empty or match quoting {
    :neither => false
    :both => @field.is_user()
    :last_user => @field.role == :last_user
    :original_user => @field.role == :original_user
  }
}

pub type Layout { pub readonly name: Text, pub readonly lead: Text, pub readonly slots: List<Slot> }
  claim @slots.size > 0
  claim every index in 0..@slots.size { @slots[index].ends_clearly(@slots.get(index + 1)) }
  claim every index in 0..@slots.size {
    if @slots[index].spacing is :path { has_clear_protocol(@slots, index) }
  }
  claim is_one_line(@lead) and every slot in @slots { is_one_line(slot.after) }
  claim every index in 0..@slots.size {
    every earlier in 0..index { @slots[earlier].field.key != @slots[index].field.key }
  }

// True if what follows this slot's value can't be taken for a part of it.
pub spec fn Slot.ends_clearly(self, next: Slot?) -> Bool {
  if @is_attached and @field.shape is not :query { return false }
  if @is_before_port and not @has_clear_port(next) { return false }
  match @field.shape {
    :word | :text => @is_stopped_by_what_follows(next) and @has_clear_spacing(next)
    :query => @is_stopped_by_what_follows(next)
      and @has_clear_spacing(next)
      and @can_be_empty
      and not @stops.has('?')
    :number | :status => if @after.get(0) is some(byte) {
      not byte.is_digit()
    } else {
      next is none
    }
    :time(format) => if @after.get(0) is some(byte) {
      not byte.is_digit() and not format.may_begin_with_dash_and(byte)
    } else {
      next is none
    }
  }
}

pub spec fn Slot.is_stopped_by_what_follows(self, next: Slot?) -> Bool {
  if @after.get(0) is some(byte) { return @stops.has(byte) }
  query = next else return true
  query.is_attached and @stops.has('?') and (query.after.is_empty() or @stops.has(query.after[0]))
}

pub spec fn Slot.has_clear_port(self, next: Slot?) -> Bool {
  port = next else return false
  @field.shape is :word
    and @spacing is :unspaced
    and @after == ":"
    and port.field.shape is :number
    and (port.after.is_empty() or not address_bytes.has(port.after[0]))
}

pub spec fn Slot.has_clear_spacing(self, next: Slot?) -> Bool {
  match @spacing {
    :unspaced | :path => true
    :list => @stops.has(' ') and (@stops.hides_last_comma or (@after.is_empty() and next is none))
    :name => @after.starts_with(" [")
      or (@after == " "
        and next is some(time)
        and time.field.shape is :time(format)
        and format.starts_with('[')
        and (time.after.is_empty() or @stops.has(time.after[0])))
  }
}

// True if this path, or the query that's attached to it, is followed by a space, a word and a
// quote.
pub spec fn has_clear_protocol(slots: [Slot], index: Int) -> Bool {
  path = slots.get(index) else return false
  last = if path.stops.at_query { index + 1 } else { index }
  protocol = slots.get(last + 1) else return false
  slots[last].after == " "
    and path.stops.separator == ' '
    and path.stops.at_blank
    and (last == index
      or path.after.is_empty()
        and slots[last].is_attached
        and slots[last].stops.at_blank
        and slots[last].spacing is :unspaced)
    and protocol.field.shape is :word
    and protocol.stops.at_blank
    and protocol.spacing is :unspaced
    and not protocol.is_before_port
    and protocol.after.starts_with("\"")
}

pub data BadLayout { message: Text }

// There's a literal before each field and one after the last, any of which may be empty.
type Pieces { literals: List<Text> = [""], fields: List<Field> = [] }
  claim @literals.size == @fields.size + 1
  claim every literal in @literals { is_one_line(literal) }

pub fn compile(name: Str, source: Str) -> Layout {
  pieces = split(source)
  if pieces.fields.is_empty() { fail BadLayout { message: "the layout has no placeholder" } }

  var keys = Set<Text>(), slots = List<Slot>(), quotes = 0
  for index, field in pieces.fields {
    invariant slots.size == index
    invariant every at in 0..index {
      pieces.describes(at, slots[at]) and keys.has(slots[at].field.key)
    }

    if keys.has(field.key) {
      fail BadLayout { message: "{field.spelling} repeats a field that the layout already has" }
    }

    keys.add(field.key)
    quotes += pieces.literals[index].count("\"")
    slots.push(pieces.slot(index, is_quoted: quotes % 2 == 1))
  }

  prove every at in 0..slots.size { slots[at].ends_clearly(slots.get(at + 1)) }
  prove every at in 0..slots.size {
    if slots[at].spacing is :path { has_clear_protocol(slots, at) }
  } by {
    pieces.protocol_is_clear(slots, at)
  }

  Layout { name, lead: pieces.literals[0], slots }
}

// Returns the position of the slot that holds the field with this key.
pub fn Layout.find(self, key: Str) -> Size? { @slots.find_where(slot => slot.field.key == key) }

pub fn Layout.find_role(self, role: Role) -> Size? { @find(role.key) }

const special = ascii_set("%\\")

table literal_escape(pair: Str) -> Str? {
  "%%"   => "%"
  "\\\"" => "\""
  "\\\\" => "\\"
  "\\t"  => "\t"
  else   => none
}

fn split(source: Str) -> Pieces {
  if source.has('\n') or source.has('\r') {
    fail BadLayout { message: "a layout has to be on one line" }
  }

  if source.contains("\u{feff}") {
    fail BadLayout { message: "a layout can't have a byte-order mark in it" }
  }

  var pieces = Pieces {}, rest = source
  while rest.find_in(special) is some(at) {
    pieces.add_literal(rest[..at])
    rest = rest[at..]
    if literal_escape(rest.first_bytes(2)) is some(literal) {
      pieces.add_literal(literal)
      rest = rest[2..]
    } else if rest.starts_with("%") {
      field = fields.parse(rest) catch e { fail BadLayout { message: e.message } }
      rest = rest[field.spelling.size..]
      pieces.add_field(field)
    } else {
      fail BadLayout { message: `a backslash has to begin \", \\ or \t` }
    }
  }

  pieces.add_literal(rest)
  pieces
}

fn Pieces.add_literal(edit self, text: Str) {
  proved require is_one_line(text)

  @literals[@literals.size - 1].add(text)
}

fn Pieces.add_field(edit self, take field: Field) {
  has_brackets = field.has_literal_brackets
  if has_brackets { @add_literal("[") }
  @fields.push(field)
  @literals.push(if has_brackets { "]" } else { "" })
}

fn Pieces.is_attached(self, index: Int) -> Bool {
  0 < index < @fields.size
    and @literals[index].is_empty()
    and @fields[index].shape is :query
    and @fields[index - 1].shape is :word | :text
}

fn Pieces.slot(self, index: Int, is_quoted: Bool) -> Slot {
  claim if succeeds { @describes(index, result) }

  field = @fields[index]
  separator = @separator(index) else fail BadLayout {
    message: "nothing shows where {field.spelling} ends, so it needs a separator after it",
  }

  at_blank = field.shape is :word or separator == ' '
  spacing = @spacing(index, at_blank)
  ends_line = index == @fields.size - 1 and @literals[index + 1].is_empty()
  Slot {
    field,
    look: looks.look_of(field),
    stops: Stops {
      separator,
      at_blank,
      at_query: @is_attached(index + 1),
      hides_last_comma: spacing is :list and not ends_line,
    },
    spacing,
    is_quoted,
    can_be_empty: is_quoted or not at_blank or field.shape is :query,
    is_attached: @is_attached(index),
    is_before_port: @is_before_port(index),
    after: @literals[index + 1],
  }
}

fn Pieces.spacing(self, index: Int, at_blank: Bool) -> Spacing {
  field = @fields[index]
  if field.shape is not :text { return :unspaced }
  if field.is_user() and @is_before_bracket(index) { return :name }
  if field.is_forwarded_list() and at_blank { return :list }
  if @is_path_before_protocol(index) { :path } else { :unspaced }
}

// True for the %U in %U %H" and in %U%q %H".
fn Pieces.is_path_before_protocol(self, index: Int) -> Bool {
  next = if @is_attached(index + 1) { index + 2 } else { index + 1 }
  protocol = @fields.get(next) else return false
  @fields[index].family() == :path
    and @literals[next] == " "
    and protocol.shape is :word
    and protocol.family() == :protocol
    and @literals[next + 1].starts_with("\"")
}

// True if a space and a [ follow the field. The [ may begin a time's own format. That time is a
// bare dash when it's missing, which has to stand alone so as not to be taken for a word of a name.
fn Pieces.is_before_bracket(self, index: Int) -> Bool {
  after = @literals[index + 1]
  if after != " " { return after.starts_with(" [") }
  some(:time(format)) = @fields.get(index + 1)?.shape else return false
  format.starts_with('[') and @literals[index + 2].get(0) is none | some(' ' | '\t')
}

// True if a colon and a port follow an address, and what's after the port can't be a part of one.
fn Pieces.is_before_port(self, index: Int) -> Bool {
  address = @fields[index]
  port = @fields.get(index + 1) else return false
  if @literals[index + 1] != ":" or address.shape is not :word or port.shape is not :number {
    return false
  }

  if address.family() != :address or port.family() != :port { return false }
  next = @literals[index + 2].get(0) else return true
  not (next is ':' | '.' or next.is_letter() or next.is_digit())
}

// Returns none if what follows the field could be taken for a part of it.
fn Pieces.separator(self, index: Int) -> Separator? {
  require 0 <= index < @fields.size
  claim if result is some(separator) { @is_separator(index, separator) }

  if @is_attached(index + 1) { return @separator(index + 1) }
  next = @literals[index + 1].get(0) else {
    return if index == @fields.size - 1 { @last_separator() } else { none }
  }

  match @fields[index].shape {
    :word | :text => Separator.of(next)
    :query => if next == '?' { none } else { Separator.of(next) }
    // These end by themselves, so they may have a unit after them, as in %Dus.
    :number | :status => if next.is_digit() { none } else { ' ' }
    :time(format) => if next.is_digit() or format.may_begin_with_dash_and(next) {
      none
    } else {
      ' '
    }
  }
}

const usual_separators: List<Separator> = ['\t', ' ', '|', ';', ',']

// A field at the end of the line stops at the kind of separator that came before it. Otherwise it
// would swallow the extra fields of a longer layout.
fn Pieces.last_separator(self) -> Separator {
  before = @literals.last_where(literal => not literal.is_empty()) else return ' '
  for separator in usual_separators {
    if before.bytes.has(separator) { return separator }
  }

  ' '
}
