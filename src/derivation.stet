// Works out a field that a layout lacks from the values that it did log.
import ./addresses
import ./escapes
import ./fields { Field }
import ./instants
import ./layouts { Layout }
import ./requests { Part }
import ./stamps { Format }
import ./units { Ratio }

// How to work out one field. Each number is a source's place in the old layout.
pub type Rule =
  | split(at: Size, Part)  // %m, %U, %q or %H from %r
  | join(method: Size, path: Size, query: Size, protocol: Size)  // %r from all four
  | client(at: Size)  // %h from %a
  | address(at: Size)  // %a from %h
  | coarser(Count)  // a duration or a time from one in a finer unit
  | clock(Count, Format)  // %t, in the new layout's format, from a number
  | seconds(at: Size, Format)  // %{sec}t from %t, which is in this format

// A logged number, and what to divide it by.
pub data Count { at: Size, ratio: Ratio }

// The keys of the times at which a request began and ended. Neither gives the other.
table Event | time: Str | sec: Str    | msec: Str    | usec: Str {
  begin     | "t"       | "t sec"     | "t msec"     | "t usec"
  end       | "t end"   | "t end sec" | "t end msec" | "t end usec"
}

// How many values were worked out, and how many that had a rule came out missing.
pub data Tally { worked_out: Int = 0, missing: Int = 0 }

pub fn Tally.add(edit self, other: Tally) {
  @worked_out += other.worked_out
  @missing += other.missing
}

// Returns none if the layout can't give this field, or logs it itself.
pub fn rule_for(layout: Layout, field: Field) -> Rule? {
  if layout.find(field) is not none { return none }

  match field.key {
    "m" => :split(try place(layout, "r"), :method)
    "U" => :split(try place(layout, "r"), :path)
    "q" => :split(try place(layout, "r"), :query)
    "H" => :split(try place(layout, "r"), :protocol)
    "r" => :join(
      try place(layout, "m"),
      try place(layout, "U"),
      try place(layout, "q"),
      try place(layout, "H"),
    )
    "h" => :client(try place(layout, "a"))
    "a" => :address(try place(layout, "h"))
    "T ms" => :coarser(try count(layout, "D", :thousand))
    "T" => :coarser(try finest(layout, micros: "D", millis: "T ms"))
    else => time_rule(layout, field, :begin) else time_rule(layout, field, :end)
  }
}

fn time_rule(layout: Layout, field: Field, event: Event) -> Rule? {
  if field.key == event.msec { return :coarser(try count(layout, event.usec, :thousand)) }

  finer = finest(layout, micros: event.usec, millis: event.msec)
  if field.key == event.time and field.shape is :time(format) {
    return :clock(try (finer else count(layout, event.sec, :one)), format)
  }

  if field.key != event.sec { return none }
  if finer is some(source) { return :coarser(source) }
  at = try place(layout, event.time)
  if layout.slots[at].field.shape is :time(format) and format.has_zone() {
    :seconds(at, format)
  } else {
    none
  }
}

// Finds the finer source for a number of seconds.
fn finest(layout: Layout, micros: Str, millis: Str) -> Count? {
  count(layout, micros, :million) else count(layout, millis, :thousand)
}

fn count(layout: Layout, key: Str, ratio: Ratio) -> Count? {
  Count { at: try place(layout, key), ratio }
}

fn place(layout: Layout, key: Str) -> Size? {
  layout.slots.find_where(slot => slot.field.key == key)
}

// `values` are what the old layout read. The result isn't escaped, and is none if it's missing.
pub fn Rule.apply(self, values: [[u8]]) -> List<u8>? {
  match self {
    :split(at, part) => requests.split(try text_of(values[at]), part)
    :join(method, path, query, protocol) => requests.join(
      try text_of(values[method]),
      try text_of(values[path]),
      try text_of(values[query]),
      try text_of(values[protocol]),
    )
    :client(at) => text_of(values[at])
    :address(at) => {
      host = try text_of(values[at])
      if addresses.is_valid(host) { host } else { none }
    }
    :coarser(source) => source.divide(values)
    :clock(source, format) => {
      var written = List<u8>()
      format.write(try instants.stamp_at(try source.divide(values)), edit written)
      written
    }
    :seconds(at, format) => {
      (stamp, _) = try format.read(values[at])  // A dash isn't a time.
      "{try instants.seconds_at(stamp)}".into_bytes()
    }
  }
}

fn Count.divide(self, values: [[u8]]) -> List<u8>? {
  if values[@at] == "-" { none } else { units.divide(values[@at], @ratio) }
}

fn text_of(value: [u8]) -> List<u8>? {
  text = escapes.unescape(value)
  if text == "-" { none } else { text }
}
