// Works out a field that a layout lacks from the values that it did log.
import addr
import ./addresses
import ./escapes { is_one_line, unescaped }
import ./fields { Field, Kind, Role }
import ./instants
import ./layouts { Layout }
import ./lines { has_shape, have_shapes }
import ./requests { Part }
import ./stamps { Format, Stamp }
import ./units { Ratio }

// How to work out one field. Each number is a source's place in the old layout.
pub type Rule =
  | split(at: Size, Part)  // %m, %U, %q or %H from %r
  | join(method: Size, path: Size, query: Size, protocol: Size)  // %r from all four
  | client(at: Size)  // %h from %a
  | address(at: Size)  // %a from %h
  | coarser(Count)  // a duration or a time from one in a finer unit
  | clock(Count)  // %t from a number
  | seconds(at: Size, Format)  // %{sec}t from %t, which is in this format

// What a rule gives. It's for the new layout to escape the bytes, or to spell the time.
pub type Value = bytes(List<u8>) | time(Stamp)

// A logged number, and what to divide it by.
pub data Count { at: Size, ratio: Ratio }

// The times at which a request began and ended. Neither gives the other.
table Event | time: Role  | sec: Role  | msec: Role  | usec: Role {
  begin     | :begin_time | :begin_sec | :begin_msec | :begin_usec
  end       | :end_time   | :end_sec   | :end_msec   | :end_usec
}

// True if the rule's sources in this layout, and the field that it gives, are of the right kinds.
pub spec fn Rule.suits(self, layout: Layout, field: Field) -> Bool {
  kind = field.shape.kind()
  match self {
    :split(at, part) => holds(layout, at, :text)
      and if part is :query { kind is :query } else { kind is :text }
    :join(method, path, query, protocol) => kind is :text
      and holds(layout, method, :text)
      and holds(layout, path, :text)
      and holds(layout, query, :query)
      and holds(layout, protocol, :text)
    :client(at) | :address(at) => kind is :text and holds(layout, at, :text)
    :coarser(source) => kind is :number and holds(layout, source.at, :number)
    :clock(source) => kind is :time and holds(layout, source.at, :number)
    :seconds(at, format) =>
      kind is :number and at < layout.slots.size and layout.slots[at].field.shape == :time(format)
  }
}

spec fn holds(layout: Layout, at: Size, kind: Kind) -> Bool {
  at < layout.slots.size and layout.slots[at].field.shape.kind() == kind
}

// The text or the number that the rule gives for a line's values, before it's escaped.
pub spec fn Rule.value(self, values: [[u8]]) -> [u8]? {
  match self {
    :split(at, part) => requests.part_of(try text_at(values, at), part)
    :join(method, path, query, protocol) => requests.joined(
      try text_at(values, method),
      try text_at(values, path),
      try text_at(values, query),
      try text_at(values, protocol),
    )
    :client(at) => text_at(values, at)
    :address(at) => {
      host = try text_at(values, at)
      if addr.parse_spec(host) is none { none } else { host }
    }
    :coarser(source) => decimal(try source.quotient(values))
    :clock(_) => none
    :seconds(at, format) => decimal(try instants.since_1970(try format.time_in(try values.get(at))))
  }
}

// The time that the rule gives for a line's values.
pub spec fn Rule.time(self, values: [[u8]]) -> Stamp? {
  :clock(source) = self else return none
  instants.in_utc(try source.quotient(values))
}

spec fn text_at(values: [[u8]], at: Size) -> [u8]? {
  text = unescaped(try values.get(at))
  if text == "-".bytes { none } else { text }
}

spec fn Count.quotient(self, values: [[u8]]) -> Int? {
  digits = try values.get(@at)
  if digits == "-".bytes { none } else { value_of_digits(digits, 10) / @ratio.divisor }
}

// What's worked out is a value that its field could have held.
pub proof fn value_has_its_shape(rule: Rule, layout: Layout, values: [[u8]], field: Field) {
  require rule.suits(layout, field)
  claim if rule.value(values) is some(value) {
    match field.shape {
      :word | :text => true
      :query => value.size == 0 or value[0] == '?'
      :number | :status | :time(_) =>
        value.size > 0 and has_shape(value, field.shape) and is_one_line(value)
    }
  }
}

// A request that's worked out splits back into the four values that its line logged.
pub proof fn request_agrees_with_its_line(
  rule: Rule,
  layout: Layout,
  values: [[u8]],
  field: Field,
) {
  require rule.suits(layout, field), have_shapes(layout, values)
  claim if rule is :join(method, path, query, protocol) and rule.value(values) is some(request) {
    requests.part_of(request, :method) == some(unescaped(values[method]))
      and requests.part_of(request, :path) == some(unescaped(values[path]))
      and requests.part_of(request, :query) == some(unescaped(values[query]))
      and requests.part_of(request, :protocol) == some(unescaped(values[protocol]))
  }

  if rule is :join(method, path, query, protocol) and rule.value(values) is not none {
    requests.joined_request_splits_back(
      unescaped(values[method]),
      unescaped(values[path]),
      unescaped(values[query]),
      unescaped(values[protocol]),
    )
  }
}

// Returns none if the layout can't give this field, or logs it itself.
pub fn rule_for(layout: Layout, field: Field) -> Rule? {
  claim never panics
  claim terminates
  claim if result is some(rule) {
    rule.suits(layout, field) and every slot in layout.slots { slot.field.key != field.key }
  }

  if layout.find(field.key) is not none { return none }

  role = try field.role
  match role {
    :method => :split(try layout.find_role(:request), :method)
    :path => :split(try layout.find_role(:request), :path)
    :query => :split(try layout.find_role(:request), :query)
    :protocol => :split(try layout.find_role(:request), :protocol)
    :request => :join(
      try layout.find_role(:method),
      try layout.find_role(:path),
      try layout.find_role(:query),
      try layout.find_role(:protocol),
    )
    :client => :client(try layout.find_role(:client_address))
    :client_address => :address(try layout.find_role(:client))
    :millis_taken => :coarser(try count(layout, :micros_taken, :thousand))
    :seconds_taken => :coarser(try finest(layout, micros: :micros_taken, millis: :millis_taken))
    else => time_rule(layout, role, :begin) else time_rule(layout, role, :end)
  }
}

fn time_rule(layout: Layout, role: Role, event: Event) -> Rule? {
  if role == event.msec { return :coarser(try count(layout, event.usec, :thousand)) }

  finer = finest(layout, micros: event.usec, millis: event.msec)
  if role == event.time {
    return :clock(try (finer else count(layout, event.sec, :one)))
  }

  if role != event.sec { return none }
  if finer is some(source) { return :coarser(source) }
  at = try layout.find_role(event.time)
  if layout.slots[at].field.shape is :time(format) and format.has_zone() {
    :seconds(at, format)
  } else {
    none
  }
}

// Finds the finer source for a number of seconds.
fn finest(layout: Layout, micros: Role, millis: Role) -> Count? {
  count(layout, micros, :million) else count(layout, millis, :thousand)
}

fn count(layout: Layout, role: Role, ratio: Ratio) -> Count? {
  Count { at: try layout.find_role(role), ratio }
}

// True if each number that the rule divides is one, or is missing.
pub spec fn Rule.can_read(self, values: [[u8]]) -> Bool {
  match self {
    :coarser(source) | :clock(source) => source.can_read(values)
    else => true
  }
}

spec fn Count.can_read(self, values: [[u8]]) -> Bool {
  values.get(@at) is some(value) and has_shape(value, :number)
}

// `values` are what the old layout read. The result is none if it's missing.
pub fn Rule.apply(self, values: [[u8]]) -> Value? {
  proved require @can_read(values)
  claim match result {
    some(:bytes(bytes)) => @value(values) == some(bytes[..])
    some(:time(stamp)) => @time(values) == some(stamp)
    none => @value(values) is none and @time(values) is none
  }

  match self {
    :split(at, part) => :bytes(try requests.split(try text_of(values[at]), part))
    :join(method, path, query, protocol) => :bytes(
      try requests.join(
        try text_of(values[method]),
        try text_of(values[path]),
        try text_of(values[query]),
        try text_of(values[protocol]),
      )
    )
    :client(at) => :bytes(try text_of(values[at]))
    :address(at) => {
      host = try text_of(values[at])
      if addresses.is_valid(host) { :bytes(host) } else { none }
    }
    :coarser(source) => :bytes(try source.divide(values))
    :clock(source) => :time(try instants.stamp_at(try source.divide(values)))
    :seconds(at, format) => {
      (stamp, _) = try format.read(values[at])  // A dash isn't a time.
      :bytes("{try instants.seconds_at(stamp)}".into_bytes())
    }
  }
}

fn Count.divide(self, values: [[u8]]) -> List<u8>? {
  proved require @can_read(values)
  claim if @quotient(values) is some(number) {
    result == some(decimal(number))
  } else {
    result is none
  }

  if values[@at] == "-" { none } else { units.divide(values[@at], @ratio) }
}

fn text_of(value: [u8]) -> List<u8>? {
  text = escapes.unescape(value)
  if text == "-" { none } else { text }
}
