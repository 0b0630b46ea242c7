// What some fields' values usually look like. A client can send anything, so a look never decides
// whether a line fits. It only helps to choose among the layouts that do.
import ./addresses { address_bytes }
import ./fields { Field }
import ./spaces

pub type Look =
  | anything
  | address
  | forwarded
  | client
  | server
  | url
  | request
  | method
  | protocol
  | path
  | agent

pub fn look_of(field: Field) -> Look {
  role = field.role else return :anything
  match role {
    :client_address | :peer_address | :local_address => :address
    :forwarded_for | :real_ip => :forwarded
    :client | :peer => :client
    :server_name | :requested_name | :host_header => :server
    :referer | :origin | :location => :url
    :request => :request
    :method => :method
    :protocol => :protocol
    :path | :last_path => :path
    :user_agent => :agent
    else => :anything
  }
}

const digits = ascii_set("0123456789")
const dotted_digits = ascii_set("0123456789.")
const brackets = ascii_set("[]")
const capitals = ascii_set_where(c => c is 'A'..='Z')
const method_bytes = ascii_set_where(c => c is 'A'..='Z' | '-' | '_')
const scheme_bytes = ascii_set_where(c => c.is_letter() or c.is_digit() or c is '+' | '-' | '.')

// Returns more than 0 if the value speaks for its being in such a field, and -1 if it's against.
// What's unusual but belongs there gets 0, which leaves the line to its neighbors.
pub fn Look.vote(self, value: [u8]) -> Int {
  if value.is_empty() or value == "-" { return 0 }

  match self {
    :anything => 0
    :address => judge(resembles_address(value.cut(',').0))
    :forwarded => judge(resembles_address(value.cut(',').0), is_possible: is_hop(value.cut(',').0))
    // A client may be logged by its name, and a server may be asked for by its address.
    :client => if resembles_address(value) { 1 } else if is_all(value, digits) { -1 } else { 0 }
    :server => if is_all(value, digits) { -1 } else { 0 }
    :url => judge(
      value.starts_with("http://") or value.starts_with("https://"),
      is_possible: is_url(value) or value[0] == '/' or value == "about:blank" or value == "null",
    )
    :request => vote_on_request(value)
    :method => judge(is_all(value, capitals), is_possible: is_all(value, method_bytes))
    :protocol => judge(value.starts_with("HTTP/"))
    :path => vote_on_path(value)
    :agent => if value.starts_with("Mozilla/") { 1 } else if is_all(value, digits) { -1 } else { 0 }
  }
}

// A request mustn't look more typical cut into its three parts than it does whole.
fn vote_on_request(request: [u8]) -> Int {
  whole = judge(request.contains(" HTTP/"))
  (method, some(rest)) = request.cut(' ') else return whole
  space = spaces.space_before_protocol(rest) else rest.find(' ') else return whole
  (target, protocol) = (rest[..space], rest[space + 1..])
  parts =
    Look.method.vote(method) + Look.path.vote(target.cut('?').0) + Look.protocol.vote(protocol)
  max(whole, parts)
}

// A path is logged without its query, so it only has a ? if that was sent as %3F. A proxy is asked
// for a whole URL, or for a host and a port.
fn vote_on_path(value: [u8]) -> Int {
  (path, query) = value.cut('?')
  is_local = path.first() is some('/' | '*')
  judge(
    is_local and query is none,
    is_possible: is_local or is_url(path) or strip_port(path) is not none,
  )
}

// For a list with raw spaces. A proxy may give any entry as "unknown", so one address is enough.
pub fn vote_on_list(list: [u8]) -> Int {
  if list.split(',').any(entry => resembles_address(entry.trim())) { 1 } else { 0 }
}

fn judge(is_typical: Bool, is_possible: Bool = false) -> Int {
  if is_typical { 1 } else if is_possible { 0 } else { -1 }
}

fn is_all(value: [u8], set: AsciiSet) -> Bool { value.skip(0, set) == value.size }

// This is looser than `addresses.is_valid`, since it only asks which field a value belongs in. One
// with an interface, as in fe80::1%eth0, or a slip, as in 192.0.02.1, still belongs with addresses.
fn resembles_address(value: [u8]) -> Bool {
  if is_all(value, dotted_digits) { return value.count(byte => byte == '.') == 3 }
  (address, _interface) = value.cut('%')
  is_all(address, address_bytes) and address.count(byte => byte == ':') >= 2
}

// A proxy may add its client's port, or say that it doesn't know the address.
fn is_hop(entry: [u8]) -> Bool {
  host = strip_port(entry) else entry
  host == "unknown" or resembles_address(host.trim_chars(brackets))
}

fn strip_port(value: [u8]) -> [u8]? {
  (host, some(port)) = value.cut_last(':') else return none
  if not port.is_empty() and is_all(port, digits) { host } else { none }
}

fn is_url(value: [u8]) -> Bool { value[value.skip(0, scheme_bytes)..].starts_with("://") }
