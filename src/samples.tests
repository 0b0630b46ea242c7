// Layouts and lines that several modules' tests use.

pub const common = `%h %l %u %t "%r" %>s %b`
pub const combined = `%h %l %u %t "%r" %>s %b "%{Referer}i" "%{User-Agent}i"`

pub const common_line = `10.0.0.1 - ann [10/Oct/2000:13:55:36 -0700] "GET /a HTTP/1.0" 200 2326`
pub const combined_line = "{common_line} \"http://a.example/\" \"Mozilla/4.08 (Win98; I)\""

pub const logged_time = "[10/Oct/2020:13:55:36 -0700]"

// Lines of a layouts file.
pub const common_format = directive("common", common)
pub const combined_format = directive("combined", combined)
pub const balanced_format = directive("balanced", `%{X-Forwarded-For}i ` + common)
pub const vhost_format = directive("vhost", "%v " + common)
pub const proxy_format = directive("proxy", common.replace("%h", `%{X-Forwarded-For}i`))
pub const timed_format = directive("timed", "%h %t")
pub const no_port_format = directive("plain", "%h %u %t %>s")
pub const port_format = directive("port", `%h:%{remote}p %u %t %>s`)
pub const request_format = directive("whole", `%h "%r"`)

fn directive(name: Str, layout: Str) -> Text { "LogFormat \"{layout.replace(`"`, `\"`)}\" {name}" }

// What follows the user in a line of common_format, and the client in one of port_format.
pub const after_user = " {logged_time} \"GET / HTTP/1.1\" 200 512"
pub const after_client = " - {logged_time} 200"

// A log whose lines all end alike.
pub fn log_of(starts: [Str], end: Str = after_user) -> Text {
  starts.map(start => "{start}{end}\n").join("")
}
