// Layouts and lines that several modules' tests use.

pub const common = `%h %l %u %t "%r" %>s %b`
pub const combined = `%h %l %u %t "%r" %>s %b "%{Referer}i" "%{User-Agent}i"`

pub const common_line = `10.0.0.1 - ann [10/Oct/2000:13:55:36 -0700] "GET /a HTTP/1.0" 200 2326`
pub const combined_line = "{common_line} \"http://a.example/\" \"Mozilla/4.08 (Win98; I)\""
