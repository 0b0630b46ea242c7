// Draws layouts and logs from the fields that --derive and --zone act on.
import random
import ../layouts { Layout }
import ../options { Options }
import ../passes { Run, rewrite }

// No two of these agree, so a result shows which one it came from.
pub table Column | spelling: Str     | logged: Str {
  request        | "%r"              | "GET /a%20b?c HTTP/1.0"
  method         | "%m"              | "PUT"
  path           | "%U"              | "/d e"
  query          | "%q"              | "?f"
  protocol       | "%H"              | "HTTP/2"
  client         | "%h"              | "192.0.2.1"
  address        | "%a"              | "::1"
  micros         | "%D"              | "1999999"
  millis         | `%{ms}T`          | "2999"
  seconds        | "%T"              | "3"
  usec           | `%{usec}t`        | "11999999"
  msec           | `%{msec}t`        | "12999"
  sec            | `%{sec}t`         | "13"
  time           | "%t"              | "[01/Jan/1970:01:00:14 +0100]"
  end_usec       | `%{end:usec}t`    | "21999999"
  end_msec       | `%{end:msec}t`    | "22999"
  end_sec        | `%{end:sec}t`     | "23"
  end_time       | `%{end:%T %F%z}t` | "23:00:24 1969-12-31-0100"
}

pub fn draw_columns(edit rng: random.Rng, most: Size) -> List<Column> {
  var columns: List<Column> = Column.all
  rng.shuffle(edit columns)
  columns.first_items(1 + rng.below(most))
}

// Each field has a bar before it, so that even a lone one doesn't end at a space.
fn layout_of(columns: [Column]) -> Layout {
  source = columns.map(column => "|{column.spelling}").join("")
  layouts.compile(source, source)
}

pub fn Column.dash(self) -> Text {
  if self == :time { "|[-]" } else { "|-" }
}

pub fn line_with(columns: [Column], dashes: [Column]) -> Text {
  columns
    .map(column => if dashes.has(column) { column.dash() } else { "|{column.logged}" })
    .join("")
}

pub fn rewrite_in_full(sources: [List<Column>], lines: [Text], options: Options) -> Run {
  rewrite(sources.map(columns => layout_of(columns)), lines, layout_of(Column.all), options)
}

// Returns three layouts, and a log that also has lines of a fourth, which may be rejected.
pub fn draw_log(seed: u64) -> (List<List<Column>>, List<Text>) {
  var rng = random.new(seed), sources = List<List<Column>>(), lines = List<Text>()

  // Short ones fit each other's lines.
  for _ in 0..4 { sources.push(draw_columns(edit rng, most: 3)) }
  for _ in 0..30 {
    lines.push(line_with(sources[rng.below(4)], dashes: draw_columns(edit rng, most: 9)))
  }

  (sources[..3], lines)
}
