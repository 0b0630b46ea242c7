# relayout

Rewrites a web access log whose layout changed over the years in one layout, and says where it
changed.

    stet build
    tmp/main demo/layouts.conf demo/access.log tmp/result

The command is `relayout LAYOUTS LOG OUT [--to LAYOUT] [--derive] [--zone ZONE]`.

- **LAYOUTS** has a `LogFormat "…" name` line, as in Apache's configuration, for each layout that
  the log may be in. See [demo/layouts.conf](demo/layouts.conf).
- **LOG** is a file, a pipe, or `-` for standard input.
- **OUT** is a folder that doesn't exist yet. It appears whole or not at all, with three files:
  - `uniform.log` has the translated lines. A field that a line's layout lacked is `-`.
  - `rejects.log` has each line that fits no layout: its number, a tab, what the nearest layout
    expected, a tab, and the line itself. `cut -f3-` gives the lines back.
  - `history.txt` has each stretch of lines, with its layout, its times and what changed.
- **`--to`** is a layout's name or a layout string. The default is the last layout in LAYOUTS.
- **`--derive`** works out some of the fields that a line's layout lacked from those that it logged.
- **`--zone`** moves every time to one zone, such as `+0000` or `-0700`.

For example:

    cat demo/access.log | tmp/main demo/layouts.conf - tmp/brief --to '%{%F %T}t %>s "%r"'

It exits with 0 if every line was translated, 1 if some were rejected (as one in the demo is), and 2
if it failed. It translates about 45 MB a second, in a few MB of memory for a typical log.

## Working out missing fields
With `--derive`, a field that a line's layout lacks is worked out by these rules alone. A logged
field is never replaced, even if it's `-`, and a source that's `-` gives `-`.

| Field | Comes from the first of these that the layout has | Unless |
|-|-|-|
| `%m`, `%U`, `%q`, `%H` | `%r` | the request isn't proper |
| `%r` | all four of `%m`, `%U`, `%q` and `%H` | the result isn't proper |
| `%{msec}t` | `%{usec}t` | |
| `%{sec}t` | `%{usec}t`, `%{msec}t`, or a `%t` whose format has a zone | that `%t` is before 1970, or its zone is `-0000` |
| `%t`, in any format | `%{usec}t`, `%{msec}t` or `%{sec}t` | it's after the year 9999 |
| `%{ms}T` | `%D` | |
| `%T` | `%D` or `%{ms}T` | |
| `%h` | `%a` | |
| `%a` | `%h` | it's not an IPv6 address, or four dotted numbers from 0 to 255 with no leading zeros |

- A *proper* request is three parts with single spaces between them, and no other space: a method
  that begins with a letter, a target that begins with `/` or is `*`, and a protocol that begins with
  `HTTP/`. The query runs from the target's first `?`, unchanged, or is empty.
- Apache decodes `%U`, so a split path has each `%` and two hex digits turned into its byte, once. A
  joined path has each byte encoded, apart from ASCII letters, digits and `/-._~!$&'()*+,;=:@`.
  **The client may have spelled it otherwise,** as with `/%7eann` for `/~ann`, or `%2F` for a slash.
- Numbers may be of any length, and are rounded down. A `%t` that's worked out is in the zone `+0000`
  until `--zone` moves it, and a second of 60 counts as the next minute's first. `end:` times do the
  same among themselves.

`history.txt` lists each stretch's fields as `worked out: %h %t %r`, and counts the values that came
out missing as `could not be worked out: 3`. The summary has the totals.

## Writing every time in one zone
With `--zone +0000`, `[10/Oct/2020:18:55:36 -0700]` is written as `[11/Oct/2020:01:55:36 +0000]`. ZONE
is `+` or `-`, two digits of hours up to 23 and two of minutes up to 59, and can't be `-0000`.
- Logged, worked-out and `end:` times all move, even if the output's format has no `%z`. The seconds
  stay, even if they're 60. A missing time stays missing, and numbers such as `%{sec}t` don't change.
- **A time that was logged without a zone, or with `-0000`, isn't moved,** since nothing says which
  instant it was. Nor is one that would leave the years 0000 to 9999. If the output's format has no
  `%z`, these look just like the moved ones.
- The summary ends with the number of times in `uniform.log` whose zone changed, and then any that
  were left behind, as in `1 time moved, 3 could not be moved`. A missing time, or one that's already
  in ZONE, is neither. The exit code stays the same.
- The rest of `history.txt` is the same as without the option, so it gives times as they were logged.

## Raw spaces
Apache doesn't escape spaces. Where a space would end a field, it's only read as a part of it here:
- A `%u` that's followed by a space and `[` runs to the first such space. It may be several words,
  with single spaces between them, if none is a lone `-`.
- In an `%{X-Forwarded-For}i`, a space straight after a comma is a part of the value.
- In `%U %H"` or `%U%q %H"`, a path that begins with `/` runs to the last space before that quote, if
  `HTTP/` follows that space. An attached query's `?` ends it sooner, and a query has no raw spaces.

Any other raw space ends the field, as in an unquoted `%{User-Agent}i`. Such a line is rejected,
unless it fits another layout or a later field takes the extra words. In the output, a space that
would end its field is written as `\x20`, as in `John\x20Smith`.

A name is *doubtful* if it's read with a raw space, `%l` isn't the field just before it, and some
earlier field is an unquoted text that a space ends. Texts are headers, cookies, notes, variables,
paths, files and requests, but not users, so an earlier `%<u` doesn't count. The spaces of a name in
quotes aren't raw, unless one would end it. So the name in `"%u"` isn't doubtful, but the one in
`%u|%t` may be. The line is translated, but its fields may have shifted, as Limits shows.
The summary counts these names, and `history.txt` has `doubtful names: 2, first on line 2` for each
stretch with any. The exit code stays the same.

A line with such a name, list or path may also fit a layout with more fields. It's then settled like
any other line, so it can be a guess, or be misread if its other values look wrong for their fields.

## IPv6 addresses before a port
Where `%h`, `%a` or `%A` is followed by `:` and a port, the run of hex digits, colons and dots is cut at
its last colon, if that leaves a valid IPv6 address. So `2001:db8::7:51235` is read, and is written
the same way. Any other value ends at its first raw colon, and its own are written as `\x3a`. That
goes for an address too, if the layout has a colon, a dot or a letter after the port.

## How a line's layout is chosen
A line is only read in a layout that it fits from end to end. If it fits several, its neighbors
decide, on either side and however far away: the program picks the history with the fewest changes.
The values count too, so it notices two fields that swapped places once a few lines look wrong, as
when the referers stop being URLs. A long run of lines that also fit a stricter layout is taken for
a change to that one. If two histories are equally good, the lines that they disagree about are
listed as guesses in `history.txt`. [NOTES.md](NOTES.md) has the details.

A change is *unforced* if every translated line of the stretch on one side of it also fits the layout
on the other side, so it may never have happened. The summary counts these, and `history.txt` marks
each with a line like `unforced: lines 7-11 would also fit host`. If both stretches qualify, it names
the one with fewer translated lines, or else the later.

A stretch is *uncertain* if some other declared layout fits all its translated lines, whatever other
marks it has. The lines can't settle which one the server used, and the wrong one can turn every
request or client into `-`. The summary counts these, and `history.txt` names the other layouts in
declared order, as in `uncertain: every line also fits cdn real`. The exit code stays the same.

## Limits
- **A raw space in an unquoted text before a user's name can shift the fields between them.** In
  `%{X-Forwarded-For}i %h %u %t`, a visitor who sends `x 198.51.100.6` as the header, and a name, gets
  the client `198.51.100.6`. The same bytes could be a name of two words, so that name is only counted
  as doubtful. **Quote such fields** in the server's layout, as in `\"%{X-Forwarded-For}i\"`.
- **So can one before another unquoted text that may have spaces,** such as a list, or one that `|`
  ends. In `%U %f|%b`, the line `/a b /www/c|7` gets the path `/a` and the file `b /www/c`. There's no
  warning for that, nor in `%f %{X-Forwarded-For}i` or `%{Cookie}i %l %u|%t`.
- **A name's spaces don't outweigh how the other values look.** Five lines in a row that begin
  `hidden - John Smith [`, logged as `%{X-Forwarded-For}i %l %u %t`, are read as `%v %h %l %u %t` if
  that's declared.
- **A `[` that begins a time's own format** only ends a name of several words if a blank or the line's
  end follows that time. So it does in `%u %{[%F %T]}t %b`, but not in `%u %{[%F %T]}t|%b`. The same
  goes for a time with a status condition, such as `%!200t`. Either is a bare `-` when it's missing, and
  then a name of several words before it doesn't fit.
- **An unquoted list that ends in a comma takes the next field.** In `%{X-Forwarded-For}i %h %l %u %t`,
  `1.1.1.1, 192.0.2.1 - John Smith [` gets the client `-` and the user `Smith`. A list whose own
  separator is `, `, as in `%{X-Forwarded-For}i, %h %u %t`, ends at its first entry.
- **A torn line that fits a shorter layout is translated,** and is a stretch of its own. A combined
  line that's cut off at `200 51` is read as common, with 51 bytes for 512.
- **A cut last line isn't reported.** In `%h %>s %b`, a last line of `b 200 2326` that's cut off at
  `b 200 23` is read with 23 bytes.
- **A raw separator such as `|` ends its field,** since Apache doesn't escape it. The line is rejected,
  or is read in a layout that has one more field, with no mark.
- **A time in several placeholders is refused,** as in `%{%d/%b/%Y %T}t %{%z}t`. So is `%{end}t`.
- **`%U%200q` reads an unmet condition's `-` into the path,** so `/x` is read as `/x-`.
- **An empty header outside quotes is rejected** where a space would end it, unless it's `""`.
- **A time that can't be moved stays as it is.** There's no option to name the zone that it's in.
- **A `Z` in the output's format is only text.** With `--zone +0200 --to '%{%FT%TZ}t'`, the instant
  `01:55:36` UTC is written as `03:55:36Z`.
- **An overwrite that keeps the log's size and modification time goes unnoticed.** If that happens
  during a run, the result can mix the old lines with the new.
- **No field is worked out from another, except by `--derive`'s rules.** Even then, `%O` gives no `%b`,
  `%<s` gives no `%s`, and a coarser unit gives no finer one. A `-` in `%b` stays `-` in `%B`.

## What's proved, and what's tested
Nothing proves that a line is read in the layout that the server really used. If it fits several
and the wrong one is chosen, its values can land in other fields, be left out, or give wrong
worked-out values. If that happens to a whole stretch, it's marked as uncertain, but a part of one
may only show as `lines that also fit another layout`. So check the layout of each stretch in
`history.txt` that has either, and that each change is one that happened.

These are proved for every layout that's accepted and every line, with or without `--derive` and
`--zone`. A proof says nothing of a run that panics.
- **Each line goes to one place.** A line that fits no layout is added to the rejects once, byte for
  byte, and adds nothing to the output. Any other adds exactly one line to the output and nothing to
  the rejects, unless the run fails.
- **Fields don't shift as they're read.** A line fits its layout and gives back just the values that
  were logged, if its numbers and times are valid and any byte that would end a text is escaped. The
  raw spaces and IPv6 colons that are described above need no escape. These cases aren't covered:
  - A separator inside a value, such as `|`, `:`, or a `?` in the path of `%U%q`. Apache escapes
    quotes, but not these.
  - A list that ends in a raw comma, a name of several words whose `[` belongs to a time that's
    missing, and a `-` for the query in `%U%q`.
  - A line with `""` for an empty user between tabs or inside quotes, if the same bytes could also be
    a line with other values. It's only proved to fit.
- **Reading drops nothing and makes nothing up.** A line that fits is its layout's literal text and
  the values that were read, apart from a byte-order mark, a carriage return and the `""` of an empty
  value. What's read as a number, a status or a time is a valid one, or is `-`.
- **Fields don't shift as they're written.** A written line has no line break in it. Read in the
  output layout, it gives back the values that were written.
- **A field that both layouts have keeps its value.** A number is unchanged, and a text unescapes to
  the same bytes. Unless `--zone` moves it, a time has the same date and clock, and the same zone if
  both formats have `%z`. A field that the output layout doesn't have is left out.
- **A missing field stays missing.** A field that was `-`, or that the old layout lacked and that isn't
  worked out, is written as `-`, or as nothing for the query in `%U%q`.
- **A moved time is the same instant,** with the same seconds. Each time is written on the clock of the
  zone that was asked for, unless its own zone is unknown or it would leave the years 0000 to 9999,
  and then it's unchanged. Only `%z` writes the new zone: a `Z` in the output's format stays a `Z`.
  A missing time and every other field are the same as without `--zone`.
- **A line's count of times left behind is exact.** It has each logged or worked-out time that's
  written outside the zone that was asked for, and no other. Adding up the lines is only tested.
- **A worked-out value agrees with the values that it came from.** A time is the same instant, rounded
  down, and a number is divided exactly and rounded down, however long it is. A joined request
  splits back into the same four values. Requests and times come out missing only where `--derive`'s
  rules say so. All this takes it that the right source and the right unit were picked for the
  field, which is only tested.
- **The choice of layouts is a best one, by the program's own points.** Each translated line gets a
  layout that it fits, and no other such choice costs fewer points, or as many with fewer changes. A
  change costs points, and so does a fit that's *odd* (the values look better in another layout) or
  *loose* (a stricter one fits too).
- **Unforced changes are told from forced ones.** A change is found unforced just when all the lines
  of one of its two stretches fit the other's layout, and the right stretch is named. Gathering the
  lines into those stretches is only tested.
- **An uncertain stretch's other layouts are all found,** and each fits all its lines. Naming them in
  order and counting the stretches are only tested.

The proofs begin with a compiled layout and a single line. These are only tested:
- That a layout string is compiled as its author meant: its literal text, which placeholders are the
  same field, which bytes end each field, and which fields are names, lists, paths with spaces and
  addresses before a port. Also just which other lines fit, such as one whose words don't make a
  name. Drawn layouts and lines are compared with a separate model, which tries every way to cut a
  line.
- Which fields `--derive` works out and from which, the bytes that a joined path leaves unencoded, and
  the counts of values. Drawn layouts are compared with a table of the rules, and drawn logs with the
  same run without the option.
- Which zones `--zone` accepts, the count of moved times, and that the history is otherwise the same.
  Drawn logs are compared with the same run without the option.
- That Apache's line with an empty user isn't also a line with other values.
- What each escape and each month's name stands for.
- That the file is cut into lines, that both readings get each once and in order, and that what
  they make is saved. Also that a written line doesn't begin with a byte-order mark, and that the
  reason for a reject has no tab or line break.
- Which fits are odd or loose.
- Which names are doubtful. Drawn layouts are compared with a table of the rule, and drawn spaces
  before `%u %t` have to give the true values, a reject or a doubtful name, within Limits.
- That `history.txt` and the summary tell what was done: each stretch's lines and layout, the counts,
  and marks such as an unforced change or a zone left out.
- Which of two equally good histories is chosen, and that the guesses are exactly the toss-ups. Both
  are compared with a model that tries every history, for three layouts and a few runs of up to 101
  lines each.
- That the folder is whole or absent after a kill, a power cut or a disk failure, that two runs
  don't mix their results, and that a log which changes during a run gives no mixed result, within
  Limits.

Checked as it runs: that the log's size and modification time didn't change while it was read, and
that no file is used but the three that are named and temporary ones.
