# relayout

A web server's access log often has several layouts in it, because its settings changed over the
years and nobody started a new file. relayout finds where the layout changed, and rewrites every line
in one layout, so that other tools can read the whole log. It also writes a history of the changes.

## An example
You give it the log, and a file that lists the layouts which the log may be in. That file has one
`LogFormat "…" name` line for each, as Apache's configuration does. These commands build the program,
and run it on the demo's [four layouts](demo/layouts.conf) and its [log](demo/access.log):

    stet build
    tmp/main demo/layouts.conf demo/access.log tmp/result

It prints this summary:

    relayout: 7 lines translated, 1 rejected, 3 changes of layout, 2 uncertain stretches

It also makes the folder `tmp/result`, with three files.

**`uniform.log`** has the translated lines, in the last layout of the list. A field that a line's own
layout lacked is written as `-`. This is line 6 of the log, before and after:

    2011-06-30 23:59:59 -0700|192.0.2.5|301|GET /old HTTP/1.1|Mozilla/5.0 (\x22quoted\x22)
    192.0.2.5 - - [30/Jun/2011:23:59:59 -0700] "GET /old HTTP/1.1" 301 - "-" "Mozilla/5.0 (\"quoted\")"

**`rejects.log`** has each line that fits no layout. Its three columns have tabs between them, and
are the line's number, what the nearest layout expected, and the line itself. So `cut -f3-` gives the
lines back. The demo's one reject is line 5, which was cut off.

**`history.txt`** has an entry for each *stretch*, which is a run of lines in one layout. The second is:

    lines 3-4: swapped
      changed from: common
      fields added: %{User-Agent}i %{Referer}i
      time: 2004-01-02 09:00:00 -0800 to 2004-01-02 09:00:05 -0800
      lines translated: 2
      lines that also fit another layout: 2
      uncertain: every line also fits combined

## What to do about a warning
The lines can't always show which layout the server used, and the wrong one can put values in the
wrong fields, or turn every request or client into `-`. The summary counts four kinds of warning, and
`history.txt` says where each one is. None changes the exit code, so read the summary.

| Warning | What it means | What to do |
|-|-|-|
| An *uncertain stretch* | Another layout also fits every line of the stretch. | Compare a few of its translated lines with the log, or look up the server's settings for those dates. |
| An *unforced change* | The lines on one side of the change also fit the layout on the other. | Check that the server's settings really changed at that time. |
| A *guess* | Another history explains the listed lines just as well. | Find out which of the two layouts those lines were in. |
| A *doubtful name* | A user's name of several words may have taken a part of an earlier field. | Check such lines by hand before you trust their fields. To prevent more, quote the earlier field in the server's layout. |

Also check the layout of any stretch that has `lines that also fit another layout`, since a part of it
may have been misread. If the wrong layout was chosen and the server never used it, take it out of
the list and run again. If the server used both, cut the log where it changed, and translate each part
with a list that leaves out the wrong one.

## The command
The command is `relayout LAYOUTS LOG OUT [--to LAYOUT] [--derive] [--zone ZONE]`.

- **LAYOUTS** is the list of layouts.
- **LOG** is a file, a pipe, or `-` for standard input. The run fails if a file changes while it's
  read, so copy a live log first, or pipe it in.
- **OUT** is a folder that doesn't exist yet. It appears whole or not at all.
- **`--to`** names the layout to write, or gives it as a string. The default is the last in LAYOUTS. A
  logged field that this layout doesn't have is left out, and the history says so.
- **`--derive`** works out some of the fields that a line's layout lacked from those that it logged.
- **`--zone`** moves every time to one zone, such as `+0000` or `-0700`.

This run reads a pipe, and keeps only each line's time, status and request:

    cat demo/access.log | tmp/main demo/layouts.conf - tmp/brief --to '%{%F %T}t %>s "%r"'

It exits with 0 if every line was translated, 1 if some were rejected, and 2 if it failed. It
translates about 45 MB a second, in a few MB of memory for a typical log.

## What's proved, and what's only tested
Nothing proves that a line is read in the layout that the server really used, which is why the warnings
matter. These are proved for every accepted layout and every line, with or without the options, and
within the bounds that the last section gives:
- **Each line goes to one place.** One that fits no layout goes to the rejects once, byte for byte.
  Any other becomes exactly one line of the output, unless the run fails.
- **Fields don't shift.** A line gives back just the values that were logged, and what's written reads
  back with the same values.
- **Reading drops nothing and makes nothing up.** A line that fits is its layout's literal text and the
  values that were read, and each number, status and time is valid or is `-`.
- **A field that both layouts have keeps its value,** and a missing one stays missing.
- **A moved time is the same instant,** and each line's count of times left behind is exact.
- **A worked-out value agrees with the values that it came from.**
- **The choice of layouts is a best one,** by the program's own points.
- **Unforced changes and uncertain stretches are told from the rest,** once the lines are in stretches.

The code around those proofs is only tested. That includes compiling a layout string, cutting the file
into lines, judging how values look, picking what to work out, finding guesses and doubtful names,
wording the history and the summary, and saving the folder whole.

To check it all, run `stet prove` and `stet test --scripts`. A module's tests are beside it in src/,
and src/features/ has those of whole logs, by subject.

## The fine rules
The rest of this page is for reference, and [NOTES.md](NOTES.md) has the rules that it doesn't give.

### How a line's layout is chosen
A line is only read in a layout that it fits from end to end. If it fits several, its neighbors
decide, on either side and however far away: the program picks the history with the fewest changes.
The values count too, so it notices two fields that swapped places once a few lines look wrong, as
when the referers stop being URLs. A long run of lines that also fit a stricter layout is taken for
a change to that one. If two histories are equally good, the lines that they disagree about are
listed as guesses.

An unforced change is marked with a line like `unforced: lines 7-11 would also fit host`. If both
stretches would fit the other's layout, it names the one with fewer translated lines, or else the
later. An uncertain stretch is marked whatever other marks it has, and the other layouts are named in
declared order, as in `uncertain: every line also fits cdn real`. Only translated lines count for either.

### Raw spaces
Apache doesn't escape spaces. Where a space would end a field, it's only read as a part of it here:
- A `%u` that's followed by a space and `[` runs to the first such space. It may be several words,
  with single spaces between them, if none is a lone `-`.
- In an `%{X-Forwarded-For}i`, a space straight after a comma is a part of the value.
- In `%U %H"` or `%U%q %H"`, a path that begins with `/` runs to the last space before that quote, if
  `HTTP/` follows that space. An attached query's `?` ends it sooner, and a query has no raw spaces.

Any other raw space ends the field, as in an unquoted `%{User-Agent}i`. Such a line is rejected,
unless it fits another layout or a later field takes the extra words. In the output, a space that
would end its field is written as `\x20`, as in `John\x20Smith`.

A line with a spaced name, list or path may also fit a layout with more fields. It's then settled like
any other line, so it can be a guess, or be misread if its other values look wrong for their fields.

### Doubtful names
A name is doubtful if it's read with a raw space, `%l` isn't the field just before it, and some earlier
field is an unquoted text that a space ends. The line is still translated, and `history.txt` has
`doubtful names: 2, first on line 2` for each stretch with any.
- Texts are headers, cookies, notes, variables, paths, files and requests. An earlier `%<u` isn't one.
- A space in quotes isn't raw, unless it would end its field. So the name in `"%u"` isn't doubtful,
  but the one in `%u|%t` may be.

### IPv6 addresses before a port
Where `%h`, `%a` or `%A` is followed by `:` and a port, the run of hex digits, colons and dots is cut at
its last colon, if that leaves a valid IPv6 address. So `2001:db8::7:51235` is read, and is written
the same way. Any other value ends at its first raw colon, and its own are written as `\x3a`. That
goes for an address too, if the layout has a colon, a dot or a letter after the port.

### Working out missing fields
With `--derive`, a field that a line's layout lacks is worked out by these rules alone. A logged
field is never replaced, even if it's `-`, and a source that's `-` gives `-`.

| Field | Comes from the first of these that the layout has | Unless |
|-|-|-|
| `%m`, `%U`, `%q`, `%H` | `%r` | the request isn't proper |
| `%r` | all four of `%m`, `%U`, `%q` and `%H` | the result isn't proper |
| `%{msec}t` | `%{usec}t` | |
| `%{sec}t` | `%{usec}t`, `%{msec}t`, or a `%t` whose format has a zone | that `%t` is before 1970, or its zone is `-0000` |
| `%t`, in any format | `%{usec}t`, `%{msec}t` or `%{sec}t` | it's after the year 9999 |
| `%{ms}T` | `%D` | |
| `%T` | `%D` or `%{ms}T` | |
| `%h` | `%a` | |
| `%a` | `%h` | it's not an IPv6 address, or four dotted numbers from 0 to 255 with no leading zeros |

- A *proper* request is three parts with single spaces between them, and no other space: a method
  that begins with a letter, a target that begins with `/` or is `*`, and a protocol that begins with
  `HTTP/`. The query runs from the target's first `?`, unchanged, or is empty.
- Apache decodes `%U`, so a split path has each `%` and two hex digits turned into its byte, once. A
  joined path has each byte encoded, apart from ASCII letters, digits and `/-._~!$&'()*+,;=:@`.
  **The client may have spelled it otherwise,** as with `/%7eann` for `/~ann`, or `%2F` for a slash.
- Numbers may be of any length, and are rounded down. A `%t` that's worked out is in the zone `+0000`
  until `--zone` moves it, and a second of 60 counts as the next minute's first. `end:` times do the
  same among themselves.

`history.txt` lists each stretch's fields as `worked out: %h %t %r`, and counts the values that came
out missing as `could not be worked out: 3`. The summary has the totals.

### Writing every time in one zone
With `--zone +0000`, `[10/Oct/2020:18:55:36 -0700]` is written as `[11/Oct/2020:01:55:36 +0000]`. ZONE
is `+` or `-`, two digits of hours up to 23 and two of minutes up to 59, and can't be `-0000`.
- Logged, worked-out and `end:` times all move, even if the output's format has no `%z`. The seconds
  stay, even if they're 60. A missing time stays missing, and numbers such as `%{sec}t` don't change.
- **A time that was logged without a zone, or with `-0000`, isn't moved,** since nothing says which
  instant it was. Nor is one that would leave the years 0000 to 9999. If the output's format has no
  `%z`, these look just like the moved ones.
- The summary counts the times in `uniform.log` whose zone changed, and then any that were left behind,
  as in `1 time moved, 3 could not be moved`. A missing time, or one that's already in ZONE, is neither.
- Only the summary changes in `history.txt`, whose times are always the logged ones.

## Limits
- **A raw space in an unquoted text before a user's name can shift the fields between them.** In
  `%{X-Forwarded-For}i %h %u %t`, a visitor who sends `x 198.51.100.6` as the header, and a name, gets
  the client `198.51.100.6`. The same bytes could be a name of two words, so that name is only counted
  as doubtful. **Quote such fields** in the server's layout, as in `\"%{X-Forwarded-For}i\"`.
- **So can one before another unquoted text that may have spaces,** such as a list, or one that `|`
  ends. In `%U %f|%b`, the line `/a b /www/c|7` gets the path `/a` and the file `b /www/c`. There's no
  warning for that, nor in `%f %{X-Forwarded-For}i` or `%{Cookie}i %l %u|%t`.
- **A name's spaces don't outweigh how the other values look.** Five lines in a row that begin
  `hidden - John Smith [`, logged as `%{X-Forwarded-For}i %l %u %t`, are read as `%v %h %l %u %t` if
  that's declared.
- **A `[` that begins a time's own format** only ends a name of several words if a blank or the line's
  end follows that time. So it does in `%u %{[%F %T]}t %b`, but not in `%u %{[%F %T]}t|%b`. The same
  goes for a time with a status condition, such as `%!200t`. Either is a bare `-` when it's missing, and
  then a name of several words before it doesn't fit.
- **An unquoted list that ends in a comma takes the next field.** In `%{X-Forwarded-For}i %h %l %u %t`,
  `1.1.1.1, 192.0.2.1 - John Smith [` gets the client `-` and the user `Smith`. A list whose own
  separator is `, `, as in `%{X-Forwarded-For}i, %h %u %t`, ends at its first entry.
- **A torn line that fits a shorter layout is translated,** and is a stretch of its own. A combined
  line that's cut off at `200 51` is read as common, with 51 bytes for 512.
- **A cut last line isn't reported.** In `%h %>s %b`, a last line of `b 200 2326` that's cut off at
  `b 200 23` is read with 23 bytes.
- **A raw separator such as `|` ends its field,** since Apache doesn't escape it. The line is rejected,
  or is read in a layout that has one more field, with no mark.
- **A time in several placeholders is refused,** as in `%{%d/%b/%Y %T}t %{%z}t`. So is `%{end}t`.
- **`%U%200q` reads an unmet condition's `-` into the path,** so `/x` is read as `/x-`.
- **An empty header outside quotes is rejected** where a space would end it, unless it's `""`.
- **A time that can't be moved stays as it is.** There's no option to name the zone that it's in.
- **A `Z` in the output's format is only text.** With `--zone +0200 --to '%{%FT%TZ}t'`, the instant
  `01:55:36` UTC is written as `03:55:36Z`.
- **An overwrite that keeps the log's size and modification time goes unnoticed.** If that happens
  during a run, the result can mix the old lines with the new.
- **No field is worked out from another, except by `--derive`'s rules.** Even then, `%O` gives no `%b`,
  `%<s` gives no `%s`, and a coarser unit gives no finer one. A `-` in `%b` stays `-` in `%B`.

## Where the proofs stop
The proofs begin with a compiled layout and a single line, and say nothing of a run that panics.
- **Reading** is proved for a line whose numbers and times are valid, and in which any byte that would
  end a text is escaped, apart from the raw spaces and IPv6 colons above. It drops a byte-order mark, a
  carriage return and the `""` of an empty value. These cases aren't covered:
  - A separator inside a value, such as `|`, `:`, or a `?` in the path of `%U%q`, since Apache doesn't
    escape those.
  - A list that ends in a raw comma, a name of several words whose `[` belongs to a time that's
    missing, and a `-` for the query in `%U%q`.
  - A line with `""` for an empty user between tabs or inside quotes, if the same bytes could also be
    a line with other values. It's proved to fit, and only tested to be unambiguous if Apache wrote it.
- **A kept value** is the same number, or a text that unescapes to the same bytes. A time that isn't
  moved has the same date and clock, and the same zone if both formats have `%z`. A missing field is
  written as `-`, or as nothing for the query in `%U%q`.
- **Times** are proved to move, with the same seconds, just when the rules above say so, and to leave
  every other field alone. Which zones are accepted, the count of moved times, the totals and that the
  history is otherwise the same are only tested.
- **A worked-out** time is the same instant and a number is the exact quotient, both rounded down. A
  joined request splits back into the same four values. Requests and times come out missing only where
  the rules say so. Picking the field, its source and its unit, the bytes that a joined path leaves
  unencoded, and the counts of values are only tested.
- **A best choice** gives each line a layout that it fits, and no other costs fewer points, or as many
  with fewer changes. Which fits cost points, which of two equally good histories is chosen, and that
  the guesses are exactly the toss-ups are only tested. The last two are compared with a model that
  tries every history, for three layouts and a few runs of up to 101 lines each.
- **The warnings'** proofs name the right stretch of an unforced change, and all the other layouts of an
  uncertain one. Gathering the stretches, ordering the names and counting the marks are only tested.

These are only tested too:
- That a layout's literal text, its fields and what ends each are as its author meant, and just which
  other lines fit it. Drawn layouts and lines are compared with a model that tries every way to cut one.
- What each escape and each month's name stands for.
- That both passes get each line once and in order, that what they make is saved, that a written line
  doesn't begin with a byte-order mark, and that a reject's reason has no tab or line break.
- That a raw space before `%u %t` gives the true values, a reject or a doubtful name, within Limits.
- That the folder is whole or absent after a kill, a power cut or a disk failure, that two runs don't
  mix their results, and that a log which changes during a run gives no mixed result, within Limits.

Each run checks that the log's size and modification time didn't change while it was read, and that it
uses no files but the three that are named and temporary ones.
