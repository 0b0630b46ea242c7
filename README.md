# relayout

Rewrites a web access log whose layout changed over the years in one layout, and says where it
changed.

    stet build
    tmp/main demo/layouts.conf demo/access.log tmp/result

The command is `relayout LAYOUTS LOG OUT [--to LAYOUT]`.

- **LAYOUTS** has a `LogFormat "…" name` line, as in Apache's configuration, for each layout that
  the log may be in. See [demo/layouts.conf](demo/layouts.conf).
- **LOG** is a file, a pipe, or `-` for standard input.
- **OUT** is a folder that doesn't exist yet. It appears whole or not at all, with three files:
  - `uniform.log` has the translated lines. A field that a line's layout lacked is `-`.
  - `rejects.log` has each line that fits no layout: its number, a tab, what the nearest layout
    expected, a tab, and the line itself. `cut -f3-` gives the lines back.
  - `history.txt` has each stretch of lines, with its layout, its times and what changed.
- **`--to`** is a layout's name or a layout string. The default is the last layout in LAYOUTS.

For example:

    cat demo/access.log | tmp/main demo/layouts.conf - tmp/brief --to '%{%F %T}t %>s "%r"'

It exits with 0 if every line was translated, 1 if some were rejected (as one in the demo is), and 2
if it failed. It translates about 45 MB a second, in a few MB of memory for a typical log.

## Raw spaces
Apache doesn't escape spaces. Where a space would end a field, it's only read as a part of it here:
- A `%u` that's followed by a space and `[` runs to the first such space. It may be several words,
  with single spaces between them, if none is a lone `-`.
- In an `%{X-Forwarded-For}i`, a space straight after a comma is a part of the value.

Any other raw space ends the field, as in an unquoted `%{User-Agent}i`. Such a line is rejected,
unless it fits another layout, and then it's read in that one. In the output, a space that would end
its field is written as `\x20`, as in `John\x20Smith`.

A line with such a name or list may also fit a layout that has more fields. It's then settled like
any other line, so it can be a guess, or be misread if its other values look wrong for their fields.

## How a line's layout is chosen
A line is only read in a layout that it fits from end to end. If it fits several, its neighbors
decide, on either side and however far away: the program picks the history with the fewest changes.
The values count too, so it notices two fields that swapped places once a few lines look wrong, as
when the referers stop being URLs. If two histories are equally good, the lines that they disagree
about are listed as guesses in `history.txt`. [NOTES.md](NOTES.md) has the details.

## What's proved, and what's tested
Proved, for every input:
- An escaped field ends just where its writer ended it, whatever quotes and spaces it holds and
  whatever follows it, unless it's a name or a list that may have raw spaces. Any value that the
  program escapes is such a field, has no line feed in it, and unescapes to the same bytes.
- A name, in one escaped field or in several words, ends at the space and `[` that follow it. A list
  ends where its writer ended it, unless it ends in a raw comma. Writing that comma as `\x2c` is
  enough for any list to read back.
- A field that the old layout lacked is written as `-`, or as nothing for the query in `%U%q`. If
  it had the field and the value wasn't empty or `-`, a number is written unchanged, and a text is
  written with the same value, escaped for its new place.
- A line that fits no layout is added to the rejects byte for byte, and adds nothing to the output.
  Any other is added to the output and adds nothing to the rejects, unless the run fails.

Only tested:
- Compiling layouts, which placeholders are the same field, splitting a whole line into its fields
  and joining it again, empty and `-` values, and times.
- Which fields are such names and lists, where that comma is escaped, what happens to words that
  don't make a name, how raw spaces count in choosing a layout, and that a whole line reads back.
- That each line of the file is handled once, in order, and becomes just one line.
- That the history is the best one, and that its guesses are exactly the toss-ups. Both are compared
  with a model that tries every history of a short log.
- That the folder is whole or absent after a kill, a power cut or a disk failure, and that two runs
  don't mix their results.

Checked as it runs: that the log didn't change between its two readings, and that no file is used
but the three that are named and temporary ones.
