# Notes

## Rules that must always hold
1. Every line of my log lands in the output or in the rejects, exactly once, and in order. It's only
   read in a layout that it fits, and is only rejected if it fits none.
2. Quotes and spaces inside an escaped field never shift the fields after it. Within README.md's
   limits, nor do the raw spaces of a user's name, an X-Forwarded-For list or a path before `%H"`, or
   the colons of an IPv6 address before a port.
3. Whatever the program writes, it reads back in that layout with the same values.
4. A field that the old layout lacked is written as missing, unless `--derive` works it out, and
   every other keeps its value. A time that `--zone` moves stays the same instant.
5. A worked-out value agrees with its own line: a time is the same instant, rounded down, and a
   joined request splits back into the same four values.
6. Within README.md's limits, the history has no change that the lines don't call for. It never
   passes off a toss-up as certain.
7. Every unforced change, uncertain stretch and doubtful name is marked and counted, every time that
   `--zone` leaves behind is counted, and no other is.
8. Neither `--derive`, `--zone` nor a warning changes a reject, a choice of layout or the exit code.
   `--derive` changes no logged value, `--zone` changes only times, and a warning changes no line.
9. My own files are never changed, and I get the whole result or none of it.

## Other rules
Layouts
- The layouts file may have blank lines and `#` comments. Their order needn't be that of the log.
- A layout may have any control character but a line feed or a carriage return, in the file or in
  `--to`. It stands there as itself, since `\t` is the only escape for one.
- A layout is refused if it has a field twice, or if nothing shows where a field ends, as in `%h%u`.
  `%U%q` is allowed. For a value that has no placeholder, make up a name, as in `%{upstream}n`.
- It's also refused if its lines wouldn't read back: if it has a byte-order mark, or if a missing
  time and the byte after it could begin a real time, as in `%{- %F %T}t %h`.
- `%s` and `%>s` are one field, and so are `%b` and `%B`, and `%D` and `%{us}T`. Header names ignore
  case, and status conditions such as `%!200` are ignored, except on a time in the default format.
- Such a time, as in `%!200t` or `%404{end:}t`, is read and written just as
  `%{[%d/%b/%Y:%H:%M:%S %z]}t` is, so `[-]` doesn't fit it. A plain `%t` that's missing is `[-]`. A `!`
  with no status isn't a condition.
- `<` and `>` make no difference to `%r`, `%D` and `%T`. `%U` is `%<U`, and `%>U` is another field.
  For the rest it's `<` that makes another field, apart from `%t`.
- `%{sec}t` and its kin are just numbers, and an `end:` time is another field than `%t`.
- A time format has a whole date and time of day, from `%Y %m %b %d %F %H %M %S %T %z`.
- Between braces, `\"` is a quote and `\\` a backslash, but `\t` isn't a tab, just as in Apache.
- A layout string that's given to `--to` is only written, and no line is read in it.

Reading
- A text field ends at the first unescaped quote, control character, or byte that begins the literal
  after it. A tab only ends it where a space would, or if that literal begins with one.
- The last field of a line ends at the first of tab, space, `|`, `;` and `,` that's in the literal
  before it, or else at a space.
- README.md's rules for the raw spaces of `%u` and `%U` hold with `<` or `>` too, and its rule for
  doubtful names holds for a `%l` in any form.
- A doubtful name is counted even if the output leaves it out.
- The port after an IPv6 address is a `%p` in any form, and not digits in the layout's own text. An
  address with an interface, as in `fe80::1%eth0`, isn't read past its colons.
- An empty user may be `""` anywhere. If a line also fits with those quotes as something else, as it
  can where more quotes follow the user, it's read that way, so that what's written reads back.
- A host, a method and the like have no blanks. A number is digits, a status is three, and a time
  has to exist. Any field may be `-`, which is missing.
- A carriage return is only dropped from a line's end, and a byte-order mark from its start.
- A blank line is a reject, unless a layout is just `%q`. The last line needs no line feed.
- A log that shrinks while it's being read may be reported as busy, and not as changed.

Choosing a layout
- The history with the fewest points wins, and then the one with the fewest changes. A change costs
  50. A line costs 25 if its values look more typical in another layout that it fits, or else 1 if
  it fits a stricter one, which has more literal text or numbers. A raw space in a name, a list or a
  path counts as literal text.
- A value that's unusual but belongs in its field counts neither for it nor against it, such as
  `unknown` or `192.0.2.1:4711` from a proxy, or a referer of `android-app://…` or `/a`.
- A list with raw spaces looks typical if any entry is an address, and never looks wrong. An address
  field that ends at a comma and a space looks wrong.
- A request looks no less typical in `%r` than in `%m %U%q %H`, though that's stricter, even if
  its path has spaces. A `%U` with a `?` in it doesn't look typical, so a query speaks for a layout
  that logs it.
- In a toss-up, the change is put as late as it can be, and the layout that's declared first wins.
  That's settled from the last stretch back to the first, and for each one its layout comes first.

Writing
- Text is escaped as Apache does it, so `\x22` becomes `\"` and bytes outside ASCII become `\xhh`. So
  does a byte that would end the field, such as a space outside quotes. The backslash of an unknown
  escape is kept as a part of the value.
- A comma that ends an X-Forwarded-For list is written as `\x2c` if a space would end the list,
  unless the line ends there.
- A value that's just an escaped dash, `\x2d`, is written as `-`, and so can't be told from a
  missing one, just as in Apache's own logs. As a source for `--derive`, it's missing too.
- An empty value that a space would end is written as `""` outside quotes, apart from a query.
- A zone that wasn't logged in the time itself is written as `-0000`. If the output's format has no
  `%z`, the zone is dropped, and the stretch's entry in the history ends with `zone left out of the
  output`. That goes by the layouts, even if every time there is missing.
- A run that's killed leaves `.partial-tree-of-OUT` beside OUT, until the next run removes it.

Working out fields
- Only the fields that the rules name take part, however they're spelled. `%<m`, `%<q`, `%<H`, `%>U`,
  `%{c}a`, `%{c}h` and `%{msec_frac}t` are other fields, which give nothing and aren't worked out.
- A zone is hours and minutes, whatever its digits, so `+0090` is an hour and a half ahead.
- A query that can't be worked out is counted as that, even where it's written as nothing.

Moving times
- Only `%z` logs a zone. A `Z` or a `+0000` in a format's own text doesn't, so that time isn't moved.
- A time counts as moved if its zone is spelled differently afterward, so one in `+0090` is moved to
  `+0130`, though its clock stays.
- A time is worked out in `+0000` and then moved. So one that's after the year 9999 there is missing,
  even if it's still 9999 in the zone that's asked for.
