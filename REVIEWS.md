# Reviews

## 2027-01-06: an independent review
Read the code, its claims and its guards against SPEC.md. Ran the built program on about 40 odd
layouts and logs, including NOTES.md's open questions. Also tried links, slow and named pipes, a
rotation, a kill, failing writes, two million lines, a line of 300 MB, 30 layouts that all fit, and
three minutes of generated tests. No line was lost, and nothing panicked. There was no Apache to
run, so what's said here of its logs is from the reviewer's knowledge of it.

Four bugs were found and fixed, all in code that's only tested. The commits have the details.
1. With both `"%r"` and `"%m %U %H"` declared, every ordinary line was read in the second.
2. Ordinary values, such as a referer of `android-app://…` or a proxy's `unknown`, counted against
   their own field, so five in a row were read in another layout.
3. `%<r`, `%<U`, `%<D` and `%<T` weren't matched with `%r`, `%U`, `%D` and `%T`.
4. A `\"` or `\\` in a time's format kept its backslash, so all that layout's lines were rejected.

The owner has since answered its questions. What stays as it was is under Limits in README.md.

## 2027-01-07: a review after `--derive` and `--zone`
Read the code and its claims against SPEC.md and the tickets. Compared the built program with new
models in Python: 6,000 pairs of layouts with known values, for `--derive`, `--zone` and their counts,
and 11,000 logs in up to six layouts, for the history, its guesses and its unforced changes. Gave it
37,000 odd sets of layouts, and read back what it wrote. Also tried bad zones, signals, two runs at
once, links, a log that's rotated or added to, a line of 2.5 GB, and 300 layouts that all fit. No line
was lost, nothing panicked, and the models agreed. There was no Apache to run.

### One small bug
**A layout with a control character can be written, but can't be declared.** Below, `^A` is the byte
0x01, which Hive's tables have between their fields. 0x0b and 0x1f are refused too.
- Input: `LogFormat "%h^A%>s" hive` in LAYOUTS, and the line `a^A200` in LOG.
- Right: the line is translated. NOTES.md doesn't list this among the layouts that are refused, and
  `--to '%h^A%>s'` is accepted, so by rule 7 what it writes has to read back.
- Seen: exit 2, with `line 1: expected LogFormat "LAYOUT" NAME`, though the line has that form.

### For the owner to decide
Each follows README.md and NOTES.md, was seen in the program as it is, and exits with 0.
1. **Should there be a warning when a whole stretch also fits another layout?** A stricter layout wins
   even for one line, if it adds no change. That's neither a guess nor an unforced change, so the
   summary is clean. The sign in history.txt is `lines that also fit another layout`.
   - Declare `%h %t "%m %U%q %H"` and then `%h %t "%r"`, and give it a log that's all in the second.
     Every request comes out as `"-"`. With `--derive` it looks right, but `GET /a%20b HTTP/1.1`
     becomes `GET /a%2520b HTTP/1.1`, which is another URL.
   - Declare common, and the same with `%h:%{remote}p`. A common log whose only client is
     `2001:db8::7:1234` gets the client `2001:db8::7`. So do 51 such lines at the end of a longer
     log, though that change is marked as unforced.
2. **Should `--zone` count the times that it couldn't move?** This goes with NOTES.md's first question.
   `2020-10-11T01:55:36Z`, logged as `%{%FT%TZ}t`, stays on the 11th under `--zone -0700`, while
   the same instant from a `%t` is on the 10th. If the output has no `%z`, nothing tells them apart,
   so a daily report is still wrong.
3. **Should `--zone` be refused if the output's format has a zone as its own text?** With
   `--zone +0200 --to '%h %{%FT%TZ}t'`, the instant `01:55:36` UTC is written as `03:55:36Z`. The
   history only says `zone left out of the output`, as it does without the option.
4. **Should a line that only fits by a raw separator be marked?** Apache doesn't escape `|`. With
   `%h|%{Referer}i|%{User-Agent}i` declared, and the same with a cookie before the agent, the referer
   `http://x/?a|b` is cut to `http://x/?a`. The history has two changes, and neither is unforced.
   Any client can send such a referer.
