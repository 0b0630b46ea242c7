# Reviews

## 2027-01-06: an independent review
Read the code, its claims and its guards against SPEC.md. Ran the built program on about 40 odd
layouts and logs, including NOTES.md's open questions. Also tried links, slow and named pipes, a
rotation, a kill, failing writes, two million lines, a line of 300 MB, 30 layouts that all fit, and
three minutes of generated tests. No line was lost, and nothing panicked. There was no Apache to
run, so what's said here of its logs is from the reviewer's knowledge of it.

Four bugs were found and fixed, all in code that's only tested. The commits have the details.
1. With both `"%r"` and `"%m %U %H"` declared, every ordinary line was read in the second.
2. Ordinary values, such as a referer of `android-app://…` or a proxy's `unknown`, counted against
   their own field, so five in a row were read in another layout.
3. `%<r`, `%<U`, `%<D` and `%<T` weren't matched with `%r`, `%U`, `%D` and `%T`.
4. A `\"` or `\\` in a time's format kept its backslash, so all that layout's lines were rejected.

The owner has since answered its questions. What stays as it was is under Limits in README.md.

## 2027-01-07: a review after `--derive` and `--zone`
Read the code and its claims against SPEC.md and the tickets. Compared the built program with new
models in Python: 6,000 pairs of layouts with known values, for `--derive`, `--zone` and their counts,
and 11,000 logs in up to six layouts, for the history, its guesses and its unforced changes. Gave it
37,000 odd sets of layouts, and read back what it wrote. Also tried bad zones, signals, two runs at
once, links, a log that's rotated or added to, a line of 2.5 GB, and 300 layouts that all fit. No line
was lost, nothing panicked, and the models agreed. There was no Apache to run.

The bug has since been fixed, and the owner has answered the questions. The first two got warnings,
and what stays as it was is under Limits in README.md.

### One small bug
**A layout with a control character can be written, but can't be declared.** Below, `^A` is the byte
0x01, which Hive's tables have between their fields. 0x0b and 0x1f are refused too.
- Input: `LogFormat "%h^A%>s" hive` in LAYOUTS, and the line `a^A200` in LOG.
- Right: the line is translated. NOTES.md doesn't list this among the layouts that are refused, and
  `--to '%h^A%>s'` is accepted, so by rule 7 what it writes has to read back.
- Seen: exit 2, with `line 1: expected LogFormat "LAYOUT" NAME`, though the line has that form.

### For the owner to decide
Each follows README.md and NOTES.md, was seen in the program as it is, and exits with 0.
1. **Should there be a warning when a whole stretch also fits another layout?** A stricter layout wins
   even for one line, if it adds no change. That's neither a guess nor an unforced change, so the
   summary is clean. The sign in history.txt is `lines that also fit another layout`.
   - Declare `%h %t "%m %U%q %H"` and then `%h %t "%r"`, and give it a log that's all in the second.
     Every request comes out as `"-"`. With `--derive` it looks right, but `GET /a%20b HTTP/1.1`
     becomes `GET /a%2520b HTTP/1.1`, which is another URL.
   - Declare common, and the same with `%h:%{remote}p`. A common log whose only client is
     `2001:db8::7:1234` gets the client `2001:db8::7`. So do 51 such lines at the end of a longer
     log, though that change is marked as unforced.
2. **Should `--zone` count the times that it couldn't move?** This goes with NOTES.md's first question.
   `2020-10-11T01:55:36Z`, logged as `%{%FT%TZ}t`, stays on the 11th under `--zone -0700`, while
   the same instant from a `%t` is on the 10th. If the output has no `%z`, nothing tells them apart,
   so a daily report is still wrong.
3. **Should `--zone` be refused if the output's format has a zone as its own text?** With
   `--zone +0200 --to '%h %{%FT%TZ}t'`, the instant `01:55:36` UTC is written as `03:55:36Z`. The
   history only says `zone left out of the output`, as it does without the option.
4. **Should a line that only fits by a raw separator be marked?** Apache doesn't escape `|`. With
   `%h|%{Referer}i|%{User-Agent}i` declared, and the same with a cookie before the agent, the referer
   `http://x/?a|b` is cut to `http://x/?a`. The history has two changes, and neither is unforced.
   Any client can send such a referer.

## 2027-01-07: a second look, where the last review didn't
Read the code, and ran the built program on what the review above doesn't list:
- 870 pairs of layouts that differ in one field, including headers that the program doesn't know.
- 3,000 layouts whose lines have raw spaces in any field, as Apache would write them. Every shift that
  turned up was bug 1.
- About 35 odd ways to name the files and options, such as closed streams, names that aren't UTF-8,
  a bad `TMPDIR`, and a log inside `.partial-tree-of-OUT`.
- Two million changes of layout (5 s), ten million rejects (2 s), 200 MB of NULs, and 4 GB of output.

No line was lost, and nothing panicked. The control character's bug above is still there. There was no
Apache to run. Below, `[T]` stands for `[10/Oct/2020:18:55:36 -0700]`.

The owner has since settled all of this. The first two bugs got warnings, and the third and the control
character's are fixed. What stays as it was is under Limits in README.md.

### Three bugs, worst first
1. **A raw space in a field before `%u %t` shifts the fields after it.**
   - Input: `LogFormat "%{X-Forwarded-For}i %h %u %t %>s" x` alone, and the line
     `x 198.51.100.6 192.0.2.1 ann [T] 401`. The client is `192.0.2.1`, and sent `x 198.51.100.6`.
   - Right: a reject. README.md says that any other raw space ends its field, and "such a line is
     rejected, unless it fits another layout". SPEC.md says that spaces never shift a field.
   - Seen: exit 0 and no mark, with the client `198.51.100.6` and the user `192.0.2.1\x20ann`. So a
     visitor who sends a name can choose the address that's reported. Ordinary lines shift too: in
     `%h %{Cookie}i %u %t %>s`, the line `192.0.2.1 a=b; sid=7 ann [T] 200` gets the user `sid=7\x20ann`.
   - The line is rejected if its user is `-`, or if a `-` for `%l` comes between. The same bytes could
     be a name of two words, so the owner's rules for names and for other spaces conflict here, and
     the owner may have to choose. Neither Limits nor rule 2 names this case.
2. **A toss-up with a header that the program doesn't know is passed off as certain.**
   - Input: common, and then the same with `%{CF-Connecting-IP}i` for `%h`, as a site behind a CDN
     logs it. The log is any number of `203.0.113.9 - - [T] "GET / HTTP/1.1" 200 512`.
   - Right: a listed guess, by rule 5, with the tie going to the layout that's declared first. The
     layouts are equally strict, and an address is just as typical of that header. That's what
     happens with `%{X-Real-IP}i` in its place.
   - Seen: every line is read as common, even if that's declared second, so every client is written
     as `-`. It exits with 0, and says `20,000 lines translated, 0 rejected, 0 changes of layout`. The
     history has no guess, only `lines that also fit another layout`.
   - Likewise `%{True-Client-IP}i` loses to `%h`, and `%f` to `%U`. A made-up `%{upstream}n` loses to
     `%{X-Forwarded-For}i`, so a backend's address is written as the visitor's. The harm is that of the
     last review's first question, but here no layout is stricter.
3. **A `%t` that's a bare `-` is rejected.** This one is small.
   - Input: `LogFormat "%h %!200t %>s" x`, and the line `a - 200`.
   - Right: it's translated, with a missing time. NOTES.md allows status conditions, and says that any
     field may be `-`, which is what Apache logs when a condition isn't met.
   - Seen: exit 1, with `x expects ' [' at byte 2`. Only `a [-] 200` is read.

### For the owner to decide
1. **Should a last line with no line feed be reported?** Apache ends every line, so that one was
   probably cut, as it can be in a copy of a live log. In `%h %>s %b`, `b 200 2326` cut to `b 200 23` is
   translated with 23 bytes. Unlike the torn line under Limits, it leaves no trace in the history.
2. **Should a time in several placeholders be read?** `%{%d/%b/%Y %T}t.%{msec_frac}t %{%z}t`, the usual
   way to log milliseconds with a zone, is refused for its `%{%z}t`. So is `%{end}t`.
3. **Should `%U%200q` be refused?** If the condition isn't met, the query is `-`, and the path `/x` is
   read as `/x-`, with exit 0. README.md only says that this case isn't proved.
4. **Are the size and the modification time enough to tell that the log changed?** A log that was
   overwritten in place during a run, with both kept, gave 529,408 old lines and then the new ones,
   with exit 0. When the time wasn't put back, the run failed, as it should.
