# Reviews

## 2027-01-06: an independent review
Read the code, its claims and its guards against SPEC.md. Ran the built program on about 40 odd
layouts and logs, including NOTES.md's open questions. Also tried links, slow and named pipes, a
rotation, a kill, failing writes, two million lines, a line of 300 MB, 30 layouts that all fit, and
three minutes of generated tests. No line was lost, and nothing panicked. There was no Apache to
run, so what's said here of its logs is from the reviewer's knowledge of it.

Four bugs were found and fixed, all in code that's only tested. The commits have the details.
1. With both `"%r"` and `"%m %U %H"` declared, every ordinary line was read in the second.
2. Ordinary values, such as a referer of `android-app://…` or a proxy's `unknown`, counted against
   their own field, so five in a row were read in another layout.
3. `%<r`, `%<U`, `%<D` and `%<T` weren't matched with `%r`, `%U`, `%D` and `%T`.
4. A `\"` or `\\` in a time's format kept its backslash, so all that layout's lines were rejected.

### For the owner to decide
Each was seen in the program as it is now. In the first four, the run exits with 0 and lists no guess.

1. **Should a change that no line forces be listed as a guess?** Each of these fits its neighbors'
   layout, but is read in the other, which moves or drops a value. Listing them would warn you, and
   would also list each real swap of two fields. Ignoring them would miss those swaps.

   | Logged as | Also declared | Lines in a row |
   |-|-|-|
   | `"%{Host}i"` | `"%{X-Forwarded-For}i"` | 5 that ask for the server by its address |
   | combined | the same, with its last two fields swapped | 5 with no referer and a URL for an agent |
   | `%{X-Forwarded-For}i %l %u %t` | `%v %h %l %u %t` | 5 of `hidden - John Smith [` |
   | `"%m %U %H"` | `"%r"` | 5 whose path has a `?` that was sent as `%3F` |
   | `%{Host}i` | `%v:%p` | 101 of `a.example:8080` |
   | `"%r"` | `"%m %U%q %H"` | 101 ordinary requests, which are then written as `"-"` in `%r` |

   The last would do no harm if `%r` were joined from its parts, which you've ruled out for now.
2. **Should one line alone be able to make a stretch?** A combined line that's torn at `200 51` is
   translated as common, with 51 bytes for 512. Rejecting it would also reject a real stretch of one.
3. **What about an unquoted list that ends in a comma?** In `%{X-Forwarded-For}i %h %l %u %t`, the line
   `1.1.1.1, 192.0.2.1 - John Smith [` gets the client `-` and the user `Smith`. And a list whose own
   separator is `, `, as in `%{X-Forwarded-For}i, %h %u %t`, ends at its first entry, so the rest
   shift. Both follow your rule for spaces. The alternative is to reject such lines and layouts.
4. **Should a dropped zone be reported, or the clock moved?** `--to '%{%FT%TZ}t'` writes
   `13:55:36 -0700` as `13:55:36Z`, without a word.
5. **Should these be converted?** `%{sec}t` to `%t`, and `%<s` to `%s`, are written as missing, and the
   history says so. A `-` in `%b` means no bytes, but stays `-` in `%B`, where Apache logs 0.
6. **Should these lines of Apache's be read?** They're rejected, so nothing is lost:
   - an empty user, `""`, between tabs or inside quotes, and an empty header outside quotes
   - an IPv6 address in `%a:%{remote}p`
   - a path with a space in `"%m %U%q %H"`
   - a name with a space in `%u %{[%F %T]}t|%b`, which is one of NOTES.md's questions
