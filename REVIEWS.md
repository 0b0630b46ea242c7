# Reviews

## 2027-01-06: an independent review
Read the code, its claims and its guards against SPEC.md. Ran the built program on about 40 odd
layouts and logs, including NOTES.md's open questions. Also tried links, slow and named pipes, a
rotation, a kill, failing writes, two million lines, a line of 300 MB, 30 layouts that all fit, and
three minutes of generated tests. No line was lost, and nothing panicked. There was no Apache to
run, so what's said here of its logs is from the reviewer's knowledge of it.

Four bugs were found and fixed, all in code that's only tested. The commits have the details.
1. With both `"%r"` and `"%m %U %H"` declared, every ordinary line was read in the second.
2. Ordinary values, such as a referer of `android-app://…` or a proxy's `unknown`, counted against
   their own field, so five in a row were read in another layout.
3. `%<r`, `%<U`, `%<D` and `%<T` weren't matched with `%r`, `%U`, `%D` and `%T`.
4. A `\"` or `\\` in a time's format kept its backslash, so all that layout's lines were rejected.

The owner has since answered its questions. What stays as it was is under Limits in README.md.
