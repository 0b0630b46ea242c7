# Notes

## Open questions about the spec
- **Which notation are the layout strings in?** The spec doesn't say. They're Apache's
  `LogFormat` strings. Another server's layout can be described in the same notation.
- **Is a field "lacked" if it could be worked out from others?** It's taken to be. `%r` isn't
  split into `%m %U%q %H` or joined from them, and `%D` isn't rounded to `%T`. Only the time is
  converted, from one format to another.
- **What if the neighbors can't settle a line?** It's translated anyway, and the history lists it
  as a guess. It isn't rejected.

## Rules that must always hold
1. Every line of my log lands in the output or in the rejects, exactly once, and in order.
2. Quotes and spaces inside an escaped field never shift the fields after it, either as the line
   is read or as it's written.
3. A field that the old layout lacked is written as missing, and every other keeps its value.
4. A line is only read in a layout that it fits, and is only rejected if it fits none.
5. The history has no change that the lines don't call for, and never passes off a toss-up as
   certain.
6. My own files are never changed, and I get the whole result or none of it.
