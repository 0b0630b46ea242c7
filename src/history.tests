import ./layouts

fn change_between(first: Str, second: Str) -> Text {
  declared = [layouts.compile("first", first), layouts.compile("second", second)]
  var history = History(declared, declared[1]), totals = Counts {}, out = ""
  entry = Entry {
    line_number: 1,
    layout: 0,
    time: none,
    fits: [:usual, :no],
    counts: Counts { translated: 1 },
  }

  history.add(entry, edit totals, edit out)
  history.add(
    Entry { ..entry, line_number: 2, layout: 1, fits: [:no, :usual] },
    edit totals,
    edit out,
  )
  out.clear()
  history.end_stretch(edit totals, edit out)
  out
}

test "a change says when the fields that stayed are in a new order" {
  expect change_between("%h %u %b", "%b %h")
    == "line 2: second\n  changed from: first\n  fields removed: %u\n  fields reordered\n"
      + "  lines translated: 1\n\n"
  expect not change_between("%h %u %b", "%v %h %b").contains("reordered")
}
