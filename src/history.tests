import ./layouts

fn entry_of(line_number: Int, layout: Size, fits: [Fit]) -> Entry {
  Entry { line_number, layout, time: none, fits, counts: Counts { translated: 1 } }
}

fn change_between(first: Str, second: Str) -> Text {
  declared = [layouts.compile("first", first), layouts.compile("second", second)]
  var history = History(declared.map(layout => Translation(layout, declared[1])))
  var totals = Counts {}, out = ""
  history.add(entry_of(1, layout: 0, fits: [:usual, :no]), edit totals, edit out)
  history.add(entry_of(2, layout: 1, fits: [:no, :usual]), edit totals, edit out)
  out.clear()
  history.end_stretch(edit totals, edit out)
  out
}

test "a change says when the fields that stayed are in a new order" {
  expect change_between("%h %u %b", "%b %h")
    == "line 2: second\n  changed from: first\n  fields removed: %u\n  fields reordered\n"
      + "  lines translated: 1\n\n"
  expect not change_between("%h %u %b", "%v %h %b").contains("reordered")
}
