import ./layouts

fn change_between(first: Str, second: Str) -> Text {
  declared = [layouts.compile("first", first), layouts.compile("second", second)]
  var history = History(declared, declared[1]), out = ""
  history.add(Entry { line_number: 1, layout: 0, time: none, fits: [:usual, :no] }, edit out)
  history.add(Entry { line_number: 2, layout: 1, time: none, fits: [:no, :usual] }, edit out)
  out.clear()
  history.end_stretch(edit out)
  out
}

test "a change says when the fields that stayed are in a new order" {
  expect change_between("%h %u %b", "%b %h")
    == "line 2: second\n  changed from: first\n  fields removed: %u\n  fields reordered\n"
      + "  lines translated: 1\n\n"
  expect not change_between("%h %u %b", "%v %h %b").contains("reordered")
}
