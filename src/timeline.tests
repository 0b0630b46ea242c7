import ./brute_force {
  DrawnRuns, SmallLog, best_histories, close_calls, lines_of, preferred_history, readable_lines,
  runs_from, single_lines, sketch,
}
import ./scores { Fit }

fn search(log: [[Fit; 3]]) -> Search {
  var search = Search(3)
  for index, fits in log { search.add(index + 1, fits) }
  search
}

fn settle(log: [[Fit; 3]]) -> List<Int> {
  eras = search(log).eras()
  readable_lines(log).map(number => Int(layout_at(eras, number)))
}

fn settled(text: Str) -> Text {
  settle(sketch(text)).map(layout => "abc"[layout..layout + 1]).join("")
}

test "a line that fits several layouts takes its neighbors'" {
  expect settled("b ab b") == "bbb"
  expect settled("ab abc b") == "bbb"
  expect settled("c bc ac") == "ccc"
  expect settled("ab bc") == "bb"
}

test "a line that fits nothing doesn't part its neighbors" { expect settled("b . . ab") == "bb" }

test "a layout stays in force until a line tells against it" {
  expect settled("a ab ab b") == "aaab"
  expect settled("b ab ab a") == "bbba"
}

test "when nothing tells layouts apart, the first that was declared wins" {
  expect settled("bc bc") == "bb"
}

test "a layout may come back, even for one line" { expect settled("a b a") == "aba" }

test "a few odd lines aren't a change, but many are" {
  expect settled("a Ab Ab") == "aaa"
  expect settled("a Ab Ab Ab") == "abbb"
  expect settled("a Ab Ab Ab Ab a") == "aaaaaa"
  expect settled("a Ab Ab Ab Ab Ab a") == "abbbbba"
}

test "only a long run of lines that fit a stricter layout is a change" {
  strict_run: [Fit; 3] = [:loose, :usual, :no]
  expect search(sketch("a") + List.filled(50, strict_run)).eras().size == 1
  expect search(sketch("a") + List.filled(51, strict_run)).eras()
    == [Era { layout: 0, first_line: 1 }, Era { layout: 1, first_line: 2 }]
}

test "no history is better than the one that's found" (log: SmallLog) {
  expect best_histories(single_lines(log)).has(settle(log))
}

test "a long log gets the best history, and the preferred one of a tie" (drawn: DrawnRuns) {
  runs = runs_from(drawn)
  expect settle(lines_of(runs)) == preferred_history(runs)
}

test "so does one whose loose lines only just pay for a change" {
  for runs in close_calls() { expect settle(lines_of(runs)) == preferred_history(runs) }
}

test "every tie in a short log goes to the preferred history" {
  lines = sketch("a b c ab ac bc abc Ab aB")
  for code in 0..9.pow(4) {
    log = List.filled_by(4, place => lines[code / 9.pow(place) % 9])
    expect settle(log) == preferred_history(single_lines(log))
  }
}

test "a long stretch takes no more memory than a short one" {
  expect search(sketch("abc ab aB a . ".repeat(1000))).kept.size == 1
}
