import ./brute_force {
  DrawnRuns, Run, SmallLog, best_histories, close_calls, lines_of, readable_lines, runs_from,
  single_lines, sketch,
}
import ./scores { Fit }
import ./timeline

fn guesses_in(log: [[Fit; 3]]) -> List<Guess> {
  var search = timeline.Search(3), finder = Finder(3)
  for index, fits in log { search.add(index + 1, fits) }
  eras = search.eras()
  for number in readable_lines(log) {
    finder.add(number, log[number - 1], timeline.layout_at(eras, number))
  }

  finder.guesses()
}

test "a line that its neighbors settle isn't a guess" {
  expect guesses_in(sketch(each("a ab a", "ab abc b", "a Ab a", "a b", ""))) == []
}

test "the lines around a change that fit both layouts are guesses" {
  expect guesses_in(sketch("a ab . ab b")) == [Guess { first_line: 2, last_line: 4, rival: 1 }]
}

test "a stretch that fits two layouts throughout is a guess" {
  expect guesses_in(sketch("a bc bc")) == [Guess { first_line: 2, last_line: 3, rival: 2 }]
}

fn check_against_every_history(runs: [Run]) {
  log = lines_of(runs)
  guesses = guesses_in(log)
  histories = best_histories(runs)
  for index, number in readable_lines(log) {
    is_toss_up = histories.any(history => history[index] != histories[0][index])
    expect guesses.count(guess => guess.first_line <= number <= guess.last_line) == Int(is_toss_up)
    for guess in guesses.filter(guess => guess.last_line == number) {
      expect histories.any(history => history[index] == guess.rival)
    }
  }
}

test "a line is a guess just when the best histories disagree about it" (log: SmallLog) {
  check_against_every_history(single_lines(log))
}

test "so is a line of a long log" (drawn: DrawnRuns) {
  check_against_every_history(runs_from(drawn))
}

test "so is a loose line that only just pays for a change" {
  for runs in close_calls() { check_against_every_history(runs) }
}

// Random logs seldom have long chains of ties, so this tries all those of five lines.
test "every tie in a short log is found" {
  lines = sketch("a b c ab ac bc abc")
  for code in 0..7.pow(5) {
    log = List.filled_by(5, place => lines[code / 7.pow(place) % 7])
    check_against_every_history(single_lines(log))
  }
}
