// A slow model of settling a log with three layouts, which tries every history.
import ./scores { Fit }

pub type SmallLog = List<[Fit; 3]> where it.size <= 6

// Reads a log such as "a ab .", where a line has a letter for each layout that it fits, in capitals
// if it fits oddly.
pub fn sketch(text: Str) -> List<[Fit; 3]> {
  text.words().map(word => [fit_in(word, 'a'), fit_in(word, 'b'), fit_in(word, 'c')])
}

fn fit_in(word: Str, letter: u8) -> Fit {
  if word.bytes.has(letter) { :usual } else if word.bytes.has(letter - 32) { :odd } else { :no }
}

// The numbers of the lines that fit some layout.
pub fn readable_lines(log: [[Fit; 3]]) -> List<Int> {
  List.filled_by(log.size, index => index + 1).filter(number => log[number - 1] != [:no, :no, :no])
}

// Each history has a layout for each readable line.
pub fn best_histories(log: [[Fit; 3]]) -> List<List<Int>> {
  lines = readable_lines(log).map(number => log[number - 1])
  var histories: List<List<Int>> = [[]]
  for fits in lines {
    var longer = List<List<Int>>()
    for history in histories {
      for layout in 0..3 {
        if fits[layout] != :no { longer.push(history + [layout]) }
      }
    }

    histories = longer
  }

  lowest = histories.map(history => cost(lines, history)).min()
  histories.filter(history => cost(lines, history) == lowest)
}

// A change costs two odd lines or fifty loose ones, and a little more to break ties.
fn cost(lines: [[Fit; 3]], history: [Int]) -> Int {
  var total = 0
  for index, layout in history {
    if lines[index][layout] == :odd { total += 2500 }
    if lines[index][layout] == :loose { total += 100 }
    if index > 0 and history[index - 1] != layout { total += 5001 }
  }

  total
}
