// A slow model of settling a log with three layouts, which tries every history.
import ./scores { Fit }

pub type SmallLog = List<[Fit; 3]> where it.size <= 6

// Reads a log such as "a ab .", where a line has a letter for each layout that it fits, in capitals
// if it fits oddly.
pub fn sketch(text: Str) -> List<[Fit; 3]> {
  text.words().map(word => [fit_in(word, 'a'), fit_in(word, 'b'), fit_in(word, 'c')])
}

fn fit_in(word: Str, letter: u8) -> Fit {
  if word.bytes.has(letter) { :usual } else if word.bytes.has(letter - 32) { :odd } else { :no }
}

// The numbers of the lines that fit some layout.
pub fn readable_lines(log: [[Fit; 3]]) -> List<Int> {
  List.filled_by(log.size, index => index + 1).filter(number => log[number - 1] != [:no, :no, :no])
}

// Lines in a row that fit alike. The model gives them all one layout, so that it can try a long
// log.
// That misses nothing: if a change within a run is as good as any, so is one at either end of it.
pub data Run { fits: [Fit; 3], length: Int }

// These lie around the numbers of odd and loose lines that pay for one change, or for two.
const lengths = [1, 2, 3, 4, 5, 25, 49, 50, 51, 99, 100, 101]

pub type DrawnRuns = List<([Fit; 3], u8)> where it.size <= 5

pub fn runs_from(drawn: DrawnRuns) -> List<Run> {
  drawn.map(((fits, pick)) => Run { fits, length: lengths[Int(pick) % lengths.size] })
}

pub fn single_lines(log: [[Fit; 3]]) -> List<Run> { log.map(fits => Run { fits, length: 1 }) }

pub fn lines_of(runs: [Run]) -> List<[Fit; 3]> {
  runs.flat_map(run => List.filled(run.length, run.fits))
}

// Random runs seldom tie, so these have loose lines that just do or don't pay for their changes.
pub fn close_calls() -> List<List<Run>> {
  ends = single_lines(sketch("a b ac"))
  kinds: List<[Fit; 3]> = [[:loose, :usual, :no], [:loose, :loose, :usual], [:odd, :usual, :loose]]
  middles = kinds.flat_map(fits => [1, 25, 50, 51].map(length => Run { fits, length }))
  var logs: List<List<Run>> = [[]]
  for choices in [ends, middles, middles, ends] {
    logs = logs.flat_map(log => choices.map(run => log + [run]))
  }

  logs
}

// Each history has a layout for each readable line.
pub fn best_histories(log: [Run]) -> List<List<Int>> {
  runs = log.filter(run => run.fits != [:no, :no, :no])
  var histories: List<List<Int>> = [[]]
  for run in runs {
    var longer = List<List<Int>>()
    for history in histories {
      for layout in 0..3 {
        if run.fits[layout] != :no { longer.push(history + [layout]) }
      }
    }

    histories = longer
  }

  lowest = histories.map(history => cost(runs, history)).min()
  histories.filter(history => cost(runs, history) == lowest).map(history => by_line(runs, history))
}

fn by_line(runs: [Run], history: [Int]) -> List<Int> {
  var layouts = List<Int>()
  for index, run in runs { layouts.grow_by(run.length, history[index]) }
  layouts
}

// A change costs two odd lines or fifty loose ones, and a little more to break ties.
fn cost(runs: [Run], history: [Int]) -> Int {
  var total = 0
  for index, layout in history {
    run = runs[index]
    if run.fits[layout] == :odd { total += 2500 * run.length }
    if run.fits[layout] == :loose { total += 100 * run.length }
    if index > 0 and history[index - 1] != layout { total += 5001 }
  }

  total
}

// Settles a toss-up from the end of the log. Each stretch is in the first layout that it can be,
// and is then as short as it can be.
pub fn preferred_history(log: [Run]) -> List<Int> {
  best_histories(log).min_by(history => stretches_from_the_end(history)) else panic("one is best")
}

fn stretches_from_the_end(history: [Int]) -> List<(Int, Int)> {
  history.chunks_by(layout => layout).map(stretch => (stretch[0], Int(stretch.size))).reversed()
}
