// Finds the lines whose layout was a toss-up. It scores the log again beside the chosen history,
// and notes each detour that leaves that history and comes back to it with the same score.
import ./scores { Fit, Scores }

// An equally good history reads these lines in other layouts, and the last of them in `rival`.
pub data Guess { first_line: Int, last_line: Int, rival: Size }

pub type Finder {
  scores: Scores,
  // For each layout, the earliest line on which a best history that ends in it began its detour.
  detour_starts: List<Int>,
  latest: Choice? = none,
  found: List<Guess> = [],
}

data Choice { line_number: Int, layout: Size }

pub fn Finder.new(layout_count: Size) -> Finder {
  Finder { scores: Scores(layout_count), detour_starts: List.filled(layout_count, 0) }
}

// `chosen` is the layout that the line was read in.
pub fn Finder.add(edit self, line_number: Int, fits: [Fit], chosen: Size) {
  via_leader = @leading_detour()
  for layout, route in @scores.add(fits) {
    detour = match route {
      :stay => @detour_in(layout)
      :change => via_leader
      :either => longer(@detour_in(layout), via_leader)
    }

    if layout == chosen and detour is some(guess) { add_guess(edit @found, guess) }
    @detour_starts[layout] = detour?.first_line else line_number
  }

  @latest = Choice { line_number, layout: chosen }
}

// Returns the guesses in order, with no line in two of them.
pub fn Finder.guesses(self) -> List<Guess> {
  var guesses = @found
  if @leading_detour() is some(guess) { add_guess(edit guesses, guess) }
  guesses
}

// Returns the detour that has the latest line in this layout, unless that's the one it was read in.
fn Finder.detour_in(self, layout: Size) -> Guess? {
  latest = try @latest
  if layout == latest.layout { return none }
  Guess { first_line: @detour_starts[layout], last_line: latest.line_number, rival: layout }
}

// Returns the longest detour among the histories that share the best score so far.
fn Finder.leading_detour(self) -> Guess? {
  (_, lowest) = @scores.leader()
  var longest: Guess? = none
  for layout, score in @scores.best {
    if score == lowest { longest = longer(longest, @detour_in(layout)) }
  }

  longest
}

fn longer(first: Guess?, second: Guess?) -> Guess? {
  if first is some(a) and second is some(b) and b.first_line < a.first_line { return second }
  first else second
}

fn add_guess(edit guesses: List<Guess>, guess: Guess) {
  var merged = guess
  while guesses.last() is some(earlier) and earlier.last_line >= merged.first_line {
    merged.first_line = min(merged.first_line, earlier.first_line)
    _ = guesses.pop()
  }

  guesses.push(merged)
}
