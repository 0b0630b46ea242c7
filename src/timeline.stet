// Finds the best history of a log in one pass, as the Viterbi algorithm does. It keeps only the
// changes of the histories that have been in the lead, so a long log takes no more memory.
part proofs/timeline

import ./scores { Fit, Score, Route, Scores, cost_of, explains }

// A layout that's in force from this line until the next era begins.
pub data Era { layout: Size, first_line: Int }

// An era, and the position in `Search.kept` of the one before it. `path` is all the eras up to it.
type Link { era: Era, before: Size?, path: ProofOnly<List<Era>> }

// The last era of a history that's still in the running, and where it's kept, if it is.
type Tip { link: Link, kept_at: Size? = none }

// `scores.log` has the lines that fit some layout, and `numbers` has their numbers.
pub type Search {
  pub readonly scores: Scores,
  pub readonly numbers: ProofOnly<List<Int>> = proof_only([]),
  tips: List<Tip>,
  kept: List<Link> = [],
}
  claim @tips.size == @scores.best.size, @numbers.size == @scores.log.size
  claim every number in @numbers { 1 <= number <= latest(@numbers) }
  claim every link in @kept { is_linked(link, @kept) }
  claim every layout in 0..@tips.size { is_held(@tips[layout], @kept) }
  claim every layout in 0..@tips.size {
    reaches(@tips[layout].link.path, layout, @scores.best[layout], @numbers, @scores.log)
  }

// The layout of the last era that begins on this line or before it.
pub spec fn layout_in(eras: [Era], number: Int) -> Int {
  last = eras.last() else return 0
  if last.first_line <= number { last.layout } else { layout_in(eras[..eras.size - 1], number) }
}

// The layouts that these lines are read in.
pub spec fn history_of(eras: [Era], numbers: [Int]) -> [Int] {
  numbers.map(number => layout_in(eras, number))
}

pub spec fn are_in_order(eras: [Era]) -> Bool {
  eras.size > 0 and eras[0].first_line == 1 and every later in 0..eras.size {
    every earlier in 0..later { eras[earlier].first_line <= eras[later].first_line }
  }
}

pub fn Search.new(layout_count: Size) -> Search {
  claim result.numbers.size == 0, result.scores.best.size == layout_count

  no_eras: ProofOnly<List<Era>> = proof_only([])
  Search {
    scores: Scores(layout_count),
    tips: List.filled_by(layout_count, layout => tip(layout, 1, none, no_eras)),
  }
}

fn tip(layout: Size, first_line: Int, before: Size?, earlier: ProofOnly<List<Era>>) -> Tip {
  era = Era { layout, first_line }
  Tip { link: Link { era, before, path: proof_only(earlier + [era]) } }
}

// A line that fits no layout says nothing about its neighbors.
pub fn Search.add(edit self, line_number: Int, fits: [Fit]) {
  proved require line_number >= 1, every number in @numbers { number < line_number }
  claim if fits.all(fit => fit is :no) {
    identical(self, old self)
  } else {
    @scores.log == old @scores.log + [fits] and @numbers == old @numbers + [line_number]
  }

  if fits.all(fit => fit is :no) { return }

  before = @keep(@scores.leader().0)
  spec earlier = self
  for layout, route in @scores.add(fits) {
    proof earlier.path_goes_on(layout, route, @scores.best[layout], line_number, fits)

    // On a tie the later change wins, so a layout stays in force until the lines tell against it.
    if route is :change | :either {
      @tips[layout] = tip(layout, line_number, before, @kept[before].path)
    }
  }

  @numbers = proof_only(@numbers + [line_number])
}

fn Search.keep(edit self, layout: Size) -> Size {
  claim identical(@scores, old @scores), @numbers == old @numbers
  claim result < @kept.size and @kept[result].path == @tips[layout].link.path

  if @tips[layout].kept_at is some(position) { return position }
  @kept.push(@tips[layout].link)
  @tips[layout].kept_at = @kept.size - 1
  @kept.size - 1
}

// Returns the best history's eras in order. The first begins on line 1.
pub fn Search.eras(self) -> List<Era> {
  spec chosen = history_of(result, @numbers)
  claim are_in_order(result)

  // Each line is in a layout that it fits, and no other history that does that has a better score.
  claim explains(chosen, @scores.log)
  claim every other: [Int] {
    if explains(other, @scores.log) {
      cost_of(chosen, @scores.log).is_no_worse_than(cost_of(other, @scores.log))
    }
  }

  var link = @tips[@scores.leader().0].link
  spec path = link.path
  var eras: List<Era> = [link.era]
  while link.before is some(position) {
    invariant is_linked(link, @kept)
    invariant link.path[..link.path.size - 1] + eras.reversed() == path

    link = @kept[position]
    eras.push(link.era)
  }

  eras.reverse()
  prove eras == path
  eras
}

// Returns the layout that's in force on a line.
pub fn layout_at(eras: [Era], line_number: Int) -> Size {
  claim if are_in_order(eras) { result == layout_in(eras, line_number) }

  eras[eras.partition_point(era => era.first_line <= line_number) - 1].layout
}
