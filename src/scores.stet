// Scores the histories that could explain a log. A history gives each line a layout that it fits,
// and the best one has the lowest score.

part proofs/scores

// How a line fits a layout, and what it costs to read it in that one.
pub table Fit | points: Int? {
  no          | none
  odd         | 25  // Its values look more at home in another layout.
  loose       | 1   // It fits a stricter layout too, which may well be by chance.
  usual       | 0
}

// It takes a few odd lines to call for a change of layout, or a long run of loose ones.
const points_per_change = 50

// Of two histories with the same points, the one with fewer changes is better.
pub data Score { points: Int = 0, changes: Int = 0 }

pub Score is Ordered

// True if `history` gives each line of the log a layout that it fits.
pub spec fn explains(history: [Int], log: [[Fit]]) -> Bool {
  history.size == log.size
    and every line in 0..log.size { (log[line].get(history[line]) else :no) is not :no }
}

pub spec data Cost { points: Int, changes: Int }

// A history's score, as NOTES.md gives it.
pub spec fn cost_of(history: [Int], log: [[Fit]]) -> Cost {
  if history.size == 0 or history.size != log.size { return Cost { points: 0, changes: 0 } }
  last = history.size - 1
  before = cost_of(history[..last], log[..last])
  change = if last > 0 and history[last] != history[last - 1] { 1 } else { 0 }
  fit = log[last].get(history[last]) else :no
  points = if fit is :odd { 25 } else if fit is :loose { 1 } else { 0 }
  Cost { points: before.points + points + 50 * change, changes: before.changes + change }
}

pub spec fn Cost.is_no_worse_than(self, other: Cost) -> Bool {
  @points < other.points or (@points == other.points and @changes <= other.changes)
}

pub spec fn Score.cost(self) -> Cost { Cost { points: @points, changes: @changes } }

// For each layout, the best score of a history of the lines so far that ends in it. It's none if
// the latest line doesn't fit that layout.
pub type Scores {
  pub readonly best: List<Score?>,
  pub readonly log: ProofOnly<List<List<Fit>>> = proof_only([]),
}
  claim @best.size > 0
  claim if @log.size == 0 {
    every entry in @best { entry == Score {} }
  }

  // No history does better than the score of the layout that it ends in.
  claim every history: [Int] {
    if explains(history, @log) { is_bounded(history, @log, @best) }
  }

// How the best history reaches a layout on the next line. A change is always from a leader.
pub type Route = stay | change | either

pub fn Scores.new(layout_count: Size) -> Scores {
  require layout_count > 0
  claim result.best.size == layout_count, result.log.size == 0

  Scores { best: List.filled(layout_count, some(Score {})) }
}

// Returns the first of the layouts whose score is lowest, and that score.
pub fn Scores.leader(self) -> (Size, Score) {
  claim result.0 < @best.size and @best[result.0] == result.1
  claim every entry in @best {
    if entry is some(score) { result.1.cost().is_no_worse_than(score.cost()) }
  }

  var leader: (Size, Score)? = none
  for layout, entry in @best {
    invariant every seen in @best[..layout] {
      if seen is some(score) {
        leader is some((_, least)) and least.cost().is_no_worse_than(score.cost())
      }
    }

    score = entry else continue
    if leader is some((_, lowest)) and lowest <= score { continue }
    leader = (layout, score)
  }

  leader else panic("every line that's scored fits some layout")
}

// Moves on by one line, and returns the route to each layout.
pub fn Scores.add(edit self, fits: [Fit]) -> List<Route> {
  require fits.size == @best.size, fits.any(fit => fit is not :no)
  claim @log == old @log + [fits], @best.size == old @best.size, result.size == @best.size
  claim every layout in 0..@best.size {
    is_step(old @best[layout], (old self).leader().1, result[layout], fits[layout], @best[layout])
  }

  spec before = @best
  (_, lowest) = @leader()
  changed = Score { points: lowest.points + points_per_change, changes: lowest.changes + 1 }
  var routes = List<Route>()
  for layout, fit in fits {
    (route, score) = choose_route(@best[layout], changed)
    routes.push(route)
    @best[layout] = fit.points.map(points => Score { ..score, points: score.points + points })
  }

  proof bounds_carry_on(@log, fits, before, lowest, routes, @best)
  @log = proof_only(@log + [fits])
  routes
}

// True if a layout's score goes from `before` to `after` on a line that has this fit, by the better
// of staying in it and changing to it from the leader.
pub spec fn is_step(before: Score?, lowest: Score, route: Route, fit: Fit, after: Score?) -> Bool {
  changed = Cost { points: lowest.points + 50, changes: lowest.changes + 1 }
  stayed = if before is some(score) { score.cost() } else { changed }
  start = if route is :stay { stayed } else { changed }
  points = if fit is :odd { 25 } else if fit is :loose { 1 } else { 0 }
  start.is_no_worse_than(stayed)
    and start.is_no_worse_than(changed)
    and (route is not :stay or before is not none)
    and if after is some(score) {
      fit is not :no and score.points == start.points + points and score.changes == start.changes
    } else {
      fit is :no
    }
}

fn choose_route(stayed: Score?, changed: Score) -> (Route, Score) {
  match stayed {
    some(score) if score < changed => (:stay, score)
    some(score) if score == changed => (:either, score)
    else => (:change, changed)
  }
}
