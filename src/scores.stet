// Scores the histories that could explain a log. A history gives each line a layout that it fits,
// and the best one has the lowest score.

// How a line fits a layout, and what it costs to read it in that one.
pub table Fit | points: Int? {
  no          | none
  odd         | 25  // Its values look more at home in another layout.
  loose       | 1   // It fits a stricter layout too, which may well be by chance.
  usual       | 0
}

// It takes a few odd lines to call for a change of layout, or a long run of loose ones.
const points_per_change = 50

// Of two histories with the same points, the one with fewer changes is better.
pub data Score { points: Int = 0, changes: Int = 0 }

pub Score is Ordered

// For each layout, the best score of a history of the lines so far that ends in it. It's none if
// the latest line doesn't fit that layout.
pub type Scores { pub readonly best: List<Score?> }

// How the best history reaches a layout on the next line. A change is always from a leader.
pub type Route = stay | change | either

pub fn Scores.new(layout_count: Size) -> Scores {
  require layout_count > 0

  Scores { best: List.filled(layout_count, some(Score {})) }
}

// Returns the first of the layouts whose score is lowest, and that score.
pub fn Scores.leader(self) -> (Size, Score) {
  var leader: (Size, Score)? = none
  for layout, entry in @best {
    score = entry else continue
    if leader is some((_, lowest)) and lowest <= score { continue }
    leader = (layout, score)
  }

  leader else panic("every line that's scored fits some layout")
}

// Moves on by one line, and returns the route to each layout.
pub fn Scores.add(edit self, fits: [Fit]) -> List<Route> {
  require fits.size == @best.size, fits.any(fit => fit is not :no)

  (_, lowest) = @leader()
  changed = Score { points: lowest.points + points_per_change, changes: lowest.changes + 1 }
  var routes = List<Route>()
  for layout, fit in fits {
    (route, score) = choose_route(@best[layout], changed)
    routes.push(route)
    @best[layout] = fit.points.map(points => Score { ..score, points: score.points + points })
  }

  routes
}

fn choose_route(stayed: Score?, changed: Score) -> (Route, Score) {
  match stayed {
    some(score) if score < changed => (:stay, score)
    some(score) if score == changed => (:either, score)
    else => (:change, changed)
  }
}
