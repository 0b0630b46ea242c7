// Why the search ends with a best history. Each tip's path is a history that has its layout's
// score.
part of timeline

spec fn latest(numbers: [Int]) -> Int { numbers.last() else 1 }

spec fn is_linked(link: Link, kept: [Link]) -> Bool {
  position = link.before else return link.path == [link.era]
  position < kept.size and link.path == kept[position].path + [link.era]
}

spec fn is_held(tip: Tip, kept: [Link]) -> Bool {
  is_linked(tip.link, kept)
    and if tip.kept_at is some(position) {
      position < kept.size and kept[position].path == tip.link.path
    } else {
      true
    }
}

// True if these eras end in `layout`, and have this score, if there is one.
spec fn reaches(path: [Era], layout: Int, best: Score?, numbers: [Int], log: [[Fit]]) -> Bool {
  score = best else return true
  history = history_of(path, numbers)
  are_in_order(path)
    and path[path.size - 1].layout == layout
    and path[path.size - 1].first_line <= latest(numbers)
    and explains(history, log)
    and cost_of(history, log) == score.cost()
}

// A layout's new score is reached by its own path, or else by the leader's and one more era.
proof fn Search.path_goes_on(
  self,
  layout: Size,
  route: Route,
  after: Score?,
  number: Int,
  fits: [Fit],
) {
  require layout < fits.size, fits.size == @tips.size
  require number >= 1, every earlier in @numbers { earlier < number }

  spec leader = @scores.leader().0
  spec lowest = @scores.leader().1
  spec before = @scores.best[layout]

  require scores.is_step(before, lowest, route, fits[layout], after)

  spec path = if route is :stay {
    @tips[layout].link.path
  } else {
    @tips[leader].link.path + [Era { layout, first_line: number }]
  }

  claim reaches(path, layout, after, @numbers + [number], @scores.log + [fits])
}
