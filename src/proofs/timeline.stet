// Why the search ends with a best history. Each tip's path is a history that has its layout's
// score.
part of timeline

spec fn latest(numbers: [Int]) -> Int { numbers.last() else 1 }

spec fn is_linked(link: Link, kept: [Link]) -> Bool {
  position = link.before else return link.path == [link.era]
  position < kept.size and link.path == kept[position].path + [link.era]
}

spec fn is_held(tip: Tip, kept: [Link]) -> Bool {
  is_linked(tip.link, kept)
    and if tip.kept_at is some(position) {
      position < kept.size and kept[position].path == tip.link.path
    } else {
      true
    }
}

// True if these eras end in `layout`, and have this score, if there is one.
spec fn reaches(path: [Era], layout: Int, best: Score?, numbers: [Int], log: [[Fit]]) -> Bool {
  score = best else return true
  history = history_of(path, numbers)
  are_in_order(path)
    and path[path.size - 1].layout == layout
    and path[path.size - 1].first_line <= latest(numbers)
    and explains(history, log)
    and cost_of(history, log) == score.cost()
}

proof fn staying_reaches(
  path: [Era],
  layout: Size,
  before: Score?,
  lowest: Score,
  after: Score?,
  numbers: [Int],
  log: [[Fit]],
  number: Int,
  fits: [Fit],
) {
  require layout < fits.size, latest(numbers) <= number
  require reaches(path, layout, before, numbers, log),
    scores.is_step(before, lowest, :stay, fits[layout], after)
  claim reaches(path, layout, after, numbers + [number], log + [fits])
}

proof fn change_reaches(
  path: [Era],
  leader: Size,
  layout: Size,
  before: Score?,
  lowest: Score,
  route: Route,
  after: Score?,
  numbers: [Int],
  log: [[Fit]],
  number: Int,
  fits: [Fit],
) {
  require layout < fits.size, leader != layout, route is not :stay
  require numbers.size > 0, every earlier in numbers { earlier < number }
  require reaches(path, leader, lowest, numbers, log),
    scores.is_step(before, lowest, route, fits[layout], after)

  spec longer = path + [Era { layout, first_line: number }]
  claim reaches(longer, layout, after, numbers + [number], log + [fits])
}
