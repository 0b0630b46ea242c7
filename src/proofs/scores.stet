// Why no history scores better than `Scores` says.
part of scores

spec fn is_bounded(history: [Int], log: [[Fit]], best: [Score?]) -> Bool {
  last = history.last() else return true
  best.get(last) is some(some(score)) and score.cost().is_no_worse_than(cost_of(history, log))
}

proof fn bounds_carry_on(
  log: [[Fit]],
  fits: [Fit],
  before: [Score?],
  lowest: Score,
  routes: [Route],
  after: [Score?],
) {
  require fits.size == before.size, routes.size == before.size, after.size == before.size
  require if log.size == 0 {
    every entry in before { entry == Score {} }
  }

  require every entry in before {
    if entry is some(score) { lowest.cost().is_no_worse_than(score.cost()) }
  }

  require every layout in 0..before.size {
    is_step(before[layout], lowest, routes[layout], fits[layout], after[layout])
  }

  require every history: [Int] {
    if explains(history, log) { is_bounded(history, log, before) }
  }

  claim every history: [Int] {
    if explains(history, log + [fits]) { is_bounded(history, log + [fits], after) }
  }
}
