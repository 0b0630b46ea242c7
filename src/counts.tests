import ./stamps

const deriving = Options { derives: true }
const deriving_and_moving = Options { derives: true, zone: stamps.parse_zone("+0000") }

test "the summary counts unforced changes before guesses" {
  expect Counts { translated: 9, changes: 2, unforced: 1, guesses: 3 }.summary(Options {})
    == "9 lines translated, 0 rejected, 2 changes of layout, 1 unforced, 3 guesses"
}

test "the summary has the values that were worked out, and then any that couldn't be" {
  (worked_out, not_worked_out, ending) = each(
    (0, 0, "0 values worked out"),
    (1, 0, "1 value worked out"),
    (1200, 3400, "1,200 values worked out, 3,400 could not be"),
  )
  expect Counts { translated: 9, guesses: 1, worked_out, not_worked_out }.summary(deriving)
    == "9 lines translated, 0 rejected, 0 changes of layout, 1 guess, {ending}"
}

test "the summary has the times that were moved, after the values that were worked out" {
  (moved, ending) = each((0, "0 times"), (1, "1 time"), (5715, "5,715 times"))
  expect Counts { translated: 9, guesses: 1, not_worked_out: 2, moved }.summary(deriving_and_moving)
    == "9 lines translated, 0 rejected, 0 changes of layout, 1 guess, 0 values worked out, "
      + "2 could not be, {ending} moved"
}

test "the summary has every count in its place" {
  totals = Counts {
    changes: 2,
    unforced: 1,
    uncertain: 2000,
    guesses: 1,
    doubtful: 3000,
    worked_out: 8,
    moved: 1,
    left_behind: 4000,
  }

  expect totals.summary(deriving_and_moving)
    == "0 lines translated, 0 rejected, 2 changes of layout, 1 unforced, 2,000 uncertain stretches, "
      + "1 guess, 3,000 doubtful names, 8 values worked out, 1 time moved, 4,000 could not be moved"
}
