import ../fixtures { burn, proposal, puzzle_for }

test "an answer says if the search for less undisturbed ground was cut short" {
  // The disturbed plot can't be burned, but finding that out takes a step back.
  puzzle = puzzle_for(proposal([burn]), "aAa")
  :found(answer) = fit(puzzle, 0) else panic("the proposal fits")
  expect improve(puzzle, answer, grant_work_limit).is_best
  expect not improve(puzzle, answer, 0).is_best
}
