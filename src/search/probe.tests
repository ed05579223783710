import ../fixtures { proposal, puzzle_for, thin }

test "searches around a choice share their limit, even if they waste nothing" {
  puzzle = puzzle_for(proposal([thin]), "aaaa")
  var probe = Probe.new(puzzle, 0)
  expect probe.fit_around(0) is :found(_)
  expect probe.fit_around(0) == :gave_up
}
