import ../fixtures { burn, proposal, puzzle_for }

test "the sets that stay leave the others what they don't use or reach" {
  // Each plot has two choices: to be burned, and then to be compared with.
  whole = puzzle_for(proposal([burn], sets: 3), "aaaaaa")

  // Plot 0 is burned and compared with plot 3, and plot 5 may not be burned.
  rest = Subpuzzle.beside(whole, staying: [0, 7], without: [10])
  expect rest.puzzle.sets == 2
  expect rest.to_whole(rest.puzzle.ids()) == [2, 5, 9, 11]
  expect rest.from_whole([11, 2]) == [3, 0]
  expect rest.puzzle.choices.map(choice => choice.rivals) == [[1], [0], [], []]
}
