import ./fixtures { proposal, row, thin }
import ./schedule { Schedule }
import ./search/strategies

test "a study that has to give way is known to be in the way, before any other search" {
  schedule = Schedule.new(row("aabb"))
  wanted = proposal([thin])
  candidates = wanted.candidates(schedule.forest)
  puzzle = Puzzle.new(schedule, wanted, candidates)
  :found(answer) = strategies.fit(puzzle, 0) else panic("the proposal fits")

  // Study 0 holds both plots of soil a, and study 1 both of soil b.
  ruled_out_by: List<List<StudyId>> = candidates.map(booking => [booking.plot / 2])
  var survey = Survey.new(puzzle, answer, 2, ruled_out_by)
  expect survey.obstacles.map(obstacle => obstacle.blocks.keys().sorted()) == [[0, 1], []]
  expect survey.narrow(0) == Narrowed { left_out: [1], is_exact: true }
  expect survey.obstacles[1].blocks.keys().sorted() == [2, 3]
}
