// Finds another answer when some choices of the last one are ruled out.

import ../puzzle { ChoiceId, Puzzle }
import ./strategies { fit }
import ./subpuzzle { Subpuzzle }
import ./work { Outcome, WorkLimit }

// Moves just the sets of `answer` that use a choice in `without`, to ground that the others leave
// open. That's far quicker than placing them all. If it finds no answer, there may still be one.
pub fn move_sets(
  puzzle: Puzzle,
  answer: [ChoiceId],
  limit: WorkLimit,
  without: [ChoiceId],
) -> Outcome {
  closed = Set.of(without)
  var staying = List<ChoiceId>()
  for set in answer.chunks(puzzle.set_size()) {
    if not set.any(id => closed.has(id)) { staying.extend(set) }
  }

  moving = Subpuzzle.beside(puzzle, staying, without)
  :found(moved) = fit(moving.puzzle, limit) else return :gave_up
  :found(staying + moving.to_whole(moved))
}
