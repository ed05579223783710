// The search's steps for sets whose plots may be any distance apart. Only treated plots are picked,
// a set at a time. Comparison plots never interfere with each other, so it's enough to count those
// that are still open, and hand them out at the end.

import ../puzzle { ChoiceId, Puzzle }
import ./backtracking { Sets }
import ./board { Board }
import ./stock { Stock }

// If a choice is `wanted`, the first set has to be in its habitat.
internal type LooseSets { wanted: ChoiceId? = none }

pub LooseSets is Sets {
  fn new(_puzzle: Puzzle) -> LooseSets { LooseSets {} }

  fn insist_on(edit self, edit _board: Board, wanted: ChoiceId) { @wanted = wanted }

  fn step_forward(edit self, edit board: Board, prefers_disturbed: Bool) -> Bool {
    picks = board.picks
    role = picks.size % board.puzzle.treated_per_set
    to_match = if picks.is_empty() { @wanted } else { picks.get(picks.size - role)?.id }
    habitat = to_match.map(id => board.puzzle.choices[id].habitat)
    board.pick(board.best_open(role, habitat, prefers_disturbed) else return false)
    true
  }

  // It's closed for the later sets too: an answer that used it there would just be a reordering of
  // one already tried.
  fn pass_over(edit self, edit board: Board, id: ChoiceId) { board.close(id) }

  // A set may take any plot in its habitat, so the stock already shows all that it can have.
  fn count_gaps(self, _board: Board, edit _stocks: [Stock]) {}

  fn is_complete(self, board: Board) -> Bool {
    board.picks.size / board.puzzle.treated_per_set == board.puzzle.sets
  }

  fn answer(self, board: Board) -> List<ChoiceId> {
    var answer = with_controls(board)

    // The answer has none of its rivals, so it can take its role's place in the first set.
    if @wanted is some(id) and not answer.has(id) { answer[board.puzzle.choices[id].role] = id }
    answer
  }
}

// Completes each set from the comparison plots that are left.
fn with_controls(board: Board) -> List<ChoiceId> {
  puzzle = board.puzzle
  var controls = List.filled(puzzle.habitat_count, List<ChoiceId>())
  for id, choice in puzzle.choices {
    if board.is_open_as(puzzle.control_role(), id) { controls[choice.habitat].push(id) }
  }

  var answer = List<ChoiceId>()
  for treated in board.picks.chunks(puzzle.treated_per_set) {
    for pick in treated { answer.push(pick.id) }
    first = treated[0].id
    edit left = controls[puzzle.choices[first].habitat]
    for _ in 0..puzzle.controls_per_set {
      best = left.find_min_by(id => board.control_rank(id, first))
        else panic("has_room counted enough comparison plots")
      answer.push(left.remove(best))
    }
  }

  answer
}
