// Chooses the answer to grant: the one that uses the least undisturbed ground.

import ../puzzle { ChoiceId, Puzzle }
import ./backtracking { Search, Sets }
import ./close_sets { CloseSets }
import ./loose_sets { LooseSets }
import ./stock { Cost, has_room, least_cost }
import ./strategies { fit }
import ./subpuzzle { Subpuzzle }
import ./work { WorkLimit }

// `is_best` is false if the limit was reached while a cheaper answer was still possible.
pub data Improved { answer: List<ChoiceId>, cost: Cost, is_best: Bool }

// How much work may be wasted on choosing a grant's plots. If the caller could raise this, a rerun
// would move firm grants.
const grant_work_limit = 20_000_000

// A treatment can't be undone, so keeping one off undisturbed ground gets this many times the work.
const effort_to_treat_less = 20

// The answer to grant. `known` may come from a hurried search, whose sets are less compact, so it's
// only used if an unhurried one finds none.
pub fn choose(puzzle: Puzzle, take known: List<ChoiceId>) -> Improved {
  start = if fit(puzzle, grant_work_limit) is :found(compact) { compact } else { known }
  improve(puzzle, start, grant_work_limit)
}

// Looks for an answer that uses less undisturbed ground. This is apart from `fit`, because
// disturbed plots may be scattered, and trying them first can waste the limit in a tight forest.
pub fn improve(puzzle: Puzzle, take answer: List<ChoiceId>, limit: WorkLimit) -> Improved {
  if not puzzle.has_close_sets() { return improve_all_sets<LooseSets>(puzzle, answer, limit) }
  if puzzle.sets > 1 { improve_each_set(puzzle, edit answer, limit) }
  improve_all_sets<CloseSets>(puzzle, answer, limit)
}

// Moves each set in turn to the most disturbed ground that the others leave open. A search of all
// the sets at once seldom gets back to its first few within its limit.
fn improve_each_set(puzzle: Puzzle, edit answer: List<ChoiceId>, limit: WorkLimit) {
  size = puzzle.set_size()
  for start in 0..answer.size by size {
    one_set = Subpuzzle.beside(puzzle, staying: answer[..start] + answer[start + size..])
    present = one_set.from_whole(answer[start..start + size])
    improved = improve(one_set.puzzle, present, limit / puzzle.sets)
    for at, id in one_set.to_whole(improved.answer) { answer[start + at] = id }
  }
}

fn improve_all_sets<S: Sets>(
  puzzle: Puzzle,
  take answer: List<ChoiceId>,
  limit: WorkLimit,
) -> Improved {
  var cost = cost_of(puzzle, answer), search = Search<S>(puzzle)
  ideal = least_cost(puzzle, search.board.take_stock())
  while search.board.wasted_work <= limit * effort_to_treat_less {
    // Past the limit, it passes over answers that would only have better comparison plots.
    to_beat = if search.board.wasted_work > limit { Cost { ..cost, in_all: 0 } } else { cost }
    if to_beat <= ideal { break }

    stocks = search.take_stock_with_gaps()
    if has_room(puzzle, stocks) and least_cost(puzzle, stocks) < to_beat {
      if search.is_complete() {
        answer = search.answer()
        cost = cost_of(puzzle, answer)
        continue
      }

      if search.step_forward(prefers_disturbed: true) { continue }
    }

    if not search.step_back() { break }
  }

  Improved { answer, cost, is_best: cost == ideal or search.board.wasted_work <= limit }
}

fn cost_of(puzzle: Puzzle, answer: [ChoiceId]) -> Cost {
  undisturbed = answer.filter(id => not puzzle.choices[id].is_disturbed)
  treated = undisturbed.count(id => puzzle.choices[id].role != puzzle.control_role())
  Cost { treated, in_all: undisturbed.size }
}
