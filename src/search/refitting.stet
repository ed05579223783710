// Finds another answer when some choices of the last one are ruled out.

import ../puzzle { ChoiceId, Puzzle }
import ./strategies { fit, fit_without }
import ./subpuzzle { Subpuzzle }
import ./work { Outcome, WorkLimit, default_work_limit }

// A refusal may need another answer for each of hundreds of studies, and a whole search for each
// would take minutes. So those searches share an allowance of this many times the limit. That's
// enough for a season's refusals: in test/seasons.py, 60 shortens no list, and 5 lengthens some.
const usual_allowance = 20

// Only a whole search can show that there's no answer. While none has given up, a refusal can still
// say that each study must give way, which is worth a wait three times as long, but not minutes.
const allowance_while_exact = 60

// Moving sets has no allowance, so it takes a hundred tries to waste one limit. In test/crowded.py,
// more work for each try shortens no list, and a tenth as much lengthens them.
const moves_per_limit = 100

pub type Refitter {
  puzzle: read Puzzle,
  limit: WorkLimit,
  work: Int = 0,  // Just that of the searches for a whole new answer.
  pub readonly has_given_up: Bool = false,
}

pub fn Refitter.new(puzzle: Puzzle, limit: WorkLimit) -> Refitter { Refitter { puzzle, limit } }

// Returns an answer that uses none of the choices in `without`, to replace one that does. None
// means that there's no such answer, unless `has_given_up`.
pub fn Refitter.refit(edit self, answer: [ChoiceId], without: [ChoiceId]) -> List<ChoiceId>? {
  match @search(answer, without) {
    :found(another) => another
    :impossible => none
    :gave_up => {
      @has_given_up = true
      none
    }
  }
}

fn Refitter.search(edit self, answer: [ChoiceId], without: [ChoiceId]) -> Outcome {
  if @has_spent(usual_allowance) {
    if move_sets(@puzzle, answer, @limit / moves_per_limit, without) is some(moved) {
      return :found(moved)
    }

    if @has_given_up or @has_spent(allowance_while_exact) { return :gave_up }
  }

  attempt = fit_without(@puzzle, @limit, without)
  @work += attempt.work
  attempt.outcome
}

// A limit below the default already keeps the searches short, so it counts as the default.
fn Refitter.has_spent(self, allowance: Int) -> Bool {
  @work / max(@limit, default_work_limit) >= allowance
}

// Moves just the sets of `answer` that use a choice in `without`, to ground that the others leave
// open. That's far quicker than placing them all. If it finds no answer, there may still be one.
fn move_sets(
  puzzle: Puzzle,
  answer: [ChoiceId],
  limit: WorkLimit,
  without: [ChoiceId],
) -> List<ChoiceId>? {
  closed = Set.of(without)
  var staying = List<ChoiceId>()
  for set in answer.chunks(puzzle.set_size()) {
    if not set.any(id => closed.has(id)) { staying.extend(set) }
  }

  moving = Subpuzzle.beside(puzzle, staying, without)
  :found(moved) = fit(moving.puzzle, limit) else return none
  staying + moving.to_whole(moved)
}
