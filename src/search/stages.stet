// Decides whether a proposal fits, in a way that a higher limit can't overturn. The search limit
// may reach a grant only through `settle`, or a rerun would move firm grants.

import ../puzzle { Puzzle }
import ./strategies { fit }
import ./work { Outcome, WorkLimit }

// The limit of each stage: 0, 1, 2, 5, 10, 20, 50 and so on, as far as an Int goes.
const limits: List<WorkLimit> =
  [0] + List.filled_by(3 * 19, at => [1, 2, 5][at % 3] * 10.pow(at / 3))

// Like `fit`, but unless it gives up, every higher limit has the same outcome. It always makes the
// same searches in the same order, and the limit only says where to stop.
pub fn settle(puzzle: Puzzle, limit: WorkLimit) -> Outcome {
  claim any end in 0..=limits.size { stops_at(puzzle, limit, end, result) }

  for at, stage in limits {
    invariant gets_to(puzzle, limit, at)

    if stage > limit { break }
    outcome = fit(puzzle, stage)
    if outcome is not :gave_up { return outcome }
  }

  :gave_up
}

// Each stage before `end` is within the limit, and gives up.
spec fn gets_to(puzzle: Puzzle, limit: WorkLimit, end: Int) -> Bool {
  0 <= end <= limits.size and every at in 0..end {
    limits[at] <= limit
      and fit(puzzle, limits[at]) returns _
      and fit(puzzle, limits[at]) is :gave_up
  }
}

// The stage at `end` is the first to settle the puzzle, or the first that's out of reach.
spec fn stops_at(puzzle: Puzzle, limit: WorkLimit, end: Int, outcome: Outcome) -> Bool {
  gets_to(puzzle, limit, end)
    and if end < limits.size and limits[end] <= limit {
      outcome is not :gave_up
        and fit(puzzle, limits[end]) returns _
        and fit(puzzle, limits[end]) == outcome
    } else {
      outcome is :gave_up
    }
}

pub proof fn settled_for_good(puzzle: Puzzle, low: WorkLimit, high: WorkLimit) {
  require low <= high

  claim if settle(puzzle, low) returns first {
    if settle(puzzle, high) returns rerun { first is :gave_up or rerun == first }
  }
}
