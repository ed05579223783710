import random
import ../conditions { Conditions }
import ../fixtures { burn, fertilize, proposal, puzzle_for, row }
import ../proposals { Proposal }
import ../schedule { Schedule }

test "sets that are moved make a whole answer with those that stay" (seed: u64) {
  var rng = random.new(seed)
  schedule = Schedule.new(row("a".repeat(40) + "b".repeat(40)))
  wanted = Proposal {
    ..proposal(if rng.below(2) == 0 { [burn] } else { [burn, fertilize] }, sets: 1 + rng.below(4)),
    conditions: each(Conditions {}, Conditions { set_within_m: 740, independent: true }),
  }

  candidates = wanted.candidates(schedule.forest)
  puzzle = Puzzle.new(schedule, wanted, candidates)
  :found(answer) = fit(puzzle, default_work_limit) else panic("the row has room to spare")
  without = puzzle.ids().filter(_ => rng.below(10) == 0) + [answer[rng.below(answer.size)]]
  moved = move_sets(puzzle, answer, default_work_limit, without) else panic("it still has")
  expect wanted.is_filled_by(schedule.forest, moved.map(id => candidates[id]))
  expect not moved.any(id => without.has(id))
  for set in answer.chunks(puzzle.set_size()) {
    expect set.any(id => without.has(id)) or set.all(id => moved.has(id))
  }
}

test "a set that can't move by itself doesn't make the puzzle impossible" {
  // Two burns fit only at one end, with their comparison plots at the other.
  puzzle = puzzle_for(proposal([burn], sets: 2), "aaaaa")
  :found(answer) = fit(puzzle, default_work_limit) else panic("the proposal fits")
  expect move_sets(puzzle, answer, default_work_limit, answer[..1]) is none
  expect fit_without(puzzle, default_work_limit, answer[..1]).outcome is :found(_)
}

test "past the usual allowance, a whole search is only made to keep every result certain" {
  puzzle = puzzle_for(proposal([burn], sets: 2), "aaaaa")
  :found(answer) = fit(puzzle, default_work_limit) else panic("the proposal fits")
  (limits_spent, has_given_up, is_found) = each(
    (usual_allowance - 1, true, true),
    (usual_allowance, true, false),
    (allowance_while_exact - 1, false, true),
    (allowance_while_exact, false, false),
  )

  // As above, only a whole search finds this answer.
  work = limits_spent * default_work_limit
  var refitter = Refitter { puzzle, limit: default_work_limit, work, has_given_up }
  expect (refitter.refit(answer, answer[..1]) is not none) == is_found
  expect refitter.has_given_up == (has_given_up or not is_found)
}
