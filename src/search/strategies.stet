// The ways to look for an answer, in the order that they're tried.

import ../puzzle { ChoiceId, FillOrder, Puzzle }
import ./backtracking { Search }
import ./close_sets { CloseSets }
import ./loose_sets { LooseSets }
import ./probe { Probe }
import ./regions { fit_by_region }
import ./subpuzzle { Subpuzzle }
import ./work { Attempt, Outcome, WorkLimit }

// Looks for any answer. It has several ways to look, so it may waste a few times its limit before
// it gives up, and another limit may find another answer.
pub fn fit(puzzle: Puzzle, limit: WorkLimit) -> Outcome { fit_without(puzzle, limit, []).outcome }

// Like `fit`, but it uses none of the choices in `without`, and says how much work it wasted.
pub fn fit_without(puzzle: Puzzle, limit: WorkLimit, without: [ChoiceId]) -> Attempt {
  if puzzle.has_close_sets() {
    fit_close_sets(puzzle, limit, without)
  } else {
    fit_loose_sets(puzzle, limit, without)
  }
}

// The plain search goes first, since most puzzles are easy, and it gives the most compact answer.
// A puzzle that outlasts a small share of the limit is usually settled sooner another way. With all
// of the limit here, test/seasons.py's seasons take about a quarter longer.
fn first_try(limit: WorkLimit) -> WorkLimit { limit / 16 }

fn fit_loose_sets(puzzle: Puzzle, limit: WorkLimit, without: [ChoiceId]) -> Attempt {
  var search = Search<LooseSets>(puzzle, without)
  search.run(first_try(limit))
    .or_else(() => fit_by_region<LooseSets>(puzzle, limit, without))
    .or_else(() => search.run(limit))
}

fn fit_close_sets(puzzle: Puzzle, limit: WorkLimit, without: [ChoiceId]) -> Attempt {
  var search = Search<CloseSets>(puzzle, without)
  search.run(first_try(limit)).or_else(() => fit_usable(puzzle, limit, without))
}

// Searches just the choices that some set could use. Without the others, the stock is nearer the
// truth, and more stands come apart.
fn fit_usable(puzzle: Puzzle, limit: WorkLimit, without: [ChoiceId]) -> Attempt {
  (usable, work) = usable_choices(puzzle, limit, without)
  var smaller = Subpuzzle(puzzle, usable, puzzle.sets)
  smaller.puzzle.split_habitats()
  var attempt = fit_in_each_order(edit smaller.puzzle, limit)
  if edit attempt.outcome is :found(answer) { answer = smaller.to_whole(answer) }
  attempt.after(work)
}

// Returns each choice that a set might use, and the work that it took to rule out the others.
fn usable_choices(puzzle: Puzzle, limit: WorkLimit, without: [ChoiceId]) -> (List<ChoiceId>, Int) {
  closed = Set.of(without)
  one_set = Subpuzzle(puzzle, puzzle.ids().filter(id => not closed.has(id)), sets: 1)
  var probe = Probe.new(one_set.puzzle, limit)
  usable = one_set.puzzle.ids().filter(id => probe.fit_around(id) is not :impossible)
  (one_set.to_whole(usable), probe.work)
}

fn fit_in_each_order(edit puzzle: Puzzle, limit: WorkLimit) -> Attempt {
  var attempt = Attempt { outcome: :gave_up }
  for order in FillOrder.all {
    puzzle.fill_order = order
    var search = Search<CloseSets>(puzzle)
    attempt = search.run(limit)
      .or_else(() => fit_by_region<CloseSets>(puzzle, limit, []))
      .after(attempt.work)
    if attempt.outcome is not :gave_up { break }
  }

  attempt
}
