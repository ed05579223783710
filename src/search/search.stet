// Finds all of a proposal's sets at once.

import ../puzzle { ChoiceId, FillOrder, Puzzle }
import ./backtracking { Search, Sets }
import ./close_sets { CloseSets }
import ./loose_sets { LooseSets }
import ./regions { fit_by_region }
import ./work { Attempt, Outcome, WorkLimit, rest_of }
import ../stock { Cost, has_room, least_cost }
import ../subpuzzle { Subpuzzle }

// Looks for any answer. It has several ways to look, so it may waste a few times its limit before
// it gives up, and another limit may find another answer.
pub fn fit(puzzle: Puzzle, limit: WorkLimit) -> Outcome { fit_without(puzzle, limit, []).outcome }

// Like `fit`, but it uses none of the choices in `without`, and says how much work it wasted.
pub fn fit_without(puzzle: Puzzle, limit: WorkLimit, without: [ChoiceId]) -> Attempt {
  if puzzle.has_close_sets() {
    fit_close_sets(puzzle, limit, without)
  } else {
    fit_loose_sets(puzzle, limit, without)
  }
}

// Most puzzles are easy, and the plain search gives the most compact answer.
fn first_try(limit: WorkLimit) -> WorkLimit { limit / 16 }

fn fit_loose_sets(puzzle: Puzzle, limit: WorkLimit, without: [ChoiceId]) -> Attempt {
  var search = Search<LooseSets>(puzzle, without)
  search.run(first_try(limit))
    .or_else(() => fit_by_region<LooseSets>(puzzle, limit, without))
    .or_else(() => search.run(limit))
}

fn fit_close_sets(puzzle: Puzzle, limit: WorkLimit, without: [ChoiceId]) -> Attempt {
  var search = Search<CloseSets>(puzzle, without)
  search.run(first_try(limit)).or_else(() => fit_usable(puzzle, limit, without))
}

// Searches just the choices that some set could use. Without the others, the stock is nearer the
// truth, and more stands come apart.
fn fit_usable(puzzle: Puzzle, limit: WorkLimit, without: [ChoiceId]) -> Attempt {
  closed = Set.of(without)
  one_set = Subpuzzle(puzzle, puzzle.ids().filter(id => not closed.has(id)), sets: 1)
  var probe = Probe.new(one_set.puzzle, limit)
  usable = one_set.puzzle.ids().filter(id => probe.fit_around(id) is not :impossible)

  var smaller = Subpuzzle(puzzle, one_set.to_whole(usable), puzzle.sets)
  smaller.puzzle.split_habitats()
  var attempt = fit_in_each_order(edit smaller.puzzle, limit)
  if edit attempt.outcome is :found(answer) { answer = smaller.to_whole(answer) }
  attempt.after(probe.work)
}

fn fit_in_each_order(edit puzzle: Puzzle, limit: WorkLimit) -> Attempt {
  var attempt = Attempt { outcome: :gave_up }
  for order in FillOrder.all {
    puzzle.fill_order = order
    var search = Search<CloseSets>(puzzle)
    attempt = search.run(limit)
      .or_else(() => fit_by_region<CloseSets>(puzzle, limit, []))
      .after(attempt.work)
    if attempt.outcome is not :gave_up { break }
  }

  attempt
}

// 0, 1, 2, 5, 10, 20, 50 and so on, as far as an Int goes.
const stages: List<WorkLimit> =
  [0] + List.filled_by(3 * 19, at => [1, 2, 5][at % 3] * 10.pow(at / 3))

// Like `fit`, but unless it gives up, every higher limit has the same outcome. It always makes the
// same searches in the same order, and the limit only says where to stop.
pub fn settle(puzzle: Puzzle, limit: WorkLimit) -> Outcome {
  claim any end in 0..=stages.size { stops_at(puzzle, limit, end, result) }

  for at, stage in stages {
    invariant gets_to(puzzle, limit, at)

    if stage > limit { break }
    outcome = fit(puzzle, stage)
    if outcome is not :gave_up { return outcome }
  }

  :gave_up
}

// Each stage before `end` is within the limit, and gives up.
spec fn gets_to(puzzle: Puzzle, limit: WorkLimit, end: Int) -> Bool {
  0 <= end <= stages.size and every at in 0..end {
    stages[at] <= limit
      and fit(puzzle, stages[at]) returns _
      and fit(puzzle, stages[at]) is :gave_up
  }
}

// The stage at `end` is the first to settle the puzzle, or the first that's out of reach.
spec fn stops_at(puzzle: Puzzle, limit: WorkLimit, end: Int, outcome: Outcome) -> Bool {
  gets_to(puzzle, limit, end)
    and if end < stages.size and stages[end] <= limit {
      outcome is not :gave_up
        and fit(puzzle, stages[end]) returns _
        and fit(puzzle, stages[end]) == outcome
    } else {
      outcome is :gave_up
    }
}

pub proof fn settled_for_good(puzzle: Puzzle, low: WorkLimit, high: WorkLimit) {
  require low <= high

  claim if settle(puzzle, low) returns first {
    if settle(puzzle, high) returns rerun { first is :gave_up or rerun == first }
  }
}

// Searches for answers that use a given choice. A refusal may need thousands of these searches, so
// they share one limit, and all of their work counts toward it, wasted or not.
pub type Probe { puzzle: read Puzzle, limit: WorkLimit, pub readonly work: Int = 0 }

pub fn Probe.new(puzzle: Puzzle, limit: WorkLimit) -> Probe { Probe { puzzle, limit } }

pub fn Probe.fit_around(edit self, wanted: ChoiceId) -> Outcome {
  if @work > @limit { return :gave_up }
  if @puzzle.has_close_sets() { @run<CloseSets>(wanted) } else { @run<LooseSets>(wanted) }
}

fn Probe.run<S: Sets>(edit self, wanted: ChoiceId) -> Outcome {
  var search = Search<S>.around(@puzzle, wanted)
  Attempt { outcome, work } = search.run(rest_of(@limit, @work))

  // Setting up the search took a look at every choice, and so did each pick that it kept.
  @work += work + (search.board.picks.size + 1) * @puzzle.choices.size
  outcome
}

// Moves just the sets of `answer` that use a choice in `without`, to ground that the others leave
// open. That's far quicker than placing them all. If it finds no answer, there may still be one.
pub fn move_sets(
  puzzle: Puzzle,
  answer: [ChoiceId],
  limit: WorkLimit,
  without: [ChoiceId],
) -> Outcome {
  closed = Set.of(without)
  var staying = List<ChoiceId>()
  for set in answer.chunks(puzzle.set_size()) {
    if not set.any(id => closed.has(id)) { staying.extend(set) }
  }

  moving = Subpuzzle.beside(puzzle, staying, without)
  :found(moved) = fit(moving.puzzle, limit) else return :gave_up
  :found(staying + moving.to_whole(moved))
}

// `is_best` is false if the limit was reached while a cheaper answer was still possible.
pub data Improved { answer: List<ChoiceId>, cost: Cost, is_best: Bool }

// How much work may be wasted on choosing a grant's plots. If the caller could raise this, a rerun
// would move firm grants.
const grant_work_limit = 20_000_000

// A treatment can't be undone, so keeping one off undisturbed ground gets this many times the work.
const effort_to_treat_less = 20

// The answer to grant. `known` may come from a hurried search, whose sets are less compact, so it's
// only used if an unhurried one finds none.
pub fn choose(puzzle: Puzzle, take known: List<ChoiceId>) -> Improved {
  start = if fit(puzzle, grant_work_limit) is :found(compact) { compact } else { known }
  improve(puzzle, start, grant_work_limit)
}

// Looks for an answer that uses less undisturbed ground. This is apart from `fit`, because
// disturbed plots may be scattered, and trying them first can waste the limit in a tight forest.
pub fn improve(puzzle: Puzzle, take answer: List<ChoiceId>, limit: WorkLimit) -> Improved {
  if not puzzle.has_close_sets() { return improve_all_sets<LooseSets>(puzzle, answer, limit) }
  if puzzle.sets > 1 { improve_each_set(puzzle, edit answer, limit) }
  improve_all_sets<CloseSets>(puzzle, answer, limit)
}

// Moves each set in turn to the most disturbed ground that the others leave open. A search of all
// the sets at once seldom gets back to its first few within its limit.
fn improve_each_set(puzzle: Puzzle, edit answer: List<ChoiceId>, limit: WorkLimit) {
  size = puzzle.set_size()
  for start in 0..answer.size by size {
    one_set = Subpuzzle.beside(puzzle, staying: answer[..start] + answer[start + size..])
    present = one_set.from_whole(answer[start..start + size])
    improved = improve(one_set.puzzle, present, limit / puzzle.sets)
    for at, id in one_set.to_whole(improved.answer) { answer[start + at] = id }
  }
}

fn improve_all_sets<S: Sets>(
  puzzle: Puzzle,
  take answer: List<ChoiceId>,
  limit: WorkLimit,
) -> Improved {
  var cost = cost_of(puzzle, answer), search = Search<S>(puzzle)
  ideal = least_cost(puzzle, search.board.take_stock())
  while search.board.wasted_work <= limit * effort_to_treat_less {
    // Past the limit, it passes over answers that would only have better comparison plots.
    to_beat = if search.board.wasted_work > limit { Cost { ..cost, in_all: 0 } } else { cost }
    if to_beat <= ideal { break }

    stocks = search.take_stock_with_gaps()
    if has_room(puzzle, stocks) and least_cost(puzzle, stocks) < to_beat {
      if search.is_complete() {
        answer = search.answer()
        cost = cost_of(puzzle, answer)
        continue
      }

      if search.step_forward(prefers_disturbed: true) { continue }
    }

    if not search.step_back() { break }
  }

  Improved { answer, cost, is_best: cost == ideal or search.board.wasted_work <= limit }
}

fn cost_of(puzzle: Puzzle, answer: [ChoiceId]) -> Cost {
  undisturbed = answer.filter(id => not puzzle.choices[id].is_disturbed)
  treated = undisturbed.count(id => puzzle.choices[id].role != puzzle.control_role())
  Cost { treated, in_all: undisturbed.size }
}
