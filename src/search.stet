// Finds all of a proposal's sets at once, by backtracking.
//
// Only treated plots are searched for. Comparison plots never interfere with each other, so it's
// enough to count those that are still open, and hand them out at the end. That isn't so if a set's
// plots have to be close together, and groups.stet has the steps for that case.

part groups, regions

import ./puzzle { ChoiceId, FillOrder, Puzzle }
import ./search/work { Attempt, Outcome, WorkLimit, rest_of }
import ./stock { Cost, Stock, has_room, least_cost }
import ./subpuzzle { Subpuzzle }

// Looks for any answer. It has several ways to look, so it may waste a few times its limit before
// it gives up, and another limit may find another answer.
pub fn fit(puzzle: Puzzle, limit: WorkLimit) -> Outcome { fit_without(puzzle, limit, []).outcome }

// Like `fit`, but it uses none of the choices in `without`, and says how much work it wasted.
pub fn fit_without(puzzle: Puzzle, limit: WorkLimit, without: [ChoiceId]) -> Attempt {
  var search = Search.new(puzzle)
  for id in without { search.close(id) }

  // Most puzzles are easy, and this search gives the most compact answer.
  first_try = search.run(limit / 16)
  if puzzle.has_close_sets() {
    first_try.or_else(() => fit_usable(puzzle, limit, without))
  } else {
    first_try.or_else(() => fit_by_region(puzzle, limit, without)).or_else(() => search.run(limit))
  }
}

// 0, 1, 2, 5, 10, 20, 50 and so on, as far as an Int goes.
const stages: List<WorkLimit> =
  [0] + List.filled_by(3 * 19, at => [1, 2, 5][at % 3] * 10.pow(at / 3))

// Like `fit`, but unless it gives up, every higher limit has the same outcome. It always makes the
// same searches in the same order, and the limit only says where to stop.
pub fn settle(puzzle: Puzzle, limit: WorkLimit) -> Outcome {
  claim any end in 0..=stages.size { stops_at(puzzle, limit, end, result) }

  for at, stage in stages {
    invariant gets_to(puzzle, limit, at)

    if stage > limit { break }
    outcome = fit(puzzle, stage)
    if outcome is not :gave_up { return outcome }
  }

  :gave_up
}

// Each stage before `end` is within the limit, and gives up.
spec fn gets_to(puzzle: Puzzle, limit: WorkLimit, end: Int) -> Bool {
  0 <= end <= stages.size and every at in 0..end {
    stages[at] <= limit
      and fit(puzzle, stages[at]) returns _
      and fit(puzzle, stages[at]) is :gave_up
  }
}

// The stage at `end` is the first to settle the puzzle, or the first that's out of reach.
spec fn stops_at(puzzle: Puzzle, limit: WorkLimit, end: Int, outcome: Outcome) -> Bool {
  gets_to(puzzle, limit, end)
    and if end < stages.size and stages[end] <= limit {
      outcome is not :gave_up
        and fit(puzzle, stages[end]) returns _
        and fit(puzzle, stages[end]) == outcome
    } else {
      outcome is :gave_up
    }
}

pub proof fn settled_for_good(puzzle: Puzzle, low: WorkLimit, high: WorkLimit) {
  require low <= high

  claim if settle(puzzle, low) returns first {
    if settle(puzzle, high) returns rerun { first is :gave_up or rerun == first }
  }
}

// Searches for answers that use a given choice. A refusal may need thousands of these searches, so
// they share one limit, and all of their work counts toward it, wasted or not.
pub type Probe { puzzle: read Puzzle, limit: WorkLimit, pub readonly work: Int = 0 }

pub fn Probe.new(puzzle: Puzzle, limit: WorkLimit) -> Probe { Probe { puzzle, limit } }

pub fn Probe.fit_around(edit self, wanted: ChoiceId) -> Outcome {
  if @work > @limit { return :gave_up }
  choice = @puzzle.choices[wanted]
  var search = Search.new(@puzzle)
  search.first_habitat = choice.habitat
  for id in choice.rivals { search.close(id) }
  if @puzzle.has_close_sets() { search.insist_on(wanted) }
  var outcome = search.run(rest_of(@limit, @work)).outcome
  @work += search.wasted_work + (search.picks.size + 1) * @puzzle.choices.size

  // The answer has none of its rivals, so it can take its role's place in the first set.
  if edit outcome is :found(answer) and not answer.has(wanted) { answer[choice.role] = wanted }
  outcome
}

// Moves just the sets of `answer` that use a choice in `without`, to ground that the others leave
// open. That's far quicker than placing them all. If it finds no answer, there may still be one.
pub fn move_sets(
  puzzle: Puzzle,
  answer: [ChoiceId],
  limit: WorkLimit,
  without: [ChoiceId],
) -> Outcome {
  closed = Set.of(without)
  var staying = List<ChoiceId>()
  for set in answer.chunks(puzzle.set_size()) {
    if not set.any(id => closed.has(id)) { staying.extend(set) }
  }

  moving = Subpuzzle.beside(puzzle, staying, without)
  :found(moved) = fit(moving.puzzle, limit) else return :gave_up
  :found(staying + moving.to_whole(moved))
}

// `is_best` is false if the limit was reached while a cheaper answer was still possible.
pub data Improved { answer: List<ChoiceId>, cost: Cost, is_best: Bool }

// How much work may be wasted on choosing a grant's plots. If the caller could raise this, a rerun
// would move firm grants.
const grant_work_limit = 20_000_000

// A treatment can't be undone, so keeping one off undisturbed ground gets this many times the work.
const effort_to_treat_less = 20

// The answer to grant. `known` may come from a hurried search, whose sets are less compact, so it's
// only used if an unhurried one finds none.
pub fn choose(puzzle: Puzzle, take known: List<ChoiceId>) -> Improved {
  start = if fit(puzzle, grant_work_limit) is :found(compact) { compact } else { known }
  improve(puzzle, start, grant_work_limit)
}

// Looks for an answer that uses less undisturbed ground. This is apart from `fit`, because
// disturbed plots may be scattered, and trying them first can waste the limit in a tight forest.
pub fn improve(puzzle: Puzzle, take answer: List<ChoiceId>, limit: WorkLimit) -> Improved {
  if puzzle.has_close_sets() and puzzle.sets > 1 { improve_each_set(puzzle, edit answer, limit) }
  var cost = cost_of(puzzle, answer), search = Search.new(puzzle)
  ideal = least_cost(puzzle, search.take_stock())
  while search.wasted_work <= limit * effort_to_treat_less {
    // Past the limit, it passes over answers that would only have better comparison plots.
    to_beat = if search.wasted_work > limit { Cost { ..cost, in_all: 0 } } else { cost }
    if to_beat <= ideal { break }

    var stocks = search.take_stock()
    search.count_gaps(edit stocks)
    if has_room(puzzle, stocks) and least_cost(puzzle, stocks) < to_beat {
      if search.is_complete() {
        answer = search.answer()
        cost = cost_of(puzzle, answer)
        continue
      }

      if search.step_forward(prefers_disturbed: true) { continue }
    }

    if not search.step_back() { break }
  }

  Improved { answer, cost, is_best: cost == ideal or search.wasted_work <= limit }
}

fn cost_of(puzzle: Puzzle, answer: [ChoiceId]) -> Cost {
  undisturbed = answer.filter(id => not puzzle.choices[id].is_disturbed)
  treated = undisturbed.count(id => puzzle.choices[id].role != puzzle.control_role())
  Cost { treated, in_all: undisturbed.size }
}

type State = open | picked | closed

// `closed_before` is how many choices were closed when this one was picked.
type Pick { id: ChoiceId, closed_before: Size }

type Search {
  puzzle: read Puzzle,
  states: List<State>,
  open_rivals: List<Int>,       // For each choice, how many of its rivals aren't closed.
  picks: List<Pick> = [],       // Treated plots, a set at a time.
  closed: List<ChoiceId> = [],  // In the order that they were closed, for undoing.
  first_habitat: Size? = none,  // Where the first set has to be.
  wasted_work: Int = 0,
  grouping: Grouping,  // It stays empty unless the puzzle has close sets.
}

fn Search.new(puzzle: Puzzle) -> Search {
  Search {
    puzzle,
    states: List.filled(puzzle.choices.size, State.open),
    open_rivals: puzzle.choices.map(choice => Int(choice.rivals.size)),
    grouping: Grouping { first_role: puzzle.first_role() },
  }
}

// A search that gave up can be run again with a higher limit, and goes on from where it was.
fn Search.run(edit self, limit: WorkLimit) -> Attempt {
  wasted_before = @wasted_work
  outcome = @go_on(limit)
  Attempt { outcome, work: @wasted_work - wasted_before }
}

fn Search.go_on(edit self, limit: WorkLimit) -> Outcome {
  while @wasted_work <= limit {
    if has_room(@puzzle, @take_stock()) {
      if @is_complete() { return :found(@answer()) }
      if @step_forward(prefers_disturbed: false) { continue }
    }

    if not @step_back() { return :impossible }
  }

  :gave_up
}

fn Search.close(edit self, id: ChoiceId) {
  if @states[id] is :closed { return }
  @states[id] = :closed
  @closed.push(id)
  for rival in @puzzle.choices[id].rivals { @open_rivals[rival] -= 1 }
}

fn Search.reopen(edit self, id: ChoiceId) {
  @states[id] = :open
  for rival in @puzzle.choices[id].rivals { @open_rivals[rival] += 1 }
  @wasted_work += @puzzle.choices[id].rivals.size
}

// Picks the next treated plot, or returns false if none is open. The one that closes the fewest
// others goes first, which keeps a study compact and leaves the most room for its other sets.
fn Search.step_forward(edit self, prefers_disturbed: Bool) -> Bool {
  if @puzzle.has_close_sets() { return @grow_groups(prefers_disturbed) }
  role = @picks.size % @puzzle.treated_per_set
  habitat = if @picks.is_empty() {
    @first_habitat
  } else {
    @picks.get(@picks.size - role).map(first => @puzzle.choices[first.id].habitat)
  }

  @pick(@best_open(role, habitat, prefers_disturbed) else return false)
  true
}

fn Search.best_open(self, role: Size, habitat: Size?, prefers_disturbed: Bool) -> ChoiceId? {
  var best: (Bool, Int, ChoiceId)? = none
  for id, choice in @puzzle.choices {
    if not @is_open_as(role, id) { continue }
    if habitat is some(needed) and choice.habitat != needed { continue }
    rank = @rank(id, prefers_disturbed)
    if best is not some(other) or rank < other { best = rank }
  }

  best.map(((_, _, id)) => id)
}

fn Search.is_open_as(self, role: Size, id: ChoiceId) -> Bool {
  @states[id] is :open and @puzzle.choices[id].role == role
}

fn Search.rank(self, id: ChoiceId, prefers_disturbed: Bool) -> (Bool, Int, ChoiceId) {
  (prefers_disturbed and not @puzzle.choices[id].is_disturbed, @open_rivals[id], id)
}

// Disturbed comparison plots go first, and then those nearest to their set's first plot.
fn Search.control_rank(self, id: ChoiceId, first: ChoiceId) -> (Bool, Int) {
  choice = @puzzle.choices[id]
  (not choice.is_disturbed, choice.bounds.squared_distance(@puzzle.choices[first].bounds))
}

fn Search.pick(edit self, id: ChoiceId) {
  @picks.push(Pick { id, closed_before: @closed.size })
  @states[id] = :picked
  for rival in @puzzle.choices[id].rivals { @close(rival) }
}

// Takes back the last pick, or returns false if there is none. That choice is then closed for the
// later sets too: an answer that used it there would just be a reordering of one already tried.
fn Search.step_back(edit self) -> Bool {
  last = @picks.pop() else return false
  for id in @closed.split_off(last.closed_before) { @reopen(id) }
  if @puzzle.has_close_sets() { @leave_group(last.id) } else { @close(last.id) }
  @wasted_work += @puzzle.choices.size
  true
}

fn Search.is_complete(self) -> Bool {
  if @puzzle.has_close_sets() { return @grouping.is_complete(@puzzle) }
  @picks.size / @puzzle.treated_per_set == @puzzle.sets
}

fn Search.take_stock(self) -> List<Stock> {
  var stocks = List.filled(@puzzle.habitat_count, Stock.new(@puzzle))
  for id, choice in @puzzle.choices {
    if @states[id] is not :closed {
      stocks[choice.habitat].add(choice, @states[id] is :picked, @puzzle)
    }
  }

  stocks
}

// Completes each set from the comparison plots that are left.
fn Search.answer(self) -> List<ChoiceId> {
  if @puzzle.has_close_sets() { return @grouping.answer(@puzzle) }
  choices = @puzzle.choices
  var controls = List.filled(@puzzle.habitat_count, List<ChoiceId>())
  for id, choice in choices {
    if @states[id] is :open and choice.role == @puzzle.control_role() {
      controls[choice.habitat].push(id)
    }
  }

  var answer = List<ChoiceId>()
  for treated in @picks.chunks(@puzzle.treated_per_set) {
    for pick in treated { answer.push(pick.id) }
    first = treated[0].id
    edit left = controls[choices[first].habitat]
    for _ in 0..@puzzle.controls_per_set {
      best = left.find_min_by(id => @control_rank(id, first))
        else panic("has_room counted enough comparison plots")
      answer.push(left.remove(best))
    }
  }

  answer
}
