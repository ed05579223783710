// Which of a puzzle's choices a search has picked, and which that leaves open.

import ../puzzle { ChoiceId, Puzzle }
import ./stock { Stock }

type State = open | picked | closed

// `closed_before` is how many choices were closed when this one was picked.
internal data Pick { id: ChoiceId, closed_before: Size }

internal type Board {
  pub readonly puzzle: read Puzzle,
  pub readonly picks: List<Pick> = [],
  pub wasted_work: Int = 0,
  states: List<State>,
  open_rivals: List<Int>,       // For each choice, how many of its rivals aren't closed.
  closed: List<ChoiceId> = [],  // In the order that they were closed, for undoing.
}

internal fn Board.new(puzzle: Puzzle) -> Board {
  Board {
    puzzle,
    states: List.filled(puzzle.choices.size, State.open),
    open_rivals: puzzle.choices.map(choice => Int(choice.rivals.size)),
  }
}

internal fn Board.pick(edit self, id: ChoiceId) {
  @picks.push(Pick { id, closed_before: @closed.size })
  @states[id] = :picked
  for rival in @puzzle.choices[id].rivals { @close(rival) }
}

// Picks a choice for good, so that `take_back` never gets to it. Its rivals have to be closed.
internal fn Board.pin(edit self, id: ChoiceId) { @states[id] = :picked }

// Undoes the last pick, which is then open again, and returns it.
internal fn Board.take_back(edit self) -> ChoiceId? {
  last = try @picks.pop()
  for id in @closed.split_off(last.closed_before) { @reopen(id) }
  @states[last.id] = :open
  @wasted_work += @puzzle.choices.size
  last.id
}

// The choice stays closed until the latest pick is taken back.
internal fn Board.close(edit self, id: ChoiceId) {
  if @states[id] is :closed { return }
  @states[id] = :closed
  @closed.push(id)
  for rival in @puzzle.choices[id].rivals { @open_rivals[rival] -= 1 }
}

fn Board.reopen(edit self, id: ChoiceId) {
  @states[id] = :open
  for rival in @puzzle.choices[id].rivals { @open_rivals[rival] += 1 }
  @wasted_work += @puzzle.choices[id].rivals.size
}

internal fn Board.is_open(self, id: ChoiceId) -> Bool { @states[id] is :open }

internal fn Board.is_open_as(self, role: Size, id: ChoiceId) -> Bool {
  @is_open(id) and @puzzle.choices[id].role == role
}

internal fn Board.best_open(
  self,
  role: Size,
  habitat: Size?,
  prefers_disturbed: Bool,
) -> ChoiceId? {
  var best: (Bool, Int, ChoiceId)? = none
  for id, state in @states {
    if state is not :open { continue }
    choice = @puzzle.choices[id]
    if choice.role != role { continue }
    if habitat is some(needed) and choice.habitat != needed { continue }
    rank = @rank(id, prefers_disturbed)
    if best is not some(other) or rank < other { best = rank }
  }

  best.map(((_, _, id)) => id)
}

// The choice that closes the fewest others goes first, which keeps a study compact and leaves the
// most room for its other sets.
internal fn Board.rank(self, id: ChoiceId, prefers_disturbed: Bool) -> (Bool, Int, ChoiceId) {
  (prefers_disturbed and not @puzzle.choices[id].is_disturbed, @open_rivals[id], id)
}

// Disturbed comparison plots go first, and then those nearest to their set's first plot.
internal fn Board.control_rank(self, id: ChoiceId, first: ChoiceId) -> (Bool, Int) {
  choice = @puzzle.choices[id]
  (not choice.is_disturbed, choice.bounds.squared_distance(@puzzle.choices[first].bounds))
}

internal fn Board.take_stock(self) -> List<Stock> {
  var stocks = List.filled(@puzzle.habitat_count, Stock.new(@puzzle))
  for id, choice in @puzzle.choices {
    if @states[id] is not :closed {
      stocks[choice.habitat].add(choice, @states[id] is :picked, @puzzle)
    }
  }

  stocks
}
