// Finds all of a proposal's sets at once, by backtracking.

import ../puzzle { ChoiceId, Puzzle }
import ./board { Board }
import ./stock { Stock, has_room }
import ./work { Attempt, Outcome, WorkLimit }

// How a search builds up its sets. A puzzle that has close sets needs `CloseSets`, and any other
// takes `LooseSets`.
internal trait Sets {
  new(puzzle: Puzzle) -> Self

  // Has every answer use `wanted`, whose rivals are closed. This comes before the first step.
  insist_on(edit self, edit board: Board, wanted: ChoiceId)

  // Makes the next pick, or returns false if the picks so far lead nowhere.
  step_forward(edit self, edit board: Board, prefers_disturbed: Bool) -> Bool

  // Keeps a pick that was just taken back from being tried in the same place again.
  pass_over(edit self, edit board: Board, id: ChoiceId)

  // Adds the undisturbed plots that unfinished sets must take, where the stock doesn't show that.
  count_gaps(self, board: Board, edit stocks: [Stock])

  is_complete(self, board: Board) -> Bool
  answer(self, board: Board) -> List<ChoiceId>
}

internal type Search<S: Sets> { pub readonly board: Board, sets: S }

// The search uses none of the choices in `without`.
internal fn Search.new(puzzle: Puzzle, without: [ChoiceId] = []) -> Search<S> {
  var board = Board.new(puzzle)
  for id in without { board.close(id) }
  Search { board, sets: S.new(puzzle) }
}

// The search finds only answers that use `wanted`.
internal fn Search.around(puzzle: Puzzle, wanted: ChoiceId) -> Search<S> {
  var search = Search<S>(puzzle, without: puzzle.choices[wanted].rivals)
  search.sets.insist_on(edit search.board, wanted)
  search
}

// A search that gave up can be run again with a higher limit, and goes on from where it was. The
// limit is on all of its runs together, and the attempt has the work of just this one.
internal fn Search.run(edit self, limit: WorkLimit) -> Attempt {
  wasted_before = @board.wasted_work
  outcome = @go_on(limit)
  Attempt { outcome, work: @board.wasted_work - wasted_before }
}

fn Search.go_on(edit self, limit: WorkLimit) -> Outcome {
  while @board.wasted_work <= limit {
    if has_room(@board.puzzle, @board.take_stock()) {
      if @is_complete() { return :found(@answer()) }
      if @step_forward(prefers_disturbed: false) { continue }
    }

    if not @step_back() { return :impossible }
  }

  :gave_up
}

internal fn Search.step_forward(edit self, prefers_disturbed: Bool) -> Bool {
  @sets.step_forward(edit @board, prefers_disturbed)
}

// Takes back the last pick, or returns false if there is none.
internal fn Search.step_back(edit self) -> Bool {
  id = @board.take_back() else return false
  @sets.pass_over(edit @board, id)
  true
}

// This takes longer than the board's own count, and gives a closer bound on an answer's cost.
internal fn Search.take_stock_with_gaps(self) -> List<Stock> {
  var stocks = @board.take_stock()
  @sets.count_gaps(@board, edit stocks)
  stocks
}

internal fn Search.is_complete(self) -> Bool { @sets.is_complete(@board) }
internal fn Search.answer(self) -> List<ChoiceId> { @sets.answer(@board) }
