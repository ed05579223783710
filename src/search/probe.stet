// Searches for answers that use a given choice.

import ../puzzle { ChoiceId, Puzzle }
import ./backtracking { Search, Sets }
import ./close_sets { CloseSets }
import ./loose_sets { LooseSets }
import ./work { Attempt, Outcome, WorkLimit, rest_of }

// A refusal may need thousands of these searches, so they share one limit, and all of their work
// counts toward it, wasted or not.
pub type Probe { puzzle: read Puzzle, limit: WorkLimit, pub readonly work: Int = 0 }

pub fn Probe.new(puzzle: Puzzle, limit: WorkLimit) -> Probe { Probe { puzzle, limit } }

pub fn Probe.fit_around(edit self, wanted: ChoiceId) -> Outcome {
  if @work > @limit { return :gave_up }
  if @puzzle.has_close_sets() { @run<CloseSets>(wanted) } else { @run<LooseSets>(wanted) }
}

fn Probe.run<S: Sets>(edit self, wanted: ChoiceId) -> Outcome {
  var search = Search<S>.around(@puzzle, wanted)
  Attempt { outcome, work } = search.run(rest_of(@limit, @work))

  // Setting up the search took a look at every choice, and so did each pick that it kept.
  @work += work + (search.board.picks.size + 1) * @puzzle.choices.size
  outcome
}
