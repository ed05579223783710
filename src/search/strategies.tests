import ../fixtures { burn, fertilize, proposal, puzzle_for, row, thin }
import ../proposals { Proposal }
import ../schedule { Schedule }
import ./work { default_work_limit }

// The plots that are found in an empty row, or none if it's impossible.
fn plots_for(wanted: Proposal, letters: Str) -> List<Int>? {
  schedule = Schedule.new(row(letters))
  candidates = wanted.candidates(schedule.forest)
  match fit(Puzzle.new(schedule, wanted, candidates), default_work_limit) {
    :found(ids) => {
      expect wanted.is_filled_by(schedule.forest, ids.map(id => candidates[id]))
      ids.map(id => Int(candidates[id].plot))
    }
    :impossible => none
    :gave_up => panic("a small search finishes")
  }
}

test "a comparison plot is the nearest match beyond the treatment's reach" {
  expect plots_for(proposal([burn]), "aaaaa") == [0, 2]
  expect plots_for(proposal([burn]), "aab") is none
  expect plots_for(proposal([fertilize]), "aaa") == [2, 1]
}

test "treated plots huddle together when that's the only way to fit" {
  expect plots_for(proposal([burn], sets: 3), "aaaaaaa") == [0, 4, 1, 5, 2, 6]
  expect plots_for(proposal([burn], sets: 3), "aaaaaa") is none
}

test "sets may be in different habitats, but one set may not" {
  expect plots_for(proposal([thin], sets: 2), "abab") == [0, 2, 1, 3]
  expect plots_for(proposal([thin], sets: 2), "aaab") is none
}

test "a set may have several treatments and comparison plots" {
  wanted = Proposal { ..proposal([thin, burn]), controls_per_set: 2 }
  expect plots_for(wanted, "aaaaa") is some(plots) and plots.size == 4
  expect plots_for(wanted, "aaaa") is none
}

test "an enormous request is simply impossible" {
  expect plots_for(proposal([thin, burn], sets: Int.max_value()), "aaaaa") is none
  expect plots_for(Proposal { ..proposal([thin]), controls_per_set: 1 << 48 }, "aaaaa") is none
}

test "a search that runs out of work doesn't call the proposal impossible" {
  expect fit(puzzle_for(proposal([burn], sets: 3), "aaaaaa"), 0) == :gave_up
}

test "a search that the regions don't settle goes on to its full limit" {
  puzzle = puzzle_for(proposal([burn], sets: 4), "aaaaaaaa")
  var whole = Search<LooseSets>(puzzle)
  expect whole.run(default_work_limit).outcome == :impossible
  expect fit(puzzle, whole.board.wasted_work) == :impossible
  expect fit(puzzle, whole.board.wasted_work - 1) == :gave_up
}
