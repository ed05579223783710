import random
import ../conditions { Conditions }
import ../fixtures { burn, fertilize, proposal, row, thin }
import ../proposals { Proposal }
import ../schedule { Schedule }
import ./work { default_work_limit }

// The plots that are found in an empty row, or none if it's impossible.
fn plots_for(wanted: Proposal, letters: Str) -> List<Int>? {
  schedule = Schedule.new(row(letters))
  candidates = wanted.candidates(schedule.forest)
  match fit(Puzzle.new(schedule, wanted, candidates), default_work_limit) {
    :found(ids) => {
      expect wanted.is_filled_by(schedule.forest, ids.map(id => candidates[id]))
      ids.map(id => Int(candidates[id].plot))
    }
    :impossible => none
    :gave_up => panic("a small search finishes")
  }
}

test "a comparison plot is the nearest match beyond the treatment's reach" {
  expect plots_for(proposal([burn]), "aaaaa") == [0, 2]
  expect plots_for(proposal([burn]), "aab") is none
  expect plots_for(proposal([fertilize]), "aaa") == [2, 1]
}

test "treated plots huddle together when that's the only way to fit" {
  expect plots_for(proposal([burn], sets: 3), "aaaaaaa") == [0, 4, 1, 5, 2, 6]
  expect plots_for(proposal([burn], sets: 3), "aaaaaa") is none
}

test "sets may be in different habitats, but one set may not" {
  expect plots_for(proposal([thin], sets: 2), "abab") == [0, 2, 1, 3]
  expect plots_for(proposal([thin], sets: 2), "aaab") is none
}

test "a set may have several treatments and comparison plots" {
  wanted = Proposal { ..proposal([thin, burn]), controls_per_set: 2 }
  expect plots_for(wanted, "aaaaa") is some(plots) and plots.size == 4
  expect plots_for(wanted, "aaaa") is none
}

test "an enormous request is simply impossible" {
  expect plots_for(proposal([thin, burn], sets: Int.max_value()), "aaaaa") is none
  expect plots_for(Proposal { ..proposal([thin]), controls_per_set: 1 << 48 }, "aaaaa") is none
}

test "a search that runs out of work doesn't call the proposal impossible" {
  schedule = Schedule.new(row("aaaaaa"))
  wanted = proposal([burn], sets: 3)
  expect fit(Puzzle.new(schedule, wanted, wanted.candidates(schedule.forest)), 0) == :gave_up
}

test "searches around a choice share their limit, even if they waste nothing" {
  schedule = Schedule.new(row("aaaa"))
  wanted = proposal([thin])
  puzzle = Puzzle.new(schedule, wanted, wanted.candidates(schedule.forest))
  var probe = Probe.new(puzzle, 0)
  expect probe.fit_around(0) is :found(_)
  expect probe.fit_around(0) == :gave_up
}

test "a search that the regions don't settle goes on to its full limit" {
  schedule = Schedule.new(row("aaaaaaaa"))
  wanted = proposal([burn], sets: 4)
  puzzle = Puzzle.new(schedule, wanted, wanted.candidates(schedule.forest))
  var whole = Search<LooseSets>(puzzle)
  expect whole.run(default_work_limit).outcome == :impossible
  expect fit(puzzle, whole.board.wasted_work) == :impossible
  expect fit(puzzle, whole.board.wasted_work - 1) == :gave_up
}

test "an answer says if the search for less undisturbed ground was cut short" {
  // The disturbed plot can't be burned, but finding that out takes a step back.
  schedule = Schedule.new(row("aAa"))
  wanted = proposal([burn])
  puzzle = Puzzle.new(schedule, wanted, wanted.candidates(schedule.forest))
  :found(answer) = fit(puzzle, 0) else panic("the proposal fits")
  expect improve(puzzle, answer, grant_work_limit).is_best
  expect not improve(puzzle, answer, 0).is_best
}

expect stages.is_sorted() and stages.has(default_work_limit) and stages.has(10 * default_work_limit)

test "sets that are moved make a whole answer with those that stay" (seed: u64) {
  var rng = random.new(seed)
  schedule = Schedule.new(row("a".repeat(40) + "b".repeat(40)))
  wanted = Proposal {
    ..proposal(if rng.below(2) == 0 { [burn] } else { [burn, fertilize] }, sets: 1 + rng.below(4)),
    conditions: each(Conditions {}, Conditions { set_within_m: 740, independent: true }),
  }

  candidates = wanted.candidates(schedule.forest)
  puzzle = Puzzle.new(schedule, wanted, candidates)
  :found(answer) = fit(puzzle, default_work_limit) else panic("the row has room to spare")
  without = puzzle.ids().filter(_ => rng.below(10) == 0) + [answer[rng.below(answer.size)]]
  :found(moved) = move_sets(puzzle, answer, default_work_limit, without) else panic("it still has")
  expect wanted.is_filled_by(schedule.forest, moved.map(id => candidates[id]))
  expect not moved.any(id => without.has(id))
  for set in answer.chunks(puzzle.set_size()) {
    expect set.any(id => without.has(id)) or set.all(id => moved.has(id))
  }
}

test "a set that can't move by itself doesn't make the puzzle impossible" {
  // Two burns fit only at one end, with their comparison plots at the other.
  schedule = Schedule.new(row("aaaaa"))
  wanted = proposal([burn], sets: 2)
  puzzle = Puzzle.new(schedule, wanted, wanted.candidates(schedule.forest))
  :found(answer) = fit(puzzle, default_work_limit) else panic("the proposal fits")
  expect move_sets(puzzle, answer, default_work_limit, answer[..1]) == :gave_up
  expect fit_without(puzzle, default_work_limit, answer[..1]).outcome is :found(_)
}
