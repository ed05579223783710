import random
import ../conditions { Conditions }
import ../fixtures { burn, fertilize, proposal, row, thin }
import ../proposals { Proposal }
import ../schedule { Schedule }
import ./strategies
import ./work { default_work_limit }

// Brings in each candidate in turn, and returns the plots of those that couldn't be. It's none if
// the proposal doesn't fit at all.
fn plots_left_out(wanted: Proposal, letters: Str) -> List<Int>? {
  schedule = Schedule.new(row(letters))
  candidates = wanted.candidates(schedule.forest)
  puzzle = Puzzle.new(schedule, wanted, candidates)
  :found(answer) = strategies.fit(puzzle, default_work_limit) else return none
  var draft = Draft.new(puzzle, answer), left_out = List<Int>()
  for id, booking in candidates {
    before = copy draft.answer
    if draft.bring_in(id) {
      expect draft.answer.has(id)
      expect wanted.is_filled_by(schedule.forest, draft.answer.map(used => candidates[used]))
    } else {
      expect draft.answer == before
      left_out.push_unique(booking.plot)
    }

    expect draft.crowding == Draft.new(puzzle, draft.answer).crowding
  }

  left_out
}

test "with room to spare, every choice is brought in, whatever its habitat" {
  wanted = Proposal { ..proposal([burn, thin, fertilize], sets: 2), controls_per_set: each(1, 2) }
  expect plots_left_out(wanted, "a".repeat(24) + "b".repeat(24) + "c".repeat(24)) == []
}

test "a choice that leaves no room changes nothing" {
  expect plots_left_out(proposal([burn]), "aaa") == [1]
  expect plots_left_out(proposal([burn]), "bbaaaa") == [0, 1]
}

test "a draft is always a whole answer" (seed: u64) {
  var rng = random.new(seed), treatments: List<Size> = [thin, burn, fertilize]
  rng.shuffle(edit treatments)
  wanted = Proposal {
    ..proposal(treatments[..1 + rng.below(3)], sets: 1 + rng.below(3)),
    controls_per_set: 1 + rng.below(2),
    conditions: each(
      Conditions {},
      Conditions { set_within_m: 380 },
      Conditions { set_within_m: 740, independent: true },
    ),
  }

  _ = plots_left_out(wanted, List.filled_by(20, _ => ["a", "a", "b", "c"][rng.below(4)]).join(""))
}
