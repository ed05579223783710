import ./fixtures { burn, control, fertilize, proposal, row, thin, treated }
import ./studies { Booking, Study }

// Each booking is its own study, and they're named s0, s1 and so on.
fn schedule_of(letters: Str, held: [Booking]) -> Schedule {
  var schedule = Schedule.new(row(letters))
  for at, booking in held { schedule.add(Study { name: "s{at}", bookings: [booking] }) }
  schedule
}

fn refusal(letters: Str, held: [Booking], wanted: Proposal) -> Refusal {
  explain_impossible(schedule_of(letters, held), wanted, work.default_work_limit)
}

fn watched(plot: PlotId) -> Booking { control(plot, 2030, 2030) }

test "no study is blamed for a proposal that could never fit" {
  expect refusal("aa", [watched(0)], proposal([burn])) == Refusal { reason: :no_suitable_ground }
}

test "a study blocks from other ground, and even after it has ended" {
  held = [treated(0, fertilize, 2020, 2020), watched(4), control(1, 2000, 2029)]
  expect refusal("baacd", held, proposal([thin])) == Refusal {
    reason: :blocked,
    blocked_by: [Blocker { study: "s0", plots: [1, 2] }],
    would_fit_without: ["s0"],
  }
}

test "every blocker is listed, and the last are the first to be asked to give way" {
  held = [watched(0), watched(1), watched(2)]
  one_set = refusal("aabb", held, proposal([thin]))
  expect one_set.blocked_by.map(blocker => blocker.study) == ["s0", "s1", "s2"]
  expect one_set.would_fit_without == ["s2"]
  expect refusal("aabb", held, proposal([thin], sets: 2)).would_fit_without == ["s0", "s1", "s2"]
  expect refusal("aaa", held, proposal([thin])).would_fit_without == ["s1", "s2"]
}

test "an undecided proposal still learns who is in its way" {
  expect explain_gave_up(schedule_of("aa", [watched(0)]), proposal([thin]), work.default_work_limit)
    == Refusal { reason: :undecided, blocked_by: [Blocker { study: "s0", plots: [0] }] }
}

test "a plot isn't named if one set could use it, but no whole grant" {
  // Two burns fit only at one end, with their comparison plots at the other.
  expect refusal("aaaaa", [watched(2)], proposal([burn], sets: 2)).blocked_by
    == [Blocker { study: "s0", plots: [1, 3] }]
}
