test "only an attempt that gave up is followed by another, and their work adds up" {
  next = Attempt { outcome: :found([7]), work: 2 }
  expect Attempt { outcome: :gave_up, work: 3 }.or_else(() => next) == Attempt { ..next, work: 5 }

  settled = Attempt { outcome: each(Outcome.impossible, :found([1])), work: 3 }
  expect settled.or_else(() => next) == settled
}
